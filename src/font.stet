// A fixed-width font, which is read from font.txt when the package is built.

// The room that each character takes, including a blank column and a blank row.
pub const char_width = 6
pub const line_height = 9

internal const glyph_height = 8

// A byte for each row, from the top. The highest bit is the leftmost pixel.
internal type Glyph = [u8; glyph_height]

const blank: Glyph = [0; glyph_height]
const empty_box: Glyph = [0xf8, 0x88, 0x88, 0x88, 0x88, 0x88, 0xf8, 0]

const sheet: [u8] = embed "font.txt"
const latin1: List<Glyph> = read_sheet()

// A character that the font lacks is an empty box, so that it isn't lost unseen.
internal fn glyph_for(char: Char) -> Glyph { latin1.get(Int(char)) else empty_box }

// The sheet is in bands. Each has a line of characters, their pictures below, and a blank line.
fn read_sheet() -> List<Glyph> {
  var glyphs = List.filled(256, empty_box)
  glyphs[' '] = blank
  lines = (sheet.utf8() else panic("font.txt isn't UTF-8")).lines()
  for band in lines.chunks(glyph_height + 2) {
    names = band[0].char_list()
    for left in 0..names.size by char_width {
      glyphs[Int(names[left])] = read_glyph(band[1..], left)
    }
  }

  glyphs
}

fn read_glyph(rows: [Str], left: Int) -> Glyph {
  var glyph = blank
  for y in 0..glyph_height {
    for x in 0..char_width - 1 {
      if rows[y][left + x] == '#' { glyph[y] |= u8(0x80) >> x }
    }
  }

  glyph
}
