// A fixed-width font, which is read from font.txt when the package is built.

// The room that each character takes, including a blank column and a blank row.
pub const char_width = 6
pub const line_height = 9

internal const glyph_height = 8

// A byte for each row, from the top. The highest bit is the leftmost pixel.
internal type Glyph = [u8; glyph_height]

const blank: Glyph = [0; glyph_height]
const empty_box: Glyph = [0xf8, 0x88, 0x88, 0x88, 0x88, 0x88, 0xf8, 0]

const sheet: [u8] = embed "font.txt"
const latin1: List<Glyph> = read_sheet()

// These are written by number, since each looks just like another character.
const minus_sign: Char = '\u{2212}'
const greek_mu: Char = '\u{3bc}'
const micro_sign: Char = '\u{b5}'

// A character that the font lacks is an empty box, so that it isn't lost unseen.
internal fn glyph_for(char: Char) -> Glyph { latin1.get(Int(drawn_as(char))) else empty_box }

fn drawn_as(char: Char) -> Char {
  if char == minus_sign { '-' } else if char == greek_mu { micro_sign } else { char }
}

pub proof fn look_alikes_share_a_glyph() {
  claim glyph_for('\u{2212}') == glyph_for('-') and glyph_for('\u{3bc}') == glyph_for('\u{b5}')
}

// Whether a pixel is inked by these characters, when the first has its top left at 0, 0.
pub spec fn is_in_text(chars: [Char], x: Int, y: Int) -> Bool {
  last = chars.last() else return false
  before = chars[..chars.size - 1]
  (left, top) = (char_width * last_line_size(before), line_height * before.count_of('\n'))
  is_in_text(before, x, y)
    or (last is not '\n' | '\r' and is_in_glyph(glyph_for(last), x - left, y - top))
}

// The number of characters since the last newline, not counting carriage returns.
internal spec fn last_line_size(chars: [Char]) -> Int {
  match chars.last() {
    none | some('\n') => 0
    some('\r') => last_line_size(chars[..chars.size - 1])
    else => last_line_size(chars[..chars.size - 1]) + 1
  }
}

// Wherever a carriage return comes, a text has the same shape without it.
pub proof fn a_carriage_return_changes_nothing(before: [Char], after: [Char], x: Int, y: Int) {
  claim is_in_text(before + ['\r'] + after, x, y) == is_in_text(before + after, x, y)
  claim last_line_size(before + ['\r'] + after) == last_line_size(before + after)

  if after.size > 0 {
    a_carriage_return_changes_nothing(before, after[..after.size - 1], x, y)
  }
}

internal spec fn is_in_glyph(glyph: Glyph, x: Int, y: Int) -> Bool {
  opaque

  claim if result { 0 <= x < char_width and 0 <= y < glyph_height }

  0 <= x < char_width and 0 <= y < glyph_height and has_bit(glyph[y], 7 - x)
}

// The sheet is in bands. Each has a line of characters, their pictures below, and a blank line.
fn read_sheet() -> List<Glyph> {
  var glyphs = List.filled(256, empty_box)
  glyphs[' '] = blank
  lines = (sheet.utf8() else panic("font.txt isn't UTF-8")).lines()
  for band in lines.chunks(glyph_height + 2) {
    names = band[0].char_list()
    for left in 0..names.size by char_width {
      glyphs[Int(names[left])] = read_glyph(band[1..], left)
    }
  }

  glyphs
}

fn read_glyph(rows: [Str], left: Int) -> Glyph {
  var glyph = blank
  for y in 0..glyph_height {
    for x in 0..char_width - 1 {
      if rows[y][left + x] == '#' { glyph[y] |= u8(0x80) >> x }
    }
  }

  glyph
}
