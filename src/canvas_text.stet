// Draws text on a canvas.

part of canvas

// Moves a glyph's row, which is a byte, to the left end of a tile's line.
const glyph_shift = tile_width - 8

// Draws text with the top left of its first character at x, y, and leaves the background as it is.
// A newline goes back to x, one line down. A carriage return draws nothing and takes no room.
pub simd fn Canvas.text(edit self, x: Int, y: Int, text: Str, gray: Gray) {
  claim never allocates
  claim never panics
  claim terminates
  claim @is_drawn(
    old self,
    gray,
    is_shaded: false,
    (column, row) => is_in_text(text.chars.remaining(), column - x, row - y),
  )

  var left = i128(x), top = i128(y)
  spec var done = List<Char>()
  for char in text.chars {
    invariant done + _rest.chars.remaining() == text.chars.remaining()
    invariant left == x + char_width * last_line_size(done)
    invariant top == y + line_height * done.count_of('\n')
    invariant @is_drawn(
      old self,
      gray,
      is_shaded: false,
      (column, row) => is_in_text(done, column - x, row - y),
    )

    spec done += [char]
    if char == '\r' { continue }
    if char == '\n' {
      left = x
      top += line_height
      continue
    }

    if -char_width < left < @width and -glyph_height < top < @height {
      @stamp(Int(left), Int(top), glyph_for(char), gray)
    }

    left += char_width
  }
}

inline fn Canvas.stamp(edit self, x: Int, y: Int, glyph: Glyph, gray: Gray) {
  require -char_width < x < @width, -glyph_height < y < @height

  claim @is_drawn(
    old self,
    gray,
    is_shaded: false,
    (column, row) => is_in_glyph(glyph, column - x, row - y),
  )

  // With blank rows above and below the glyph, any tile's lines can be read from it alike.
  var rows = [u64(0); glyph_height + 2 * tile_height]
  for at in 0..glyph_height { rows[tile_height + at] = u64(glyph[at]) << glyph_shift }

  (left, right) = visible_span(x, char_width, @width)
  (top, bottom) = visible_span(y, glyph_height, @height)
  for at in bottom - y..glyph_height { rows[tile_height + at] = 0 }

  for across in left / tile_width..count_tiles_across(right) {
    invariant @is_drawn(
      old self,
      gray,
      is_shaded: false,
      (column, row) => is_in_glyph(glyph, column - x, row - y) and column / tile_width < across,
    )

    tile_x = across * tile_width
    columns = ~columns_from(right - tile_x)
    (rightward, leftward) = (max(x - tile_x, 0), max(tile_x - x, 0))
    for down in top / tile_height..count_tiles_down(bottom) {
      invariant @is_drawn(
        old self,
        gray,
        is_shaded: false,
        (column, row) => is_in_glyph(glyph, column - x, row - y)
          and (column / tile_width, row / tile_height) < (across, down),
      )

      tile_y = down * tile_height
      lines = rows[tile_height + tile_y - y..][..tile_height]
      var cover = no_bits
      for line in 0..tile_height {
        cover[line] = ((lines[line] >> rightward) <<% leftward) & columns
      }

      prove every line in 0..tile_height {
        lines[line]
          == if y <= tile_y + line < bottom {
            u64(glyph[tile_y + line - y]) <<% glyph_shift
          } else {
            0
          }
      }

      prove every line in 0..tile_height {
        every column in 0..tile_width {
          has_column(cover[line], column)
            == (tile_x + column < right
              and tile_y + line < bottom
              and is_in_glyph(glyph, tile_x + column - x, tile_y + line - y))
        }
      } by {
        shifts_move_columns(lines[line], x - tile_x, column)
        glyph_row_as_word(glyph, tile_x + column - x, tile_y + line - y)
      }

      @draw_tile(across, down, cover, gray)
    }
  }
}

proof fn shifts_move_columns(word: u64, offset: Int, column: Column) {
  require -tile_width < offset < tile_width
  claim has_column((word >> max(offset, 0)) <<% max(-offset, 0), column)
    == has_column(word, column - offset)
}

proof fn glyph_row_as_word(glyph: Glyph, x: Int, y: Int) {
  claim is_in_glyph(glyph, x, y)
    == (x < char_width and 0 <= y < glyph_height and has_column(u64(glyph[y]) <<% glyph_shift, x))
}
