// A gray picture, and what can be drawn on it. The origin is its top left pixel. Coordinates can be
// any Int, and whatever falls outside the picture is left out.

import ./cycle { Gray }
import ./font { Glyph, char_width, glyph_for, glyph_height, line_height }
import ./line { Point, trace_line }
import ./tile { Tile, column_bit, no_bits, tile_height, tile_width }

// The tiles are in reading order. Their pixels beyond the right and bottom edges stay black.
pub type Canvas {
  pub readonly width: Size,
  pub readonly height: Size,
  internal readonly tiles: List<Tile>,
}

// Returns a black canvas.
pub fn Canvas.new(width: Size, height: Size) -> Canvas {
  count = width.ceil_div(tile_width) * height.ceil_div(tile_height)
  Canvas { width, height, tiles: List.filled(count, Tile()) }
}

// Returns none for a pixel that's outside the canvas.
pub fn Canvas.gray_at(self, x: Int, y: Int) -> Gray? {
  if not (0 <= x < @width and 0 <= y < @height) { return none }
  @tiles[@tile_index(x, y)].gray_at(x % tile_width, y % tile_height)
}

internal fn Canvas.copy_from(edit self, other: Canvas) {
  require other.width == @width, other.height == @height

  claim identical(self, other)

  @tiles.copy_from(other.tiles)
}

pub fn Canvas.clear(edit self, gray: Gray) {
  claim never allocates

  @fill(0, 0, @width, @height, gray)
}

// Fills a rectangle whose top left pixel is at x, y. It's empty unless both its sizes are positive.
pub simd fn Canvas.fill(edit self, x: Int, y: Int, width: Int, height: Int, gray: Gray) {
  claim never allocates

  (left, right) = visible_span(x, width, @width)
  (top, bottom) = visible_span(y, height, @height)
  if left >= right or top >= bottom { return }

  for tile_y in top.round_down(tile_height)..bottom by tile_height {
    var lines = no_bits
    for line in 0..tile_height {
      lines[line] = if top <= tile_y + line < bottom { u64.max_value() } else { 0 }
    }

    for tile_x in left.round_down(tile_width)..right by tile_width {
      columns = columns_from(left - tile_x) & ~columns_from(right - tile_x)
      var cover = no_bits
      for line in 0..tile_height { cover[line] = lines[line] & columns }
      @tiles[@tile_index(tile_x, tile_y)].paint(cover, gray)
    }
  }
}

// Draws a line that's one pixel thick, and includes both of its ends.
pub simd fn Canvas.line(edit self, from_x: Int, from_y: Int, to_x: Int, to_y: Int, gray: Gray) {
  claim never allocates

  // The line's pixels are collected until it leaves a tile, and then painted together.
  var current = 0, cover = no_bits, has_cover = false
  trace_line(
    Point { x: from_x, y: from_y },
    Point { x: to_x, y: to_y },
    @width,
    @height,
    (x, y) => {
      index = @tile_index(x, y)
      if has_cover and index != current {
        @tiles[current].paint(cover, gray)
        cover = no_bits
      }

      current = index
      has_cover = true
      for line in 0..tile_height {
        cover[line] |= if line == y % tile_height { column_bit(x % tile_width) } else { 0 }
      }
    },
  )

  if has_cover { @tiles[current].paint(cover, gray) }
}

// Draws text with the top left of its first character at x, y, and leaves the background as it is.
// A newline goes back to x, one line down.
pub simd fn Canvas.text(edit self, x: Int, y: Int, text: Str, gray: Gray) {
  claim never allocates

  var left = i128(x), top = i128(y)
  for char in text.chars {
    if char == '\n' {
      left = x
      top += line_height
      continue
    }

    if -char_width < left < @width and -glyph_height < top < @height {
      @stamp(Int(left), Int(top), glyph_for(char), gray)
    }

    left += char_width
  }
}

inline fn Canvas.stamp(edit self, x: Int, y: Int, glyph: Glyph, gray: Gray) {
  require -char_width < x < @width, -glyph_height < y < @height

  // With blank rows above and below the glyph, any tile's lines can be read from it alike.
  var rows = [u64(0); glyph_height + 2 * tile_height]
  for at in 0..glyph_height { rows[tile_height + at] = u64(glyph[at]) << 56 }

  (left, right) = visible_span(x, char_width, @width)
  (top, bottom) = visible_span(y, glyph_height, @height)
  for at in bottom - y..glyph_height { rows[tile_height + at] = 0 }

  for tile_x in left.round_down(tile_width)..right by tile_width {
    columns = ~columns_from(right - tile_x)
    (rightward, leftward) = (max(x - tile_x, 0), max(tile_x - x, 0))
    for tile_y in top.round_down(tile_height)..bottom by tile_height {
      lines = rows[tile_height + tile_y - y..][..tile_height]
      var cover = no_bits
      for line in 0..tile_height {
        cover[line] = ((lines[line] >> rightward) <<% leftward) & columns
      }

      @tiles[@tile_index(tile_x, tile_y)].paint(cover, gray)
    }
  }
}

// Returns the start and the end of the part of a span that's between 0 and the limit.
inline fn visible_span(start: Int, size: Int, limit: Size) -> (Size, Size) {
  (start.clamp(0, limit), start.saturating_add(size).clamp(0, limit))
}

// Returns a word with the bits of this column and all that are to its right.
inline fn columns_from(column: Int) -> u64 {
  if column >= tile_width { 0 } else { u64.max_value() >> max(column, 0) }
}

internal inline fn Canvas.tiles_across(self) -> Size { @width.ceil_div(tile_width) }

inline fn Canvas.tile_index(self, x: Size, y: Size) -> Int {
  y / tile_height * @tiles_across() + x / tile_width
}
