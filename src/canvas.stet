// A gray picture, and what can be drawn on it. The origin is its top left pixel. Coordinates can be
// any Int, and whatever falls outside the picture is left out.

import ./cycle { Gray }
import ./line { Point, trace_line }
import ./tile { Tile, column_bit, no_bits, tile_height, tile_width }

// The tiles are in reading order. Their pixels beyond the right and bottom edges stay black.
pub type Canvas {
  pub readonly width: Size,
  pub readonly height: Size,
  internal readonly tiles: List<Tile>,
}

// Returns a black canvas.
pub fn Canvas.new(width: Size, height: Size) -> Canvas {
  count = width.ceil_div(tile_width) * height.ceil_div(tile_height)
  Canvas { width, height, tiles: List.filled(count, Tile()) }
}

// Returns none for a pixel that's outside the canvas.
pub fn Canvas.gray_at(self, x: Int, y: Int) -> Gray? {
  if not (0 <= x < @width and 0 <= y < @height) { return none }
  @tiles[@tile_index(x, y)].gray_at(x % tile_width, y % tile_height)
}

internal fn Canvas.copy_from(edit self, other: Canvas) {
  require other.width == @width, other.height == @height

  claim identical(self, other)

  @tiles.copy_from(other.tiles)
}

pub fn Canvas.clear(edit self, gray: Gray) { @fill(0, 0, @width, @height, gray) }

// Fills a rectangle whose top left pixel is at x, y. It's empty unless both its sizes are positive.
pub simd fn Canvas.fill(edit self, x: Int, y: Int, width: Int, height: Int, gray: Gray) {
  claim never allocates

  (left, right) = visible_span(x, width, @width)
  (top, bottom) = visible_span(y, height, @height)
  if left >= right or top >= bottom { return }

  for tile_y in top.round_down(tile_height)..bottom by tile_height {
    var lines = no_bits
    for line in 0..tile_height {
      lines[line] = if top <= tile_y + line < bottom { u64.max_value() } else { 0 }
    }

    for tile_x in left.round_down(tile_width)..right by tile_width {
      columns = columns_from(left - tile_x) & ~columns_from(right - tile_x)
      var cover = no_bits
      for line in 0..tile_height { cover[line] = lines[line] & columns }
      @tiles[@tile_index(tile_x, tile_y)].paint(cover, gray)
    }
  }
}

// Draws a line that's one pixel thick, and includes both of its ends.
pub simd fn Canvas.line(edit self, from_x: Int, from_y: Int, to_x: Int, to_y: Int, gray: Gray) {
  claim never allocates

  // The line's pixels are collected until it leaves a tile, and then painted together.
  var current = 0, cover = no_bits, has_cover = false
  trace_line(
    Point { x: from_x, y: from_y },
    Point { x: to_x, y: to_y },
    @width,
    @height,
    (x, y) => {
      index = @tile_index(x, y)
      if has_cover and index != current {
        @tiles[current].paint(cover, gray)
        cover = no_bits
      }

      current = index
      has_cover = true
      for line in 0..tile_height {
        cover[line] |= if line == y % tile_height { column_bit(x % tile_width) } else { 0 }
      }
    },
  )

  if has_cover { @tiles[current].paint(cover, gray) }
}

// Returns the start and the end of the part of a span that's between 0 and the limit.
inline fn visible_span(start: Int, size: Int, limit: Size) -> (Size, Size) {
  (start.clamp(0, limit), start.saturating_add(size).clamp(0, limit))
}

// Returns a word with the bits of this column and all that are to its right.
inline fn columns_from(column: Int) -> u64 {
  if column >= tile_width { 0 } else { u64.max_value() >> max(column, 0) }
}

internal inline fn Canvas.tiles_across(self) -> Size { @width.ceil_div(tile_width) }

inline fn Canvas.tile_index(self, x: Size, y: Size) -> Int {
  y / tile_height * @tiles_across() + x / tile_width
}
