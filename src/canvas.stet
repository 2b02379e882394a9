// A gray picture, and what can be drawn on it. The origin is its top left pixel. Coordinates can be
// any Int, and whatever falls outside the picture is left out.

import ./cycle { Cycle, Gray }
import ./font {
  Glyph, char_width, glyph_for, glyph_height, is_in_glyph, is_in_text, last_line_size, line_height,
}
import ./grid { cell_index }
import ./line { Point, Walk, is_on_line, is_on_shallow, walk_is_on_line }
import ./tile {
  Bits, Column, Tile, add_pixel, blend, column_bit, count_tiles_across, count_tiles_down,
  has_column, no_bits, tile_height, tile_width, tiles_across, tiles_down,
}

part canvas_line, canvas_text

pub type Canvas {
  pub readonly width: Size,
  pub readonly height: Size,
  tiles: List<Tile>,    // In reading order.
  shading: List<Bits>,  // Which of each tile's pixels are shaded.
}
  claim @shading.size == @tiles.size
  claim @tiles.size == cell_index(0, tiles_down(@height), tiles_across(@width))

  // The pixels beyond the right and bottom edges stay black. That keeps a frame's spare bits off
  // in the usual picture, and the negative keeps them off by inverting only `tile_cover`'s pixels.
  claim every down in 0..tiles_down(@height) {
    every across in 0..tiles_across(@width) {
      is_black_beyond(
        @tiles[cell_index(across, down, tiles_across(@width))],
        @width - across * tile_width,
        @height - down * tile_height,
      )
    }
  }

  claim every pub method { @width == old @width and @height == old @height }

spec fn is_black_beyond(tile: Tile, columns: Int, lines: Int) -> Bool {
  opaque
  every line in 0..tile_height {
    every column in 0..tile_width {
      (column < columns and line < lines) or tile.pixel(column, line) == 0
    }
  }
}

spec fn Canvas.has_tile(self, across: Size, down: Size) -> Bool {
  across < tiles_across(@width) and down < tiles_down(@height)
}

internal spec fn Canvas.tile(self, across: Int, down: Int) -> Tile {
  require 0 <= across < tiles_across(@width), 0 <= down < tiles_down(@height)

  @tiles[cell_index(across, down, tiles_across(@width))]
}

internal spec fn Canvas.tile_shading(self, across: Int, down: Int) -> Bits {
  require 0 <= across < tiles_across(@width), 0 <= down < tiles_down(@height)

  @shading[cell_index(across, down, tiles_across(@width))]
}

// The gray of a pixel that's on the canvas.
pub spec fn Canvas.pixel(self, x: Int, y: Int) -> Gray {
  opaque

  require 0 <= x < @width, 0 <= y < @height

  u8(@tile(x / tile_width, y / tile_height).pixel(x % tile_width, y % tile_height))
}

// Whether a pixel that's on the canvas is shaded.
pub spec fn Canvas.is_shaded(self, x: Int, y: Int) -> Bool {
  opaque

  require 0 <= x < @width, 0 <= y < @height

  has_column(@tile_shading(x / tile_width, y / tile_height)[y % tile_height], x % tile_width)
}

// Whether a pixel that's on the canvas should be on, in the frame that has this number in a cycle.
pub spec fn Canvas.is_on(self, cycle: Cycle, x: Size, y: Size, number: Size) -> Bool {
  require x < @width, y < @height

  if @is_shaded(x, y) {
    cycle.is_shaded_on(@pixel(x, y), x, y, number)
  } else {
    cycle.is_on(@pixel(x, y), x, y, number)
  }
}

// Whether a shape's pixels have this gray and this shading, and all the others are as they were.
pub spec fn Canvas.is_drawn(
  self,
  before: Canvas,
  gray: Gray,
  is_shaded: Bool,
  is_in_shape: fn(Size, Size) -> Bool,
) -> Bool {
  @width == before.width
    and @height == before.height
    and every y in 0..@height {
      every x in 0..@width {
        @pixel(x, y) == if is_in_shape(x, y) { gray } else { before.pixel(x, y) }
      }
    }
    and every y in 0..@height {
      every x in 0..@width {
        @is_shaded(x, y) == if is_in_shape(x, y) { is_shaded } else { before.is_shaded(x, y) }
      }
    }
}

// Short for `is_drawn` with no shading. It's here for callers' claims, and the package's own always
// say `is_drawn`.
pub spec fn Canvas.is_painted(
  self,
  before: Canvas,
  gray: Gray,
  is_in_shape: fn(Size, Size) -> Bool,
) -> Bool {
  @is_drawn(before, gray, is_shaded: false, is_in_shape)
}

// Returns a plain black canvas.
pub fn Canvas.new(width: Size, height: Size) -> Canvas {
  claim result.width == width and result.height == height
  claim every y in 0..height {
    every x in 0..width { result.pixel(x, y) == 0 and not result.is_shaded(x, y) }
  }

  count = count_tiles_across(width) * count_tiles_down(height)
  Canvas { width, height, tiles: List.filled(count, Tile()), shading: List.filled(count, no_bits) }
}

// Returns none for a pixel that's outside the canvas.
pub fn Canvas.gray_at(self, x: Int, y: Int) -> Gray? {
  claim if 0 <= x < @width and 0 <= y < @height { result == @pixel(x, y) } else { result is none }

  if not (0 <= x < @width and 0 <= y < @height) { return none }
  @tiles[@tile_index(x / tile_width, y / tile_height)].gray_at(x % tile_width, y % tile_height)
}

// Returns whether a pixel is shaded, or none if it's outside the canvas.
pub fn Canvas.is_shaded_at(self, x: Int, y: Int) -> Bool? {
  claim if 0 <= x < @width and 0 <= y < @height {
    result == @is_shaded(x, y)
  } else {
    result is none
  }

  if not (0 <= x < @width and 0 <= y < @height) { return none }
  bits = @shading[@tile_index(x / tile_width, y / tile_height)]
  bits[y % tile_height] & column_bit(x % tile_width) != 0
}

internal inline fn Canvas.tile_row(self, down: Size) -> [Tile] {
  proved require down < tiles_down(@height)

  claim result.size == tiles_across(@width)
  claim every across, tile in result { identical(tile, @tile(across, down)) }

  @tiles.chunk(down, count_tiles_across(@width))
}

internal inline fn Canvas.shading_row(self, down: Size) -> [Bits] {
  proved require down < tiles_down(@height)

  claim result.size == tiles_across(@width)
  claim every across, bits in result { bits == @tile_shading(across, down) }

  @shading.chunk(down, count_tiles_across(@width))
}

// Returns the pixels of a tile that are on the canvas.
internal inline fn Canvas.tile_cover(self, across: Size, down: Size) -> Bits {
  proved require @has_tile(across, down)

  claim every line in 0..tile_height {
    every column in 0..tile_width {
      has_column(result[line], column)
        == (across * tile_width + column < @width and down * tile_height + line < @height)
    }
  }

  columns = ~columns_from(@width - across * tile_width)
  var cover = no_bits
  for line in 0..tile_height {
    cover[line] = if down * tile_height + line < @height { columns } else { 0 }
  }

  cover
}

internal fn Canvas.copy_from(edit self, other: Canvas) {
  require other.width == @width, other.height == @height

  claim identical(self, other)

  @tiles.copy_from(other.tiles)
  @shading.copy_from(other.shading)
}

pub fn Canvas.clear(edit self, gray: Gray) {
  claim never allocates
  claim never panics
  claim terminates
  claim every y in 0..@height {
    every x in 0..@width { @pixel(x, y) == gray and not @is_shaded(x, y) }
  }

  @fill(0, 0, @width, @height, gray)
}

// Fills a rectangle whose top left pixel is at x, y. It's empty unless both its sizes are positive.
pub simd fn Canvas.fill(edit self, x: Int, y: Int, width: Int, height: Int, gray: Gray) {
  claim never allocates
  claim never panics
  claim terminates
  claim @is_drawn(
    old self,
    gray,
    is_shaded: false,
    (column, row) => x <= column < x + width and y <= row < y + height,
  )

  @draw_rectangle(x, y, width, height, gray, is_shaded: false)
}

// Fills the same pixels as `fill`, and makes them shaded. They mix the two nearest numbers of
// frames, so that the area has this gray even in a short cycle.
pub simd fn Canvas.shade(edit self, x: Int, y: Int, width: Int, height: Int, gray: Gray) {
  claim never allocates
  claim never panics
  claim terminates
  claim @is_drawn(
    old self,
    gray,
    is_shaded: true,
    (column, row) => x <= column < x + width and y <= row < y + height,
  )

  @draw_rectangle(x, y, width, height, gray, is_shaded: true)
}

inline fn Canvas.draw_rectangle(
  edit self,
  x: Int,
  y: Int,
  width: Int,
  height: Int,
  gray: Gray,
  is_shaded: Bool,
) {
  claim @is_drawn(
    old self,
    gray,
    is_shaded,
    (column, row) => x <= column < x + width and y <= row < y + height,
  )

  (left, right) = visible_span(x, width, @width)
  (top, bottom) = visible_span(y, height, @height)
  if left >= right or top >= bottom { return }

  for down in top / tile_height..count_tiles_down(bottom) {
    tile_y = down * tile_height
    var lines = no_bits
    for line in 0..tile_height {
      lines[line] = if top <= tile_y + line < bottom { u64.max_value() } else { 0 }
    }

    for across in left / tile_width..count_tiles_across(right) {
      invariant @is_drawn(
        old self,
        gray,
        is_shaded,
        (column, row) => left <= column < right
          and top <= row < bottom
          and is_before(column, row, across, down),
      )

      tile_x = across * tile_width
      columns = columns_from(left - tile_x) & ~columns_from(right - tile_x)
      var cover = no_bits
      for line in 0..tile_height { cover[line] = lines[line] & columns }
      prove every row in 0..@height {
        every column in 0..@width {
          covers(cover, across, down, column, row)
            == (left <= column < right
              and top <= row < bottom
              and column / tile_width == across
              and row / tile_height == down)
        }
      }

      @draw_tile(across, down, cover, gray, is_shaded)
    }
  }
}

// Sets the covered pixels of one tile, which all have to be on the canvas.
inline fn Canvas.draw_tile(
  edit self,
  across: Size,
  down: Size,
  cover: Bits,
  gray: Gray,
  is_shaded: Bool = false,
) {
  proved require @has_tile(across, down)
  proved require is_within(cover, @width - across * tile_width, @height - down * tile_height)

  claim @is_drawn(old self, gray, is_shaded, (x, y) => covers(cover, across, down, x, y))

  at = @tile_index(across, down)
  @tiles[at].paint(cover, gray)
  @shading[at] = blend(cover, if is_shaded { cover } else { no_bits }, @shading[at])
}

// Whether these bits of a tile include a pixel of the canvas.
spec fn covers(cover: Bits, across: Int, down: Int, x: Size, y: Size) -> Bool {
  x / tile_width == across
    and y / tile_height == down
    and has_column(cover[y % tile_height], x % tile_width)
}

// Whether a pixel's tile comes before this one, in reading order.
internal spec fn is_before(x: Int, y: Int, across: Int, down: Int) -> Bool {
  y / tile_height < down or (y / tile_height == down and x / tile_width < across)
}

spec fn is_within(cover: Bits, columns: Int, lines: Int) -> Bool {
  every line in 0..tile_height {
    every column in 0..tile_width {
      if has_column(cover[line], column) { column < columns and line < lines }
    }
  }
}

// Returns the start and the end of the part of a span that's between 0 and the limit.
inline fn visible_span(start: Int, size: Int, limit: Size) -> (Size, Size) {
  (start.clamp(0, limit), start.saturating_add(size).clamp(0, limit))
}

// Returns a word with the bits of this column and all that are to its right.
inline fn columns_from(column: Int) -> u64 {
  claim every other in 0..tile_width { has_column(result, other) == (other >= column) }

  if column >= tile_width { 0 } else { u64.max_value() >> max(column, 0) }
}

inline fn Canvas.tile_index(self, across: Size, down: Size) -> Int {
  proved require @has_tile(across, down)

  claim result == cell_index(across, down, tiles_across(@width))

  down * count_tiles_across(@width) + across
}
