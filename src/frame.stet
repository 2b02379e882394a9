// A one-bit picture, in the form that a panel's controller takes.

import ./grid { cell_index }
import ./tile {
  Bits, Column, count_tiles_across, has_column, tile_height, tile_width, tiles_across, tiles_down,
}

// The rows are padded to whole tiles, across and down, so that a tile is stored with no edge cases.
pub type Frame { pub readonly width: Size, pub readonly height: Size, bytes: List<u8> }
  claim @bytes.size == 8 * cell_index(0, tile_height * tiles_down(@height), tiles_across(@width))

// One line of a tile.
internal spec fn Frame.word(self, across: Int, y: Int) -> u64 {
  opaque

  require 0 <= across < tiles_across(@width), 0 <= y < @height

  @bytes.load_be64(8 * cell_index(across, y, tiles_across(@width)))
}

// Whether a pixel is on. It may be one of those that pad a row.
pub spec fn Frame.pixel(self, x: Int, y: Int) -> Bool {
  require 0 <= x < @width.round_up(tile_width), 0 <= y < @height

  has_column(@word(x / tile_width, y), x % tile_width)
}

internal fn Frame.new(width: Size, height: Size) -> Frame {
  claim result.width == width and result.height == height
  claim every y in 0..height {
    every x in 0..width.round_up(8) { not result.pixel(x, y) }
  }

  Frame { width, height, bytes: List.filled(row_stride(width) * height.round_up(tile_height), 0) }
}

// Returns a row's pixels, eight to a byte. The highest bit is the leftmost pixel, a 1 is on, and
// any bits that are left over in the last byte are 0.
pub fn Frame.row(self, y: Int) -> [u8] {
  require 0 <= y < @height

  claim never panics
  claim result.size == @width.ceil_div(8)
  claim every x in 0..8 * result.size { has_bit(result[x / 8], 7 - x % 8) == @pixel(x, y) } by {
    bytes_are_in_pixel_order(
      @bytes,
      8 * cell_index(x / tile_width, y, tiles_across(@width)),
      x % tile_width,
    )
  }

  start = y * row_stride(@width)
  @bytes[start..start + @width.ceil_div(8)]
}

pub fn Frame.is_on(self, x: Int, y: Int) -> Bool {
  require 0 <= x < @width, 0 <= y < @height

  claim result == @pixel(x, y)

  (@row(y)[x / 8] >> (7 - x % 8)) & 1 == 1
}

internal inline fn Frame.store_tile(edit self, across: Size, down: Size, bits: Bits) {
  proved require across < tiles_across(@width), down < tiles_down(@height)

  claim every y in 0..@height {
    every at in 0..tiles_across(@width) {
      @word(at, y)
        == if at == across and y / tile_height == down {
          bits[y % tile_height]
        } else {
          (old self).word(at, y)
        }
    }
  }

  stride = row_stride(@width)
  edit rows = @bytes.chunk(down, tile_height * stride)
  for line in 0..tile_height { rows.store_be64(line * stride + across * 8, bits[line]) }

  spec start = down * (tile_height * stride) + across * 8
  prove every line in 0..tile_height {
    8 * cell_index(across, down * tile_height + line, tiles_across(@width)) == start + line * stride
  } by {
    cases line
  }

  prove every line in 0..tile_height {
    @bytes.load_be64(8 * cell_index(across, down * tile_height + line, tiles_across(@width)))
      == bits[line]
  } by {
    cases line
  }

  prove every at in 0..@bytes.size {
    @bytes[at] == (old @bytes)[at] or any line in 0..tile_height {
      at / 8 == cell_index(across, down * tile_height + line, tiles_across(@width))
    }
  }
}

inline fn row_stride(width: Size) -> Size { count_tiles_across(width) * 8 }

proof fn bytes_are_in_pixel_order(bytes: [u8], at: Int, column: Column) {
  require 0 <= at, at + 8 <= bytes.size
  claim has_column(bytes.load_be64(at), column) == has_bit(bytes[at + column / 8], 7 - column % 8)
}
