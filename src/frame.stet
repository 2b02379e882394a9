// A one-bit picture, in the form that a panel's controller takes.

import ./tile { Bits, tile_height, tile_width }

// The rows are padded to whole tiles, across and down, so that a tile is stored with no edge cases.
pub type Frame { pub readonly width: Size, pub readonly height: Size, bytes: List<u8> }

internal fn Frame.new(width: Size, height: Size) -> Frame {
  Frame { width, height, bytes: List.filled(row_stride(width) * height.round_up(tile_height), 0) }
}

// Returns a row's pixels, eight to a byte. The highest bit is the leftmost pixel, a 1 is on, and
// any bits that are left over in the last byte are 0.
pub fn Frame.row(self, y: Int) -> [u8] {
  require 0 <= y < @height

  start = y * row_stride(@width)
  @bytes[start..start + @width.ceil_div(8)]
}

pub fn Frame.is_on(self, x: Int, y: Int) -> Bool {
  require 0 <= x < @width, 0 <= y < @height

  (@row(y)[x / 8] >> (7 - x % 8)) & 1 == 1
}

// Writes a row of tiles, given the pixels of each from left to right.
internal inline fn Frame.store_tiles(edit self, tile_row: Size, bits_of: fn(Int) -> Bits) {
  stride = row_stride(@width)
  edit rows = @bytes.chunk(tile_row, tile_height * stride)
  for across in 0..stride / 8 {
    bits = bits_of(across)
    for line in 0..tile_height { rows.store_be64(line * stride + across * 8, bits[line]) }
  }
}

inline fn row_stride(width: Size) -> Size { width.ceil_div(tile_width) * 8 }
