// A block of 64 by 4 pixels, kept as eight bit planes. A plane's four words fill one 32-byte
// vector, so each operation here is a few instructions for each plane, and works on 256 pixels at
// once.

import ./cycle { Gray }

internal const tile_width = 64
internal const tile_height = 4

internal type Column = Int where 0 <= it < tile_width
internal type Line = Int where 0 <= it < tile_height

// One bit for each pixel of a tile. Each line is a word, whose highest bit is its leftmost pixel.
internal type Bits = [u64; tile_height]

internal const no_bits: Bits = [0; tile_height]

// planes[n] has bit n of each pixel's gray. A new tile is black.
internal type Tile { planes: [Bits; 8] = [no_bits; 8] }

internal fn Tile.new() -> Tile { Tile {} }

internal inline fn column_bit(column: Column) -> u64 { u64(1) << (tile_width - 1 - column) }

internal fn Tile.gray_at(self, column: Column, line: Line) -> Gray {
  var gray: Gray = 0
  for plane in 0..8 {
    if @planes[plane][line] & column_bit(column) != 0 { gray |= u8(1) << plane }
  }

  gray
}

// Sets the covered pixels to a gray.
internal inline fn Tile.paint(edit self, cover: Bits, gray: Gray) {
  for plane in 0..8 {
    ink = u64(0) -% u64((gray >> plane) & 1)
    for line in 0..tile_height {
      @planes[plane][line] = (@planes[plane][line] & ~cover[line]) | (ink & cover[line])
    }
  }
}

// Moves every pixel one to the left, and puts these grays in the last column.
internal inline fn Tile.shift_in(edit self, grays: [Gray; tile_height]) {
  for plane in 0..8 {
    for line in 0..tile_height {
      @planes[plane][line] = (@planes[plane][line] <<% 1) | u64((grays[line] >> plane) & 1)
    }
  }
}

// Returns the pixels that are brighter here than in the other tile.
internal inline fn Tile.brighter_than(self, other: Tile) -> Bits {
  tested claim every line in 0..tile_height {
    every column in 0..tile_width {
      (result[line] & column_bit(column) != 0)
        == (@gray_at(column, line) > other.gray_at(column, line))
    }
  }

  // The highest plane in which two grays differ decides, so each one overrules those below it.
  var brighter = no_bits
  for plane in 0..8 {
    for line in 0..tile_height {
      ours = @planes[plane][line]
      differs = ours ^ other.planes[plane][line]
      brighter[line] = (ours & differs) | (brighter[line] & ~differs)
    }
  }

  brighter
}
