// A block of 64 by 4 pixels, kept as eight bit planes. A plane's four words fill one 32-byte
// vector, so each operation here is a few instructions for each plane, and works on 256 pixels at
// once.

import ./cycle { Gray }

part tile_laws

internal const tile_width = 64
internal const tile_height = 4

internal type Column = Int where 0 <= it < tile_width
internal type Line = Int where 0 <= it < tile_height

// How many tiles it takes to cover a width or a height. Claims and `proved require`s use these.
internal spec fn tiles_across(width: Int) -> Int { width.ceil_div(tile_width) }
internal spec fn tiles_down(height: Int) -> Int { height.ceil_div(tile_height) }

// The same numbers, for code. Never call these from a `proved require`. If it calls ordinary code,
// a caller's release only assumes that the code returns, and then refuses `must not panic`.
internal inline fn count_tiles_across(width: Size) -> Size { width.ceil_div(tile_width) }
internal inline fn count_tiles_down(height: Size) -> Size { height.ceil_div(tile_height) }

// One bit for each pixel of a tile. Each line is a word, whose highest bit is its leftmost pixel.
internal type Bits = [u64; tile_height]

internal const no_bits: Bits = [0; tile_height]

// planes[n] has bit n of each pixel's gray. A new tile is black.
internal type Tile { planes: [Bits; 8] = [no_bits; 8] }

internal fn Tile.new() -> Tile {
  claim every line in 0..tile_height {
    every column in 0..tile_width { result.pixel(column, line) == 0 }
  }

  Tile {}
}

internal inline fn Tile.of(grays: [[Gray; tile_width]; tile_height]) -> Tile {
  claim every line in 0..tile_height {
    every column in 0..tile_width { result.pixel(column, line) == grays[line][column] }
  }

  var tile = Tile()
  for plane in 0..8 {
    for line in 0..tile_height { tile.planes[plane][line] = plane_of(grays[line], plane) }
  }

  tile
}

// Returns a line's word in one plane.
inline fn plane_of(grays: [Gray; tile_width], plane: Int) -> u64 {
  require 0 <= plane < 8

  var word: u64 = 0
  for column in 0..tile_width {
    word |= if (grays[column] >> plane) & 1 == 1 { column_bit(column) } else { 0 }
  }

  word
}

internal inline fn column_bit(column: Column) -> u64 { u64(1) << (tile_width - 1 - column) }

internal inline fn add_pixel(edit bits: Bits, column: Column, line: Line) {
  claim every y in 0..tile_height {
    every x in 0..tile_width {
      has_column(bits[y], x) == (has_column((old bits)[y], x) or (x == column and y == line))
    }
  }

  for y in 0..tile_height {
    bits[y] |= if y == line { column_bit(column) } else { 0 }
  }
}

// Takes the covered pixels' bits from `inside`, and the others' from `outside`.
internal inline fn blend(cover: Bits, inside: Bits, outside: Bits) -> Bits {
  claim every line in 0..tile_height {
    every column in 0..tile_width {
      has_column(result[line], column)
        == if has_column(cover[line], column) {
          has_column(inside[line], column)
        } else {
          has_column(outside[line], column)
        }
    }
  }

  var bits = no_bits
  for line in 0..tile_height {
    bits[line] = (inside[line] & cover[line]) | (outside[line] & ~cover[line])
  }

  bits
}

// Inverts the covered pixels' bits, and keeps the others.
internal inline fn invert(cover: Bits, bits: Bits) -> Bits {
  claim every line in 0..tile_height {
    every column in 0..tile_width {
      has_column(result[line], column)
        == (has_column(bits[line], column) != has_column(cover[line], column))
    }
  }

  var inverted = no_bits
  for line in 0..tile_height { inverted[line] = bits[line] ^ cover[line] }
  inverted
}

// Whether a line's word has this column's bit. It has none outside the tile.
internal spec fn has_column(word: u64, column: Int) -> Bool {
  opaque
  has_bit(word, tile_width - 1 - column)
}

// A pixel's gray. Other modules' proofs use this, and never look at the planes.
internal spec fn Tile.pixel(self, column: Int, line: Line) -> Int {
  opaque

  claim 0 <= result <= 255

  @low_bits(column, line, 8)
}

internal fn Tile.gray_at(self, column: Column, line: Line) -> Gray {
  claim result == @pixel(column, line)

  var gray: Gray = 0
  for plane in 0..8 {
    invariant gray == @low_bits(column, line, plane)

    if @planes[plane][line] & column_bit(column) != 0 { gray |= u8(1) << plane }
  }

  gray
}

// Sets the covered pixels to a gray.
internal inline fn Tile.paint(edit self, cover: Bits, gray: Gray) {
  claim every line in 0..tile_height {
    every column in 0..tile_width {
      @pixel(column, line)
        == if has_column(cover[line], column) { gray } else { (old self).pixel(column, line) }
    }
  } by {
    planes_spell(old self, column, line, u8((old self).pixel(column, line)))
    planes_spell(self, column, line, u8((old self).pixel(column, line)))
    planes_spell(self, column, line, gray)
  }

  for plane in 0..8 {
    invariant every later in plane..8 { @planes[later] == (old @planes)[later] }
    invariant every done in 0..plane {
      every line in 0..tile_height {
        every column in 0..tile_width {
          has_column(@planes[done][line], column)
            == if has_column(cover[line], column) {
              has_bit(gray, done)
            } else {
              has_column((old @planes)[done][line], column)
            }
        }
      }
    }

    ink = u64(0) -% u64((gray >> plane) & 1)
    for line in 0..tile_height {
      @planes[plane][line] = (@planes[plane][line] & ~cover[line]) | (ink & cover[line])
    }
  }
}

// Moves every pixel one to the left, and puts these grays in the last column.
internal inline fn Tile.shift_in(edit self, grays: [Gray; tile_height]) {
  claim every line in 0..tile_height {
    every column in 0..tile_width {
      @pixel(column, line)
        == if column == tile_width - 1 { grays[line] } else { (old self).pixel(column + 1, line) }
    }
  } by {
    if column < tile_width - 1 {
      planes_spell(old self, column + 1, line, u8((old self).pixel(column + 1, line)))
      planes_spell(self, column, line, u8((old self).pixel(column + 1, line)))
    }

    planes_spell(self, column, line, grays[line])
  }

  for plane in 0..8 {
    invariant every later in plane..8 { @planes[later] == (old @planes)[later] }
    invariant every done in 0..plane {
      every line in 0..tile_height {
        every column in 0..tile_width {
          has_column(@planes[done][line], column)
            == if column == tile_width - 1 {
              has_bit(grays[line], done)
            } else {
              has_column((old @planes)[done][line], column + 1)
            }
        }
      }
    }

    for line in 0..tile_height {
      @planes[plane][line] = (@planes[plane][line] <<% 1) | u64((grays[line] >> plane) & 1)
    }
  }
}

// Returns the pixels that are brighter here than in the other tile.
internal inline fn Tile.brighter_than(self, other: Tile) -> Bits {
  claim every line in 0..tile_height {
    every column in 0..tile_width {
      has_column(result[line], column) == (@pixel(column, line) > other.pixel(column, line))
    }
  }

  // The highest plane in which two grays differ decides, so each one overrules those below it.
  var brighter = no_bits
  for plane in 0..8 {
    invariant every line in 0..tile_height {
      every column in 0..tile_width {
        has_column(brighter[line], column)
          == (@low_bits(column, line, plane) > other.low_bits(column, line, plane))
      }
    }

    for line in 0..tile_height {
      ours = @planes[plane][line]
      differs = ours ^ other.planes[plane][line]
      brighter[line] = (ours & differs) | (brighter[line] & ~differs)
    }
  }

  brighter
}
