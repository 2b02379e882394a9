// Ties a pixel's gray to its bits in the planes. None of this is compiled.

part of tile

// The number that a pixel's bits in the lowest few planes make.
spec fn Tile.low_bits(self, column: Int, line: Line, count: Int) -> Int {
  require 0 <= count <= 8
  claim 0 <= result < 1 << count

  if count == 0 { return 0 }
  highest = if has_column(@planes[count - 1][line], column) { 1 << (count - 1) } else { 0 }
  highest + @low_bits(column, line, count - 1)
}

proof fn planes_spell(tile: Tile, column: Column, line: Line, gray: Gray) {
  claim (tile.pixel(column, line) == gray) == every plane in 0..8 {
    has_column(tile.planes[plane][line], column) == has_bit(gray, plane)
  }

  low_planes_spell(tile, column, line, gray, 8)
}

proof fn low_planes_spell(tile: Tile, column: Column, line: Line, gray: Gray, count: Int) {
  require 0 <= count <= 8
  claim (tile.low_bits(column, line, count) == Int(gray) % (1 << count))
    == every plane in 0..count {
      has_column(tile.planes[plane][line], column) == has_bit(gray, plane)
    }

  if count > 0 {
    low_planes_spell(tile, column, line, gray, count - 1)
    prove Int(gray) % (1 << count)
      == Int(gray) % (1 << (count - 1))
        + if has_bit(gray, count - 1) { 1 << (count - 1) } else { 0 }
  }
}
