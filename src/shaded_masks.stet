// The tiles of thresholds that shaded pixels are compared with.
//
// A shaded pixel's threshold depends on its place in the texture as well as on its rank. Every tile
// starts at the texture's left edge, and covers one of its four bands of rows. So a cycle needs a
// mask for each band and each rank of a tile's first pixel.

import ./cycle { Cycle, Gray, Rank, add_ranks, max_length }
import ./texture { texture_size }
import ./tile { Column, Line, Tile, tile_height, tile_width }

internal const bands = texture_size / tile_height

internal type Band = Int where 0 <= it < bands

// There's room for the longest cycle, so that changing to another never allocates.
internal type ShadedMasks { internal readonly cycle: Cycle, tiles: List<Tile> }
  where tiles.size == bands * max_length
  claim every band in 0..bands {
    every first in 0..@cycle.length {
      is_shaded_mask(@tiles[band * max_length + first], @cycle, band, first)
    }
  }

// Whether each of a tile's pixels is the threshold for its own rank and place.
internal spec fn is_shaded_mask(tile: Tile, cycle: Cycle, band: Band, first: Int) -> Bool {
  opaque

  require 0 <= first < cycle.length

  every line in 0..tile_height {
    every column in 0..tile_width {
      tile.pixel(column, line) == threshold_at(cycle, band, first, column, line)
    }
  }
}

spec fn threshold_at(cycle: Cycle, band: Band, first: Int, column: Column, line: Line) -> Gray {
  opaque

  require 0 <= first < cycle.length

  rank = add_ranks(first, cycle.exact_rank(column, line, 0), cycle.length)
  cycle.shaded_threshold(rank, column, band * tile_height + line)
}

// Starts with the masks of the shortest cycle, which are the quickest to write.
internal fn ShadedMasks.new() -> ShadedMasks {
  var tiles = List.filled(bands * max_length, Tile())
  write_shaded_masks(edit tiles, Cycle(1))
  ShadedMasks { cycle: Cycle(1), tiles }
}

internal fn ShadedMasks.set_cycle(edit self, cycle: Cycle) {
  claim @cycle == cycle

  @cycle = cycle
  write_shaded_masks(edit @tiles, cycle)
}

internal inline fn ShadedMasks.mask(self, band: Band, first: Rank) -> read Tile {
  claim if first < @cycle.length { is_shaded_mask(result, @cycle, band, first) }

  @tiles[band * max_length + first]
}

// This goes pixel by pixel, since it can't slide a window as `write_plain_masks` does. The texture
// has to stay where it is in every mask, and a window would carry it along with the ranks.
simd fn write_shaded_masks(edit tiles: [Tile], cycle: Cycle) {
  require tiles.size == bands * max_length

  claim every band in 0..bands {
    every first in 0..cycle.length {
      is_shaded_mask(tiles[band * max_length + first], cycle, band, first)
    }
  }

  // How far each pixel's rank is ahead of the first one's.
  var ahead = [[Rank(0); tile_width]; tile_height]
  for line in 0..tile_height {
    for column in 0..tile_width { ahead[line][column] = cycle.rank(column, line, 0) }
  }

  for band in 0..bands {
    for first in 0..cycle.length {
      invariant every done in 0..band + 1 {
        every rank in 0..if done < band { Int(cycle.length) } else { first } {
          is_shaded_mask(tiles[done * max_length + rank], cycle, done, rank)
        }
      }

      tiles[band * max_length + first] = shaded_mask(cycle, band, first, ahead)
    }
  }
}

inline fn shaded_mask(
  cycle: Cycle,
  band: Band,
  first: Rank,
  ahead: [[Rank; tile_width]; tile_height],
) -> Tile {
  proved require first < cycle.length
  proved require every line in 0..tile_height {
    every column in 0..tile_width { ahead[line][column] == cycle.exact_rank(column, line, 0) }
  }

  claim is_shaded_mask(result, cycle, band, first)

  var thresholds = [[Gray(0); tile_width]; tile_height]
  for line in 0..tile_height {
    for column in 0..tile_width {
      invariant every y in 0..line + 1 {
        every x in 0..tile_width {
          if y < line or x < column { thresholds[y][x] == threshold_at(cycle, band, first, x, y) }
        }
      }

      rank = add_ranks(first, ahead[line][column], cycle.length)
      thresholds[line][column] = cycle.shaded_threshold(rank, column, band * tile_height + line)
    }
  }

  Tile.of(thresholds)
}
