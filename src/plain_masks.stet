// The tiles of thresholds that plain pixels are compared with.
//
// A plain pixel's threshold depends only on its rank. So a cycle needs a mask for each rank of a
// tile's first pixel.

import ./cycle { Cycle, Gray, Rank, add_ranks, every_rank_has_a_column, max_length, ranks_add }
import ./tile { Tile, tile_height, tile_width }

// There's room for the longest cycle, so that changing to another never allocates.
internal type PlainMasks { internal readonly cycle: Cycle, tiles: List<Tile> }
  where tiles.size == max_length
  claim every first in 0..@cycle.length { is_plain_mask(@tiles[first], @cycle, first) }

// Whether each of a tile's pixels is the threshold for its own rank, when the first has this one.
internal spec fn is_plain_mask(tile: Tile, cycle: Cycle, first: Int) -> Bool {
  opaque

  require 0 <= first < cycle.length

  every line in 0..tile_height {
    every column in 0..tile_width {
      tile.pixel(column, line)
        == cycle.threshold(add_ranks(first, cycle.exact_rank(column, line, 0), cycle.length))
    }
  }
}

internal fn PlainMasks.new(cycle: Cycle) -> PlainMasks {
  claim result.cycle == cycle

  var tiles = List.filled(max_length, Tile())
  write_plain_masks(edit tiles, cycle)
  PlainMasks { cycle, tiles }
}

internal fn PlainMasks.set_cycle(edit self, cycle: Cycle) {
  claim @cycle == cycle

  @cycle = cycle
  write_plain_masks(edit @tiles, cycle)
}

internal inline fn PlainMasks.mask(self, first: Rank) -> read Tile {
  claim if first < @cycle.length { is_plain_mask(result, @cycle, first) }

  @tiles[first]
}

// Moving a plain mask one pixel along gives the mask of another rank. So this slides a window, and
// works out one new column for each mask, where `write_shaded_masks` has to work out all 64.
simd fn write_plain_masks(edit tiles: [Tile], cycle: Cycle) {
  require tiles.size == max_length

  claim every rank in 0..cycle.length { is_plain_mask(tiles[rank], cycle, rank) } by {
    every_rank_has_a_column(cycle, rank)
  }

  // The window slides along the top of the first frame. Its left edge meets every rank once.
  var window = Tile()
  for right in 0..cycle.length + tile_width - 1 {
    invariant every line in 0..tile_height {
      every column in max(tile_width - right, 0)..tile_width {
        window.pixel(column, line)
          == cycle.threshold(cycle.exact_rank(right - tile_width + column, line, 0))
      }
    }

    invariant every x in 0..right - (tile_width - 1) {
      is_plain_mask(tiles[cycle.exact_rank(x, 0, 0)], cycle, cycle.exact_rank(x, 0, 0))
    }

    var thresholds = [Gray(0); tile_height]
    for line in 0..tile_height {
      thresholds[line] = cycle.threshold(cycle.rank(right, line, 0))
    }

    window.shift_in(thresholds)
    left = right - (tile_width - 1)
    if left < 0 { continue }

    prove every line in 0..tile_height {
      every column in 0..tile_width {
        cycle.exact_rank(left + column, line, 0) == add_ranks(
          cycle.exact_rank(left, 0, 0),
          cycle.exact_rank(column, line, 0),
          cycle.length,
        )
      }
    } by {
      ranks_add(cycle, left, 0, 0, column, line)
    }

    prove is_plain_mask(window, cycle, cycle.exact_rank(left, 0, 0))
    tiles[cycle.rank(left, 0, 0)] = window
  }
}
