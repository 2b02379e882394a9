// Turns a canvas into the frames of a cycle, a word at a time.
//
// A pixel is on if it's brighter than the threshold for its rank. The rank of a tile's first pixel
// settles those of all the others, so a cycle needs just one tile of thresholds for each rank, and
// a frame is made by comparing each of the canvas's tiles with one of those masks. Shaded pixels
// have masks of their own, which are only written for a cycle once it has such a pixel to show.

import ./canvas { Canvas, is_before }
import ./cycle { Cycle, Gray, add_ranks, every_rank_has_a_column, max_length, ranks_add }
import ./frame { Frame }
import ./shaded_masks { ShadedMasks, bands, is_shaded_mask, mask_lights_pixel }
import ./tile { Tile, blend, has_column, invert, no_bits, tile_height, tile_width }

part masks_laws

// There's room for the longest cycle, so that changing to another never allocates.
internal type Masks { internal readonly cycle: Cycle, by_rank: List<Tile>, shaded: ShadedMasks }
  where by_rank.size == max_length
  claim every rank in 0..@cycle.length { is_mask(@by_rank[rank], @cycle, rank) }

// Whether each of a tile's pixels is the threshold for its own rank, when the first has this one.
spec fn is_mask(tile: Tile, cycle: Cycle, first: Int) -> Bool {
  opaque

  require 0 <= first < cycle.length

  every line in 0..tile_height {
    every column in 0..tile_width {
      tile.pixel(column, line)
        == cycle.threshold(add_ranks(first, cycle.exact_rank(column, line, 0), cycle.length))
    }
  }
}

internal fn Masks.new(cycle: Cycle) -> Masks {
  claim result.cycle == cycle

  var by_rank = List.filled(max_length, Tile())
  write_masks(edit by_rank, cycle)
  Masks { cycle, by_rank, shaded: ShadedMasks() }
}

internal fn Masks.set_cycle(edit self, cycle: Cycle) {
  claim @cycle == cycle

  @cycle = cycle
  write_masks(edit @by_rank, cycle)
}

simd fn write_masks(edit by_rank: [Tile], cycle: Cycle) {
  require by_rank.size == max_length

  claim every rank in 0..cycle.length { is_mask(by_rank[rank], cycle, rank) } by {
    every_rank_has_a_column(cycle, rank)
  }

  // A window slides along the top of the first frame. Its left edge meets every rank once.
  var window = Tile()
  for right in 0..cycle.length + tile_width - 1 {
    invariant every line in 0..tile_height {
      every column in max(tile_width - right, 0)..tile_width {
        window.pixel(column, line)
          == cycle.threshold(cycle.exact_rank(right - tile_width + column, line, 0))
      }
    }

    invariant every x in 0..right - (tile_width - 1) {
      is_mask(by_rank[cycle.exact_rank(x, 0, 0)], cycle, cycle.exact_rank(x, 0, 0))
    }

    var thresholds = [Gray(0); tile_height]
    for line in 0..tile_height {
      thresholds[line] = cycle.threshold(cycle.rank(right, line, 0))
    }

    window.shift_in(thresholds)
    left = right - (tile_width - 1)
    if left < 0 { continue }

    prove every line in 0..tile_height {
      every column in 0..tile_width {
        cycle.exact_rank(left + column, line, 0) == add_ranks(
          cycle.exact_rank(left, 0, 0),
          cycle.exact_rank(column, line, 0),
          cycle.length,
        )
      }
    } by {
      ranks_add(cycle, left, 0, 0, column, line)
    }

    prove is_mask(window, cycle, cycle.exact_rank(left, 0, 0))
    by_rank[cycle.rank(left, 0, 0)] = window
  }
}

// Makes the frame that has this number within the cycle, or its negative.
internal simd fn Masks.render(
  edit self,
  canvas: Canvas,
  number: Size,
  is_negative: Bool,
  edit frame: Frame,
) {
  require frame.width == canvas.width, frame.height == canvas.height

  claim @cycle == old @cycle
  claim every y in 0..canvas.height {
    every x in 0..canvas.width.round_up(8) {
      frame.pixel(x, y) == should_be_lit(canvas, @cycle, number, is_negative, x, y)
    }
  }

  length = @cycle.length
  step_right = @cycle.rank(tile_width, 0, 0)
  step_down = @cycle.rank(0, tile_height, 0)
  var first_rank: Int = @cycle.rank(0, 0, number)
  for down in 0..canvas.tiles_down() {
    invariant first_rank == @cycle.exact_rank(0, down * tile_height, number)

    tiles = canvas.tile_row(down)
    shading = canvas.shading_row(down)
    var rank = first_rank
    for across, tile in tiles {
      invariant rank == @cycle.exact_rank(across * tile_width, down * tile_height, number)
      invariant is_rendered_before(frame, canvas, @cycle, number, is_negative, across, down)

      var bits = tile.brighter_than(@by_rank[rank])
      if shading[across] != no_bits {
        if @shaded.cycle != @cycle { @shaded.set_cycle(@cycle) }
        mask = @shaded.mask(down % bands, rank)
        proof shaded_mask_lights_tile(mask, @cycle, canvas, number, across, down)
        bits = blend(shading[across], tile.brighter_than(mask), bits)
      }

      proof mask_lights_tile(self, canvas, number, across, down)
      if is_negative { bits = invert(canvas.tile_cover(across, down), bits) }
      prove every y in down * tile_height..(down + 1) * tile_height {
        every x in across * tile_width..(across + 1) * tile_width {
          has_column(bits[y % tile_height], x % tile_width)
            == should_be_lit(canvas, @cycle, number, is_negative, x, y)
        }
      } by {
        negative_is_opposite(canvas, @cycle, number, x, y)
      }

      frame.store_tile(across, down, bits)
      proof ranks_add(@cycle, across * tile_width, down * tile_height, number, tile_width, 0)
      rank = add_ranks(rank, step_right, length)
    }

    proof ranks_add(@cycle, 0, down * tile_height, number, 0, tile_height)
    first_rank = add_ranks(first_rank, step_down, length)
  }
}

// Whether a pixel should be on, in the frame that has this number. Those that pad a row never are.
internal spec fn should_be_lit(
  canvas: Canvas,
  cycle: Cycle,
  number: Size,
  is_negative: Bool,
  x: Int,
  y: Int,
) -> Bool {
  opaque
  0 <= x < canvas.width
    and 0 <= y < canvas.height
    and canvas.is_on(cycle, x, y, number) != is_negative
}
