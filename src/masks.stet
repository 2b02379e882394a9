// Turns a canvas into the frames of a cycle, a word at a time.
//
// A pixel is on if it's brighter than the threshold for its rank. The rank of a tile's first pixel
// settles those of all the others, so a cycle needs only a few tiles of thresholds, and a frame is
// made by comparing each of the canvas's tiles with one of those masks. Plain and shaded pixels
// each have their own.

import ./canvas { Canvas, is_before }
import ./cycle { Cycle, Gray, add_ranks, ranks_add }
import ./frame { Frame }
import ./plain_masks { PlainMasks, is_plain_mask }
import ./shaded_masks { ShadedMasks, bands, is_shaded_mask }
import ./texture { texture_size }
import ./tile {
  Tile, blend, count_tiles_down, has_column, invert, no_bits, tile_height, tile_width, tiles_across,
  tiles_down,
}

part masks_laws

// The plain masks are always the present cycle's. The shaded ones take far longer to write, so they
// stay an earlier cycle's until there's a shaded pixel to show.
internal type Masks { plain: PlainMasks, shaded: ShadedMasks }

internal fn Masks.new(cycle: Cycle) -> Masks {
  claim result.cycle() == cycle

  Masks { plain: PlainMasks(cycle), shaded: ShadedMasks() }
}

internal inline fn Masks.cycle(self) -> Cycle { @plain.cycle }

internal fn Masks.set_cycle(edit self, cycle: Cycle) {
  claim @cycle() == cycle

  @plain.set_cycle(cycle)
}

// Makes the frame that has this number within the cycle, or its negative. If the shaded masks are
// another cycle's, it rewrites them at the first tile that has shading. Looking for that tile
// beforehand would add a pass over the canvas to the frames of a plain picture.
internal simd fn Masks.update_and_render(
  edit self,
  canvas: Canvas,
  number: Size,
  is_negative: Bool,
  edit frame: Frame,
) {
  require frame.width == canvas.width, frame.height == canvas.height

  claim @cycle() == (old self).cycle()
  claim every y in 0..canvas.height {
    every x in 0..canvas.width.round_up(8) {
      frame.pixel(x, y) == should_be_lit(canvas, @cycle(), number, is_negative, x, y)
    }
  }

  plain = @plain  // Reading the field inside the loop would make a frame about 5% slower.
  length = plain.cycle.length
  step_right = plain.cycle.rank(tile_width, 0, 0)
  step_down = plain.cycle.rank(0, tile_height, 0)
  var first_rank: Int = plain.cycle.rank(0, 0, number)
  for down in 0..count_tiles_down(canvas.height) {
    invariant first_rank == plain.cycle.exact_rank(0, down * tile_height, number)

    tiles = canvas.tile_row(down)
    shading = canvas.shading_row(down)
    var rank = first_rank
    for across, tile in tiles {
      invariant rank == plain.cycle.exact_rank(across * tile_width, down * tile_height, number)
      invariant is_rendered_before(frame, canvas, plain.cycle, number, is_negative, across, down)

      plain_mask = plain.mask(rank)
      proof mask_lights_tile(plain_mask, false, canvas, plain.cycle, number, across, down)
      var bits = tile.brighter_than(plain_mask)
      if shading[across] != no_bits {
        if @shaded.cycle != plain.cycle { @shaded.set_cycle(plain.cycle) }
        shaded_mask = @shaded.mask(down % bands, rank)
        proof mask_lights_tile(shaded_mask, true, canvas, plain.cycle, number, across, down)
        bits = blend(shading[across], tile.brighter_than(shaded_mask), bits)
      }

      if is_negative { bits = invert(canvas.tile_cover(across, down), bits) }
      prove every y in down * tile_height..(down + 1) * tile_height {
        every x in across * tile_width..(across + 1) * tile_width {
          has_column(bits[y % tile_height], x % tile_width)
            == should_be_lit(canvas, plain.cycle, number, is_negative, x, y)
        }
      } by {
        negative_is_opposite(canvas, plain.cycle, number, x, y)
      }

      frame.store_tile(across, down, bits)
      proof ranks_add(plain.cycle, across * tile_width, down * tile_height, number, tile_width, 0)
      rank = add_ranks(rank, step_right, length)
    }

    proof ranks_add(plain.cycle, 0, down * tile_height, number, 0, tile_height)
    first_rank = add_ranks(first_rank, step_down, length)
  }
}

// Whether a pixel should be on, in the frame that has this number. Those that pad a row never are.
internal spec fn should_be_lit(
  canvas: Canvas,
  cycle: Cycle,
  number: Size,
  is_negative: Bool,
  x: Int,
  y: Int,
) -> Bool {
  opaque
  0 <= x < canvas.width
    and 0 <= y < canvas.height
    and canvas.is_on(cycle, x, y, number) != is_negative
}
