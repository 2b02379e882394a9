// Why comparing tiles with masks makes the right frame. None of this is compiled.

part of masks

spec fn is_rendered_before(
  frame: Frame,
  canvas: Canvas,
  cycle: Cycle,
  number: Size,
  is_negative: Bool,
  across: Int,
  down: Int,
) -> Bool {
  every y in 0..frame.height {
    every x in 0..frame.width.round_up(8) {
      if is_before(x, y, across, down) {
        frame.pixel(x, y) == should_be_lit(canvas, cycle, number, is_negative, x, y)
      }
    }
  }
}

// Whether this is the plain or the shaded mask for a tile, in the frame that has this number.
spec fn is_mask_for(
  mask: Tile,
  is_shaded: Bool,
  cycle: Cycle,
  number: Size,
  across: Size,
  down: Size,
) -> Bool {
  first = cycle.exact_rank(across * tile_width, down * tile_height, number)
  if is_shaded {
    is_shaded_mask(mask, cycle, down % bands, first)
  } else {
    is_plain_mask(mask, cycle, first)
  }
}

// A tile's mask is right for all its pixels of that kind, wherever the tile is on the canvas.
proof fn mask_lights_tile(
  mask: Tile,
  is_shaded: Bool,
  canvas: Canvas,
  cycle: Cycle,
  number: Size,
  across: Size,
  down: Size,
) {
  require across < tiles_across(canvas.width), down < tiles_down(canvas.height)
  require is_mask_for(mask, is_shaded, cycle, number, across, down)

  claim every y in down * tile_height..(down + 1) * tile_height {
    every x in across * tile_width..(across + 1) * tile_width {
      has_column(canvas.tile_shading(across, down)[y % tile_height], x % tile_width) != is_shaded
        or should_be_lit(canvas, cycle, number, is_negative: false, x, y)
          == (canvas.tile(across, down).pixel(x % tile_width, y % tile_height)
            > mask.pixel(x % tile_width, y % tile_height))
    }
  } by {
    mask_lights_pixel(mask, is_shaded, cycle, number, across, down, x, y)
  }
}

// The same for one pixel, whatever its gray. The mask has the threshold for the pixel's own rank,
// and for its place in the texture if it's shaded.
proof fn mask_lights_pixel(
  mask: Tile,
  is_shaded: Bool,
  cycle: Cycle,
  number: Size,
  across: Size,
  down: Size,
  x: Int,
  y: Int,
) {
  require x >= 0, y >= 0, x / tile_width == across, y / tile_height == down
  require is_mask_for(mask, is_shaded, cycle, number, across, down)

  spec threshold = mask.pixel(x % tile_width, y % tile_height)

  // Only the pixels that pad a canvas can be too far out to be Sizes.
  claim if x <= Size.largest() and y <= Size.largest() {
    every gray: Gray {
      (gray > threshold)
        == if is_shaded {
          cycle.is_shaded_on(gray, x, y, number)
        } else {
          cycle.is_on(gray, x, y, number)
        }
    }
  }

  spec rank = cycle.exact_rank(x, y, number)
  ranks_add(cycle, across * tile_width, down * tile_height, number, x % tile_width, y % tile_height)
  if is_shaded {
    spec line = down % bands * tile_height + y % tile_height
    prove x % tile_width % texture_size == x % texture_size
    prove line % texture_size == y % texture_size
    prove threshold == cycle.shaded_threshold(rank, x % tile_width, line)
  } else {
    prove threshold == cycle.threshold(rank)
  }
}

proof fn negative_is_opposite(canvas: Canvas, cycle: Cycle, number: Size, x: Int, y: Int) {
  claim should_be_lit(canvas, cycle, number, is_negative: true, x, y)
    == (0 <= x < canvas.width
      and 0 <= y < canvas.height
      and not should_be_lit(canvas, cycle, number, is_negative: false, x, y))
}
