// Why comparing tiles with masks makes the right frame. None of this is compiled.

part of masks

spec fn is_rendered_before(
  frame: Frame,
  canvas: Canvas,
  cycle: Cycle,
  number: Size,
  is_negative: Bool,
  across: Int,
  down: Int,
) -> Bool {
  every y in 0..frame.height {
    every x in 0..frame.width.round_up(8) {
      if is_before(x, y, across, down) {
        frame.pixel(x, y) == should_be_lit(canvas, cycle, number, is_negative, x, y)
      }
    }
  }
}

proof fn mask_lights_tile(masks: Masks, canvas: Canvas, number: Size, across: Size, down: Size) {
  require across < canvas.tiles_across(), down < canvas.tiles_down()

  spec rank = masks.cycle().exact_rank(across * tile_width, down * tile_height, number)
  claim every y in down * tile_height..(down + 1) * tile_height {
    every x in across * tile_width..(across + 1) * tile_width {
      has_column(canvas.tile_shading(across, down)[y % tile_height], x % tile_width)
        or should_be_lit(canvas, masks.cycle(), number, is_negative: false, x, y)
          == (canvas.tile(across, down).pixel(x % tile_width, y % tile_height)
            > masks.plain.mask(rank).pixel(x % tile_width, y % tile_height))
    }
  } by {
    ranks_add(
      masks.cycle(),
      across * tile_width,
      down * tile_height,
      number,
      x % tile_width,
      y % tile_height,
    )
  }
}

proof fn shaded_mask_lights_tile(
  mask: Tile,
  cycle: Cycle,
  canvas: Canvas,
  number: Size,
  across: Size,
  down: Size,
) {
  require across < canvas.tiles_across(), down < canvas.tiles_down()
  require is_shaded_mask(
    mask,
    cycle,
    down % bands,
    cycle.exact_rank(across * tile_width, down * tile_height, number),
  )

  claim every y in down * tile_height..(down + 1) * tile_height {
    every x in across * tile_width..(across + 1) * tile_width {
      not has_column(canvas.tile_shading(across, down)[y % tile_height], x % tile_width)
        or should_be_lit(canvas, cycle, number, is_negative: false, x, y)
          == (canvas.tile(across, down).pixel(x % tile_width, y % tile_height)
            > mask.pixel(x % tile_width, y % tile_height))
    }
  } by {
    mask_lights_pixel(
      mask,
      cycle,
      number,
      across,
      down,
      x,
      y,
      canvas.tile(across, down).pixel(x % tile_width, y % tile_height),
    )
  }
}

proof fn negative_is_opposite(canvas: Canvas, cycle: Cycle, number: Size, x: Int, y: Int) {
  claim should_be_lit(canvas, cycle, number, is_negative: true, x, y)
    == (0 <= x < canvas.width
      and 0 <= y < canvas.height
      and not should_be_lit(canvas, cycle, number, is_negative: false, x, y))
}
