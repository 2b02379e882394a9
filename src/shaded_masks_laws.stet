// Why a few masks are enough for the whole canvas. None of this is compiled.

part of shaded_masks

// A tile's mask fits each of its pixels, wherever the tile is on the canvas.
internal proof fn mask_lights_pixel(
  mask: Tile,
  cycle: Cycle,
  number: Size,
  across: Size,
  down: Size,
  x: Int,
  y: Int,
  gray: Int,
) {
  require x >= 0, y >= 0, x / tile_width == across, y / tile_height == down, 0 <= gray <= 255
  require is_shaded_mask(
    mask,
    cycle,
    down % bands,
    cycle.exact_rank(across * tile_width, down * tile_height, number),
  )

  // Only the black pixels that pad a canvas can be too far out to be Sizes.
  claim if gray == 0 { not (gray > mask.pixel(x % tile_width, y % tile_height)) }
  claim if x <= 1 << 56 and y <= 1 << 56 {
    cycle.is_shaded_on(u8(gray), x, y, number)
      == (gray > mask.pixel(x % tile_width, y % tile_height))
  }

  ranks_add(cycle, across * tile_width, down * tile_height, number, x % tile_width, y % tile_height)
  prove x % tile_width % texture_size == x % texture_size
  prove (down % bands * tile_height + y % tile_height) % texture_size == y % texture_size
  prove mask.pixel(x % tile_width, y % tile_height) == cycle.shaded_threshold(
    cycle.exact_rank(x, y, number),
    x % tile_width,
    down % bands * tile_height + y % tile_height,
  )
}
