test "every pair of grays is compared correctly" {
  // The tile has each of the 256 grays once.
  var ramp = Tile()
  for column in 0..tile_width {
    ramp.shift_in([u8(column), u8(64 + column), u8(128 + column), u8(192 + column)])
  }

  for threshold in 0..=255 {
    var flat = Tile()
    flat.paint([u64.max_value(); tile_height], u8(threshold))
    brighter = ramp.brighter_than(flat)
    for gray in 0..=255 {
      expect (brighter[gray / 64] & column_bit(gray % 64) != 0) == (gray > threshold)
    }
  }
}
