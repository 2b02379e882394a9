test "every plain mask of every cycle has the right thresholds" {
  set_time_limit(120s)

  // Going down, each cycle is built over what a longer one left behind.
  var masks = PlainMasks(Cycle(1))
  for length in reverse 1..max_length + 1 {
    cycle = Cycle(length)
    masks.set_cycle(cycle)
    for number in 0..length {
      mask = masks.mask(cycle.rank(0, 0, number))
      expect every y in 0..tile_height {
        every x in 0..tile_width {
          mask.gray_at(x, y) == cycle.threshold(cycle.rank(x, y, number))
        }
      }
    }
  }
}
