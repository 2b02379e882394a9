import ./src/samples { noise, sample_panel }

test "changes in the middle of a cycle, even refused ones, leave its frames as they were" {
  var display = Display(sample_panel(), noise(9, 2, 0), 25)
  undisturbed = run_cycle(edit display, [])
  changes: List<Change> = [
    :show(noise(9, 2, 1)),
    :show(Canvas(1, 1)),
    :set_temperature(0),
    :set_negative(true),
  ]
  expect undisturbed.size == 3
  expect run_cycle(edit display, [changes]) == undisturbed
  expect run_cycle(edit display, []).size == 9
  expect display.picture == noise(9, 2, 1) and display.shows_negative
}

test "a picture that's left for the running cycle's length gets a whole cycle, even a longer one" {
  var display = Display(sample_panel(), noise(9, 2, 0), 25)
  for _ in 0..each(0..3) { display.advance() }
  display.set_temperature(0)

  var alone = Display(sample_panel(), noise(9, 2, 1), 0)
  later: List<List<Change>> = [[], [], [:show(noise(9, 2, 2))]]
  expect cycle_after(edit display, :show(noise(9, 2, 1)), later) == run_cycle(edit alone, [])
}
