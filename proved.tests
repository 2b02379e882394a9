import ./src/samples { noise, sample_panel }

test "changes in the middle of a cycle, even refused ones, leave its frames as they were" {
  var display = Display(sample_panel(), noise(9, 2, 0), 25)
  undisturbed = run_cycle(edit display, [])
  changes: List<Change> = [
    :show(noise(9, 2, 1)),
    :show(Canvas(1, 1)),
    :set_temperature(0),
    :set_negative(true),
  ]
  expect undisturbed.size == 3
  expect run_cycle(edit display, [changes]) == undisturbed
  expect run_cycle(edit display, []).size == 9
  expect display.picture == noise(9, 2, 1) and display.shows_negative
}
