// The whole package in one test. Those of each feature, as a caller sees it, are in test/.

test "a picture goes from a canvas, through a display, to a simulated panel" {
  table = [Row { celsius: -20, response: 2s }, Row { celsius: 25, response: 150ms }]
  sample = Panel(frame_time: 8ms, flicker_limit: 10.0, table: table)
  var picture = Canvas(3 * char_width, line_height)
  picture.clear(white)
  picture.fill(0, 0, char_width, line_height, 85)
  picture.text(char_width, 0, "T", black)

  var screen = Display(sample, picture, celsius: -20)
  var preview = Simulator(sample, picture.width, picture.height, celsius: -20)
  for _ in 0..10s / 8ms {
    screen.advance()
    preview.drive(screen.frame)
  }

  // A third of 23 frames is nearest to 8.
  expect screen.cycle().length == 23 and screen.cycle().frames_on(85) == 8
  expect (preview.brightness_at(0, 0) else -1.0).is_near(8.0 / 23.0, 0.01)
  expect preview.brightness_at(char_width, 0) == 0.0
  expect (preview.brightness_at(2 * char_width, 0) else -1.0).is_near(1.0, 0.001)
}
