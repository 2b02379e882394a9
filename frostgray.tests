import ./src/samples { demo_panel, filled, one_row_panel, screen_light, shaded }

test "a picture goes from a canvas, through a display, to a simulated panel" {
  table = [Row { celsius: -20, response: 2s }, Row { celsius: 25, response: 150ms }]
  sample = Panel(frame_time: 8ms, flicker_limit: 10.0, table: table)
  var picture = Canvas(3 * char_width, line_height)
  picture.clear(white)
  picture.fill(0, 0, char_width, line_height, 85)
  picture.text(char_width, 0, "T", black)

  var screen = Display(sample, picture, celsius: -20)
  var preview = Simulator(sample, picture.width, picture.height, celsius: -20)
  for _ in 0..10s / 8ms {
    screen.advance()
    preview.drive(screen.frame)
  }

  // A third of 23 frames is nearest to 8.
  expect screen.cycle().length == 23 and screen.cycle().frames_on(85) == 8
  expect (preview.brightness_at(0, 0) else -1.0).is_near(8.0 / 23.0, 0.01)
  expect preview.brightness_at(char_width, 0) == 0.0
  expect (preview.brightness_at(2 * char_width, 0) else -1.0).is_near(1.0, 0.001)
}

fn next_frames(edit screen: Display, count: Int) -> List<Frame> {
  var frames = List<Frame>()
  for _ in 0..count {
    screen.advance()
    frames.push(screen.frame)
  }

  frames
}

fn one_cycle(picture: Canvas, celsius: Int) -> List<Frame> {
  var screen = Display(demo_panel(), picture, celsius)
  next_frames(edit screen, screen.cycle().length)
}

// Returns how many of the frames each pixel of a square is on for.
fn counts(frames: [Frame], left: Int = 0, top: Int = 0, side: Size = 16) -> List<Int> {
  List.filled_by(
    side * side,
    at => frames.count(one => one.is_on(left + at % side, top + at / side)),
  )
}

// Returns the mean of the top left 16 by 16 pixels.
fn mean_brightness(preview: Simulator) -> F64 {
  pixels =
    List.filled_by(256, at => preview.brightness_at(at % 16, at / 16) else panic("it's inside"))
  pixels.sum() / 256.0
}

test "shading keeps a gray that a fill shows as white" {
  mixed = counts(one_cycle(shaded(16, 16, 235), 20))
  expect mixed.count(n => n == 3) == 196 and mixed.count(n => n == 2) == 60 and mixed.sum() == 708
  expect counts(one_cycle(filled(16, 16, each(235, white)), 20)).sum() == 768
}

test "shading keeps four grays apart that fills would merge" {
  (gray, total) = each((u8(211), 635), (187, 563), (163, 491), (139, 419))
  expect counts(one_cycle(shaded(100, 30, gray), 20), 57, 3).sum() == total
  expect counts(one_cycle(filled(100, 30, gray), 20), 57, 3).sum() == 512
}

test "a gray that the cycle shows exactly has no texture" {
  frames = one_cycle(shaded(100, 30, 170), 20)
  for at in 0..100 * 30 { expect counts(frames, at % 100, at / 100, 1) == [2] }
}

test "in a cycle of one frame, a shaded gray is a still pattern" {
  (gray, lit) = each((u8(0), 0), (1, 1), (128, 129), (254, 255), (255, 256))
  var screen = Display(demo_panel(0.0), shaded(16, 16, gray), 20)
  frames = next_frames(edit screen, 5)
  expect screen.cycle().length == 1 and counts(frames[..1]).sum() == lit
  expect frames.all(one => one == frames[0])
}

test "a shaded gray doesn't pulse in a cycle of two frames" {
  frames = one_cycle(shaded(32, 32, 64), 25)
  expect frames.size == 2
  for at in 0..17 * 17 {
    square = counts(frames, at % 17, at / 17)
    expect square.count(n => n == 1) == 129 and square.count(n => n == 0) == 127
  }

  for one in frames {
    for at in 0..25 * 25 { expect 9 <= counts([one], at % 25, at / 25, 8).sum() <= 24 }
  }
}

test "shaded fills have no seams, wherever they start" {
  var strips = Canvas(70, 9), huge = Canvas(70, 9)
  for x in 0..70 { strips.shade(x, 0, 1, 9, 100) }
  huge.shade(-1000, -1000, 5000, 5000, 100)

  celsius = each(25, 20, 0, -40)
  frames = one_cycle(shaded(70, 9, 100), celsius)
  expect one_cycle(strips, celsius) == frames and one_cycle(huge, celsius) == frames
  for one in frames {
    expect every y in 0..9 { one.row(y)[8] & 0b11 == 0 }
  }
}

test "a shaded fill with no width changes nothing" {
  before = each(filled(70, 9, 100), shaded(70, 9, 100))
  var picture = copy before
  picture.shade(10, 0, each(0, -3), 9, 200)
  expect picture == before
}

test "text stays solid on shading of its own gray, and leaves the rest as it was" {
  var picture = shaded(16, 16, 60), glyph = Canvas(16, 16)
  picture.text(4, 4, "A", 60)
  glyph.text(4, 4, "A", white)
  (frames, without) = (one_cycle(picture, 20), one_cycle(shaded(16, 16, 60), 20))
  for at, count in counts(frames) {
    (x, y) = (at % 16, at / 16)
    expect picture.gray_at(x, y) == 60
    if glyph.gray_at(x, y) == white {
      expect picture.is_shaded_at(x, y) == false and count == 1
    } else {
      expect picture.is_shaded_at(x, y) == true
      expect frames.map(one => one.is_on(x, y)) == without.map(one => one.is_on(x, y))
    }
  }

  picture.clear(60)
  expect every at in 0..256 { picture.is_shaded_at(at % 16, at / 16) == false }
  expect counts(one_cycle(picture, 20)).sum() == 256
}

test "shading is copied when it's shown, and waits for the cycle to end" {
  var screen = Display(demo_panel(), filled(16, 16, 235), 20), picture = shaded(16, 16, 235)
  screen.advance()
  screen.show(picture)
  picture.clear(black)
  expect counts(next_frames(edit screen, 2)).sum() == 2 * 256
  expect counts(next_frames(edit screen, 3)).sum() == 708
}

test "the simulator previews shading" {
  (picture, mean, tolerance) =
    each((shaded(16, 16, 235), 0.922, 0.01), (filled(16, 16, 235), 1.0, 0.0))
  expect mean_brightness(Simulator.settled(demo_panel(), picture, 20)).is_near(mean, tolerance)
}

test "no two shaded grays have the same total, at any temperature" {
  var ramp = Canvas(16 * 16 + 5, 16 * 16 + 3)
  for gray in 0..256 {
    ramp.shade(5 + gray % 16 * 16, 3 + gray / 16 * 16, 16, 16, u8(gray))
  }

  frames = one_cycle(ramp, each(-40..26))
  totals = List.filled_by(256, gray => counts(frames, 5 + gray % 16 * 16, 3 + gray / 16 * 16).sum())
  expect every gray in 1..256 { totals[gray - 1] < totals[gray] }
}

fn switched(picture: Canvas, celsius: Int = 20) -> Display {
  var screen = Display(demo_panel(), picture, celsius)
  screen.set_negative(true)
  screen
}

test "the negative swaps black and white, from the first frame that's made" {
  var picture = filled(16, 2, white)
  picture.fill(0, 0, 4, 2, black)
  for one in one_cycle(picture, 20) {
    expect one.row(0) == [0x0F, 0xFF] and one.row(1) == [0x0F, 0xFF]
  }

  var screen = switched(picture)
  expect screen.frame.row(0) == [0x00, 0x00] and screen.frame.row(1) == [0x00, 0x00]
  for one in next_frames(edit screen, 6) {
    expect one.row(0) == [0xF0, 0x00] and one.row(1) == [0xF0, 0x00]
  }
}

test "each frame of the negative is the opposite of the usual one, and the picture is as drawn" {
  var screen = switched(filled(16, 16, 60))
  (usual, negative) = (one_cycle(filled(16, 16, 60), 20), next_frames(edit screen, 3))
  expect counts(usual).sum() == 256
  expect counts(negative).all(n => n == 2) and counts(negative).sum() == 512
  for number, one in negative {
    expect every y in 0..16 { one.row(y) == usual[number].row(y).map(byte => ~byte) }
  }

  expect screen.picture.gray_at(0, 0) == 60 and screen.picture == filled(16, 16, 60)
  expect screen.cycle() == demo_panel().cycle_at(20) and screen.cycle().frames_on(60) == 1
}

test "in the negative, a shaded pixel is on for its other frames" {
  var screen = switched(shaded(16, 16, 235))
  mixed = counts(next_frames(edit screen, 3))
  expect mixed.count(n => n == 1) == 60 and mixed.count(n => n == 0) == 196 and mixed.sum() == 60
}

test "switching the negative on twice is the same as once, and switching it off undoes it" {
  var screen = Display(demo_panel(), filled(16, 16, 60), 20)
  var cycles: List<List<Frame>> = [next_frames(edit screen, 3)]
  for is_negative in [true, true, false] {
    screen.set_negative(is_negative)
    cycles.push(next_frames(edit screen, 3))
  }

  expect cycles.map(frames => counts(frames).sum()) == [256, 512, 512, 256]
  expect cycles[3] == cycles[0]
}

test "the negative stays on through a new picture and a new temperature" {
  var screen = switched(filled(16, 16, 60))
  _ = next_frames(edit screen, 3)
  screen.show(filled(16, 16, 100))
  screen.set_temperature(0)
  lit = counts(next_frames(edit screen, 6))
  expect screen.cycle().length == 6 and screen.position == 0
  expect lit.all(n => n == 4) and lit.sum() == 1024
}

test "in a cycle of one frame, the negative shows in the very next one" {
  var picture = Canvas(8, 1)
  for x, gray in [u8(0), 100, 127, 128, 200, 255, 0, 255] { picture.fill(x, 0, 1, 1, gray) }
  var screen = Display(demo_panel(0.0), picture, 20)
  screen.advance()
  expect screen.cycle().length == 1 and screen.frame.row(0) == [0x1D]
  screen.set_negative(true)
  screen.advance()
  expect screen.frame.row(0) == [0xE2]
  screen.set_negative(false)
  screen.advance()
  expect screen.frame.row(0) == [0x1D]
}

test "a simulator shows the negative that drives it, and a settled preview doesn't" {
  var screen = switched(shaded(16, 16, 235)), preview = Simulator(demo_panel(), 16, 16, 20)
  for one in next_frames(edit screen, 100 * 3) { preview.drive(one) }
  expect mean_brightness(preview).is_near(0.078, 0.01)
  expect mean_brightness(Simulator.settled(demo_panel(), screen.picture, 20)).is_near(0.922, 0.01)
}

fn saved_pixels(preview: Simulator) -> List<u8> {
  copy preview.to_pgm().last_items(preview.width * preview.height)
}

test "a preview is saved for an sRGB screen, and its brightness is still a share of the light" {
  var picture = Canvas(7, 1)
  for x, gray in [u8(0), 1, 32, 64, 128, 192, 255] { picture.fill(x, 0, 1, 1, gray) }
  preview = Simulator.settled(one_row_panel(8ms, 1.0, 1000h), picture, 0)
  expect saved_pixels(preview) == [0, 13, 99, 137, 188, 225, 255]
  expect (preview.brightness_at(4, 0) else -1.0).is_near(0.502, 0.0005)
}

test "a warm panel's preview has each blinking pixel's light" {
  expect saved_pixels(Simulator.settled(demo_panel(), filled(2, 1, 128), 25)) == [183, 192]
}

test "a shaded gray's preview gives as much light as the panel, warm or cold" {
  pixels = saved_pixels(Simulator.settled(demo_panel(), shaded(16, 16, 192), each(25, -40)))
  expect (pixels.map(value => screen_light(F64(value))).sum() / 256.0).is_near(0.753, 0.01)
}

test "a pixel that's on its way to white is saved for an sRGB screen" {
  (response, count, brightness, saved) = each((8s, 1, 0.0022, u8(7)), (80ms, 5, 0.6667, u8(213)))
  sample = one_row_panel(8ms, 10.0, response)
  var screen = Display(sample, filled(1, 1, white), 0), preview = Simulator(sample, 1, 1, 0)
  for one in next_frames(edit screen, count) { preview.drive(one) }
  expect (preview.brightness_at(0, 0) else -1.0).is_near(brightness, 0.00005)
  expect saved_pixels(preview) == [saved]
}

// Returns how many frames are white, when a black display is made white for this many frames.
fn white_frames(start: Size, held: Size, by_negative: Bool) -> Int {
  var screen = Display(demo_panel(), filled(1, 1, black), -34)
  _ = next_frames(edit screen, start)
  if by_negative { screen.set_negative(true) } else { screen.show(filled(1, 1, white)) }
  frames = next_frames(edit screen, held)
  if by_negative { screen.set_negative(false) } else { screen.show(filled(1, 1, black)) }
  counts(frames + next_frames(edit screen, 3 * 61), side: 1).sum()
}

test "a change that's left for a cycle's length is shown, and a briefer one may not be" {
  expect demo_panel().cycle_at(-34).length == 61
  by_negative = each(false, true)
  expect List.filled_by(61, start => white_frames(start, 61, by_negative)) == List.filled(61, 61)

  briefer = List.filled_by(61, start => white_frames(start, 60, by_negative))
  expect briefer.count(n => n == 0) == 1 and briefer.count(n => n == 61) == 60
}

// Blinks a white warning ten times as README.md does, and reads a temperature before each frame.
fn blinked(readings: [i8]) -> List<Frame> {
  var screen = Display(demo_panel(), filled(1, 1, black), readings[0]), frames = List<Frame>()
  for _ in 0..10 {
    for gray in [white, black] {
      screen.show(filled(1, 1, gray))
      for _ in 0..max(31, screen.cycle().length) {
        screen.set_temperature(readings[frames.size % readings.size])
        frames += next_frames(edit screen, 1)
      }
    }
  }

  frames
}

// Returns how many times the top left pixel goes on or off.
fn turns(frames: [Frame]) -> Int {
  var pixels = frames.map(one => one.is_on(0, 0))
  pixels.dedup()
  pixels.size - Int(not pixels[0])
}

test "README.md's warning never misses a blink, at any steady temperature" {
  expect turns(blinked([i8(each(-41..27))])) == 20
}

test "README.md's warning never misses a blink, however the reading jumps" (first: i8, rest: [i8]) {
  expect turns(blinked([first] + rest)) == 20
}

test "in the cold, the crystals only follow a tenth of a blink that lasts one cycle" {
  var preview = Simulator(demo_panel(), 1, 1, -34), lights = List<F64>()
  frames = blinked([-34])
  for one in frames + frames {
    preview.drive(one)
    lights.push(preview.brightness_at(0, 0) else panic("it's inside"))
  }

  last_blink = lights.last_items(2 * 61).sorted()
  expect last_blink[0].is_near(0.45, 0.005) and last_blink[2 * 61 - 1].is_near(0.55, 0.005)
}
