import ./cycle { Gray, Length, black, max_length, white }
import ./panel { Row }
import ./samples { filled, noise, one_row_panel, sample_panel, screen_light, shaded_noise, table }
import ./slow_canvas { SlowCanvas }

fn Simulator.at(self, x: Int, y: Int = 0) -> F64 { @brightness_at(x, y) else panic("it's inside") }

fn Simulator.run(edit self, edit display: Display, frames: Int) {
  for _ in 0..frames {
    display.advance()
    @drive(display.frame)
  }
}

// Watches a pixel of every gray for a whole cycle, and returns the worst percent flicker.
fn measured_flicker(panel: Panel, celsius: Int, is_negative: Bool = false) -> F64 {
  var ramp = Canvas(256, 1)
  for gray in 0..256 { ramp.fill(gray, 0, 1, 1, u8(gray)) }

  var display = Display(panel, ramp, celsius), simulator = Simulator.settled(panel, ramp, celsius)
  if is_negative {
    // There's no settled preview of a negative, so this waits for the crystals. It starts from a
    // dark panel, since a white pixel that was still fading would be counted as flickering.
    simulator = Simulator(panel, 256, 1, celsius)
    display.set_negative(true)
    simulator.run(edit display, 15 * panel.response_at(celsius) / panel.frame_time)
  }

  var dimmest = [1.0; 256], brightest = [0.0; 256], worst = 0.0
  for _ in 0..display.cycle().length {
    simulator.run(edit display, 1)
    for x in 0..256 {
      dimmest[x] = min(dimmest[x], simulator.at(x))
      brightest[x] = max(brightest[x], simulator.at(x))
    }
  }

  for x, high in brightest {
    if high > 0.0 {
      worst = max(worst, 100.0 * (high - dimmest[x]) / (high + dimmest[x]))
    }
  }

  worst
}

test "in each response time, a pixel closes eight ninths of the gap" {
  panel = sample_panel()
  var display = Display(panel, filled(1, 1, white), 50), simulator = Simulator(panel, 1, 1, -20)
  simulator.run(edit display, 2s / 8ms)
  expect simulator.at(0).is_near(8.0 / 9.0, 1e-12)

  display.show(filled(1, 1, black))
  simulator.set_temperature(-40)
  simulator.run(edit display, 8s / 8ms)
  expect simulator.at(0).is_near(8.0 / 81.0, 1e-12)
}

test "between two rows, the crystals move at the speed on the curve" {
  rows = [Row { celsius: -20, response: 2s }, Row { celsius: 0, response: 500ms }]
  panel = Panel(8ms, 10.0, rows)
  var display = Display(panel, filled(3, 2, white), -10), simulator = Simulator(panel, 3, 2, -10)
  simulator.run(edit display, 125)
  for at in 0..6 {
    expect simulator.at(at % 3, at / 3).is_near(8.0 / 9.0, 1e-12)
  }
}

test "a settled panel is what a long run comes to" {
  (panel, canvas, celsius) = (sample_panel(), noise(11, 3, 7), each(50, 25, 0))
  var display = Display(panel, canvas, celsius), simulator = Simulator(panel, 11, 3, celsius)
  simulator.run(edit display, 900)
  settled = Simulator.settled(panel, canvas, celsius)
  for y in 0..3 {
    for x in 0..11 { expect settled.at(x, y).is_near(simulator.at(x, y), 1e-9) }
  }
}

test "over a cycle, a pixel's mean brightness is its share of the frames" (gray: Gray) {
  var display = Display(sample_panel(), filled(1, 1, gray), 0), total = 0.0
  var simulator = Simulator.settled(sample_panel(), filled(1, 1, gray), 0)
  for _ in 0..9 {
    simulator.run(edit display, 1)
    total += simulator.at(0)
  }

  expect total.is_near(F64(display.cycle().frames_on(gray)), 1e-9)
}

test "no gray is seen to flicker past the limit, and with one more frame some gray would" {
  (limit, celsius) = (each(2.0, 15.0), each(-33, -20, -7, 12, 25, 45))
  panel = Panel(8ms, limit, table)
  length = panel.cycle_at(celsius).length
  expect measured_flicker(panel, celsius) <= limit
  expect measured_flicker(panel, celsius).is_near(panel.flicker(length, celsius), 1e-9)

  looser = Panel(8ms, panel.flicker(length + 1, celsius), table)
  expect looser.cycle_at(celsius).length == length + 1
  expect measured_flicker(looser, celsius) > limit
}

test "the negative flickers just as much as is reported" {
  (panel, celsius) = (sample_panel(), each(-7, 12, 25, 45))
  reported = panel.flicker(panel.cycle_at(celsius).length, celsius)
  expect measured_flicker(panel, celsius, is_negative: true).is_near(reported, 1e-9)
}

// Watches a plain 8 by 8 patch for a whole cycle, which has to have this length, and returns the
// percent flicker of its total light.
fn patch_flicker(panel: Panel, length: Length) -> F64 {
  // This gray is on for one frame, so it flickers most.
  patch = filled(8, 8, u8(255 / length))
  var display = Display(panel, patch, 0), simulator = Simulator.settled(panel, patch, 0)
  expect display.cycle().length == length and display.cycle().frames_on(u8(255 / length)) == 1

  var dimmest = F64.infinity(), brightest = 0.0
  for _ in 0..length {
    simulator.run(edit display, 1)
    var total = 0.0
    for at in 0..64 { total += simulator.at(at % 8, at / 8) }
    (dimmest, brightest) = (min(dimmest, total), max(brightest, total))
  }

  100.0 * (brightest - dimmest) / (brightest + dimmest)
}

// Returns a panel whose limit is just what a cycle of this length flickers.
fn panel_at_limit(length: Length, response: Duration) -> Panel {
  one_row_panel(8ms, one_row_panel(8ms, 100.0, response).flicker(length, 0), response)
}

test "on a cold panel, a patch flickers under an eighth as much as a pixel, in every cycle" {
  length = each(2..max_length + 1)
  panel = panel_at_limit(length, 8s)
  expect patch_flicker(panel, length) < panel.flicker_limit / 8.0
}

test "at limits below 50%, a patch flickers under an eighth as much as a pixel, in every cycle" {
  percent = each(0.01, 1.0, 5.0, 10.0, 20.0, 30.0, 40.0, 45.0)
  for length in 2..=max_length {
    // This is the response at which the cycle flickers about that much.
    micros = F64(8_000 * (length - 1)) * F64(9).ln() / ((100.0 + percent) / (100.0 - percent)).ln()
    panel = panel_at_limit(length, (micros.to_int() else panic("it's finite")) * 1us)
    expect panel.flicker_limit.is_near(percent, 0.01)
    expect patch_flicker(panel, length) < panel.flicker_limit / 8.0
  }
}

test "at a limit of 50%, a patch flickers under an eighth as much as a pixel, in every cycle" {
  var worst = 0.0
  for length in 2..=max_length {
    // With a microsecond less, this cycle would flicker exactly 50%.
    response = 16ms * (length - 1) + 1us
    panel = panel_at_limit(length, response)
    expect 49.99 < panel.flicker_limit < 50.0
    expect one_row_panel(8ms, 50.0, response).cycle_at(0).length == length
    worst = max(worst, patch_flicker(panel, length) / panel.flicker_limit)
  }

  expect worst < 1.0 / 8.0 and worst.is_near(0.115, 0.001)
}

test "at a limit of 70%, a patch can flicker more than an eighth as much as one pixel" {
  panel = one_row_panel(8ms, 70.0, 2_443ms)
  expect patch_flicker(panel, 242).is_near(8.97, 0.005)
}

test "a picture file has exact black and white, however fast or slow the crystals are" {
  response = each(1us, 1s, (1 << 60) * 1us)
  panel = one_row_panel(each(1us, 1h), 100.0, response)
  var canvas = Canvas(3, 2)
  canvas.fill(1, 0, 2, 1, white)
  expect Simulator.settled(panel, canvas, 0).to_pgm()
    == concat(["P5\n3 2\n255\n", [0, 255, 255, 0, 0, 0]])
}

test "a picture file shows every pixel's gray, on a panel that's too slow to flicker" {
  panel = one_row_panel(8ms, 1.0, 1000h)
  canvas = noise(75, 9, 3)

  // A gray's value is the number of steps on the screen whose midpoints its light has passed.
  midpoints = List.filled_by(255, value => screen_light(F64(value) + 0.5))
  grays = SlowCanvas.of(canvas).grays
  values = grays.map(gray => u8(midpoints.count(light => light < F64(gray) / 255.0)))

  expect Simulator.settled(panel, canvas, 0).to_pgm() == concat(["P5\n75 9\n255\n", values])
}

// Whether a screen gives each pixel's light, to within half a step of the value that's saved.
fn Simulator.is_saved_as_seen(self) -> Bool {
  file = @to_pgm()
  for at, value in file.last_items(@width * @height) {
    light = @at(at % @width, at / @width)
    if not (screen_light(F64(value) - 0.5) <= light <= screen_light(F64(value) + 0.5)) {
      return false
    }
  }

  true
}

test "a screen shows a picture file as bright as the panel, settled or not" (
  seed: u8,
  celsius: i8,
) {
  (panel, canvas) = (sample_panel(), shaded_noise(19, 5, seed, 50))
  expect Simulator.settled(panel, canvas, celsius).is_saved_as_seen()

  var display = Display(panel, canvas, celsius), simulator = Simulator(panel, 19, 5, celsius)
  for _ in 0..20 {
    simulator.run(edit display, 1)
    expect simulator.is_saved_as_seen()
  }
}

test "a pixel that slowly turns white is saved as every value in turn, each at its own light" {
  panel = one_row_panel(1ms, 10.0, 10s)
  var display = Display(panel, filled(1, 1, white), 0), simulator = Simulator(panel, 1, 1, 0)
  var values = List<u8>()
  for _ in 0..30s / 1ms {
    expect simulator.is_saved_as_seen()
    values.extend(simulator.to_pgm().last_items(1))
    simulator.run(edit display, 1)
  }

  values.dedup()
  expect values == List.filled_by(256, value => u8(value))
}

test "a frame of another size is refused, and there's nothing outside the panel" {
  var simulator = Simulator(sample_panel(), 2, 1, 0)
  frame = Display(sample_panel(), each(Canvas(1, 1), Canvas(2, 2)), 0).frame
  expect simulator.drive(frame) fails WrongSize { width: 2, height: 1 }
  expect simulator.brightness_at(each(-1, 2), 0) is none
  expect simulator.brightness_at(0, each(-1, 1)) is none
}
