import ./cycle { black, white }
import ./samples { demo_panel, filled, noise, one_row_panel, sample_panel, shaded_noise }
import ./slow_canvas { SlowCanvas, rows_of }

test "over a cycle, each pixel is on for its frames, and black and white hold still" {
  var canvas = noise(67, 5, 1)
  canvas.fill(60, 0, 7, 1, black)
  canvas.fill(60, 1, 7, 1, white)
  (celsius, length) = each((50, 1), (25, 3), (0, 9), (-20, 35), (-40, 138))
  var display = Display(sample_panel(), canvas, celsius), counts = [0; 67 * 5]
  for _ in 0..length {
    display.advance()
    frame = display.frame
    for at in 0..counts.size { counts[at] += Int(frame.is_on(at % 67, at / 67)) }
    expect every x in 60..67 { not frame.is_on(x, 0) and frame.is_on(x, 1) }
  }

  expect display.position == 0
  for at, gray in SlowCanvas.of(canvas).grays {
    expect F64(counts[at]) == (F64(gray) / 255.0 * F64(length)).round()
  }
}

test "a flat gray in a long cycle lights each 8 by 8 block about as much, in every frame" {
  gray = each(u8(40), 128, 200)
  var display = Display(sample_panel(), filled(72, 16, gray), -40)
  for _ in 0..138 {
    display.advance()
    for top in [0, 8] {
      for byte in 0..9 {
        var lit = 0
        for y in top..top + 8 { lit += display.frame.row(y)[byte].count_ones() }
        expect (F64(lit) - 64.0 * F64(gray) / 255.0).abs() < 6.0
      }
    }
  }
}

test "a dim fill has no wide dark bands" {
  var display = Display(one_row_panel(6ms, 15.0, 6.8s), filled(18, 18, 5), 0)

  // So this square's share is 6 lit pixels in each frame.
  expect display.cycle().length == 156 and display.cycle().frames_on(5) == 3
  for _ in 0..156 {
    display.advance()
    expect any y in 0..18 { display.frame.row(y) != [0, 0, 0] }
  }
}

test "a dim pixel doesn't use up its frames and then stay dark for half the cycle" {
  panel = one_row_panel(8ms, 15.0, 6.8s)
  var display = Display(panel, filled(3, 1, 17), 0), dark_frames = 0, longest = 0
  expect display.cycle().length == 117 and display.cycle().frames_on(17) == 8
  for _ in 0..2 * 117 {
    display.advance()
    dark_frames = if display.frame.is_on(0, 0) { 0 } else { dark_frames + 1 }
    longest = max(longest, dark_frames)
  }

  // Spread perfectly, it would be dark for 14 frames at most.
  expect longest < 37
}

test "a new picture and a new temperature wait for the cycle to end" {
  var display = Display(sample_panel(), filled(3, 1, black), 25)
  display.advance()
  display.show(filled(3, 1, white))
  display.set_temperature(0)
  for _ in 1..3 {
    display.advance()
    expect display.frame.row(0) == [0]
    expect display.cycle().length == 3
  }

  display.advance()
  expect display.frame.row(0) == [0b1110_0000]
  expect display.cycle().length == 9
}

test "a switch in the middle of a cycle waits for it to end, so black and white don't blink" {
  var canvas = filled(3, 1, black)
  canvas.fill(0, 0, 1, 1, white)
  var display = Display(sample_panel(), canvas, 25), rows = List<u8>()
  switched_at = each(1, 2)
  for at in 0..9 {
    if at == switched_at { display.set_negative(true) }
    if at == switched_at + 3 { display.set_negative(false) }
    display.advance()
    rows.extend(display.frame.row(0))
  }

  expect rows == [0x80, 0x80, 0x80, 0x60, 0x60, 0x60, 0x80, 0x80, 0x80]
}

test "a key that's pressed twice in one cycle changes nothing" {
  var display = Display(sample_panel(), noise(9, 2, 0), 25)
  display.advance()
  before = copy display
  display.set_negative(not display.is_negative)
  expect display.is_negative and not display.shows_negative
  display.set_negative(not display.is_negative)
  expect display == before
}

test "drawing on a canvas after it's shown changes nothing" {
  var display = Display(sample_panel(), filled(3, 1, black), 25), canvas = filled(3, 1, white)
  display.show(canvas)
  canvas.clear(black)
  display.advance()
  expect display.frame.row(0) == [0b1110_0000]
}

test "a canvas of another size is refused" {
  var display = Display(sample_panel(), filled(3, 1, white), 25)
  expect display.show(each(Canvas(4, 1), Canvas(3, 2))) fails WrongSize { width: 3, height: 1 }
  display.advance()
  expect display.frame.row(0) == [0b1110_0000]
}

test "a display with no width has empty rows, and still goes through its cycle" {
  var display = Display(demo_panel(), Canvas(0, 3), 20)
  for position in [1, 2, 0, 1] {
    display.advance()
    expect rows_of(display.frame) == [[], [], []] and display.position == position
  }
}

type Celsius = Int where -5 <= it <= 55
type FrameCount = Int where 1 <= it <= 12

type Step =
  | show(seed: u8)
  | show_shaded(seed: u8)
  | set_temperature(Celsius)
  | set_negative(Bool)
  | frames(FrameCount)

// The model writes out a whole cycle whenever it has run out of frames.
test "a display matches a queue of whole cycles" (steps: List<Step>) {
  panel = sample_panel()
  var latest = noise(9, 2, 0), celsius = 10, is_negative = false, queue = List<List<List<u8>>>()
  var display = Display(panel, latest, celsius)
  for step in steps {
    match step {
      :show(seed) => {
        latest = noise(9, 2, seed)
        display.show(latest)
      }
      :show_shaded(seed) => {
        latest = shaded_noise(9, 2, seed, 50)
        display.show(latest)
      }
      :set_temperature(now) => {
        celsius = now
        display.set_temperature(now)
      }
      :set_negative(now) => {
        is_negative = now
        display.set_negative(now)
      }
      :frames(count) => for _ in 0..count {
        if queue.is_empty() {
          cycle = panel.cycle_at(celsius)
          queue = List.filled_by(
            cycle.length,
            at => SlowCanvas.of(latest).frame_rows(cycle, at, is_negative),
          )
        }

        display.advance()
        expect rows_of(display.frame) == queue.remove(0)
      }
    }
  }
}
