// Changes to a running display, as a caller sees them.
import frostgray { Canvas, Display, Frame, Simulator, black, white }
import ../src/samples { demo_panel, filled, shaded }
import ./helpers { counts, last_bytes, next_frames }

// Returns how many frames are white, when a black display is made white for this many frames.
fn white_frames(start: Size, held: Size, by_negative: Bool) -> Int {
  var screen = Display(demo_panel(), filled(1, 1, black), -34)
  _ = next_frames(edit screen, start)
  if by_negative { screen.set_negative(true) } else { screen.show(filled(1, 1, white)) }
  frames = next_frames(edit screen, held)
  if by_negative { screen.set_negative(false) } else { screen.show(filled(1, 1, black)) }
  counts(frames + next_frames(edit screen, 3 * 61), side: 1).sum()
}

// Blinks a white warning ten times as README.md does, and reads a temperature before each frame.
fn blinked(readings: [i8]) -> List<Frame> {
  var screen = Display(demo_panel(), filled(1, 1, black), readings[0]), frames = List<Frame>()
  for _ in 0..10 {
    for gray in [white, black] {
      screen.show(filled(1, 1, gray))
      for _ in 0..max(31, screen.cycle().length) {
        screen.set_temperature(readings[frames.size % readings.size])
        frames += next_frames(edit screen, 1)
      }
    }
  }

  frames
}

// Returns how many times the top left pixel goes on or off.
fn turns(frames: [Frame]) -> Int {
  var pixels = frames.map(one => one.is_on(0, 0))
  pixels.dedup()
  pixels.size - Int(not pixels[0])
}

test "a display that's copied with changes waiting goes its own way" {
  var first = Display(demo_panel(), shaded(16, 1, 100), 20)
  expect last_bytes(next_frames(edit first, 1)) == ["9249"]
  first.show(Canvas(16, 1))
  first.set_temperature(0)
  first.set_negative(true)

  var second = copy first
  second.show(second.picture)
  second.set_temperature(20)
  second.set_negative(false)

  expect last_bytes(next_frames(edit first, 8))
    == ["2492", "4d24", "ffff", "ffff", "ffff", "ffff", "ffff", "ffff"]
  expect last_bytes(next_frames(edit second, 8))
    == ["2492", "4d24", "9249", "2492", "4d24", "9249", "2492", "4d24"]
}

test "a change that's left for a cycle's length is shown, and a briefer one may not be" {
  expect demo_panel().cycle_at(-34).length == 61
  by_negative = each(false, true)
  expect List.filled_by(61, start => white_frames(start, 61, by_negative)) == List.filled(61, 61)

  briefer = List.filled_by(61, start => white_frames(start, 60, by_negative))
  expect briefer.count(n => n == 0) == 1 and briefer.count(n => n == 61) == 60
}

test "README.md's warning never misses a blink, at any steady temperature" {
  expect turns(blinked([i8(each(-41..27))])) == 20
}

test "README.md's warning never misses a blink, however the reading jumps" (first: i8, rest: [i8]) {
  expect turns(blinked([first] + rest)) == 20
}

test "in the cold, the crystals only follow a tenth of a blink that lasts one cycle" {
  var preview = Simulator(demo_panel(), 1, 1, -34), lights = List<F64>()
  frames = blinked([-34])
  for one in frames + frames {
    preview.drive(one)
    lights.push(preview.brightness_at(0, 0) else panic("it's inside"))
  }

  last_blink = lights.last_items(2 * 61).sorted()
  expect last_blink[0].is_near(0.45, 0.005) and last_blink[2 * 61 - 1].is_near(0.55, 0.005)
}
