// Times each job on a screen of the given width and height, or 320 by 240. Build it to run it.
import error
import frostgray { Canvas, Display, Panel, Row, Simulator }

fn main() {
  (width, height) = match Env.args().map(arg => Size.of(try arg.to_int())) {
    [] => (320, 240)
    [some(across), some(down)] => (across, down)
    else => fail error.other("give a width and a height, or neither")
  }

  // At -50 °C this panel gets the longest cycle, whose masks take the most memory.
  panel = Panel(8ms, 10.0, [Row { celsius: -50, response: 30s }, Row { celsius: 0, response: 1s }])
  var canvas = Canvas(width, height)
  time("clear", round => canvas.clear(u8.wrap(round)))
  time("a line from corner to corner", round => canvas.line(0, 0, width, height, u8.wrap(round)))
  time("26 letters", round => canvas.text(1, 3, "abcdefghijklmnopqrstuvwxyz", u8.wrap(round)))

  var display = Display(panel, canvas, -50)
  time("a frame of the longest cycle", _ => display.advance())
  time_negative("the same, in the negative", display)
  time("show", _ => display.show(canvas))
  time("set_temperature", round => display.set_temperature(-50 + round % 50))

  var simulator = Simulator(panel, width, height, -50)
  time("a simulated frame", _ => simulator.drive(display.frame))
  time("a settled preview", _ => { simulator = Simulator.settled(panel, canvas, -50) })
  time("a new display", _ => { display = Display(panel, canvas, -50) })
  time("two changes of cycle, and their frames", _ => wobble(edit display))

  time("a shaded fill of the screen", round => canvas.shade(0, 0, width, height, u8.wrap(round)))
  display = Display(panel, canvas, -50)
  time("a frame that's all shaded", _ => display.advance())
  time_negative("the same, in the negative", display)
  time("two changes of cycle, all shaded", _ => wobble(edit display))
}

fn time_negative(name: Str, display: Display) {
  var switched = copy display
  switched.set_negative(true)
  while not switched.shows_negative { switched.advance() }
  time(name, _ => switched.advance())
}

// Goes through a short cycle and then the longest one.
fn wobble(edit display: Display) {
  for celsius in [0, -50] {
    display.set_temperature(celsius)
    display.advance()
    for _ in 1..display.cycle().length { display.advance() }
  }
}

// Doubles the number of rounds until they take long enough to measure.
fn time<E>(name: Str, job: fn(Int) fails E) fails E {
  var rounds = 1
  loop {
    start = Clock.monotonic()
    for round in 0..rounds { job(round) }
    elapsed = Clock.monotonic() - start
    if elapsed >= 200ms {
      micros = F64(elapsed.micros()) / F64(rounds)
      return Console.print("{micros.to_fixed(2).pad_start(12)} us  {name}")
    }

    rounds *= 2
  }
}
