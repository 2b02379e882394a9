#!/bin/sh
# Releases a program that uses this package from a part that's marked `must not panic`. The
# package's own proofs don't show that it can, since a caller's release makes proofs of its own.
set -eu

package=$PWD
work=$(mktemp -d)
trap 'rm -rf "$work"' EXIT
stet new "$work/instrument" tool empty > /dev/null
cd "$work/instrument"
stet add "$package" field/frostgray

cat > src/main.stet <<'END'
import field/frostgray { Canvas, Display, Panel, Row }
import ./screen

fn main() {
  panel = Panel(8ms, 10.0, [Row { celsius: -20, response: 2s }, Row { celsius: 0, response: 1s }])
  var canvas = Canvas(128, 64)
  var display = Display(panel, canvas, celsius: 0)
  Console.print("{screen.refresh(edit canvas, edit display, celsius: -18)}")
}
END

cat > src/screen.stet <<'END'
must not panic

import field/frostgray { Canvas, Display, black, white }

// Returns the last byte of the frame.
pub fn refresh(edit canvas: Canvas, edit display: Display, celsius: Int) -> u8 {
  canvas.clear(white)
  canvas.fill(124, 60, 4, 4, black)
  canvas.shade(8, 24, 112, 32, 170)
  canvas.line(8, 55, 119, 24, black)
  canvas.text(8, 8, "Firn at -18°C", 60)
  display.show(canvas)
  display.set_temperature(celsius)
  display.set_negative(true)
  display.advance()

  var last: u8 = 0
  for y in 0..display.frame.height {
    for byte in display.frame.row(y) { last = byte }
  }

  last
}
END

stet release -o out/instrument

# In the negative, only the black corner's four pixels are on.
test "$(out/instrument)" = 15

# The same goes for all the other calls on a panel, a canvas or a display, with any arguments. The
# rest of the program can use the simulator, which makes no such promise.
cat >> src/screen.stet <<'END'

pub fn draw(edit canvas: Canvas, at: [Int; 4], text: Str, gray: u8) -> (u8?, Bool?) {
  canvas.clear(gray)
  canvas.fill(at[0], at[1], at[2], at[3], gray)
  canvas.shade(at[0], at[1], at[2], at[3], gray)
  canvas.line(at[0], at[1], at[2], at[3], gray)
  canvas.text(at[0], at[1], text, gray)
  (canvas.gray_at(at[0], at[1]), canvas.is_shaded_at(at[0], at[1]))
}

pub fn is_as_planned(display: Display, x: Size, y: Size, number: Size, gray: u8) -> Bool {
  cycle = display.cycle()
  x < display.frame.width
    and y < display.frame.height
    and display.frame.is_on(x, y) == cycle.is_on(gray, x, y, number)
    and display.frame.is_on(x, y) == cycle.is_shaded_on(gray, x, y, number)
    and cycle.frames_on(gray) == cycle.shaded_frames_on(gray, x, y)
}

pub fn describe(display: Display, celsius: Int) -> (F64, Int) {
  panel = display.panel
  flicker = panel.flicker(panel.cycle_at(celsius).length, celsius)
  (flicker, panel.response_at(celsius) / 8ms)
}
END

cat > src/main.stet <<'END'
import field/frostgray { Canvas, Display, Panel, Row, Simulator }
import ./screen

fn main() {
  n = Env.args().size
  panel = Panel(8ms, 10.0, [Row { celsius: n, response: 1s }])
  var canvas = Canvas(n, n)
  var display = Display(panel, canvas, celsius: n)
  _ = screen.refresh(edit canvas, edit display, celsius: n)
  _ = screen.draw(edit canvas, [n; 4], "{n}", u8.wrap(n))
  _ = screen.is_as_planned(display, n, n, n, u8.wrap(n))
  _ = screen.describe(display, n)
  _ = Simulator.settled(panel, canvas, n).to_pgm()
}
END

stet release -o out/instrument
