#!/bin/sh
# Releases a program that uses this package from a part that's marked `must not panic`. The
# package's own proofs don't show that it can, since a caller's release makes proofs of its own.
set -eu

package=$PWD
work=$(mktemp -d)
trap 'rm -rf "$work"' EXIT
stet new "$work/instrument" tool empty > /dev/null
cd "$work/instrument"
stet add "$package" field/frostgray

cat > src/main.stet <<'END'
import field/frostgray { Canvas, Display, Panel, Row }
import ./screen

fn main() {
  panel = Panel(8ms, 10.0, [Row { celsius: -20, response: 2s }, Row { celsius: 0, response: 1s }])
  var canvas = Canvas(128, 64)
  var display = Display(panel, canvas, celsius: 0)
  Console.print("{screen.refresh(edit canvas, edit display, celsius: -18)}")
}
END

cat > src/screen.stet <<'END'
must not panic

import field/frostgray { Canvas, Display, black, white }

// Returns the last byte of the frame.
pub fn refresh(edit canvas: Canvas, edit display: Display, celsius: Int) -> u8 {
  canvas.clear(white)
  canvas.fill(124, 60, 4, 4, black)
  canvas.shade(8, 24, 112, 32, 170)
  canvas.line(8, 55, 119, 24, black)
  canvas.text(8, 8, "Firn at -18°C", 60)
  display.show(canvas)
  display.set_temperature(celsius)
  display.set_negative(true)
  display.advance()

  var last: u8 = 0
  for y in 0..display.frame.height {
    for byte in display.frame.row(y) { last = byte }
  }

  last
}
END

stet release -o out/instrument

# In the negative, only the black corner's four pixels are on.
test "$(out/instrument)" = 15
