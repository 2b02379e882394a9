#!/bin/sh
# Proves a caller's claims that use the canvas's public words. No test or claim in the package would
# notice if one that only callers use were renamed, or stopped following from what drawing claims.
set -eu

package=$PWD
work=$(mktemp -d)
trap 'rm -rf "$work"' EXIT
stet new "$work/instrument" tool empty > /dev/null
cd "$work/instrument"
stet add "$package" field/frostgray

cat > src/main.stet <<'END'
import field/frostgray { Canvas, Gray }

fn mark(edit canvas: Canvas, gray: Gray) {
  claim canvas.is_painted(old canvas, gray, (x, y) => x < 4 and y < 2)

  canvas.fill(0, 0, 4, 2, gray)
}

fn tint(edit canvas: Canvas, gray: Gray) {
  claim canvas.is_drawn(old canvas, gray, true, (x, y) => x < 4 and y < 2)
  claim if canvas.width > 0 and canvas.height > 0 {
    canvas.pixel(0, 0) == gray and canvas.is_shaded(0, 0)
  }

  canvas.shade(0, 0, 4, 2, gray)
}

fn main() {
  var canvas = Canvas(8, 8)
  mark(edit canvas, 60)
  tint(edit canvas, 60)
}
END

stet prove
