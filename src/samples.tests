// Values and helpers that several modules' tests share.
import random
import ./canvas { Canvas }
import ./cycle { Gray }
import ./panel { Panel, Row }

pub const demo_table: List<Row> = [
  Row { celsius: -40, response: 8s },
  Row { celsius: -20, response: 2s },
  Row { celsius: 0, response: 500ms },
  Row { celsius: 25, response: 150ms },
]

// The demo's panel. Its cycle has 3 frames at 20 °C, and 2 at 25 °C.
pub fn demo_panel(flicker_limit: F64 = 10.0) -> Panel { Panel(8ms, flicker_limit, demo_table) }

// One more row, so warm that the sample panel's cycle is a single frame there.
pub const table: List<Row> = demo_table + [Row { celsius: 50, response: 50ms }]

pub fn sample_panel() -> Panel {
  Panel(8ms, 15.0, table) catch e { panic("{e}") }
}

// Its row is at 0 °C, so it has this response time at every temperature.
pub fn one_row_panel(frame_time: Duration, flicker_limit: F64, response: Duration) -> Panel {
  Panel(frame_time, flicker_limit, [Row { celsius: 0, response }])
}

// Returns a canvas of one plain gray.
pub fn filled(width: Size, height: Size, gray: Gray) -> Canvas {
  var canvas = Canvas(width, height)
  canvas.fill(0, 0, width, height, gray)
  canvas
}

// Returns a canvas of one shaded gray.
pub fn shaded(width: Size, height: Size, gray: Gray) -> Canvas {
  var canvas = Canvas(width, height)
  canvas.shade(0, 0, width, height, gray)
  canvas
}

// Returns a canvas whose pixels each have a random gray.
pub fn noise(width: Size, height: Size, seed: Int) -> Canvas {
  var canvas = Canvas(width, height), rng = random.new(seed)
  for y in 0..height {
    for x in 0..width { canvas.fill(x, y, 1, 1, u8(rng.below(256))) }
  }

  canvas
}

// The same, with about this percentage of its pixels shaded.
pub fn shaded_noise(width: Size, height: Size, seed: Int, percent: Int) -> Canvas {
  var canvas = noise(width, height, seed), rng = random.new(seed + 1)
  for y in 0..height {
    for x in 0..width {
      gray = canvas.gray_at(x, y) else panic("it's inside")
      if rng.below(100) < percent { canvas.shade(x, y, 1, 1, gray) }
    }
  }

  canvas
}

// Returns the share of white's light that an sRGB screen gives for a value from 0 to 255.
pub fn screen_light(value: F64) -> F64 {
  signal = value / 255.0
  if signal <= 0.04045 { signal / 12.92 } else { ((signal + 0.055) / 1.055).pow(2.4) }
}
