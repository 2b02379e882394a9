// Previews what a panel shows, by following each pixel's crystals as frames are put on it.

import ./canvas { Canvas }
import ./display { Display, WrongSize }
import ./frame { Frame }
import ./panel { Panel }

// Below this, a fading pixel is taken to be black. Otherwise it would end up as a subnormal number,
// which some processors are very slow with.
const faintest = 1e-100

pub type Simulator {
  pub readonly width: Size,
  pub readonly height: Size,
  panel: Panel,
  step: F64,              // The share of the gap to on or off that a pixel closes in one frame.
  brightness: List<F64>,  // Each row is padded to a multiple of eight, as a frame's is.
}

// Returns a panel that has been off for a long time.
pub fn Simulator.new(take panel: Panel, width: Size, height: Size, celsius: Int) -> Simulator {
  step = step_at(panel, celsius)
  Simulator { width, height, panel, step, brightness: List.filled(width.round_up(8) * height, 0.0) }
}

// Returns a panel that has shown this canvas for a long time, at the moment when a cycle ends.
pub fn Simulator.settled(panel: Panel, canvas: Canvas, celsius: Int) -> Simulator {
  var display = Display(panel, canvas, celsius)
  var simulator = Simulator(panel, canvas.width, canvas.height, celsius), white_reached = 0.0
  for _ in 0..display.cycle().length {
    display.advance()
    simulator.follow(display.frame)
    white_reached = approach(white_reached, 1.0, simulator.step)
  }

  // The response is linear, so one cycle takes every pixel the same share of the way to where it
  // settles. A white pixel settles at 1, which gives that share.
  for edit brightness in simulator.brightness { brightness /= white_reached }
  simulator
}

// Takes effect at once, since real crystals don't wait for a cycle to end.
pub fn Simulator.set_temperature(edit self, celsius: Int) { @step = step_at(@panel, celsius) }

// Keeps a frame on the panel for one frame time.
pub fn Simulator.drive(edit self, frame: Frame) fails WrongSize {
  if frame.width != @width or frame.height != @height {
    fail WrongSize { width: @width, height: @height }
  }

  @follow(frame)
}

// Returns a share of white's light, from 0 to 1, or none for a pixel that's outside the panel.
pub fn Simulator.brightness_at(self, x: Int, y: Int) -> F64? {
  if 0 <= x < @width and 0 <= y < @height { @row(y)[x] } else { none }
}

// Returns what the panel shows now, as the contents of a binary PGM picture file for an sRGB
// screen.
pub fn Simulator.to_pgm(self) -> List<u8> {
  var file = "P5\n{@width} {@height}\n255\n".into_bytes()
  for y in 0..@height {
    for brightness in @row(y)[..@width] { file.push(srgb_value(brightness)) }
  }

  file
}

simd fn Simulator.follow(edit self, frame: Frame) {
  step = @step
  for y in 0..@height {
    edit row = @row(y)
    for at, byte in frame.row(y) {
      edit pixels = row.chunk(at, 8)
      for bit in 0..8 {
        target = if u64(byte) & (u64(0x80) >> bit) != 0 { 1.0 } else { 0.0 }
        pixels[bit] = approach(pixels[bit], target, step)
      }
    }
  }
}

inline fn Simulator.row(self, y: Size) -> edit [F64] { @brightness.chunk(y, @width.round_up(8)) }

inline fn approach(brightness: F64, target: F64, step: F64) -> F64 {
  next = brightness + (target - brightness) * step
  if next < faintest { 0.0 } else { next }
}

fn step_at(panel: Panel, celsius: Int) -> F64 { -(-panel.settling_per_frame(celsius)).expm1() }

// Returns the value for which an sRGB screen gives this share of white's light.
fn srgb_value(brightness: F64) -> u8 {
  signal = if brightness <= 0.0031308 {
    12.92 * brightness
  } else {
    1.055 * brightness.pow(1.0 / 2.4) - 0.055
  }

  u8((255.0 * signal).round().to_int(0, 255) else panic("a brightness is from 0 to 1"))
}
