// Draws gray shapes on a panel whose pixels are only on or off.

pub module

import ./src/canvas
import ./src/cycle
import ./src/display
import ./src/font
import ./src/frame
import ./src/panel
import ./src/simulator

// A gray, from 0 for black, which is always off, to 255 for white, which is always on.
pub type Gray = cycle.Gray

pub const black: Gray = cycle.black
pub const white: Gray = cycle.white

// The pattern that pixels blink in. With n frames a pixel shows n + 1 grays, counting black and
// white, and a shaded area mixes those.
pub type Cycle = cycle.Cycle
pub type Length = cycle.Length

// A panel's frame time, its flicker limit, and its table of response times by temperature.
pub type Panel = panel.Panel
pub type Row = panel.Row
pub type BadPanel = panel.BadPanel

// A gray picture to draw on.
pub type Canvas = canvas.Canvas

// The room that each character of text takes, in pixels.
pub const char_width = font.char_width
pub const line_height = font.line_height

// Turns the latest canvas and temperature into one-bit frames.
pub type Display = display.Display
pub type Frame = frame.Frame
pub type WrongSize = display.WrongSize

// Previews what a panel would show.
pub type Simulator = simulator.Simulator
