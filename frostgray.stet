// Draws gray shapes on a panel whose pixels are only on or off.

pub module

import ./src/cycle

pub type Length = cycle.Length

// A brightness, from 0 for black to 255 for white. A pixel that's on is white.
pub type Gray = cycle.Gray

pub const black: Gray = cycle.black
pub const white: Gray = cycle.white

// The pattern that pixels blink in. A cycle of n frames shows n + 1 grays, counting black and
// white.
pub type Cycle = cycle.Cycle
