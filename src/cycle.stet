// Says which pixels are on in each frame of a cycle.
//
// In each frame, each pixel has a rank from 0 up to the cycle's length, and it's on if its rank is
// below the number of frames that it's assigned. Moving one frame on, one pixel right or one
// pixel down each adds a fixed stride to the rank, modulo the length. The frames visit every
// rank, so a pixel gets exactly its share of them, and its neighbors get theirs at other times.

import ./texture { bias_at }

part cycle_laws

pub type Gray = u8

pub const black: Gray = 0
pub const white: Gray = 255

// This many frames show every gray exactly, so a longer cycle would add nothing.
pub const max_length = 255

pub type Length = Int where 1 <= it <= max_length

internal type Rank = Int where 0 <= it < max_length

pub type Cycle {
  pub readonly length: Length,
  frame_stride: Length,
  x_stride: Length,
  y_stride: Length,
}
  claim visits_every_rank(@frame_stride, @length) and visits_every_rank(@x_stride, @length)
  claim @y_stride < @length or @length == 1

// The strides are found when the package is built, so that changing the cycle takes no search.
const cycles: List<Cycle> = List.filled_by(max_length, at => design_cycle(at + 1))

internal fn Cycle.new(length: Length) -> Cycle {
  claim result.length == length

  cycles[length - 1]
}

fn design_cycle(length: Length) -> Cycle {
  strides = even_strides(length)
  frame_stride = strides.max_by(stride => evenness(stride, length)) else 1

  // Equal strides across and down would put diagonal neighbors in step, which shows as stripes.
  // Cycles of 4 and 6 have no second stride that visits every rank, so they move by half a cycle.
  var best = Cycle { length, frame_stride, x_stride: 1, y_stride: length.ceil_div(2) }
  var best_smoothness = 0
  for at, x_stride in strides {
    for y_stride in strides[at + 1..] {
      cycle = Cycle { length, frame_stride, x_stride, y_stride }
      smoothness = cycle.smoothness(to_beat: best_smoothness)
      if smoothness > best_smoothness { (best, best_smoothness) = (cycle, smoothness) }
    }
  }

  best
}

// Returns how many frames of the cycle a plain pixel of this gray is on for.
pub fn Cycle.frames_on(self, gray: Gray) -> Int {
  // No other count comes closer to the gray.
  claim 2 * (255 * result - Int(gray) * @length).abs() < 255
  claim 0 <= result <= @length

  (Int(gray) * @length + 127) / 255
}

// Returns how many frames a shaded pixel of this gray is on for, at this place on the canvas.
pub fn Cycle.shaded_frames_on(self, gray: Gray, x: Size, y: Size) -> Int {
  // It's the gray's exact share, rounded down or up.
  claim (255 * result - Int(gray) * @length).abs() < 255
  claim 0 <= result <= @length

  (Int(gray) * @length + bias_at(x, y)) / 255
}

// Returns whether a plain pixel of this gray is on, in the frame that has this number in the cycle.
pub fn Cycle.is_on(self, gray: Gray, x: Size, y: Size, frame: Size) -> Bool {
  claim if gray == black { not result }
  claim if gray == white { result }

  @rank(x, y, frame) < @frames_on(gray)
}

// The same for a shaded pixel. It has a plain one's rank, so any two neighbors are out of step.
pub fn Cycle.is_shaded_on(self, gray: Gray, x: Size, y: Size, frame: Size) -> Bool {
  claim if gray == black { not result }
  claim if gray == white { result }

  @rank(x, y, frame) < @shaded_frames_on(gray, x, y)
}

internal fn Cycle.rank(self, x: Size, y: Size, frame: Size) -> Rank {
  claim result == @exact_rank(x, y, frame)

  offset = x % @length * @x_stride + y % @length * @y_stride
  (offset + frame % @length * @frame_stride) % @length
}

// The same rank, without the remainders that keep its products small.
internal spec fn Cycle.exact_rank(self, x: Int, y: Int, frame: Int) -> Int {
  opaque

  require x >= 0, y >= 0, frame >= 0
  claim 0 <= result < @length

  (x * @x_stride + y * @y_stride + frame * @frame_stride) % @length
}

// Adds modulo the length, without the cost of dividing.
internal inline fn add_ranks(a: Int, b: Int, length: Length) -> Int {
  proved require 0 <= a < length, 0 <= b < length

  if a + b < length { a + b } else { a + b - length }
}

// Returns the brightest gray that's off at this rank.
internal fn Cycle.threshold(self, rank: Rank) -> Gray {
  require rank < @length

  claim every gray: Gray { (gray > result) == (rank < @frames_on(gray)) }

  u8((255 * rank + 127) / @length)
}

// The same for a shaded pixel at this place.
internal inline fn Cycle.shaded_threshold(self, rank: Rank, x: Size, y: Size) -> Gray {
  require rank < @length

  claim every gray: Gray { (gray > result) == (rank < @shaded_frames_on(gray, x, y)) }

  u8((255 * rank + 254 - bias_at(x, y)) / @length)
}

// Returns the strides that are fit for a run of frames, a row or a column. One that's more than
// half the length only mirrors a smaller one.
fn even_strides(length: Length) -> List<Length> {
  claim every stride in result { stride < length and visits_every_rank(stride, length) }

  var strides = List<Length>()
  for stride in 1..length / 2 + 1 {
    // A stricter limit than a twelfth would leave a cycle of 12 with just one stride.
    if 12 * evenness(stride, length) >= length and visits_every_rank(stride, length) {
      strides.push(stride)
    }
  }

  strides
}

// A gray's pattern is a sum of waves. Wave number n is about 1 / n as strong as the first, and has
// n strides for its frequency. A wave that's both strong and slow bunches up the lit frames or
// pixels, so this scores a stride by its worst one.
fn evenness(stride: Length, length: Length) -> Int {
  var worst = Int(length)
  for wave in 1..length / 2 + 1 {
    // If the stride visits every rank, no frequency is 0, so no later wave can be worse.
    if wave >= worst { break }
    worst = min(worst, wave * frequency(wave, stride, length))
  }

  worst
}

// Scores a whole pattern in the same way. A wave shows as bands if it's strong, wide on the screen,
// and too slow for the crystals to smooth it away. It stops once the score can't beat the given
// one, which keeps the search for `cycles` quick.
fn Cycle.smoothness(self, to_beat: Int) -> Int {
  var worst = Int.max_value()
  for wave in 1..@length / 2 + 1 {
    across = frequency(wave, @x_stride, @length)
    down = frequency(wave, @y_stride, @length)
    in_time = frequency(wave, @frame_stride, @length)
    worst = min(worst, wave * in_time * (across * across + down * down))
    if worst <= to_beat { break }
  }

  worst
}

// Returns how many times a wave repeats in `length` strides.
fn frequency(wave: Length, stride: Length, length: Length) -> Int {
  ahead = wave * stride % length
  min(ahead, length - ahead)
}

// Whether it takes a whole cycle of these strides to get back to the first rank.
fn visits_every_rank(stride: Length, length: Length) -> Bool {
  stride <= length and every steps in 1..length { steps * stride % length != 0 }
}
