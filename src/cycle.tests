fn blinks(cycle: Cycle, gray: Gray, x: Size, y: Size) -> List<Bool> {
  List.filled_by(cycle.length, frame => cycle.is_on(gray, x, y, frame))
}

test "a gray is assigned the nearest number of frames" {
  cycle = Cycle(4)
  expect [0, 31, 32, 95, 96, 128, 223, 224, 255].map(gray => cycle.frames_on(u8(gray)))
    == [0, 0, 1, 1, 2, 2, 3, 4, 4]
  expect Cycle(1).frames_on(127) == 0 and Cycle(1).frames_on(128) == 1
  for gray in 0..=255 { expect Cycle(255).frames_on(u8(gray)) == gray }
}

test "a pixel is on for exactly its frames" (length: Length, gray: Gray, x: Size, y: Size) {
  cycle = Cycle(length)
  expect blinks(cycle, gray, x, y).count(is_on => is_on) == cycle.frames_on(gray)
}

test "black and white never blink" (length: Length, x: Size, y: Size) {
  expect not blinks(Cycle(length), black, x, y).has(true)
  expect not blinks(Cycle(length), white, x, y).has(false)
}

test "neighbors blink out of step, at every length" {
  for length in 2..=max_length {
    cycle = Cycle(length)
    here = blinks(cycle, 128, 5, 9)
    expect here != blinks(cycle, 128, 6, 9) and here != blinks(cycle, 128, 5, 10)
  }
}

test "diagonal neighbors do too, once there are enough frames for a square of four" {
  for length in 4..=max_length {
    cycle = Cycle(length)
    here = blinks(cycle, 128, 5, 9)
    expect here != blinks(cycle, 128, 6, 10) and here != blinks(cycle, 128, 4, 10)
  }
}

test "a flat gray is as bright in every frame" (length: Length, gray: Gray, frame: u8, at: u8) {
  cycle = Cycle(length)
  row = List.filled_by(length, i => cycle.is_on(gray, at + i, 3, frame))
  column = List.filled_by(length, i => cycle.is_on(gray, 3, at + i, frame))
  expect row.count(is_on => is_on) == cycle.frames_on(gray)
  if length is 4 | 6 {
    expect column == List.filled_by(length, i => column[i % 2])
  } else {
    expect column.count(is_on => is_on) == cycle.frames_on(gray)
  }
}

// Returns how far the number of these pixels that are lit gets from their share, for any gray.
fn worst_imbalance(cycle: Cycle, ranks: [Rank]) -> F64 {
  var with_rank = [0; max_length]
  for rank in ranks { with_rank[rank] += 1 }

  var lit = 0, worst = 0
  for frames_on in 1..=cycle.length {
    lit += with_rank[frames_on - 1]
    worst = max(worst, (lit * cycle.length - ranks.size * frames_on).abs())
  }

  F64(worst) / F64(cycle.length)
}

// Over a cycle, the window in the corner goes through every pattern that a window elsewhere has.
fn worst_window(cycle: Cycle, width: Size, height: Size) -> F64 {
  var worst = 0.0
  for frame in 0..cycle.length {
    ranks = List.filled_by(width * height, at => cycle.rank(at % width, at / width, frame))
    worst = max(worst, worst_imbalance(cycle, ranks))
  }

  worst
}

test "the lit pixels of a flat gray are spread evenly, in every frame of every cycle" {
  cycle = Cycle(each(1..max_length + 1))
  expect worst_window(cycle, 8, 8) < 6.0
  expect worst_window(cycle, 16, 1) < 4.0

  // In cycles of 4 and 6, a column has only two ranks.
  expect worst_window(cycle, 1, 16) < if cycle.length is 4 | 6 { 6.0 } else { 4.0 }
}

test "a pixel's lit frames are spread evenly over every cycle" {
  cycle = Cycle(each(1..max_length + 1))
  for first in 0..cycle.length {
    expect worst_imbalance(cycle, List.filled_by(16, at => cycle.rank(0, 0, first + at))) < 4.0
  }
}

// Goes through some pixels or frames in order, looking for a gray that leaves the first few all
// dark, or all lit. Returns the most of those few that its share says should have been otherwise.
fn worst_gap(cycle: Cycle, rank_at: fn(Size) -> Rank) -> F64 {
  last = cycle.length - 1
  var count = 0, lowest = last, highest = 0, worst = 0
  while lowest > 0 or highest < last {
    rank = rank_at(count)
    (count, lowest, highest) = (count + 1, min(lowest, rank), max(highest, rank))

    // They're all dark with `lowest` frames on, and all lit with `last - highest` frames off.
    worst = max(worst, count * max(lowest, last - highest))
  }

  F64(worst) / F64(cycle.length)
}

test "no pixel waits long for its next lit frame, or its next dark one" {
  cycle = Cycle(each(1..max_length + 1))
  for first in 0..cycle.length {
    expect worst_gap(cycle, at => cycle.rank(0, 0, first + at)) < 2.5
  }
}

test "no flat gray has a wide band or a hole, in any frame of any cycle" {
  // Taking the pixels nearest to the middle first makes a round patch, which fits a band at any
  // angle.
  pixels = List
    .filled_by(61 * 61, at => (at % 61, at / 61))
    .sorted_by(((x, y)) => (x - 30).pow(2) + (y - 30).pow(2))
  for length in 1..=max_length {
    cycle = Cycle(length)
    for frame in 0..length {
      expect worst_gap(cycle, at => cycle.rank(pixels[at].0, pixels[at].1, frame)) < 5.0
    }
  }
}
