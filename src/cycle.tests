fn blinks(cycle: Cycle, gray: Gray, x: Size, y: Size) -> List<Bool> {
  List.filled_by(cycle.length, frame => cycle.is_on(gray, x, y, frame))
}

test "a gray is assigned the nearest number of frames" {
  cycle = Cycle(4)
  expect [0, 31, 32, 95, 96, 128, 223, 224, 255].map(gray => cycle.frames_on(u8(gray)))
    == [0, 0, 1, 1, 2, 2, 3, 4, 4]
  expect Cycle(1).frames_on(127) == 0 and Cycle(1).frames_on(128) == 1
  for gray in 0..=255 { expect Cycle(255).frames_on(u8(gray)) == gray }
}

test "a pixel is on for exactly its frames" (length: Length, gray: Gray, x: Size, y: Size) {
  cycle = Cycle(length)
  expect blinks(cycle, gray, x, y).count(is_on => is_on) == cycle.frames_on(gray)
}

test "black and white never blink" (length: Length, x: Size, y: Size) {
  expect not blinks(Cycle(length), black, x, y).has(true)
  expect not blinks(Cycle(length), white, x, y).has(false)
}

test "neighbors blink out of step, at every length" {
  for length in 2..=max_length {
    cycle = Cycle(length)
    here = blinks(cycle, 128, 5, 9)
    expect here != blinks(cycle, 128, 6, 9) and here != blinks(cycle, 128, 5, 10)
  }
}

test "diagonal neighbors blink out of step, in cycles of four frames or more" {
  for length in 4..=max_length {
    cycle = Cycle(length)
    here = blinks(cycle, 128, 5, 9)
    expect here != blinks(cycle, 128, 6, 10) and here != blinks(cycle, 128, 4, 10)
  }
}

test "a flat gray is as bright in every frame" (length: Length, gray: Gray, frame: u8, at: u8) {
  cycle = Cycle(length)
  row = List.filled_by(length, i => cycle.is_on(gray, at + i, 3, frame))
  column = List.filled_by(length, i => cycle.is_on(gray, 3, at + i, frame))
  expect row.count(is_on => is_on) == cycle.frames_on(gray)
  if length is 4 | 6 {
    expect column == List.filled_by(length, i => column[i % 2])
  } else {
    expect column.count(is_on => is_on) == cycle.frames_on(gray)
  }
}

// Returns how far the number of these pixels that are lit gets from their share, for any gray.
fn worst_imbalance(cycle: Cycle, ranks: [Rank]) -> F64 {
  var with_rank = [0; max_length]
  for rank in ranks { with_rank[rank] += 1 }

  var lit = 0, worst = 0
  for frames_on in 1..=cycle.length {
    lit += with_rank[frames_on - 1]
    worst = max(worst, (lit * cycle.length - ranks.size * frames_on).abs())
  }

  F64(worst) / F64(cycle.length)
}

// Over a cycle, the window in the corner goes through every pattern that a window elsewhere has.
fn worst_window(cycle: Cycle, width: Size, height: Size) -> F64 {
  var worst = 0.0
  for frame in 0..cycle.length {
    ranks = List.filled_by(width * height, at => cycle.rank(at % width, at / width, frame))
    worst = max(worst, worst_imbalance(cycle, ranks))
  }

  worst
}

test "the lit pixels of a flat gray are spread evenly, in every frame of every cycle" {
  cycle = Cycle(each(1..max_length + 1))
  expect worst_window(cycle, 8, 8) < 6.0
  expect worst_window(cycle, 16, 1) < 4.0

  // In cycles of 4 and 6, a column has only two ranks.
  expect worst_window(cycle, 1, 16) < if cycle.length is 4 | 6 { 6.0 } else { 4.0 }
}

test "a pixel's lit frames are spread evenly over every cycle" {
  cycle = Cycle(each(1..max_length + 1))
  for first in 0..cycle.length {
    expect worst_imbalance(cycle, List.filled_by(16, at => cycle.rank(0, 0, first + at))) < 4.0
  }
}

// Goes through some pixels or frames in order, looking for a gray that leaves the first few all
// dark, or all lit. Returns the most of those few that its share says should have been otherwise.
fn worst_gap(cycle: Cycle, rank_at: fn(Size) -> Rank) -> F64 {
  last = cycle.length - 1
  var count = 0, lowest = last, highest = 0, worst = 0
  while lowest > 0 or highest < last {
    rank = rank_at(count)
    (count, lowest, highest) = (count + 1, min(lowest, rank), max(highest, rank))

    // They're all dark with `lowest` frames on, and all lit with `last - highest` frames off.
    worst = max(worst, count * max(lowest, last - highest))
  }

  F64(worst) / F64(cycle.length)
}

test "no pixel waits long for its next lit frame, or its next dark one" {
  cycle = Cycle(each(1..max_length + 1))
  for first in 0..cycle.length {
    expect worst_gap(cycle, at => cycle.rank(0, 0, first + at)) < 2.5
  }
}

test "no flat gray has a wide band or a hole, in any frame of any cycle" {
  // Taking the pixels nearest to the middle first makes a round patch, which fits a band at any
  // angle.
  pixels = List
    .filled_by(61 * 61, at => (at % 61, at / 61))
    .sorted_by(((x, y)) => (x - 30).pow(2) + (y - 30).pow(2))
  for length in 1..=max_length {
    cycle = Cycle(length)
    for frame in 0..length {
      expect worst_gap(cycle, at => cycle.rank(pixels[at].0, pixels[at].1, frame)) < 5.0
    }
  }
}

// Any change to the strides or the rounding changes the frames that every caller gets.
test "plain pixels' patterns match their fingerprint" {
  var fingerprint = 0
  for length in 1..=max_length {
    for gray in 0..256 {
      is_on = Cycle(length).is_on(u8(gray), gray % 7, gray % 11, gray % length)
      fingerprint = (3 * fingerprint + Int(is_on)) % 1_000_000_007
    }
  }

  expect fingerprint == 219_845_089
}

fn shaded_blinks(cycle: Cycle, gray: Gray, x: Size, y: Size) -> List<Bool> {
  List.filled_by(cycle.length, frame => cycle.is_shaded_on(gray, x, y, frame))
}

// So its frames are spread just as evenly, and it flickers no more.
test "a shaded pixel blinks as some plain gray does" (length: Length, gray: Gray, x: u32, y: u32) {
  cycle = Cycle(length)
  plain = u8((255 * cycle.shaded_frames_on(gray, x, y) + length / 2) / length)
  expect cycle.frames_on(plain) == cycle.shaded_frames_on(gray, x, y)
  expect shaded_blinks(cycle, gray, x, y) == blinks(cycle, plain, x, y)
}

test "shaded black and white never blink" (length: Length, x: Size, y: Size) {
  expect not shaded_blinks(Cycle(length), black, x, y).has(true)
  expect not shaded_blinks(Cycle(length), white, x, y).has(false)
}

test "a shaded pixel is out of step with its neighbors, whether they're shaded or plain" {
  (cycle, gray) = (Cycle(each(2, 3, 4, 5, 6, 23)), each(u8(7), 64, 128, 170, 235))
  for at in 0..256 {
    (x, y) = (1 + at % 16, 1 + at / 16)
    here = shaded_blinks(cycle, gray, x, y)
    if not (here.has(true) and here.has(false)) { continue }

    for near in 0..9 {
      (near_x, near_y) = (x - 1 + near % 3, y - 1 + near / 3)
      is_diagonal = near_x != x and near_y != y
      if (near_x, near_y) == (x, y) or (is_diagonal and cycle.length < 4) { continue }
      expect here != shaded_blinks(cycle, gray, near_x, near_y)
      expect here != blinks(cycle, gray, near_x, near_y)
    }
  }
}

// Returns how far the lit pixels of a shaded 8 by 8 square get from their share, for any gray.
fn worst_pulse(cycle: Cycle, left: Size, top: Size, frame: Size) -> F64 {
  var with_threshold = [0; 256]
  for y in top..top + 8 {
    for x in left..left + 8 {
      with_threshold[cycle.shaded_threshold(cycle.rank(x, y, frame), x, y)] += 1
    }
  }

  var lit = 0, worst = 0
  for gray in 1..256 {
    lit += with_threshold[gray - 1]
    worst = max(worst, (255 * lit - 64 * gray).abs())
  }

  F64(worst) / 255.0
}

test "no shaded gray pulses, in any square or frame of any cycle" {
  cycle = Cycle(each(1..max_length + 1))

  // A shaded gray lights no fewer pixels than the plain one below it, and no more than the one
  // above. In a long cycle, those two are close enough to settle it, whatever the texture is.
  if worst_window(cycle, 8, 8) + 64.0 / F64(cycle.length) < 8.0 { return }

  // Otherwise, try each place in the texture with each rank.
  for frame in 0..cycle.length {
    for at in 0..256 { expect worst_pulse(cycle, at % 16, at / 16, frame) < 8.0 }
  }
}

test "a shaded square doesn't pulse" (length: Length, gray: Gray, left: u32, top: u32) {
  cycle = Cycle(length)
  for frame in 0..length {
    var lit = 0
    for at in 0..64 {
      lit += Int(cycle.is_shaded_on(gray, at % 8 + left, at / 8 + top, frame))
    }

    expect F64(lit).is_near(64.0 * F64(gray) / 255.0, 8.0)
  }
}
