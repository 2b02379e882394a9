// Why every 16 by 16 square of a shaded gray has the nearest total. None of this is compiled.

part of texture

// The frames of a pixel whose exact share is this many 255ths of a frame.
pub spec fn frames_at(share: Int, x: Int, y: Int) -> Int {
  opaque
  if x < 0 or y < 0 { 0 } else { (share + biases[y % texture_size][x % texture_size]) / 255 }
}

pub spec fn row_total(share: Int, left: Int, y: Int) -> Int {
  range_list(left, left + texture_size).sum(x => frames_at(share, x, y))
}

pub spec fn square_total(share: Int, left: Int, top: Int) -> Int {
  range_list(top, top + texture_size).sum(y => row_total(share, left, y))
}

pub proof fn square_has_nearest_total(share: Int, left: Int, top: Int) {
  require share >= 0, left >= 0, top >= 0
  claim 2 * (255 * square_total(share, left, top) - 256 * share).abs() < 255

  prove every y in top..top + texture_size {
    row_total(share, left, y) == row_total(share, 0, y)
  } by {
    rows_match(share, left, y)
  }

  prove square_total(share, left, top) == square_total(share, 0, top)

  squares_match(share, top)
  prove every y in 0..texture_size {
    row_total(share, 0, y) == row_total(share % 255, 0, y) + texture_size * (share / 255)
  } by {
    whole_frames_add(share, y, texture_size)
  }

  prove square_total(share, 0, 0) == square_total(share % 255, 0, 0) + 256 * (share / 255)
  corner_has_nearest_total(share % 255)
}

// A row's total is the same wherever it starts.
proof fn rows_match(share: Int, left: Int, y: Int) {
  require left >= 0
  claim row_total(share, left, y) == row_total(share, 0, y)

  if left > 0 {
    rows_match(share, left - 1, y)

    // As it moves right, it gains the same bias that it loses.
    prove frames_at(share, left - 1, y) == frames_at(share, left - 1 + texture_size, y)
  }
}

// In the same way, a square that moves down gains the same row that it loses.
proof fn squares_match(share: Int, top: Int) {
  require top >= 0
  claim square_total(share, 0, top) == square_total(share, 0, 0)

  if top > 0 {
    squares_match(share, top - 1)
    prove every x in 0..texture_size {
      frames_at(share, x, top - 1) == frames_at(share, x, top - 1 + texture_size)
    }

    prove row_total(share, 0, top - 1) == row_total(share, 0, top - 1 + texture_size)
  }
}

proof fn whole_frames_add(share: Int, y: Int, count: Int) {
  require share >= 0, y >= 0, 0 <= count <= texture_size
  claim range_list(0, count).sum(x => frames_at(share, x, y))
    == range_list(0, count).sum(x => frames_at(share % 255, x, y)) + count * (share / 255)
}

// That leaves a fraction of a frame in the corner's square, and the prover can try them all.
proof fn corner_has_nearest_total(fraction: Bias) {
  claim square_total(fraction, 0, 0) == if fraction < 128 { fraction } else { fraction + 1 }

  prove rounded_up(fraction) == if fraction < 128 { fraction } else { fraction + 1 } by bits
}

spec fn rounded_up(fraction: Bias) -> Int {
  claim result == square_total(fraction, 0, 0)

  var total = 0
  for y in 0..texture_size {
    invariant total == range_list(0, y).sum(row => row_total(fraction, 0, row))

    above = total
    for x in 0..texture_size {
      invariant total == above + range_list(0, x).sum(column => frames_at(fraction, column, y))

      total += Int(fraction + biases[y][x] >= 255)
    }
  }

  total
}
