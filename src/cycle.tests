fn blinks(cycle: Cycle, gray: Gray, x: Size, y: Size) -> List<Bool> {
  List.filled_by(cycle.length, frame => cycle.is_on(gray, x, y, frame))
}

test "a gray is assigned the nearest number of frames" {
  cycle = Cycle(4)
  expect [0, 31, 32, 95, 96, 128, 223, 224, 255].map(gray => cycle.frames_on(u8(gray)))
    == [0, 0, 1, 1, 2, 2, 3, 4, 4]
  expect Cycle(1).frames_on(127) == 0 and Cycle(1).frames_on(128) == 1
  for gray in 0..=255 { expect Cycle(255).frames_on(u8(gray)) == gray }
}

test "a pixel is on for exactly its frames" (length: Length, gray: Gray, x: Size, y: Size) {
  cycle = Cycle(length)
  expect blinks(cycle, gray, x, y).count(is_on => is_on) == cycle.frames_on(gray)
}

test "black and white never blink" (length: Length, x: Size, y: Size) {
  expect not blinks(Cycle(length), black, x, y).has(true)
  expect not blinks(Cycle(length), white, x, y).has(false)
}

test "neighbors blink out of step, at every length" {
  for length in 2..=max_length {
    cycle = Cycle(length)
    here = blinks(cycle, 128, 5, 9)
    expect here != blinks(cycle, 128, 6, 9) and here != blinks(cycle, 128, 5, 10)
  }
}

test "diagonal neighbors do too, once there are enough frames for a square of four" {
  for length in 4..=max_length {
    cycle = Cycle(length)
    here = blinks(cycle, 128, 5, 9)
    expect here != blinks(cycle, 128, 6, 10) and here != blinks(cycle, 128, 4, 10)
  }
}

test "a flat gray is as bright in every frame" (length: Length, gray: Gray, frame: u8, at: u8) {
  cycle = Cycle(length)
  row = List.filled_by(length, i => cycle.is_on(gray, at + i, 3, frame))
  column = List.filled_by(length, i => cycle.is_on(gray, 3, at + i, frame))
  expect row.count(is_on => is_on) == cycle.frames_on(gray)
  if length is 4 | 6 {
    expect column == List.filled_by(length, i => column[i % 2])
  } else {
    expect column.count(is_on => is_on) == cycle.frames_on(gray)
  }
}
