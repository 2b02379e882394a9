import ./cycle { Cycle, Gray, Length, max_length }

// Adds up the frames that are assigned to a square of one shaded gray.
fn total(cycle: Cycle, gray: Gray, left: Size, top: Size, side: Size) -> Int {
  var frames = 0
  for y in top..top + side {
    for x in left..left + side { frames += cycle.shaded_frames_on(gray, x, y) }
  }

  frames
}

fn share(cycle: Cycle, gray: Gray) -> F64 { F64(gray) * F64(cycle.length) / 255.0 }

test "a shaded pixel's share is rounded down or up" (length: Length, gray: Gray, x: Size, y: Size) {
  cycle = Cycle(length)
  frames = F64(cycle.shaded_frames_on(gray, x, y))
  expect frames == share(cycle, gray).floor() or frames == share(cycle, gray).ceil()
}

test "at one place, a brighter gray never gets fewer frames" (length: Length, x: Size, y: Size) {
  expect List.filled_by(256, gray => Cycle(length).shaded_frames_on(u8(gray), x, y)).is_sorted()
}

test "a 16 by 16 square has the nearest total, for every cycle and gray" {
  cycle = Cycle(each(1..max_length + 1))
  for gray in 0..256 {
    // Each gray is tried at another position.
    frames = total(cycle, u8(gray), gray + cycle.length, gray / 16, 16)
    expect F64(frames) == (256.0 * share(cycle, u8(gray))).round()
  }
}

test "a 4 by 4 square is near its share, for every cycle, gray and place in the texture" {
  cycle = Cycle(each(1..max_length + 1))
  for gray in 0..256 {
    for at in 0..256 {
      frames = total(cycle, u8(gray), at % texture_size, at / texture_size, 4)
      expect (255 * frames - 16 * gray * cycle.length).abs() < 4 * 255
    }
  }
}

test "a 4 by 4 square is near its share, anywhere on the canvas" (
  length: Length,
  gray: Gray,
  left: u32,
  top: u32,
) {
  cycle = Cycle(length)
  expect F64(total(cycle, gray, left, top, 4)).is_near(16.0 * share(cycle, gray), 4.0)
}

// Through this blur, a Bayer matrix's worst gray is off by 0.039, and a random order's by 0.13.
test "no gray looks blotchy through a slight blur" {
  (cycle, gray) = (Cycle(1), u8(each(0..256)))
  weights = [1.0, 4.0, 6.0, 4.0, 1.0]
  var squares = 0.0
  for at in 0..256 {
    var blurred = 0.0
    for y, down in weights {
      for x, across in weights {
        blurred += down * across * F64(cycle.shaded_frames_on(gray, at % 16 + x, at / 16 + y))
      }
    }

    squares += (blurred / 256.0 - share(cycle, gray)).powi(2)
  }

  expect (squares / 256.0).sqrt() < 0.039
}
