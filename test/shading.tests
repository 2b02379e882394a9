// Shaded fills, as a caller sees them.
import frostgray { Canvas, Display, black, white }
import ../src/samples { demo_panel, filled, shaded }
import ./helpers { counts, last_bytes, lit_pixels, next_frames, one_cycle }

test "shading keeps a gray that a fill shows as white" {
  mixed = counts(one_cycle(shaded(16, 16, 235), 20))
  expect mixed.count(n => n == 3) == 196 and mixed.count(n => n == 2) == 60 and mixed.sum() == 708
  expect counts(one_cycle(filled(16, 16, each(235, white)), 20)).sum() == 768
}

test "in two frames, a fill rounds its gray to whole frames, and shading doesn't" {
  expect lit_pixels(one_cycle(filled(16, 16, 63), 25)) == [0, 0]
  expect lit_pixels(one_cycle(filled(16, 16, 64), 25)) == [128, 128]
  expect lit_pixels(one_cycle(shaded(16, 16, 63), 25)) == [63, 63]
  expect lit_pixels(one_cycle(shaded(16, 16, 64), 25)) == [66, 63]
}

test "a gray has its exact bits in the far corner of a canvas, plain or shaded" {
  expect last_bytes(one_cycle(filled(72, 18, 100), 0))
    == ["6186", "c30c", "8618", "0c30", "1861", "30c3"]
  expect last_bytes(one_cycle(shaded(72, 18, 100), 0))
    == ["71c6", "c30e", "c718", "0c30", "1c61", "30c3"]
}

test "shading keeps four grays apart that fills would merge" {
  (gray, total) = each((u8(211), 635), (187, 563), (163, 491), (139, 419))
  expect counts(one_cycle(shaded(100, 30, gray), 20), 57, 3).sum() == total
  expect counts(one_cycle(filled(100, 30, gray), 20), 57, 3).sum() == 512
}

test "a gray that the cycle shows exactly has no texture" {
  frames = one_cycle(shaded(100, 30, 170), 20)
  for at in 0..100 * 30 { expect counts(frames, at % 100, at / 100, 1) == [2] }
}

test "in a cycle of one frame, a shaded gray is a still pattern" {
  (gray, lit) = each((u8(0), 0), (1, 1), (128, 129), (254, 255), (255, 256))
  var screen = Display(demo_panel(0.0), shaded(16, 16, gray), 20)
  frames = next_frames(edit screen, 5)
  expect screen.cycle().length == 1 and counts(frames[..1]).sum() == lit
  expect frames.all(one => one == frames[0])
}

test "a shaded gray doesn't pulse in a cycle of two frames" {
  frames = one_cycle(shaded(32, 32, 64), 25)
  expect frames.size == 2
  for at in 0..17 * 17 {
    square = counts(frames, at % 17, at / 17)
    expect square.count(n => n == 1) == 129 and square.count(n => n == 0) == 127
  }

  for one in frames {
    for at in 0..25 * 25 { expect 9 <= counts([one], at % 25, at / 25, 8).sum() <= 24 }
  }
}

test "shaded fills have no seams, wherever they start" {
  var strips = Canvas(70, 9), huge = Canvas(70, 9)
  for x in 0..70 { strips.shade(x, 0, 1, 9, 100) }
  huge.shade(-1000, -1000, 5000, 5000, 100)

  celsius = each(25, 20, 0, -40)
  frames = one_cycle(shaded(70, 9, 100), celsius)
  expect one_cycle(strips, celsius) == frames and one_cycle(huge, celsius) == frames
  for one in frames {
    expect every y in 0..9 { one.row(y)[8] & 0b11 == 0 }
  }
}

test "a shaded fill with no width changes nothing" {
  before = each(filled(70, 9, 100), shaded(70, 9, 100))
  var picture = copy before
  picture.shade(10, 0, each(0, -3), 9, 200)
  expect picture == before
}

test "text stays solid on shading of its own gray, and leaves the rest as it was" {
  var picture = shaded(16, 16, 60), glyph = Canvas(16, 16)
  picture.text(4, 4, "A", 60)
  glyph.text(4, 4, "A", white)
  (frames, without) = (one_cycle(picture, 20), one_cycle(shaded(16, 16, 60), 20))
  for at, count in counts(frames) {
    (x, y) = (at % 16, at / 16)
    expect picture.gray_at(x, y) == 60
    if glyph.gray_at(x, y) == white {
      expect picture.is_shaded_at(x, y) == false and count == 1
    } else {
      expect picture.is_shaded_at(x, y) == true
      expect frames.map(one => one.is_on(x, y)) == without.map(one => one.is_on(x, y))
    }
  }

  picture.clear(60)
  expect every at in 0..256 { picture.is_shaded_at(at % 16, at / 16) == false }
  expect counts(one_cycle(picture, 20)).sum() == 256
}

test "shading is copied when it's shown, and waits for the cycle to end" {
  var screen = Display(demo_panel(), filled(16, 16, 235), 20), picture = shaded(16, 16, 235)
  screen.advance()
  screen.show(picture)
  picture.clear(black)
  expect counts(next_frames(edit screen, 2)).sum() == 2 * 256
  expect counts(next_frames(edit screen, 3)).sum() == 708
}

test "no two shaded grays have the same total, at any temperature" {
  var ramp = Canvas(16 * 16 + 5, 16 * 16 + 3)
  for gray in 0..256 {
    ramp.shade(5 + gray % 16 * 16, 3 + gray / 16 * 16, 16, 16, u8(gray))
  }

  frames = one_cycle(ramp, each(-40..26))
  totals = List.filled_by(256, gray => counts(frames, 5 + gray % 16 * 16, 3 + gray / 16 * 16).sum())
  expect every gray in 1..256 { totals[gray - 1] < totals[gray] }
}
