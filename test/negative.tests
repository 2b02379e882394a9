// The negative, as a caller sees it.
import frostgray { Canvas, Display, Frame, black, white }
import ../src/samples { demo_panel, filled, shaded }
import ./helpers { counts, next_frames, one_cycle, switched }

test "the negative swaps black and white, from the first frame that's made" {
  var picture = filled(16, 2, white)
  picture.fill(0, 0, 4, 2, black)
  for one in one_cycle(picture, 20) {
    expect one.row(0) == [0x0F, 0xFF] and one.row(1) == [0x0F, 0xFF]
  }

  var screen = switched(picture)
  expect screen.frame.row(0) == [0x00, 0x00] and screen.frame.row(1) == [0x00, 0x00]
  for one in next_frames(edit screen, 6) {
    expect one.row(0) == [0xF0, 0x00] and one.row(1) == [0xF0, 0x00]
  }
}

test "each frame of the negative is the opposite of the usual one, and the picture is as drawn" {
  var screen = switched(filled(16, 16, 60))
  (usual, negative) = (one_cycle(filled(16, 16, 60), 20), next_frames(edit screen, 3))
  expect counts(usual).sum() == 256
  expect counts(negative).all(n => n == 2) and counts(negative).sum() == 512
  for number, one in negative {
    expect every y in 0..16 { one.row(y) == usual[number].row(y).map(byte => ~byte) }
  }

  expect screen.picture.gray_at(0, 0) == 60 and screen.picture == filled(16, 16, 60)
  expect screen.cycle() == demo_panel().cycle_at(20) and screen.cycle().frames_on(60) == 1
}

test "in the negative, a shaded pixel is on for its other frames" {
  var screen = switched(shaded(16, 16, 235))
  mixed = counts(next_frames(edit screen, 3))
  expect mixed.count(n => n == 1) == 60 and mixed.count(n => n == 0) == 196 and mixed.sum() == 60
}

test "switching the negative on twice is the same as once, and switching it off undoes it" {
  var screen = Display(demo_panel(), filled(16, 16, 60), 20)
  var cycles: List<List<Frame>> = [next_frames(edit screen, 3)]
  for is_negative in [true, true, false] {
    screen.set_negative(is_negative)
    cycles.push(next_frames(edit screen, 3))
  }

  expect cycles.map(frames => counts(frames).sum()) == [256, 512, 512, 256]
  expect cycles[3] == cycles[0]
}

test "the negative stays on through a new picture and a new temperature" {
  var screen = switched(filled(16, 16, 60))
  _ = next_frames(edit screen, 3)
  screen.show(filled(16, 16, 100))
  screen.set_temperature(0)
  lit = counts(next_frames(edit screen, 6))
  expect screen.cycle().length == 6 and screen.position == 0
  expect lit.all(n => n == 4) and lit.sum() == 1024
}

test "in a cycle of one frame, the negative shows in the very next one" {
  var picture = Canvas(8, 1)
  for x, gray in [u8(0), 100, 127, 128, 200, 255, 0, 255] { picture.fill(x, 0, 1, 1, gray) }
  var screen = Display(demo_panel(0.0), picture, 20)
  screen.advance()
  expect screen.cycle().length == 1 and screen.frame.row(0) == [0x1D]
  screen.set_negative(true)
  screen.advance()
  expect screen.frame.row(0) == [0xE2]
  screen.set_negative(false)
  screen.advance()
  expect screen.frame.row(0) == [0x1D]
}
