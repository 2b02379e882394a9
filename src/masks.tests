import ./cycle { Length }
import ./samples { filled, noise, shaded_noise }
import ./slow_canvas { SlowCanvas, rows_of }

type Width = Int where 0 <= it <= 200
type Height = Int where 0 <= it <= 13

fn Masks.rows(
  edit self,
  canvas: Canvas,
  number: Size,
  is_negative: Bool = false,
) -> List<List<u8>> {
  var frame = Frame(canvas.width, canvas.height)
  @update_and_render(canvas, number, is_negative, edit frame)
  rows_of(frame)
}

test "half gray in two frames is a checkerboard, and then its opposite" {
  canvas = filled(12, 2, 128)
  var masks = Masks(Cycle(2))
  expect masks.rows(canvas, 0) == [[0b1010_1010, 0b1010_0000], [0b0101_0101, 0b0101_0000]]
  expect masks.rows(canvas, 1) == [[0b0101_0101, 0b0101_0000], [0b1010_1010, 0b1010_0000]]
}

test "a plain frame matches the slow model" (
  width: Width,
  height: Height,
  length: Length,
  number: u8,
) {
  canvas = noise(width, height, number)
  var masks = Masks(Cycle(length))
  expect masks.rows(canvas, number) == SlowCanvas.of(canvas).frame_rows(Cycle(length), number)
}

// It's tall enough for the texture to repeat, and with 1% some tiles have no shading at all.
test "a frame with shading matches the slow model" (
  width: Width,
  before: Length,
  length: Length,
  number: u8,
) {
  canvas = shaded_noise(width, 22, number, each(1, 50, 100))
  var masks = Masks(Cycle(before))
  for cycle in [Cycle(before), Cycle(length)] {
    masks.set_cycle(cycle)
    expect masks.rows(canvas, number) == SlowCanvas.of(canvas).frame_rows(cycle, number)
  }
}

test "a frame in the negative matches the slow model" (
  width: Width,
  height: Height,
  length: Length,
  number: u8,
) {
  canvas = shaded_noise(width, height, number, each(0, 50))
  var masks = Masks(Cycle(length))
  expect masks.rows(canvas, number, is_negative: true)
    == SlowCanvas.of(canvas).frame_rows(Cycle(length), number, is_negative: true)
}

// Comparing whole frames covers the spare bits, and the padding that no row has.
test "the negative of black is the frame of white, with nothing lit beyond the edges" {
  (width, height) = (each(Size(0), 1, 8, 63, 64, 65, 128), each(Size(0), 1, 4, 7))
  var canvas = Canvas(width, height), masks = Masks(Cycle(3))
  var of_black = Frame(width, height), of_white = Frame(width, height)
  masks.update_and_render(canvas, 0, is_negative: true, edit of_black)
  canvas.clear(255)
  masks.update_and_render(canvas, 0, is_negative: false, edit of_white)
  expect of_black == of_white
}

test "a picture with no shading doesn't pay for writing the shaded masks" {
  var masks = Masks(Cycle(92))
  _ = masks.rows(noise(70, 9, 0), 0)
  expect masks.shaded.cycle.length == 1
}
