import ./cycle { Length }
import ./plain { PlainCanvas, rows_of }
import ./samples { noise }

type Width = Int where 0 <= it <= 200
type Height = Int where 0 <= it <= 13

fn Masks.rows(self, canvas: Canvas, number: Size) -> List<List<u8>> {
  var frame = Frame(canvas.width, canvas.height)
  @render(canvas, number, edit frame)
  rows_of(frame)
}

test "half gray in two frames is a checkerboard, and then its opposite" {
  var canvas = Canvas(12, 2)
  canvas.clear(128)
  masks = Masks(Cycle(2))
  expect masks.rows(canvas, 0) == [[0b1010_1010, 0b1010_0000], [0b0101_0101, 0b0101_0000]]
  expect masks.rows(canvas, 1) == [[0b0101_0101, 0b0101_0000], [0b1010_1010, 0b1010_0000]]
}

test "a frame matches the plain one" (width: Width, height: Height, length: Length, number: u8) {
  canvas = noise(width, height, number)
  expect Masks(Cycle(length)).rows(canvas, number)
    == PlainCanvas.of(canvas).frame_rows(Cycle(length), number)
}

test "every mask of every cycle has the right thresholds" {
  set_time_limit(120s)

  // Going down, each cycle is built over what a longer one left behind.
  var masks = Masks(Cycle(1))
  for length in reverse 1..max_length + 1 {
    cycle = Cycle(length)
    masks.set_cycle(cycle)
    for number in 0..length {
      mask = masks.by_rank[cycle.rank(0, 0, number)]
      expect every y in 0..tile_height {
        every x in 0..tile_width {
          mask.gray_at(x, y) == cycle.threshold(cycle.rank(x, y, number))
        }
      }
    }
  }
}
