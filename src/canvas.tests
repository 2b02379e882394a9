import ./plain { PlainCanvas }

// These reach across three tiles each way, and a little beyond the canvas.
type Width = Int where 0 <= it <= 140
type Height = Int where 0 <= it <= 11
type X = Int where -20 <= it <= 160
type Y = Int where -12 <= it <= 16

type Shape = fill(X, Y, X, Y, Gray) | clear(Gray)

// Whether the pixels that fill out the last tiles are still black, so that they can never be on.
fn Canvas.has_black_margins(self) -> Bool {
  every y in 0..@height.round_up(tile_height) {
    every x in 0..@width.round_up(tile_width) {
      (x < @width and y < @height)
        or @tiles[@tile_index(x, y)].gray_at(x % tile_width, y % tile_height) == 0
    }
  }
}

test "a fill covers its rectangle and nothing else" {
  var canvas = Canvas(70, 6)
  canvas.fill(62, 3, 4, 2, 200)
  expect [61, 62, 65, 66].map(x => canvas.gray_at(x, 3)) == [0, 200, 200, 0]
  expect [2, 3, 4, 5].map(y => canvas.gray_at(64, y)) == [0, 200, 200, 0]
}

test "there's no gray outside the canvas" {
  canvas = Canvas(70, 6)
  expect canvas.gray_at(each(-1, 70), 0) is none and canvas.gray_at(0, each(-1, 6)) is none
}

test "drawing matches a plain canvas" (width: Width, height: Height, shapes: List<Shape>) {
  var canvas = Canvas(width, height), plain = PlainCanvas(width, height)
  for shape in shapes {
    match shape {
      :fill(x, y, across, down, gray) => {
        canvas.fill(x, y, across, down, gray)
        plain.fill(x, y, across, down, gray)
      }
      :clear(gray) => {
        canvas.clear(gray)
        plain.grays.fill(gray)
      }
    }
  }

  expect PlainCanvas.of(canvas) == plain
  expect canvas.has_black_margins()
}

test "a fill can start and end anywhere" {
  edges = [Int.min_value(), -1, 0, 1, 63, 64, 65, Int.max_value()]
  for start in edges {
    for size in edges {
      var canvas = Canvas(66, 5), plain = PlainCanvas(66, 5)
      canvas.fill(start, 1, size, 3, 77)
      plain.fill(start, 1, size, 3, 77)
      canvas.fill(2, start, 3, size, 178)
      plain.fill(2, start, 3, size, 178)
      expect PlainCanvas.of(canvas) == plain and canvas.has_black_margins()
    }
  }
}
