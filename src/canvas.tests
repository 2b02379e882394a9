import ./slow_canvas { SlowCanvas, sketch }

// These reach across three tiles each way, and a little beyond the canvas.
type Width = Int where 0 <= it <= 140
type Height = Int where 0 <= it <= 11
type X = Int where -20 <= it <= 160
type Y = Int where -12 <= it <= 16

type Shape =
  | fill(X, Y, X, Y, Gray)
  | shade(X, Y, X, Y, Gray)
  | clear(Gray)
  | line(X, Y, X, Y, Gray)
  | text(X, Y, Text, Gray)

// Whether the pixels that fill out the last tiles are still black, so that they can never be on.
fn Canvas.has_black_margins(self) -> Bool {
  every y in 0..@height.round_up(tile_height) {
    every x in 0..@width.round_up(tile_width) {
      (x < @width and y < @height)
        or @tiles[@tile_index(x / tile_width, y / tile_height)].gray_at(
          x % tile_width,
          y % tile_height,
        ) == 0
    }
  }
}

test "a fill covers its rectangle and nothing else" {
  var canvas = Canvas(70, 6)
  canvas.fill(62, 3, 4, 2, 200)
  expect [61, 62, 65, 66].map(x => canvas.gray_at(x, 3)) == [0, 200, 200, 0]
  expect [2, 3, 4, 5].map(y => canvas.gray_at(64, y)) == [0, 200, 200, 0]
}

test "there's no gray outside the canvas" {
  canvas = Canvas(70, 6)
  expect canvas.gray_at(each(-1, 70), 0) is none and canvas.gray_at(0, each(-1, 6)) is none
}

test "a shaded fill keeps its gray, and shades its rectangle and nothing else" {
  var canvas = Canvas(70, 6)
  canvas.shade(62, 3, 4, 2, 200)
  expect [61, 62, 65, 66].map(x => canvas.gray_at(x, 3)) == [0, 200, 200, 0]
  expect [61, 62, 65, 66].map(x => canvas.is_shaded_at(x, 3)) == [false, true, true, false]
  expect [2, 3, 4, 5].map(y => canvas.is_shaded_at(64, y)) == [false, true, true, false]
  expect canvas.is_shaded_at(each(-1, 70), 0) is none
  expect canvas.is_shaded_at(0, each(-1, 6)) is none
}

test "a fill, a line and text make their own pixels plain again, even in the same gray" {
  var canvas = Canvas(70, 11), shapes = Canvas(70, 11)
  canvas.shade(0, 0, 70, 11, 60)
  canvas.fill(3, 1, 9, 5, 60)
  shapes.fill(3, 1, 9, 5, 60)
  canvas.line(0, 10, 69, 0, 60)
  shapes.line(0, 10, 69, 0, 60)
  canvas.text(55, 2, "Ag", 60)
  shapes.text(55, 2, "Ag", 60)
  expect SlowCanvas.of(canvas).shading == SlowCanvas.of(shapes).grays.map(gray => gray == 0)
}

test "drawing matches the slow model" (width: Width, height: Height, shapes: List<Shape>) {
  var canvas = Canvas(width, height), model = SlowCanvas(width, height)
  for shape in shapes {
    match shape {
      :fill(x, y, across, down, gray) => {
        canvas.fill(x, y, across, down, gray)
        model.fill(x, y, across, down, gray)
      }
      :shade(x, y, across, down, gray) => {
        canvas.shade(x, y, across, down, gray)
        model.fill(x, y, across, down, gray, is_shaded: true)
      }
      :clear(gray) => {
        canvas.clear(gray)
        model.grays.fill(gray)
        model.shading.fill(false)
      }
      :line(x0, y0, x1, y1, gray) => {
        canvas.line(x0, y0, x1, y1, gray)
        model.line(x0, y0, x1, y1, gray)
      }
      :text(x, y, text, gray) => {
        canvas.text(x, y, text, gray)
        model.text(x, y, text, gray)
      }
    }
  }

  expect SlowCanvas.of(canvas) == model
  expect canvas.has_black_margins()
}

test "a fill can start and end anywhere, plain or shaded" {
  is_shaded = each(false, true)
  edges = [Int.min_value(), -3, -1, 0, 1, 63, 64, 65, Int.max_value()]
  for start in edges {
    for size in edges {
      var canvas = Canvas(66, 5), model = SlowCanvas(66, 5)
      fills = [(start, 1, size, 3, u8(77)), (2, start, 3, size, u8(178))]
      for (x, y, width, height, gray) in fills {
        if is_shaded {
          canvas.shade(x, y, width, height, gray)
        } else {
          canvas.fill(x, y, width, height, gray)
        }

        model.fill(x, y, width, height, gray, is_shaded)
      }

      expect SlowCanvas.of(canvas) == model and canvas.has_black_margins()
    }
  }
}

test "a line includes its ends, and is the same from either of them" {
  var canvas = Canvas(6, 3)
  (x0, y0, x1, y1) = each((0, 0, 4, 2), (4, 2, 0, 0))
  canvas.line(x0, y0, x1, y1, 9)
  canvas.line(5, 0, 5, 0, 9)
  expect sketch(canvas) == [
    "#....#",
    ".##...",
    "...##.",
  ]
}

test "every line around a small canvas matches the slow model" {
  ends = [-3, -1, 0, 1, 2, 4, 5, 9]
  x0 = ends[each(0..ends.size)]
  for y0 in ends {
    for x1 in ends {
      for y1 in ends {
        var canvas = Canvas(5, 5), model = SlowCanvas(5, 5)
        canvas.line(x0, y0, x1, y1, 165)
        model.line(x0, y0, x1, y1, 165)
        expect SlowCanvas.of(canvas) == model
      }
    }
  }
}

test "the longest lines are quick, and land on the right pixels" {
  (low, high) = (Int.min_value(), Int.max_value())
  var canvas = Canvas(6, 4)
  canvas.line(low, low, high, high, 9)
  canvas.line(5, high, 5, low, 9)
  canvas.line(low, 2, high, 3, 9)  // It's halfway between its two rows just left of the canvas.
  canvas.line(low, high, high, low, 9)  // This is x + y = -1, which just misses.
  expect sketch(canvas) == [
    "#....#",
    ".#...#",
    "..#..#",
    "######",
  ]
}

test "a line's ends can be anywhere" {
  ends = [Int.min_value(), -1, 2, Int.max_value()]
  var canvas = Canvas(5, 5)
  (x0, y0) = (ends[each(0..4)], ends[each(0..4)])
  for x1 in ends {
    for y1 in ends {
      canvas.line(x0, y0, x1, y1, 255)
      expect canvas.has_black_margins()
      canvas.line(x1, y1, x0, y0, 0)
      expect SlowCanvas.of(canvas) == SlowCanvas(5, 5)
    }
  }
}

test "text is drawn a character at a time, and a newline starts another line" {
  var canvas = Canvas(24, 12)
  canvas.text(1, 0, "-4°g\nT雪", 9)
  expect sketch(canvas) == [
    "..........#...##........",
    ".........##..#..#.......",
    "........#.#..#..#...####",
    ".#####.#..#...##...#...#",
    ".......#####.......#...#",
    "..........#.........####",
    "..........#............#",
    "....................###.",
    "........................",
    ".#####.#####............",
    "...#...#...#............",
    "...#...#...#............",
  ]
}

fn label(text: Str) -> Canvas {
  var canvas = Canvas(40, 40)
  canvas.text(1, 1, text, 200)
  canvas
}

test "a minus sign is drawn as a hyphen, and Greek mu as a micro sign" {
  expect label("\u{2212}18 \u{3bc}s") == label("-18 \u{b5}s")
}

test "a carriage return draws nothing and takes no room" {
  expect label("A\r\nB") == label("A\nB")
  expect label(each("A\rB", "\rAB", "AB\r", "A\r\rB")) == label("AB")
  expect label("\r") == label("")
}

test "every short mix of special characters matches the slow model" {
  pieces = ["A", "\r", "\n", "\t", "\u{2212}", "\u{3bc}"]
  text = "{pieces[each(0..6)]}{pieces[each(0..6)]}{pieces[each(0..6)]}B"
  var model = SlowCanvas(40, 40)
  model.text(1, 1, text, 200)
  expect SlowCanvas.of(label(text)) == model
}

test "a tab, an accented letter and an en dash are each a box" {
  expect label(each("A\tB", "AéB", "A\u{2013}B")) == label("A雪B")
}

test "text is cut off at every edge, and can straddle tiles" {
  y = each(-9..8)
  for x in -13..70 {
    var canvas = Canvas(68, 6), model = SlowCanvas(68, 6)
    canvas.text(x, y, "Wg", 90)
    model.text(x, y, "Wg", 90)
    expect SlowCanvas.of(canvas) == model and canvas.has_black_margins()
  }
}

test "text that's far off the canvas draws nothing" {
  var canvas = Canvas(8, 8)
  far = each(Int.min_value(), Int.max_value())
  canvas.text(far, 0, "ab\ncd", 9)
  canvas.text(0, far, "ab\ncd", 9)
  expect SlowCanvas.of(canvas) == SlowCanvas(8, 8)
}
