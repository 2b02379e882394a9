// The slow model, which the real canvas and its frames are compared with. It keeps a gray and a
// shading flag for each pixel, and does everything a pixel at a time.
import ./canvas { Canvas }
import ./cycle { Cycle }
import ./font { glyph_for }
import ./frame { Frame }

pub data SlowCanvas { width: Size, height: Size, grays: List<u8>, shading: List<Bool> }

pub fn SlowCanvas.new(width: Size, height: Size) -> SlowCanvas {
  count = width * height
  SlowCanvas { width, height, grays: List.filled(count, u8(0)), shading: List.filled(count, false) }
}

pub fn SlowCanvas.of(canvas: Canvas) -> SlowCanvas {
  var model = SlowCanvas(canvas.width, canvas.height)
  for y in 0..canvas.height {
    for x in 0..canvas.width {
      gray = canvas.gray_at(x, y) else panic("it's inside")
      model.set(x, y, gray, canvas.is_shaded_at(x, y) else panic("it's inside"))
    }
  }

  model
}

pub fn SlowCanvas.set(edit self, x: Int, y: Int, gray: u8, is_shaded: Bool = false) {
  if 0 <= x < @width and 0 <= y < @height {
    @grays[y * @width + x] = gray
    @shading[y * @width + x] = is_shaded
  }
}

pub fn SlowCanvas.fill(
  edit self,
  left: Int,
  top: Int,
  width: Int,
  height: Int,
  gray: u8,
  is_shaded: Bool = false,
) {
  for y in 0..@height {
    for x in 0..@width {
      if left <= x < i128(left) + width and top <= y < i128(top) + height {
        @set(x, y, gray, is_shaded)
      }
    }
  }
}

// Sets the pixel that's nearest to the true line in each column, or in each row if it's steep. A
// tie goes toward the right end, or the bottom one.
pub fn SlowCanvas.line(edit self, x0: Int, y0: Int, x1: Int, y1: Int, gray: u8) {
  if (x1 - x0).abs() >= (y1 - y0).abs() {
    if x1 < x0 { return @line(x1, y1, x0, y0, gray) }
    for x in x0..=x1 { @set(x, y0 + nearest((x - x0) * (y1 - y0), x1 - x0), gray) }
  } else {
    if y1 < y0 { return @line(x1, y1, x0, y0, gray) }
    for y in y0..=y1 { @set(x0 + nearest((y - y0) * (x1 - x0), y1 - y0), y, gray) }
  }
}

fn nearest(numerator: Int, denominator: Int) -> Int {
  if denominator == 0 { return 0 }
  (F64(numerator) / F64(denominator)).round().to_int() else panic("it's small")
}

pub fn SlowCanvas.text(edit self, left: Int, top: Int, text: Str, gray: u8) {
  drawn = text.replace("\r", "").replace("\u{2212}", "-").replace("\u{3bc}", "\u{b5}")
  for row, line in drawn.split('\n').list() {
    for column, char in line.char_list() {
      for y, bits in glyph_for(char) {
        for x in 0..8 {
          if (bits >> (7 - x)) & 1 == 1 { @set(left + 6 * column + x, top + 9 * row + y, gray) }
        }
      }
    }
  }
}

// Makes a frame's rows a pixel at a time, from the cycle's definition. In the negative, a pixel is
// on exactly when it would otherwise be off.
pub fn SlowCanvas.frame_rows(
  self,
  cycle: Cycle,
  number: Size,
  is_negative: Bool = false,
) -> List<List<u8>> {
  List.filled_by(@height, y => {
    var row = List.filled(@width.ceil_div(8), u8(0))
    for x in 0..@width {
      gray = @grays[y * @width + x]
      is_on = if @shading[y * @width + x] {
        cycle.is_shaded_on(gray, x, y, number)
      } else {
        cycle.is_on(gray, x, y, number)
      }

      if is_on != is_negative { row[x / 8] |= u8(0x80) >> (x % 8) }
    }

    row
  })
}

pub fn rows_of(frame: Frame) -> List<List<u8>> {
  List.filled_by(frame.height, y => copy frame.row(y))
}

// Returns the canvas's rows, with # for each pixel that isn't black.
pub fn sketch(canvas: Canvas) -> List<Text> {
  List.filled_by(canvas.height, y => {
    var row = ""
    for x in 0..canvas.width {
      row.push(if canvas.gray_at(x, y) == 0 { '.' } else { '#' })
    }

    row
  })
}
