// A slow and obvious canvas, with a byte for each pixel, which the real one is compared with.
import ./canvas { Canvas }
import ./cycle { Cycle }
import ./frame { Frame }

pub data PlainCanvas { width: Size, height: Size, grays: List<u8> }

pub fn PlainCanvas.new(width: Size, height: Size) -> PlainCanvas {
  PlainCanvas { width, height, grays: List.filled(width * height, u8(0)) }
}

pub fn PlainCanvas.of(canvas: Canvas) -> PlainCanvas {
  var plain = PlainCanvas(canvas.width, canvas.height)
  for y in 0..canvas.height {
    for x in 0..canvas.width {
      plain.set(x, y, canvas.gray_at(x, y) else panic("it's inside"))
    }
  }

  plain
}

pub fn PlainCanvas.set(edit self, x: Int, y: Int, gray: u8) {
  if 0 <= x < @width and 0 <= y < @height { @grays[y * @width + x] = gray }
}

pub fn PlainCanvas.fill(edit self, left: Int, top: Int, width: Int, height: Int, gray: u8) {
  for y in 0..@height {
    for x in 0..@width {
      if left <= x < i128(left) + width and top <= y < i128(top) + height { @set(x, y, gray) }
    }
  }
}

// Makes a frame's rows a pixel at a time, from the cycle's definition.
pub fn PlainCanvas.frame_rows(self, cycle: Cycle, number: Size) -> List<List<u8>> {
  List.filled_by(@height, y => {
    var row = List.filled(@width.ceil_div(8), u8(0))
    for x in 0..@width {
      if cycle.is_on(@grays[y * @width + x], x, y, number) { row[x / 8] |= u8(0x80) >> (x % 8) }
    }

    row
  })
}

pub fn rows_of(frame: Frame) -> List<List<u8>> {
  List.filled_by(frame.height, y => copy frame.row(y))
}
