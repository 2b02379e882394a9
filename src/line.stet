// Finds the pixels of a straight line, by Bresenham's method.

internal data Point { x: Int, y: Int }

// Visits the line's pixels that are inside a screen of this size, including both of its ends. The
// work is bounded by the screen's size, however long the line is.
internal inline fn trace_line(
  a: Point,
  b: Point,
  width: Size,
  height: Size,
  visit: fn(Size, Size),
) {
  if (i128(b.x) - a.x).abs() >= (i128(b.y) - a.y).abs() {
    trace_shallow(a, b, width, height, (x, y) => visit(x, y))
  } else {
    trace_shallow(transposed(a), transposed(b), height, width, (y, x) => visit(x, y))
  }
}

fn transposed(point: Point) -> Point { Point { x: point.y, y: point.x } }

// For a line that's at least as wide as it's tall, visits the nearest pixel in each column.
inline fn trace_shallow(a: Point, b: Point, width: Size, height: Size, visit: fn(Size, Size)) {
  // Always going left to right breaks ties the same way, whichever end the caller gave first.
  (left, right) = if a.x <= b.x { (a, b) } else { (b, a) }
  first = max(left.x, 0)
  run = max(i128(right.x) - left.x, 1)
  rise = (i128(right.y) - left.y).abs()
  direction = if right.y < left.y { -1 } else { 1 }

  // At most 2^63 columns are skipped, and the rise and run are below 2^64, so this just fits.
  skipped = (i128(first) - left.x) * rise + run / 2
  var y = left.y + direction * (skipped / run), error = skipped % run
  for x in first..min(right.x, width - 1) + 1 {
    if 0 <= y < height { visit(x, Int(y)) }
    error += rise
    if error >= run {
      error -= run
      y += direction
    }
  }
}
