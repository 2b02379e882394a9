// Finds the pixels of a straight line, by Bresenham's method.

pub data Point { x: Int, y: Int }

// Whether a pixel is one of a line's. A line has the nearest pixel in each column from one end to
// the other, or in each row if it's steep. A tie goes toward its right end, or its bottom one.
pub spec fn is_on_line(a: Point, b: Point, x: Int, y: Int) -> Bool {
  if (b.x - a.x).abs() >= (b.y - a.y).abs() {
    is_on_shallow(a, b, x, y)
  } else {
    is_on_shallow(Point { x: a.y, y: a.x }, Point { x: b.y, y: b.x }, y, x)
  }
}

internal spec fn is_on_shallow(a: Point, b: Point, x: Int, y: Int) -> Bool {
  opaque

  claim if result { min(a.x, b.x) <= x <= max(a.x, b.x) }

  if a.x == b.x { return x == a.x and y == a.y }
  (left, right) = if a.x < b.x { (a, b) } else { (b, a) }
  (run, drop) = (right.x - left.x, right.y - left.y)

  // This is how far the pixel is below the true line, times the run.
  miss = (y - left.y) * run - (x - left.x) * drop
  left.x <= x <= right.x and if drop < 0 { -run <= 2 * miss < run } else { -run < 2 * miss <= run }
}

// Goes from left to right along a line that's at least as wide as it's tall.
internal type Walk {
  internal readonly x: Int,
  internal readonly y: i128,
  internal readonly left: Point,
  internal readonly right: Point,
  run: i128,
  rise: i128,
  direction: Int,
  error: i128,
}
  claim @left.x <= @right.x and @left.x <= @x
  claim @run == max(@right.x - @left.x, 1) and @rise == (@right.y - @left.y).abs()
  claim @direction == if @right.y < @left.y { -1 } else { 1 }
  claim @rise <= @right.x - @left.x and 0 <= @error < @run
  claim (@x - @left.x) * @rise + @run / 2 == @direction * (@y - @left.y) * @run + @error

// Starts at the line's first column that isn't left of the screen, however many that skips.
internal inline fn Walk.new(a: Point, b: Point) -> Walk {
  proved require (b.y - a.y).abs() <= (b.x - a.x).abs()

  claim (result.left, result.right) == if a.x <= b.x { (a, b) } else { (b, a) }
  claim result.x == max(result.left.x, 0)

  // Always going left to right breaks ties the same way, whichever end the caller gave first.
  (left, right) = if a.x <= b.x { (a, b) } else { (b, a) }
  x = max(left.x, 0)
  run = max(i128(right.x) - left.x, 1)
  rise = (i128(right.y) - left.y).abs()
  direction = if right.y < left.y { -1 } else { 1 }

  // At most 2^63 columns are skipped, and the rise and run are below 2^64, so this just fits.
  skipped = (i128(x) - left.x) * rise + run / 2
  y = left.y + direction * (skipped / run)
  Walk { x, y, left, right, run, rise, direction, error: skipped % run }
}

internal inline fn Walk.step(edit self) {
  claim @x == old @x + 1 and @left == old @left and @right == old @right

  @x += 1
  @error += @rise
  if @error >= @run {
    @error -= @run
    @y += @direction
  }
}

internal proof fn walk_is_on_line(walk: Walk, a: Point, b: Point) {
  require (walk.left, walk.right) == if a.x <= b.x { (a, b) } else { (b, a) },
    walk.x <= walk.right.x
  claim every y: Int { is_on_shallow(a, b, walk.x, y) == (y == walk.y) } by {
    prove is_on_shallow(a, b, walk.x, walk.y)
    one_pixel_in_each_column(a, b, walk.x, y, walk.y)  // So no other pixel is on it.
  }
}

proof fn one_pixel_in_each_column(a: Point, b: Point, x: Int, y: Int, other: Int) {
  claim if is_on_shallow(a, b, x, y) and is_on_shallow(a, b, x, other) { y == other }
}

pub proof fn a_line_includes_its_ends(a: Point, b: Point) {
  claim is_on_line(a, b, a.x, a.y) and is_on_line(a, b, b.x, b.y)
}

pub proof fn a_line_is_the_same_from_either_end(a: Point, b: Point, x: Int, y: Int) {
  claim is_on_line(a, b, x, y) == is_on_line(b, a, x, y)
}

pub proof fn a_line_stays_between_its_ends(a: Point, b: Point, x: Int, y: Int) {
  require is_on_line(a, b, x, y)
  claim min(a.x, b.x) <= x <= max(a.x, b.x) and min(a.y, b.y) <= y <= max(a.y, b.y)
}
