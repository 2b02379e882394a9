// Draws lines on a canvas.

part of canvas

// Draws a line that's one pixel thick, and includes both of its ends.
pub simd fn Canvas.line(edit self, from_x: Int, from_y: Int, to_x: Int, to_y: Int, gray: Gray) {
  claim never allocates
  claim never panics
  claim terminates
  claim @is_drawn(
    old self,
    gray,
    is_shaded: false,
    (x, y) => is_on_line(Point { x: from_x, y: from_y }, Point { x: to_x, y: to_y }, x, y),
  )

  if (i128(to_x) - from_x).abs() >= (i128(to_y) - from_y).abs() {
    @trace(Point { x: from_x, y: from_y }, Point { x: to_x, y: to_y }, gray, is_steep: false)
  } else {
    @trace(Point { x: from_y, y: from_x }, Point { x: to_y, y: to_x }, gray, is_steep: true)
  }
}

// A steep line comes with its x and y swapped. The work is bounded by the canvas's size, however
// long the line is.
inline fn Canvas.trace(edit self, a: Point, b: Point, gray: Gray, is_steep: Bool) {
  proved require (b.y - a.y).abs() <= (b.x - a.x).abs()

  claim @is_drawn(
    old self,
    gray,
    is_shaded: false,
    (x, y) => is_traced(a, b, is_steep, max(a.x, b.x) + 1, x, y),
  )

  (length, breadth) = if is_steep { (@height, @width) } else { (@width, @height) }
  var walk = Walk(a, b), stroke = Stroke {}
  last = min(walk.right.x, length - 1)
  while walk.x <= last {
    invariant (walk.left, walk.right) == if a.x <= b.x { (a, b) } else { (b, a) }
    invariant @can_hold(stroke)
    invariant every y in 0..@height {
      every x in 0..@width {
        @pixel_under(stroke, gray, x, y)
            == if is_traced(a, b, is_steep, walk.x, x, y) { gray } else { (old self).pixel(x, y) }
          and @is_shaded_under(stroke, x, y)
            == ((old self).is_shaded(x, y) and not is_traced(a, b, is_steep, walk.x, x, y))
      }
    }

    proof walk_is_on_line(walk, a, b)
    if 0 <= walk.y < breadth {
      (x, y) = if is_steep { (Int(walk.y), walk.x) } else { (walk.x, Int(walk.y)) }
      @plot(edit stroke, x, y, gray)
    }

    walk.step()
  }

  if stroke.has_cover { @draw_tile(stroke.across, stroke.down, stroke.cover, gray) }
}

// Whether a pixel is in the part of a line that comes before a column, or a row if it's steep.
spec fn is_traced(a: Point, b: Point, is_steep: Bool, end: Int, x: Int, y: Int) -> Bool {
  if is_steep {
    y < end and is_on_shallow(a, b, y, x)
  } else {
    x < end and is_on_shallow(a, b, x, y)
  }
}

// A line's pixels are collected until it leaves a tile, and then drawn together.
data Stroke { across: Size = 0, down: Size = 0, cover: Bits = no_bits, has_cover: Bool = false }

inline fn Canvas.plot(edit self, edit stroke: Stroke, x: Size, y: Size, gray: Gray) {
  proved require x < @width, y < @height, @can_hold(stroke)

  claim @can_hold(stroke)
  claim every row in 0..@height {
    every column in 0..@width {
      @pixel_under(stroke, gray, column, row)
        == if column == x and row == y {
          gray
        } else {
          (old self).pixel_under(old stroke, gray, column, row)
        }
    }
  }

  claim every row in 0..@height {
    every column in 0..@width {
      @is_shaded_under(stroke, column, row)
        == ((old self).is_shaded_under(old stroke, column, row) and (column != x or row != y))
    }
  }

  (across, down) = (x / tile_width, y / tile_height)
  if (down != stroke.down or across != stroke.across) and stroke.has_cover {
    @draw_tile(stroke.across, stroke.down, stroke.cover, gray)
    stroke.cover = no_bits
  }

  (stroke.across, stroke.down, stroke.has_cover) = (across, down, true)
  add_pixel(edit stroke.cover, x % tile_width, y % tile_height)
}

spec fn Canvas.can_hold(self, stroke: Stroke) -> Bool {
  if not stroke.has_cover { return stroke.cover == no_bits }
  @has_tile(stroke.across, stroke.down)
    and is_within(
      stroke.cover,
      @width - stroke.across * tile_width,
      @height - stroke.down * tile_height,
    )
}

// The gray that a pixel will have once the stroke is drawn.
spec fn Canvas.pixel_under(self, stroke: Stroke, gray: Gray, x: Size, y: Size) -> Gray {
  require x < @width, y < @height

  if covers(stroke.cover, stroke.across, stroke.down, x, y) { gray } else { @pixel(x, y) }
}

// Whether it will still be shaded.
spec fn Canvas.is_shaded_under(self, stroke: Stroke, x: Size, y: Size) -> Bool {
  require x < @width, y < @height

  @is_shaded(x, y) and not covers(stroke.cover, stroke.across, stroke.down, x, y)
}
