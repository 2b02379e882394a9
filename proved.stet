// The rules about a whole cycle, proved of the bytes that a caller reads from a real display.
// No program calls these functions.

import ./src/canvas { Canvas }
import ./src/cycle {
  Cycle, Gray, black, is_on_for_exactly_its_frames, neighbors_are_out_of_step, white,
}
import ./src/display { Display }
import ./src/frame { Frame }
import ./src/texture { frames_at, row_total, square_has_nearest_total, square_total }

// What a caller can do between two frames.
pub type Change = show(Canvas) | set_temperature(Int) | set_negative(Bool)

// Returns the frames of a display's next cycle. After frame n, it makes the changes in changes[n].
pub fn run_cycle(edit display: Display, changes: [List<Change>]) -> List<Frame> {
  require display.position == 0

  claim result.size == display.cycle().length and display.position == 0
  claim every frame in result {
    frame.width == display.picture.width and frame.height == display.picture.height
  }

  // The whole cycle follows the picture and the switch as they were at the start. In the negative,
  // each pixel is on in exactly the frames in which it would otherwise be off.
  claim identical(display.picture, (old display).upcoming_picture())
  claim display.shows_negative == old display.is_negative
  claim every number, frame in result {
    follows(frame, display.picture, display.cycle(), number, display.shows_negative)
  }

  // Each pixel is on for exactly the frames that it's assigned, or in the negative for the others.
  claim every y in 0..display.picture.height {
    every x in 0..display.picture.width {
      result.count(frame => is_lit(frame, x, y)) == lit_frames(display, x, y)
    }
  } by {
    lit_frames_add_up(result, display, x, y)
  }

  // Every 16 by 16 square of one shaded gray has the nearest possible total of lit frames.
  claim every top in 0..display.picture.height - 15 {
    every left in 0..display.picture.width - 15 {
      if is_one_shade(display.picture, left, top) {
        display.cycle()
          .is_nearest_total(shown_gray(display, left, top), lit_total(result, left, top))
      }
    }
  } by {
    lit_square_adds_up(result, display, left, top)
  }

  // A plain pixel's bits depend on nothing but its own gray and place, whatever is shaded around
  // it.
  claim every y in 0..display.picture.height {
    every x in 0..display.picture.width {
      display.picture.is_shaded(x, y) or every number, frame in result {
        is_lit(frame, x, y)
          == (display.cycle().is_on(display.picture.pixel(x, y), x, y, number)
            != display.shows_negative)
      }
    }
  }

  // Black and white never blink, whenever the negative is switched.
  claim every y in 0..display.picture.height {
    every x in 0..display.picture.width {
      every frame in result {
        shown_gray(display, x, y) != if is_lit(frame, x, y) { black } else { white }
      }
    }
  }

  // A pixel that blinks is out of step with its neighbors, side by side or one above the other.
  claim every y in 0..display.picture.height {
    every x in 0..display.picture.width - 1 {
      if blinks(display, x, y) { is_out_of_step(result, display, x, y, x + 1, y) }
    }
  } by {
    neighbors_are_out_of_step(
      display.cycle(),
      assigned(display, x, y),
      assigned(display, x + 1, y),
      x,
      y,
    )
  }

  claim every y in 0..display.picture.height - 1 {
    every x in 0..display.picture.width {
      if blinks(display, x, y) { is_out_of_step(result, display, x, y, x, y + 1) }
    }
  } by {
    neighbors_are_out_of_step(
      display.cycle(),
      assigned(display, x, y),
      assigned(display, x, y + 1),
      x,
      y,
    )
  }

  var frames = List<Frame>()
  loop {
    invariant frames.size == display.position
    invariant identical(
      (old display).upcoming_picture(),
      if frames.is_empty() { display.upcoming_picture() } else { display.picture },
    )
    invariant (old display.is_negative)
      == if frames.is_empty() { display.is_negative } else { display.shows_negative }
    invariant every number, frame in frames {
      follows(frame, display.picture, display.cycle(), number, display.shows_negative)
    }

    display.advance()
    frames.push(display.frame)
    prove follows(
      display.frame,
      display.picture,
      display.cycle(),
      frames.size - 1,
      display.shows_negative,
    )
    if changes.get(frames.size - 1) is some(due) { apply(edit display, due) }
    if display.position == 0 { return frames }
  }
}

// Makes a change at any moment, and returns the frames of the first cycle that starts after it.
// After frame n, counting from that change, it makes the changes in later[n].
pub fn cycle_after(edit display: Display, change: Change, later: [List<Change>]) -> List<Frame> {
  spec running = old display.cycle().length

  claim result.size == display.cycle().length
  claim every number, frame in result {
    follows(frame, display.picture, display.cycle(), number, display.shows_negative)
  }

  // A picture that's left for as many frames as the running cycle has is shown for a whole cycle.
  claim if change is :show(canvas)
      and canvas.width == old display.picture.width
      and canvas.height == old display.picture.height
      and every n, due in later { n + 1 >= running or leaves_picture(due) } {
    identical(display.picture, canvas)
  }

  // So is a setting of the negative.
  claim if change is :set_negative(is_negative)
      and every n, due in later { n + 1 >= running or leaves_negative(due) } {
    display.shows_negative == is_negative
  }

  make(edit display, change)
  spec changed = display
  wait = if display.position == 0 { 0 } else { display.cycle().length - display.position }
  for made in 0..wait {
    invariant display.cycle() == changed.cycle()
    invariant display.position == if made < wait { changed.position + made } else { 0 }
    invariant if every n, due in later { n >= made or leaves_picture(due) } {
      identical(display.upcoming_picture(), changed.upcoming_picture())
    }

    invariant if every n, due in later { n >= made or leaves_negative(due) } {
      display.is_negative == changed.is_negative
    }

    display.advance()
    if later.get(made) is some(due) { apply(edit display, due) }
  }

  run_cycle(edit display, later[min(wait, later.size)..])
}

spec fn leaves_picture(changes: [Change]) -> Bool {
  every change in changes { change is not :show(_) }
}

spec fn leaves_negative(changes: [Change]) -> Bool {
  every change in changes { change is not :set_negative(_) }
}

// Whether a pixel's bit is set, in the row that's sent to the panel.
spec fn is_lit(frame: Frame, x: Int, y: Int) -> Bool {
  opaque
  0 <= x < frame.width and 0 <= y < frame.height and has_bit(frame.row(y)[x / 8], 7 - x % 8)
}

spec fn assigned(display: Display, x: Size, y: Size) -> Int {
  require x < display.picture.width, y < display.picture.height

  if display.picture.is_shaded(x, y) {
    display.cycle().shaded_frames_on(display.picture.pixel(x, y), x, y)
  } else {
    display.cycle().frames_on(display.picture.pixel(x, y))
  }
}

spec fn lit_frames(display: Display, x: Size, y: Size) -> Int {
  require x < display.picture.width, y < display.picture.height

  if display.shows_negative {
    display.cycle().length - assigned(display, x, y)
  } else {
    assigned(display, x, y)
  }
}

spec fn shown_gray(display: Display, x: Size, y: Size) -> Gray {
  require x < display.picture.width, y < display.picture.height

  if display.shows_negative {
    white - display.picture.pixel(x, y)
  } else {
    display.picture.pixel(x, y)
  }
}

spec fn is_one_shade(picture: Canvas, left: Size, top: Size) -> Bool {
  require left + 16 <= picture.width, top + 16 <= picture.height

  every y in top..top + 16 {
    every x in left..left + 16 {
      picture.is_shaded(x, y) and picture.pixel(x, y) == picture.pixel(left, top)
    }
  }
}

// Adds up the lit pixels of a 16 by 16 square, in all the frames.
spec fn lit_total(frames: [Frame], left: Int, top: Int) -> Int {
  range_list(top, top + 16).sum(y => lit_in_row(frames, left, y))
}

spec fn lit_in_row(frames: [Frame], left: Int, y: Int) -> Int {
  range_list(left, left + 16).sum(x => frames.count(frame => is_lit(frame, x, y)))
}

spec fn blinks(display: Display, x: Size, y: Size) -> Bool {
  require x < display.picture.width, y < display.picture.height

  0 < assigned(display, x, y) < display.cycle().length
}

// Whether the first pixel is ever on without the second, or the reverse if it has fewer frames.
// The negative reverses it again.
spec fn is_out_of_step(
  frames: [Frame],
  display: Display,
  x: Size,
  y: Size,
  near_x: Size,
  near_y: Size,
) -> Bool {
  require x <= near_x < display.picture.width, y <= near_y < display.picture.height

  has_fewer = assigned(display, x, y) < assigned(display, near_x, near_y)
  is_reversed = has_fewer != display.shows_negative
  any frame in frames {
    is_lit(frame, x, y) != is_reversed and is_lit(frame, near_x, near_y) == is_reversed
  }
}

spec fn follows(
  frame: Frame,
  picture: Canvas,
  cycle: Cycle,
  number: Size,
  is_negative: Bool,
) -> Bool {
  frame.width == picture.width and frame.height == picture.height and every y in 0..picture.height {
    every x in 0..picture.width {
      is_lit(frame, x, y) == (picture.is_on(cycle, x, y, number) != is_negative)
    }
  }
}

proof fn lit_frames_add_up(frames: [Frame], display: Display, x: Size, y: Size) {
  require frames.size == display.cycle().length
  require x < display.picture.width, y < display.picture.height
  require every number, frame in frames {
    is_lit(frame, x, y)
      == (display.picture.is_on(display.cycle(), x, y, number) != display.shows_negative)
  }

  claim frames.count(frame => is_lit(frame, x, y)) == lit_frames(display, x, y)

  prove every n in 0..frames.size + 1 {
    usual = range_list(0, n).count(number => display.picture.is_on(display.cycle(), x, y, number))
    frames[..n].count(frame => is_lit(frame, x, y))
      == if display.shows_negative { n - usual } else { usual }
  }

  is_on_for_exactly_its_frames(display.cycle(), display.picture.pixel(x, y), x, y)
}

proof fn lit_square_adds_up(frames: [Frame], display: Display, left: Size, top: Size) {
  require left + 16 <= display.picture.width, top + 16 <= display.picture.height
  require is_one_shade(display.picture, left, top)
  require every y in 0..display.picture.height {
    every x in 0..display.picture.width {
      frames.count(frame => is_lit(frame, x, y)) == lit_frames(display, x, y)
    }
  }

  claim display.cycle()
    .is_nearest_total(shown_gray(display, left, top), lit_total(frames, left, top))

  spec share = Int(display.picture.pixel(left, top)) * display.cycle().length
  if display.shows_negative {
    negative_square_adds_up(frames, display.cycle().length, share, left, top)
  } else {
    usual_square_adds_up(frames, share, left, top)
  }

  square_has_nearest_total(share, left, top)
}

proof fn usual_square_adds_up(frames: [Frame], share: Int, left: Size, top: Size) {
  require every y in top..top + 16 {
    every x in left..left + 16 {
      frames.count(frame => is_lit(frame, x, y)) == frames_at(share, x, y)
    }
  }

  claim lit_total(frames, left, top) == square_total(share, left, top)

  prove every y in top..top + 16 { lit_in_row(frames, left, y) == row_total(share, left, y) }
}

proof fn negative_square_adds_up(frames: [Frame], length: Int, share: Int, left: Size, top: Size) {
  require every y in top..top + 16 {
    every x in left..left + 16 {
      frames.count(frame => is_lit(frame, x, y)) == length - frames_at(share, x, y)
    }
  }

  claim lit_total(frames, left, top) == 256 * length - square_total(share, left, top)

  prove every y in top..top + 16 {
    lit_in_row(frames, left, y) == 16 * length - row_total(share, left, y)
  } by {
    rests_add_up(
      left,
      16,
      length,
      x => frames_at(share, x, y),
      x => frames.count(frame => is_lit(frame, x, y)),
    )
  }

  rests_add_up(
    top,
    16,
    16 * length,
    y => row_total(share, left, y),
    y => lit_in_row(frames, left, y),
  )
}

// If each part leaves a rest of the same whole, the rests add up to what the parts leave in all.
proof fn rests_add_up(
  start: Int,
  count: Int,
  whole: Int,
  part_at: fn(Int) -> Int,
  rest_at: fn(Int) -> Int,
) {
  require count >= 0, every at in start..start + count { rest_at(at) == whole - part_at(at) }
  claim range_list(start, start + count).sum(rest_at)
    == count * whole - range_list(start, start + count).sum(part_at)

  if count > 0 { rests_add_up(start, count - 1, whole, part_at, rest_at) }
}

fn apply(edit display: Display, changes: [Change]) {
  claim display.position == old display.position and display.cycle() == (old display).cycle()
  claim identical(display.picture, old display.picture)
  claim display.shows_negative == old display.shows_negative
  claim if leaves_negative(changes) { display.is_negative == old display.is_negative }
  claim if leaves_picture(changes) {
    identical(display.upcoming_picture(), (old display).upcoming_picture())
  }

  for change in changes { make(edit display, change) }
}

fn make(edit display: Display, change: Change) {
  match change {
    :show(canvas) => display.show(canvas) catch _ {}  // The rules also hold after a refusal.
    :set_temperature(celsius) => display.set_temperature(celsius)
    :set_negative(is_negative) => display.set_negative(is_negative)
  }
}
