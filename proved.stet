// The rules about a whole cycle, proved of the bytes that a caller reads from a real display.
// No program calls these functions.
//
// The words that the rules use are defined in proved_terms.stet, the changes that a caller can make
// are in proved_changes.stet, and the lemmas are in proved_laws.stet.

import ./src/canvas { Canvas }
import ./src/cycle {
  Cycle, Gray, black, is_on_for_exactly_its_frames, neighbors_are_out_of_step, white,
}
import ./src/display { Display }
import ./src/frame { Frame }
import ./src/texture { frames_at, row_total, square_has_nearest_total, square_total }

part proved_changes, proved_laws, proved_terms

// Returns the frames of a display's next cycle. After frame n, it makes the changes in changes[n].
pub fn run_cycle(edit display: Display, changes: [List<Change>]) -> List<Frame> {
  require display.position == 0

  claim result.size == display.cycle().length and display.position == 0
  claim every frame in result {
    frame.width == display.picture.width and frame.height == display.picture.height
  }

  // The whole cycle follows the picture and the switch as they were at the start. In the negative,
  // each pixel is on in exactly the frames in which it would otherwise be off. A pixel's bits
  // depend on nothing but its own gray, shading and place, so shading never changes a plain one.
  claim identical(display.picture, (old display).upcoming_picture())
  claim display.shows_negative == old display.is_negative
  claim every number, frame in result {
    follows(frame, display.picture, display.cycle(), number, display.shows_negative)
  }

  // Each pixel is on for exactly the frames that it's assigned, or in the negative for the others.
  claim every y in 0..display.picture.height {
    every x in 0..display.picture.width {
      result.count(frame => is_lit(frame, x, y)) == lit_frames(display, x, y)
    }
  } by {
    lit_frames_add_up(result, display, x, y)
  }

  // Every 16 by 16 square of one shaded gray has the nearest possible total of lit frames.
  claim every top in 0..display.picture.height - 15 {
    every left in 0..display.picture.width - 15 {
      if is_one_shade(display.picture, left, top) {
        display.cycle()
          .is_nearest_total(shown_gray(display, left, top), lit_total(result, left, top))
      }
    }
  } by {
    lit_square_adds_up(result, display, left, top)
  }

  // Black and white never blink, whenever the negative is switched.
  claim every y in 0..display.picture.height {
    every x in 0..display.picture.width {
      every frame in result {
        shown_gray(display, x, y) != if is_lit(frame, x, y) { black } else { white }
      }
    }
  }

  // A pixel that blinks is out of step with its neighbors, side by side or one above the other.
  claim every y in 0..display.picture.height {
    every x in 0..display.picture.width - 1 {
      if blinks(display, x, y) { is_out_of_step(result, display, x, y, x + 1, y) }
    }
  } by {
    neighbors_are_out_of_step(
      display.cycle(),
      assigned(display, x, y),
      assigned(display, x + 1, y),
      x,
      y,
    )
  }

  claim every y in 0..display.picture.height - 1 {
    every x in 0..display.picture.width {
      if blinks(display, x, y) { is_out_of_step(result, display, x, y, x, y + 1) }
    }
  } by {
    neighbors_are_out_of_step(
      display.cycle(),
      assigned(display, x, y),
      assigned(display, x, y + 1),
      x,
      y,
    )
  }

  var frames = List<Frame>()
  loop {
    invariant frames.size == display.position
    invariant identical(
      (old display).upcoming_picture(),
      if frames.is_empty() { display.upcoming_picture() } else { display.picture },
    )
    invariant (old display.is_negative)
      == if frames.is_empty() { display.is_negative } else { display.shows_negative }
    invariant every number, frame in frames {
      follows(frame, display.picture, display.cycle(), number, display.shows_negative)
    }

    display.advance()
    frames.push(display.frame)
    prove follows(
      display.frame,
      display.picture,
      display.cycle(),
      frames.size - 1,
      display.shows_negative,
    )
    if changes.get(frames.size - 1) is some(due) { make_changes(edit display, due) }
    if display.position == 0 { return frames }
  }
}

// Makes a change at any moment, and returns the frames of the first cycle that starts after it.
// After frame n, counting from that change, it makes the changes in later[n].
pub fn cycle_after(edit display: Display, change: Change, later: [List<Change>]) -> List<Frame> {
  spec running = old display.cycle().length

  claim result.size == display.cycle().length
  claim every number, frame in result {
    follows(frame, display.picture, display.cycle(), number, display.shows_negative)
  }

  // A picture that's left for as many frames as the running cycle has is shown for a whole cycle.
  claim if change is :show(canvas)
      and canvas.width == old display.picture.width
      and canvas.height == old display.picture.height
      and every n, due in later { n + 1 >= running or leaves_picture(due) } {
    identical(display.picture, canvas)
  }

  // So is a setting of the negative.
  claim if change is :set_negative(is_negative)
      and every n, due in later { n + 1 >= running or leaves_negative(due) } {
    display.shows_negative == is_negative
  }

  make_change(edit display, change)
  spec changed = display
  wait = if display.position == 0 { 0 } else { display.cycle().length - display.position }
  for made in 0..wait {
    invariant display.cycle() == changed.cycle()
    invariant display.position == if made < wait { changed.position + made } else { 0 }
    invariant if every n, due in later { n >= made or leaves_picture(due) } {
      identical(display.upcoming_picture(), changed.upcoming_picture())
    }

    invariant if every n, due in later { n >= made or leaves_negative(due) } {
      display.is_negative == changed.is_negative
    }

    display.advance()
    if later.get(made) is some(due) { make_changes(edit display, due) }
  }

  run_cycle(edit display, later[min(wait, later.size)..])
}
