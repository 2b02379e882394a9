// The words that the rules in proved.stet use. None of this is compiled.

part of proved

// Whether a pixel's bit is set, in the row that's sent to the panel.
spec fn is_lit(frame: Frame, x: Int, y: Int) -> Bool {
  opaque
  0 <= x < frame.width and 0 <= y < frame.height and has_bit(frame.row(y)[x / 8], 7 - x % 8)
}

// Whether each of a frame's pixels is as the picture says, or the opposite in the negative.
spec fn follows(
  frame: Frame,
  picture: Canvas,
  cycle: Cycle,
  number: Size,
  is_negative: Bool,
) -> Bool {
  frame.width == picture.width and frame.height == picture.height and every y in 0..picture.height {
    every x in 0..picture.width {
      is_lit(frame, x, y) == (picture.is_on(cycle, x, y, number) != is_negative)
    }
  }
}

// The number of frames that the cycle gives a pixel of the picture.
spec fn assigned(display: Display, x: Size, y: Size) -> Int {
  require x < display.picture.width, y < display.picture.height

  if display.picture.is_shaded(x, y) {
    display.cycle().shaded_frames_on(display.picture.pixel(x, y), x, y)
  } else {
    display.cycle().frames_on(display.picture.pixel(x, y))
  }
}

// The number that it should be lit for, which is all the others in the negative.
spec fn lit_frames(display: Display, x: Size, y: Size) -> Int {
  require x < display.picture.width, y < display.picture.height

  if display.shows_negative {
    display.cycle().length - assigned(display, x, y)
  } else {
    assigned(display, x, y)
  }
}

spec fn shown_gray(display: Display, x: Size, y: Size) -> Gray {
  require x < display.picture.width, y < display.picture.height

  if display.shows_negative {
    white - display.picture.pixel(x, y)
  } else {
    display.picture.pixel(x, y)
  }
}

// Whether a 16 by 16 square is all shaded, and all one gray.
spec fn is_one_shade(picture: Canvas, left: Size, top: Size) -> Bool {
  require left + 16 <= picture.width, top + 16 <= picture.height

  every y in top..top + 16 {
    every x in left..left + 16 {
      picture.is_shaded(x, y) and picture.pixel(x, y) == picture.pixel(left, top)
    }
  }
}

// Adds up the lit pixels of a 16 by 16 square, in all the frames.
spec fn lit_total(frames: [Frame], left: Int, top: Int) -> Int {
  range_list(top, top + 16).sum(y => lit_in_row(frames, left, y))
}

spec fn lit_in_row(frames: [Frame], left: Int, y: Int) -> Int {
  range_list(left, left + 16).sum(x => frames.count(frame => is_lit(frame, x, y)))
}

spec fn blinks(display: Display, x: Size, y: Size) -> Bool {
  require x < display.picture.width, y < display.picture.height

  0 < assigned(display, x, y) < display.cycle().length
}

// Whether the first pixel is ever on without the second, or the reverse if it has fewer frames.
// The negative reverses it again.
spec fn is_out_of_step(
  frames: [Frame],
  display: Display,
  x: Size,
  y: Size,
  near_x: Size,
  near_y: Size,
) -> Bool {
  require x <= near_x < display.picture.width, y <= near_y < display.picture.height

  has_fewer = assigned(display, x, y) < assigned(display, near_x, near_y)
  is_reversed = has_fewer != display.shows_negative
  any frame in frames {
    is_lit(frame, x, y) != is_reversed and is_lit(frame, near_x, near_y) == is_reversed
  }
}
