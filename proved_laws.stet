// Why the pixels' lit frames add up as proved.stet says. None of this is compiled.

part of proved

proof fn lit_frames_add_up(frames: [Frame], display: Display, x: Size, y: Size) {
  require frames.size == display.cycle().length
  require x < display.picture.width, y < display.picture.height
  require every number, frame in frames {
    is_lit(frame, x, y)
      == (display.picture.is_on(display.cycle(), x, y, number) != display.shows_negative)
  }

  claim frames.count(frame => is_lit(frame, x, y)) == lit_frames(display, x, y)

  prove every n in 0..frames.size + 1 {
    usual = range_list(0, n).count(number => display.picture.is_on(display.cycle(), x, y, number))
    frames[..n].count(frame => is_lit(frame, x, y))
      == if display.shows_negative { n - usual } else { usual }
  }

  is_on_for_exactly_its_frames(display.cycle(), display.picture.pixel(x, y), x, y)
  prove range_list(0, frames.size)
        .count(number => display.picture.is_on(display.cycle(), x, y, number))
      == assigned(display, x, y) by {
    cases display.picture.is_shaded(x, y)
  }
}

proof fn lit_square_adds_up(frames: [Frame], display: Display, left: Size, top: Size) {
  require left + 16 <= display.picture.width, top + 16 <= display.picture.height
  require is_one_shade(display.picture, left, top)
  require every y in 0..display.picture.height {
    every x in 0..display.picture.width {
      frames.count(frame => is_lit(frame, x, y)) == lit_frames(display, x, y)
    }
  }

  claim display.cycle()
    .is_nearest_total(shown_gray(display, left, top), lit_total(frames, left, top))

  spec share = Int(display.picture.pixel(left, top)) * display.cycle().length
  if display.shows_negative {
    negative_square_adds_up(frames, display.cycle().length, share, left, top)
  } else {
    usual_square_adds_up(frames, share, left, top)
  }

  square_has_nearest_total(share, left, top)
}

proof fn usual_square_adds_up(frames: [Frame], share: Int, left: Size, top: Size) {
  require every y in top..top + 16 {
    every x in left..left + 16 {
      frames.count(frame => is_lit(frame, x, y)) == frames_at(share, x, y)
    }
  }

  claim lit_total(frames, left, top) == square_total(share, left, top)

  prove every y in top..top + 16 { lit_in_row(frames, left, y) == row_total(share, left, y) }
}

proof fn negative_square_adds_up(frames: [Frame], length: Int, share: Int, left: Size, top: Size) {
  require every y in top..top + 16 {
    every x in left..left + 16 {
      frames.count(frame => is_lit(frame, x, y)) == length - frames_at(share, x, y)
    }
  }

  claim lit_total(frames, left, top) == 256 * length - square_total(share, left, top)

  prove every y in top..top + 16 {
    lit_in_row(frames, left, y) == 16 * length - row_total(share, left, y)
  } by {
    rests_add_up(
      left,
      16,
      length,
      x => frames_at(share, x, y),
      x => frames.count(frame => is_lit(frame, x, y)),
    )
  }

  rests_add_up(
    top,
    16,
    16 * length,
    y => row_total(share, left, y),
    y => lit_in_row(frames, left, y),
  )
}

// If each part leaves a rest of the same whole, the rests add up to what the parts leave in all.
proof fn rests_add_up(
  start: Int,
  count: Int,
  whole: Int,
  part_at: fn(Int) -> Int,
  rest_at: fn(Int) -> Int,
) {
  require count >= 0, every at in start..start + count { rest_at(at) == whole - part_at(at) }
  claim range_list(start, start + count).sum(rest_at)
    == count * whole - range_list(start, start + count).sum(part_at)

  if count > 0 { rests_add_up(start, count - 1, whole, part_at, rest_at) }
}
