// What's true of a whole cycle, for every length, gray and pixel. None of this is compiled.

part of cycle

pub proof fn is_on_for_exactly_its_frames(cycle: Cycle, gray: Gray, x: Size, y: Size) {
  claim range_list(0, cycle.length).count(frame => cycle.is_on(gray, x, y, frame))
    == cycle.frames_on(gray)
  claim range_list(0, cycle.length).count(frame => cycle.is_shaded_on(gray, x, y, frame))
    == cycle.shaded_frames_on(gray, x, y)

  spec start = cycle.rank(x, y, 0)
  prove every frame in 0..cycle.length {
    cycle.rank(x, y, frame) == rank_after(cycle, start, frame)
  } by {
    frames_add_a_stride(cycle, x, y, frame)
  }

  frames_below(cycle, start, cycle.frames_on(gray))
  frames_below(cycle, start, cycle.shaded_frames_on(gray, x, y))
}

// So stopping at max_length loses nothing.
pub proof fn the_longest_cycle_shows_every_gray_exactly(gray: Gray) {
  claim Cycle(max_length).length == 255 and Cycle(max_length).frames_on(gray) == gray
}

pub proof fn brighter_never_gets_fewer_frames(
  cycle: Cycle,
  dim: Gray,
  bright: Gray,
  x: Size,
  y: Size,
) {
  require dim <= bright
  claim cycle.shaded_frames_on(dim, x, y) <= cycle.shaded_frames_on(bright, x, y)
}

// Whether no other total of frames comes as near to this gray, in a square of 256 pixels.
pub spec fn Cycle.is_nearest_total(self, gray: Gray, total: Int) -> Bool {
  2 * (255 * total - 256 * Int(gray) * @length).abs() < 255
}

// So every gray is kept, however short the cycle is.
pub proof fn no_two_grays_have_the_same_total(cycle: Cycle, gray: Gray, other: Gray, total: Int) {
  require cycle.is_nearest_total(gray, total), cycle.is_nearest_total(other, total)
  claim gray == other
}

// If a pixel blinks at all, it's out of step with the one to its right, and with the one below it.
// They're assigned `here` and `there` frames, which shading can make differ even in one gray. The
// one that has no fewer frames is on in some frame where the other is off.
pub proof fn neighbors_are_out_of_step(cycle: Cycle, here: Int, there: Int, x: Size, y: Size) {
  require 0 < here < cycle.length
  require x < Size.largest(), y < Size.largest()  // The neighbors' coordinates are Sizes too.

  claim any frame in 0..cycle.length {
    (cycle.rank(x, y, frame) < here) == (here >= there)
      and (cycle.rank(x + 1, y, frame) < there) == (here < there)
  }

  claim any frame in 0..cycle.length {
    (cycle.rank(x, y, frame) < here) == (here >= there)
      and (cycle.rank(x, y + 1, frame) < there) == (here < there)
  }

  spec across_rank = parting_rank(cycle, cycle.x_stride, here, there)
  spec down_rank = parting_rank(cycle, cycle.y_stride, here, there)
  spec across = frame_with_rank(cycle, cycle.rank(x, y, 0), across_rank)
  spec down = frame_with_rank(cycle, cycle.rank(x, y, 0), down_rank)
  never_back_early(cycle.x_stride, cycle.length, 1)
  every_rank_has_a_frame(cycle, cycle.rank(x, y, 0), across_rank)
  every_rank_has_a_frame(cycle, cycle.rank(x, y, 0), down_rank)
  frames_add_a_stride(cycle, x, y, across)
  frames_add_a_stride(cycle, x, y, down)  // The pixel below goes the same way.
  pixels_add_a_stride(cycle, x, y, across)
  pixels_add_a_stride(cycle, x, y, down)

  // This is the frame that the first claim says exists.
  prove (cycle.rank(x, y, across) < here) == (here >= there)
    and (cycle.rank(x + 1, y, across) < there) == (here < there)

  // And this is the second's.
  prove (cycle.rank(x, y, down) < here) == (here >= there)
    and (cycle.rank(x, y + 1, down) < there) == (here < there)
}

// A rank at which a pixel differs from the one that's a stride ahead of it. The stride takes it
// just past the pixel's count, or else just past the end of the cycle.
spec fn parting_rank(cycle: Cycle, stride: Int, here: Int, there: Int) -> Int {
  if here >= there { max(0, here - stride) } else { max(here, cycle.length - stride) }
}

// Moving by some pixels adds the same to the rank, wherever the move starts.
internal proof fn ranks_add(cycle: Cycle, x: Int, y: Int, frame: Int, right: Int, down: Int) {
  require x >= 0, y >= 0, frame >= 0, right >= 0, down >= 0
  claim cycle.exact_rank(x + right, y + down, frame)
    == add_ranks(cycle.exact_rank(x, y, frame), cycle.exact_rank(right, down, 0), cycle.length)
}

internal proof fn every_rank_has_a_column(cycle: Cycle, rank: Rank) {
  require rank < cycle.length
  claim any x in 0..cycle.length { cycle.exact_rank(x, 0, 0) == rank }

  // Going along a row is like going through the frames of a cycle that has the row's stride.
  spec turned = Cycle { ..cycle, frame_stride: cycle.x_stride }
  every_rank_has_a_frame(turned, 0, rank)
  prove cycle.exact_rank(frame_with_rank(turned, 0, rank), 0, 0) == rank
}

spec fn rank_after(cycle: Cycle, start: Int, frames: Int) -> Int {
  (start + frames * cycle.frame_stride) % cycle.length
}

spec fn frame_with_rank(cycle: Cycle, start: Int, rank: Int) -> Int {
  range_list(0, cycle.length).find_where(frame => rank_after(cycle, start, frame) == rank) else 0
}

proof fn frames_add_a_stride(cycle: Cycle, x: Size, y: Size, frame: Size) {
  require frame < cycle.length
  claim cycle.rank(x, y, frame) == rank_after(cycle, cycle.rank(x, y, 0), frame)

  spec offset = x % cycle.length * cycle.x_stride + y % cycle.length * cycle.y_stride
  remainder_adds(offset, frame * cycle.frame_stride, cycle.length)
}

proof fn pixels_add_a_stride(cycle: Cycle, x: Size, y: Size, frame: Size) {
  require x < Size.largest(), y < Size.largest()
  claim cycle.rank(x + 1, y, frame) == (cycle.rank(x, y, frame) + cycle.x_stride) % cycle.length
  claim cycle.rank(x, y + 1, frame) == (cycle.rank(x, y, frame) + cycle.y_stride) % cycle.length
}

proof fn remainder_adds(a: Int, b: Int, length: Length) {
  require a >= 0, b >= 0
  claim (a % length + b) % length == (a + b) % length
}

proof fn ranks_differ(cycle: Cycle, start: Rank, early: Int, late: Int) {
  require 0 <= early < late < cycle.length
  claim rank_after(cycle, start, early) != rank_after(cycle, start, late)

  never_back_early(cycle.frame_stride, cycle.length, late - early)
}

proof fn never_back_early(stride: Length, length: Length, steps: Int) {
  require visits_every_rank(stride, length), 0 < steps < length
  claim steps * stride % length != 0
}

proof fn every_rank_has_a_frame(cycle: Cycle, start: Rank, rank: Int) {
  require 0 <= rank < cycle.length
  claim 0 <= frame_with_rank(cycle, start, rank) < cycle.length
  claim rank_after(cycle, start, frame_with_rank(cycle, start, rank)) == rank

  prove every late in 0..cycle.length {
    every early in 0..late {
      rank_after(cycle, start, early) != rank_after(cycle, start, late)
    }
  } by {
    ranks_differ(cycle, start, early, late)
  }

  pigeonhole_in_range(
    range_list(0, cycle.length),
    frame => rank_after(cycle, start, frame),
    0,
    cycle.length,
  )
}

// Each rank comes up in one frame, so raising the limit by one lets in one more frame.
proof fn frames_below(cycle: Cycle, start: Rank, limit: Int) {
  require 0 <= limit <= cycle.length
  claim range_list(0, cycle.length).count(frame => rank_after(cycle, start, frame) < limit) == limit

  if limit > 0 {
    frames_below(cycle, start, limit - 1)
    every_rank_has_a_frame(cycle, start, limit - 1)
    spec added = frame_with_rank(cycle, start, limit - 1)
    prove every frame in 0..cycle.length {
      if frame != added { rank_after(cycle, start, frame) != limit - 1 }
    } by {
      ranks_differ(cycle, start, min(frame, added), max(frame, added))
    }

    count_differs_at(
      range_list(0, cycle.length),
      added,
      frame => rank_after(cycle, start, frame) < limit,
      frame => rank_after(cycle, start, frame) < limit - 1,
    )
  }
}
