// Produces a panel's frames, one after another, and holds back changes until a cycle has ended.

import ./canvas { Canvas }
import ./cycle { Cycle }
import ./frame { Frame }
import ./masks { Masks }
import ./panel { Panel }

pub type Display {
  pub readonly panel: Panel,
  pub readonly frame: Frame,     // What to put on the panel. It's off until the first `advance`.
  pub readonly picture: Canvas,  // What that frame was made from.
  pub readonly position: Size,   // The number of the next frame in its cycle, so 0 between cycles.

  // Whether the frame is a negative of the picture.
  pub readonly shows_negative: Bool,

  // The switch as it was last set, which the next cycle will follow.
  pub readonly is_negative: Bool,

  masks: Masks,
  next_cycle: Cycle,
  next_picture: Canvas,
  has_next_picture: Bool,
}
  claim @position < @masks.cycle().length
  claim @next_picture.width == @picture.width and @next_picture.height == @picture.height
  claim @frame.width == @picture.width and @frame.height == @picture.height
  claim every pub method { identical(@panel, old @panel) }

  // The switch stays as it was set.
  claim every pub method except [set_negative] { @is_negative == old @is_negative }

  // Only `advance` changes what's shown.
  claim every pub method except [advance] {
    identical(@frame, old @frame)
      and identical(@picture, old @picture)
      and @cycle() == (old self).cycle()
      and @shows_negative == old @shows_negative
      and @position == old @position
  }

  // Nothing changes in the middle of a cycle.
  claim every pub method {
    if old @position != 0 {
      @cycle() == (old self).cycle()
        and identical(@picture, old @picture)
        and @shows_negative == old @shows_negative
    }
  }

// It has the size that was needed.
pub data WrongSize { width: Size, height: Size }

WrongSize is Shown {
  fn text(self) -> Text { "the picture has to be {@width} by {@height} pixels" }
}

// Returns a display of this canvas's size, which starts by showing it.
pub fn Display.new(take panel: Panel, take picture: Canvas, celsius: Int) -> Display {
  claim result.position == 0 and identical(result.upcoming_picture(), old picture)
  claim result.next_cycle == result.panel.cycle_at(celsius) and identical(result.panel, old panel)
  claim not result.is_negative and not result.shows_negative

  // A caller can count the first cycle's frames before it has begun.
  claim result.cycle() == result.panel.cycle_at(celsius) and identical(result.picture, old picture)

  claim every y in 0..result.frame.height {
    every x in 0..result.frame.width.round_up(8) { not result.frame.pixel(x, y) }
  }

  cycle = panel.cycle_at(celsius)
  Display {
    masks: Masks(cycle),
    frame: Frame(picture.width, picture.height),
    next_cycle: cycle,
    next_picture: Canvas(picture.width, picture.height),
    has_next_picture: false,
    position: 0,
    shows_negative: false,
    is_negative: false,
    panel,
    picture,
  }
}

// Returns the cycle that the frame belongs to.
pub fn Display.cycle(self) -> Cycle { @masks.cycle() }

// Copies the canvas, to show it from the start of the next cycle. It replaces any that's waiting,
// so to be sure that a picture is shown, leave it for `cycle().length` frames.
pub fn Display.show(edit self, canvas: Canvas) fails WrongSize {
  claim never allocates
  claim never panics
  claim terminates
  claim fails == (canvas.width != @picture.width or canvas.height != @picture.height)
  claim if succeeds { identical(@upcoming_picture(), canvas) } else { identical(self, old self) }
  claim @position == old @position and @next_cycle == old @next_cycle

  if canvas.width != @picture.width or canvas.height != @picture.height {
    fail WrongSize { width: @picture.width, height: @picture.height }
  }

  @next_picture.copy_from(canvas)
  @has_next_picture = true
}

// Chooses the cycle for this temperature, which starts once the present one has ended.
pub fn Display.set_temperature(edit self, celsius: Int) {
  claim never allocates
  claim never panics
  claim terminates
  claim @next_cycle == @panel.cycle_at(celsius)
  claim @position == old @position and identical(@upcoming_picture(), (old self).upcoming_picture())

  @next_cycle = @panel.cycle_at(celsius)
}

// Switches the negative on or off, from the start of the next cycle. In the negative, a pixel is on
// exactly when it would otherwise be off.
pub fn Display.set_negative(edit self, is_negative: Bool) {
  claim never allocates
  claim never panics
  claim terminates
  claim identical(self, Display { ..old self, is_negative })

  @is_negative = is_negative
}

// Makes the next frame. Call it once in each frame time.
pub fn Display.advance(edit self) {
  claim never allocates
  claim never panics
  claim terminates

  // A cycle starts with the latest picture, temperature and switch, and takes its frames in order.
  claim if old @position == 0 {
    @cycle() == old @next_cycle
      and identical(@picture, (old self).upcoming_picture())
      and @shows_negative == @is_negative
  }

  claim @position == (old @position + 1) % @cycle().length

  // Each bit of each row follows the cycle's pattern for its pixel, or its opposite in the
  // negative. Spare bits are 0 either way.
  claim every y in 0..@picture.height {
    every x in 0..@picture.width.round_up(8) {
      @frame.pixel(x, y)
        == (x < @picture.width and @picture.is_on(@cycle(), x, y, old @position) != @shows_negative)
    }
  }

  // A change that's waiting isn't lost.
  claim @next_cycle == old @next_cycle
  claim identical(@upcoming_picture(), (old self).upcoming_picture())

  if @position == 0 {
    if @masks.cycle() != @next_cycle { @masks.set_cycle(@next_cycle) }
    if @has_next_picture { swap(edit @picture, edit @next_picture) }
    @has_next_picture = false
    @shows_negative = @is_negative
  }

  @masks.update_and_render(@picture, @position, @shows_negative, edit @frame)
  @position = (@position + 1) % @masks.cycle().length
}

// The picture that the next cycle will show.
pub spec fn Display.upcoming_picture(self) -> Canvas {
  if @has_next_picture { @next_picture } else { @picture }
}
