// Helpers that the tests in this folder share.
import codec
import frostgray { Canvas, Display, Frame }
import ../src/samples { demo_panel }

pub fn next_frames(edit screen: Display, count: Int) -> List<Frame> {
  var frames = List<Frame>()
  for _ in 0..count {
    screen.advance()
    frames.push(screen.frame)
  }

  frames
}

// Returns the frames of one cycle on the demo's panel.
pub fn one_cycle(picture: Canvas, celsius: Int) -> List<Frame> {
  var screen = Display(demo_panel(), picture, celsius)
  next_frames(edit screen, screen.cycle().length)
}

// Returns a new display on the demo's panel, with its negative switched on.
pub fn switched(picture: Canvas, celsius: Int = 20) -> Display {
  var screen = Display(demo_panel(), picture, celsius)
  screen.set_negative(true)
  screen
}

// Returns how many of the frames each pixel of a square is on for.
pub fn counts(frames: [Frame], left: Int = 0, top: Int = 0, side: Size = 16) -> List<Int> {
  List.filled_by(
    side * side,
    at => frames.count(one => one.is_on(left + at % side, top + at / side)),
  )
}

// Returns how many pixels of the top left square are on, in each frame.
pub fn lit_pixels(frames: [Frame], side: Size = 16) -> List<Int> {
  frames.map(one => counts([one], side: side).sum())
}

// Returns the last two bytes of each frame's last row, in hex.
pub fn last_bytes(frames: [Frame]) -> List<Text> {
  frames.map(one => codec.hex(one.row(one.height - 1).last_items(2)))
}
