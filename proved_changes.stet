// The calls that can come between two frames, as values, so that a rule can cover any run of them.

part of proved

// What a caller can do between two frames.
pub type Change = show(Canvas) | set_temperature(Int) | set_negative(Bool)

// Makes the changes in order. None of them touches the cycle that's running.
fn make_changes(edit display: Display, changes: [Change]) {
  claim display.position == old display.position and display.cycle() == (old display).cycle()
  claim identical(display.picture, old display.picture)
  claim display.shows_negative == old display.shows_negative
  claim if leaves_negative(changes) { display.is_negative == old display.is_negative }
  claim if leaves_picture(changes) {
    identical(display.upcoming_picture(), (old display).upcoming_picture())
  }

  for change in changes { make_change(edit display, change) }
}

fn make_change(edit display: Display, change: Change) {
  match change {
    :show(canvas) => display.show(canvas) catch _ {}  // The rules also hold after a refusal.
    :set_temperature(celsius) => display.set_temperature(celsius)
    :set_negative(is_negative) => display.set_negative(is_negative)
  }
}

spec fn leaves_picture(changes: [Change]) -> Bool {
  every change in changes { change is not :show(_) }
}

spec fn leaves_negative(changes: [Change]) -> Bool {
  every change in changes { change is not :set_negative(_) }
}
