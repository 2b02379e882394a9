// Describes a panel, and chooses its cycle for a temperature.
//
// The crystals are taken to close the same share of the gap to on or off in every frame, which is a
// first-order response, and to rise as fast as they fall.

import ./cycle { Cycle, Length, max_length }

// A row of the panel's table. The response is the time that a pixel takes to go from 10% to 90% of
// the way between off and on, as a data sheet gives it.
pub data Row { celsius: Int, response: Duration }

pub type Panel {
  pub readonly frame_time: Duration,
  pub readonly flicker_limit: F64,
  rows: List<Row>,
}
  claim @frame_time > 0s and 0.0 <= @flicker_limit <= 100.0
  claim @rows.size > 0 and every row in @rows { row.response > 0s }
  claim every late in 0..@rows.size {
    every early in 0..late { @rows[early].celsius <= @rows[late].celsius }
  }
  claim rows_agree(@rows)

// Whether no temperature has two different response times.
spec fn rows_agree(table: [Row]) -> Bool {
  every a in table {
    every b in table { a.celsius != b.celsius or a.response == b.response }
  }
}

// The last two cases have the temperature of the row that's at fault.
pub type BadPanel =
  | bad_frame_time
  | bad_flicker_limit
  | empty_table
  | bad_response(Int)
  | rows_disagree(Int)

BadPanel is Shown {
  fn text(self) -> Text {
    match self {
      :bad_frame_time => "the frame time has to be above zero"
      :bad_flicker_limit => "the flicker limit has to be a percentage from 0 to 100"
      :empty_table => "the table of response times is empty"
      :bad_response(celsius) => "the response time at {celsius} °C has to be above zero"
      :rows_disagree(celsius) => "the table has two response times for {celsius} °C"
    }
  }
}

// The frame time is how long each frame stays on the panel, and the flicker limit is the most that
// `flicker` may be, in percent. The table's rows can be in any order.
pub fn Panel.new(frame_time: Duration, flicker_limit: F64, table: [Row]) -> Panel fails BadPanel {
  claim succeeds
    == (frame_time > 0s
      and 0.0 <= flicker_limit <= 100.0
      and table.size > 0
      and rows_agree(table)
      and every row in table { row.response > 0s })

  claim if succeeds {
    result.frame_time == frame_time
      and identical(result.flicker_limit, flicker_limit)
      and is_permutation(result.rows, table)
  }

  if frame_time <= 0s { fail :bad_frame_time }
  if not (0.0 <= flicker_limit <= 100.0) { fail :bad_flicker_limit }
  if table.is_empty() { fail :empty_table }
  if table.first_where(row => row.response <= 0s) is some(row) { fail :bad_response(row.celsius) }

  rows = table.sorted_by(row => row.celsius)
  for at in 1..rows.size {
    invariant every late in 0..at {
      every early in 0..late {
        rows[early].celsius != rows[late].celsius or rows[early].response == rows[late].response
      }
    }

    if rows[at - 1].celsius == rows[at].celsius and rows[at - 1].response != rows[at].response {
      fail :rows_disagree(rows[at].celsius)
    }
  }

  Panel { frame_time, flicker_limit, rows }
}

// Returns the longest cycle that stays within the flicker limit. If even two frames would flicker
// too much, that's a single frame, in which every gray is black or white.
pub fn Panel.cycle_at(self, celsius: Int) -> Cycle {
  claim @flicker(result.length, celsius) <= @flicker_limit
  claim every longer: Length {
    if longer > result.length { not (@flicker(longer, celsius) <= @flicker_limit) }
  }

  settling = @settling_per_frame(celsius)
  for length in reverse 2..max_length + 1 {
    if percent_flicker(length, settling) <= @flicker_limit { return Cycle(length) }
  }

  Cycle(1)
}

// Returns the percent flicker of the gray that flickers most in a cycle of this length, which is
// 100 × (brightest - dimmest) / (brightest + dimmest) once the panel has settled. It's rounded
// down, in about its 14th digit.
pub fn Panel.flicker(self, length: Length, celsius: Int) -> F64 {
  // It comes from the panel's own frame time and response time.
  spec settling = F64(9).ln() * F64(@frame_time.micros()) / F64(@response_at(celsius).micros())
  claim identical(result, percent_flicker(length, settling))

  percent_flicker(length, @settling_per_frame(celsius))
}

// Rounding can put a flicker about 1e-15 of itself too high, which would pass over a cycle that's
// exactly at the limit. Taking off ten times as much keeps it from ever being above the true one.
const rounding_margin = 1e-14

// The worst gray is on for one frame, and fades for all the others. So its dimmest is its brightest
// times e^-fade, and (1 - e^-fade) / (1 + e^-fade) is tanh(fade / 2).
fn percent_flicker(length: Length, settling: F64) -> F64 {
  if length == 1 { return 0.0 }
  fade = F64(length - 1) * settling
  100.0 * (1.0 - rounding_margin) * (fade / 2.0).tanh()
}

// Returns how many of the crystals' time constants one frame lasts. From 10% to 90%, the gap
// shrinks ninefold, so a response time is ln 9 of them.
internal fn Panel.settling_per_frame(self, celsius: Int) -> F64 {
  F64(9).ln() * F64(@frame_time.micros()) / F64(@response_at(celsius).micros())
}

// Between two neighboring rows, each degree multiplies the time by the same factor. Beyond the
// table, it uses the nearest row.
pub fn Panel.response_at(self, celsius: Int) -> Duration {
  claim result > 0s
  claim table_gives(@rows, celsius, result)

  next = @rows.find_where(row => row.celsius >= celsius) else @rows.size
  if next == 0 { return @rows[0].response }
  if next == @rows.size { return @rows[next - 1].response }
  response_between(@rows[next - 1], @rows[next], celsius)
}

// Whether a table, in any order, gives this response time for a temperature.
spec fn table_gives(table: [Row], celsius: Int, response: Duration) -> Bool {
  every row in table {
    (response == row.response or not stands_for(row, table, celsius)) and every warmer in table {
      if row.celsius < celsius < warmer.celsius
          and not any other in table { row.celsius < other.celsius < warmer.celsius } {
        is_between(row, warmer, response) and is_on_curve(row, warmer, celsius, response)
      }
    }
  }
}

// Whether a row has this temperature, or is the nearest to one that's beyond the table.
spec fn stands_for(row: Row, table: [Row], celsius: Int) -> Bool {
  celsius == row.celsius
    or (celsius < row.celsius and every other in table { row.celsius <= other.celsius })
    or (celsius > row.celsius and every other in table { row.celsius >= other.celsius })
}

spec fn is_between(colder: Row, warmer: Row, response: Duration) -> Bool {
  colder.response <= response <= warmer.response or colder.response >= response >= warmer.response
}

// Whether a response time is p × (q / p)^((t - a) / (b - a)) as floats work it out, to the nearest
// microsecond that's between p and q. How close floats come to the true curve is only tested.
spec fn is_on_curve(colder: Row, warmer: Row, celsius: Int, response: Duration) -> Bool {
  (p, q) = (colder.response.micros(), warmer.response.micros())
  (a, b) = (colder.celsius, warmer.celsius)
  curve = F64(p) * (F64(q) / F64(p)).pow(F64(celsius - a) / F64(b - a))
  response.micros() == curve.round().to_int_clamped(min(p, q), max(p, q))
}

pub proof fn a_panel_follows_its_callers_table(
  frame_time: Duration,
  flicker_limit: F64,
  table: [Row],
  celsius: Int,
) {
  claim if Panel(frame_time, flicker_limit, table) returns panel {
    table_gives(table, celsius, panel.response_at(celsius))
  }
}

fn response_between(colder: Row, warmer: Row, celsius: Int) -> Duration {
  require colder.celsius < celsius <= warmer.celsius, colder.response > 0s, warmer.response > 0s
  claim is_between(colder, warmer, result)
  claim if celsius == warmer.celsius {
    result == warmer.response
  } else {
    is_on_curve(colder, warmer, celsius, result)
  }

  if celsius == warmer.celsius { return warmer.response }

  // The temperatures are subtracted as integers, since floats can't tell large ones apart.
  share = F64(i128(celsius) - colder.celsius) / F64(i128(warmer.celsius) - colder.celsius)
  (start, end) = (colder.response.micros(), warmer.response.micros())
  micros = F64(start) * (F64(end) / F64(start)).pow(share)

  // A float can't hold every time above 2^53 µs, so rounding could carry one past a row's.
  micros.round().to_int_clamped(min(start, end), max(start, end)) * 1us
}
