import big { Nat }
import ./samples { one_row_panel, sample_panel, table }

// Returns a panel with two rows, each given as a temperature and a response time.
fn two_rows(first: (Int, Duration), second: (Int, Duration)) -> Panel {
  Panel(8ms, 10.0, [first, second].map(((celsius, response)) => Row { celsius, response }))
}

test "the response is read from the table, between its rows and beyond them" {
  panel = sample_panel()
  for row in table { expect panel.response_at(row.celsius) == row.response }
  expect panel.response_at(-30) == 4s and panel.response_at(-5) == 707_107us
  expect panel.response_at(each(-41, Int.min_value())) == 8s
  expect panel.response_at(each(51, Int.max_value())) == 50ms
}

test "the rows can be in any order, and may repeat" (celsius: i8) {
  shuffled = Panel(8ms, 15.0, [table[3], table[0], table[4], table[1], table[0], table[2]])
  expect shuffled.response_at(celsius) == sample_panel().response_at(celsius)
}

test "halfway between two rows, the time has changed by half of their factor" {
  panel = two_rows((-20, 2s), (0, 500ms))
  expect panel.response_at(-10) == 1s and panel.cycle_at(-10).length == 12
  expect panel.flicker(12, -10) == two_rows((-10, 1s), (0, 1s)).flicker(12, -10)
}

test "a data sheet's two distant rows are joined by a curve" {
  panel = two_rows((-20, 2s), (25, 150ms))
  expect panel.response_at(0) == 632_495us and panel.cycle_at(0).length == 8
  expect panel.response_at(-18) == 1_782_513us and panel.cycle_at(-18).length == 21
}

test "the cycle follows the curve, whatever the order of the rows" {
  order = each([0, 1, 2, 3], [3, 2, 1, 0], [2, 0, 3, 1])
  panel = Panel(8ms, 10.0, order.map(at => table[at]))
  expect [-60, -40, -30, -20, 0, 25, 50].map(celsius => panel.cycle_at(celsius).length)
    == [92, 92, 46, 23, 6, 2, 2]
}

test "response times may rise as the panel warms" {
  expect two_rows((0, 100ms), (10, 400ms)).response_at(5) == 200ms
}

test "level times stay exactly level, even ones that a float can't hold" {
  time = each(300ms, ((1 << 60) - 1) * 1us, ((1 << 53) + 1) * 1us)
  for celsius in -5..=15 {
    expect two_rows((0, time), (10, time)).response_at(celsius) == time
  }
}

test "rows may be as far apart as their types allow" {
  (lowest, highest, longest) = (Int.min_value(), Int.max_value(), (1 << 60) * 1us)
  panel = two_rows((lowest, longest), (highest, 4us))
  expect panel.response_at(0) == 2_147_483_648us
  expect panel.response_at(lowest) == longest and panel.response_at(highest) == 4us

  fast = Panel(1us, 15.0, [
    Row { celsius: lowest, response: longest },
    Row { celsius: highest, response: 2us },
  ])

  expect fast.response_at(0) == 1_518_500_250us  // This is 2^30.5.
  expect fast.cycle_at(0).length == 255 and fast.cycle_at(highest).length == 1
}

// The true curve has this many bits after the point, and is found in this many halvings.
const precision = 128

fn fixed_point(time: Duration) -> Nat { Nat.from_u64(u64(time.micros())).shl(precision) }

// Finds the curve with no floats. Halfway between two of its points, it's their geometric mean.
fn true_curve(colder: (Int, Duration), warmer: (Int, Duration), celsius: Int) -> Nat {
  var start = fixed_point(colder.1), end = fixed_point(warmer.1), along = i128(celsius) - colder.0
  span = i128(warmer.0) - colder.0
  for _ in 0..precision {
    middle = start.mul(end).sqrt()
    along *= 2
    if along >= span {
      start = middle
      along -= span
    } else {
      end = middle
    }
  }

  start
}

// Whether the time is between the rows', and within a microsecond or a billionth of the true curve.
fn follows_curve(colder: (Int, Duration), warmer: (Int, Duration), celsius: Int) -> Bool {
  time = two_rows(colder, warmer).response_at(celsius)
  exact = true_curve(colder, warmer, celsius)
  error = fixed_point(time).to_integer().sub(exact.to_integer()).magnitude
  min(colder.1, warmer.1) <= time <= max(colder.1, warmer.1)
    and (error.compare(fixed_point(1us)) <= 0
      or error.mul(Nat.from_u64(1_000_000_000)).compare(exact) <= 0)
}

type Micros = Int where 1 <= it <= 1 << 60

test "any two rows are joined by the true curve" (temperatures: [Int; 3], p: Micros, q: Micros) {
  [a, celsius, b] = temperatures.sorted() else panic("there are three")
  if a < b { expect follows_curve((a, p * 1us), (b, q * 1us), celsius) }
}

test "the curve holds at the extremes of time and temperature" {
  (lowest, highest) = (Int.min_value(), Int.max_value())
  (a, b) = each((-20, 25), (lowest, highest), (lowest, lowest + 3), (highest - 3, highest))
  times = [1, 3, 150_000, 999_999_999, (1 << 53) + 1, (1 << 60) - 65, (1 << 60) - 1, 1 << 60]
  for p in times {
    for q in times {
      for celsius in [a, a + 1, Int((2 * i128(a) + b) / 3), b - 1, b] {
        expect follows_curve((a, p * 1us), (b, q * 1us), celsius)
      }
    }
  }
}

test "a panel that makes no sense is refused" {
  expect Panel(each(0s, -1ms), 15.0, table) fails :bad_frame_time
  expect Panel(8ms, each(-0.1, 100.1, F64.nan()), table) fails :bad_flicker_limit
  expect Panel(8ms, 15.0, []) fails :empty_table
  expect Panel(8ms, 15.0, table + [Row { celsius: 9, response: 0s }]) fails :bad_response(9)
  expect Panel(8ms, 15.0, table + [Row { celsius: -20, response: 3s }]) fails :rows_disagree(-20)
}

test "flicker, worked by hand" {
  // A pixel that's off for a whole response time falls to a ninth, and (9 - 1) / (9 + 1) is 80%.
  panel = one_row_panel(10ms, 15.0, 100ms)
  expect panel.flicker(11, 0).is_near(80.0, 1e-9)
  expect panel.flicker(1, 0) == 0.0
}

test "a colder panel gets a longer cycle" {
  // At 15%, a pixel may fade for ln(115 / 85) / ln 9 of the response time, which is 0.1376 of it.
  panel = sample_panel()
  expect table.map(row => panel.cycle_at(row.celsius).length) == [138, 35, 9, 3, 1]
  for celsius in -45..55 {
    expect panel.cycle_at(celsius).length >= panel.cycle_at(celsius + 1).length
  }
}

test "a cycle that's exactly at the limit is allowed" {
  limit = sample_panel().flicker(20, 0)
  expect Panel(8ms, limit, table).cycle_at(0).length == 20
  expect Panel(8ms, limit.nextafter(0.0), table).cycle_at(0).length == 19
}

test "the strictest limit allows no blinking, and the loosest allows every gray" (celsius: Int) {
  expect Panel(8ms, 0.0, table).cycle_at(celsius).length == 1
  expect Panel(8ms, 100.0, table).cycle_at(celsius).length == 255
}

fn length_for(frame_time: Duration, flicker_limit: F64, response: Duration) -> Int {
  one_row_panel(frame_time, flicker_limit, response).cycle_at(0).length
}

test length_for {
  8ms, 50.0, 80_000us       => 6
  8ms, 50.0, 79_999us       => 5
  8ms, 80.0, 40_000us       => 6
  8ms, 80.0, 39_999us       => 5
  8ms, 49.999999, 80ms      => 5
  1us, 0.0, (1 << 60) * 1us => 1
}

// The longest of these leaves room for a response of 508 frames.
type FrameMicros = Int where 1 <= it <= (1 << 60) / 508

test "a cycle that flickers exactly 50% or 80% is within that limit" (micros: FrameMicros) {
  // In half a response time, a pixel falls to a third, and in a whole one to a ninth.
  for length in 2..=max_length {
    fading = micros * (length - 1) * 1us
    expect length_for(micros * 1us, 50.0, fading * 2) == length
    expect length_for(micros * 1us, 80.0, fading) == length
  }
}

// Returns the nearest float to the worst gray's flicker, which is worked out in big integers. Its
// brightest is 9^n times its dimmest, when it fades for n response times.
fn true_flicker(frame_time: Duration, length: Length, response: Duration) -> F64 {
  (fading, micros) = (i128(frame_time.micros()) * (length - 1), response.micros())
  if fading / micros >= 20 { return 100.0 }  // No float is nearer.

  fraction = true_curve((0, 1us), (micros, 9us), Int(fading % micros))
  brightest = fraction.mul(Nat.from_u64(9).pow(Int(fading / micros))).to_integer()
  dimmest = fixed_point(1us).to_integer()
  swing = brightest.sub(dimmest).mul_int(100)
  swing.divide_to_float(brightest.add(dimmest)) else panic("it's from 0 to 100")
}

// Whether a cycle is within a limit of its true flicker, and not within one a billionth lower.
fn is_judged_truly(frame_time: Duration, length: Length, response: Duration) -> Bool {
  limit = true_flicker(frame_time, length, response)
  panel = one_row_panel(frame_time, limit, response)
  chosen = panel.cycle_at(0).length
  chosen >= length
    and panel.flicker(chosen, 0) <= limit
    and (length == 1 or length_for(frame_time, limit * (1.0 - 1e-9), response) < length)
}

test "any cycle is judged by its true flicker" (frame: Micros, length: Length, response: Micros) {
  expect is_judged_truly(frame * 1us, length, response * 1us)
}

test "every cycle is judged by its true flicker, on real panels and on the slowest" {
  (frame_time, response) =
    each((8ms, 150ms), (8ms, 8s), (16_667us, 2_443ms), (1us, (1 << 60) * 1us))
  for length in 1..=max_length { expect is_judged_truly(frame_time, length, response) }
}
