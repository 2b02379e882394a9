import ./samples { sample_panel, table }

test "the response is read from the table, between its rows and beyond them" {
  panel = sample_panel()
  for row in table { expect panel.response_at(row.celsius) == row.response }
  expect panel.response_at(-30) == 5s and panel.response_at(-5) == 875ms
  expect panel.response_at(each(-41, Int.min_value())) == 8s
  expect panel.response_at(each(51, Int.max_value())) == 50ms
}

test "the rows can be in any order, and may repeat" (celsius: i8) {
  shuffled = Panel(8ms, 15.0, [table[3], table[0], table[4], table[1], table[0], table[2]])
  expect shuffled.response_at(celsius) == sample_panel().response_at(celsius)
}

test "rows may be as far apart as their types allow" {
  panel = Panel(1us, 15.0, [
    Row { celsius: Int.min_value(), response: (1 << 60) * 1us },
    Row { celsius: Int.max_value(), response: 2us },
  ])

  expect panel.response_at(0) == ((1 << 59) + 1) * 1us
  expect panel.cycle_at(0).length == 255 and panel.cycle_at(Int.max_value()).length == 1
}

test "a panel that makes no sense is refused" {
  expect Panel(each(0s, -1ms), 15.0, table) fails :bad_frame_time
  expect Panel(8ms, each(-0.1, 100.1, F64.nan()), table) fails :bad_flicker_limit
  expect Panel(8ms, 15.0, []) fails :empty_table
  expect Panel(8ms, 15.0, table + [Row { celsius: 9, response: 0s }]) fails :bad_response(9)
  expect Panel(8ms, 15.0, table + [Row { celsius: -20, response: 3s }]) fails :rows_disagree(-20)
}

test "flicker, worked by hand" {
  // A pixel that's off for a whole response time falls to a ninth, and (9 - 1) / (9 + 1) is 80%.
  panel = Panel(10ms, 15.0, [Row { celsius: 0, response: 100ms }])
  expect panel.flicker(11, 0).is_near(80.0, 1e-9)
  expect panel.flicker(1, 0) == 0.0
}

test "a colder panel gets a longer cycle" {
  // At 15%, a pixel may fade for ln(115 / 85) / ln 9 of the response time, which is 0.1376 of it.
  panel = sample_panel()
  expect table.map(row => panel.cycle_at(row.celsius).length) == [138, 35, 9, 3, 1]
  for celsius in -45..55 {
    expect panel.cycle_at(celsius).length >= panel.cycle_at(celsius + 1).length
  }
}

test "a cycle that's exactly at the limit is allowed" {
  limit = sample_panel().flicker(20, 0)
  expect Panel(8ms, limit, table).cycle_at(0).length == 20
  expect Panel(8ms, limit.nextafter(0.0), table).cycle_at(0).length == 19
}

test "the strictest limit allows no blinking, and the loosest allows every gray" (celsius: Int) {
  expect Panel(8ms, 0.0, table).cycle_at(celsius).length == 1
  expect Panel(8ms, 100.0, table).cycle_at(celsius).length == 255
}
