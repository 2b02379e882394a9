// The words that a caller gets when a panel or a picture is refused.
import frostgray { Canvas, Display, Panel, Row, Simulator }
import ../src/samples { demo_panel }

// Each row is given as a temperature and a response time.
fn refusal(frame_time: Duration, flicker_limit: F64, rows: [(Int, Duration)]) -> Text {
  table = rows.map(((celsius, response)) => Row { celsius, response })
  _ = Panel(frame_time, flicker_limit, table) catch e { return "{e}" }
  "accepted"
}

test "a panel's frame time is checked first, then its limit, and then its table" {
  expect refusal(0s, 101.0, []) == "the frame time has to be above zero"
  expect refusal(8ms, 101.0, []) == "the flicker limit has to be a percentage from 0 to 100"
  expect refusal(8ms, 10.0, []) == "the table of response times is empty"
}

test "a table is refused for its first time of zero, or else for its coldest disagreement" {
  expect refusal(8ms, 10.0, [(5, 1s), (5, 2s), (9, 0s), (-3, 0s)])
    == "the response time at 9 °C has to be above zero"
  expect refusal(8ms, 10.0, [(5, 1s), (5, 2s), (-3, 1s), (-3, 2s)])
    == "the table has two response times for -3 °C"
}

test "a display and a simulator refuse a picture of another size in the same words" {
  var screen = Display(demo_panel(), Canvas(128, 64), 20), reasons = List<Text>()
  var preview = Simulator(demo_panel(), 128, 64, 20)
  turned = Display(demo_panel(), Canvas(64, 128), 20)
  screen.show(turned.picture) catch e { reasons.push("{e}") }
  preview.drive(turned.frame) catch e { reasons.push("{e}") }
  expect reasons == List.filled(2, "the picture has to be 128 by 64 pixels")
}
