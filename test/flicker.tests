// Where a caller can still get flicker, as README.md warns.
import frostgray { Canvas, Panel }
import ../src/samples { demo_panel, demo_table }
import ./helpers { lit_pixels, one_cycle }

test "a panel that's a degree warmer than its reading can pass the limit" {
  expect demo_panel().cycle_at(-39).length == 86
  expect demo_panel().flicker(86, -38).to_fixed(1) == "10.7"
}

test "a sparse table can choose a cycle that passes the limit" {
  sparse = Panel(8ms, 10.0, demo_table.filter(row => row.celsius is -20 | 25))
  expect sparse.cycle_at(0).length == 8 and sparse.flicker(8, 0).to_fixed(1) == "9.7"
  expect demo_panel().flicker(8, 0).to_fixed(1) == "12.2"
}

test "a gray diagonal line blinks all at once in cycles of 2 and 3, but not of 4" {
  var picture = Canvas(8, 8)
  picture.line(0, 0, 7, 7, 100)
  lit = [25, 14, 13].map(celsius => lit_pixels(one_cycle(picture, celsius), side: 8))
  expect lit[0] == [8, 0] and lit[1] == [8, 0, 0] and lit[2] == [4, 4, 4, 4]
}
