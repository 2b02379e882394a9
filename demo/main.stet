// Draws a radar profile of an ice sheet, and saves how a panel would show it at several
// temperatures, as PGM pictures in the previews folder.
import frostgray { Canvas, Panel, Row, Simulator, black, char_width, line_height, white }
import io

const width = 320
const height = 200

// The plot's edges.
const left = 32
const right = 312
const top = 18
const bottom = 158

const layers = 7

const responses: List<Row> = [
  Row { celsius: -40, response: 8s },
  Row { celsius: -20, response: 2s },
  Row { celsius: 0, response: 500ms },
  Row { celsius: 25, response: 150ms },
]

fn main() {
  panel = Panel(frame_time: 8ms, flicker_limit: 10.0, table: responses)
  io.make_folders("previews")
  for celsius in [20, 0, -20, -40] {
    length = panel.cycle_at(celsius).length
    var canvas = Canvas(width, height)
    draw_screen(edit canvas, "{celsius}°C, {length + 1} grays")

    path: Path = "previews/at_{celsius}.pgm"
    io.save(path, Simulator.settled(panel, canvas, celsius).to_pgm())
    flicker = panel.flicker(length, celsius).to_fixed(1)
    Console.print("{celsius} °C: {length} frames, {flicker}% flicker, saved as {path}")
  }
}

fn draw_screen(edit canvas: Canvas, status: Str) {
  canvas.clear(white)
  canvas.fill(0, 0, width, line_height + 3, black)
  canvas.text(4, 2, "Ice radar, line 7", white)
  canvas.text(width - 3 - status.char_count() * char_width, 2, status, white)

  draw_ice(edit canvas)
  draw_axes(edit canvas)

  // A shaded ramp keeps every gray, and its texture fades as the cycle gets longer.
  canvas.text(2, 182, "Echo", black)
  canvas.fill(left - 1, 178, 258, 16, black)
  for gray in 0..256 { canvas.shade(left + gray, 179, 1, 14, u8(gray)) }
}

// The layers get darker with age. They're shaded, since a short cycle would merge their grays.
fn draw_ice(edit canvas: Canvas) {
  for x in left..right {
    for layer in 0..layers {
      y = layer_top(layer, x)
      canvas.shade(x, y, 1, bottom - y, u8(235 - 24 * layer))
    }

    canvas.fill(x, bedrock(x), 1, bottom - bedrock(x), 30)
    if x > left { canvas.line(x - 1, surface(x - 1), x, surface(x), black) }
  }

  canvas.line(190, surface(190) - 8, 190, bedrock(190), black)
  canvas.text(194, surface(190) - 13, "borehole", black)
  canvas.text(left + 4, bottom - line_height - 1, "bedrock", white)
}

fn draw_axes(edit canvas: Canvas) {
  canvas.line(left - 1, top, left - 1, bottom, black)
  canvas.line(left - 1, bottom, right - 1, bottom, black)
  for km in 0..=3 {
    y = bottom - 44 * km
    canvas.line(left - 4, y, left - 1, y, black)
    canvas.text(2, y - 3, "{km} km", black)
  }

  for km in 0..=50 by 10 {
    x = left - 1 + 5 * km
    canvas.line(x, bottom, x, bottom + 3, black)
    canvas.text(x - 5, bottom + 6, if km == 50 { "50 km" } else { "{km}" }, black)
  }
}

fn surface(x: Int) -> Int { layer_top(0, x) }
fn bedrock(x: Int) -> Int { layer_top(layers, x) }

// The deeper a layer is, the more closely it follows the hills under the ice.
fn layer_top(layer: Int, x: Int) -> Int {
  dome = F64(top + 8) + F64(x - left).powi(2) / 1900.0
  hills = F64(bottom - 28) + 11.0 * (F64(x) / 31.0).sin() + 4.0 * (F64(x) / 9.0).sin()
  (dome + (hills - dome) * F64(layer) / F64(layers)).to_int_clamped(top, bottom)
}
