// The simulator's previews, as a caller sees them.
import frostgray { Canvas, Display, Simulator, white }
import ../src/samples { demo_panel, filled, one_row_panel, screen_light, shaded }
import ./helpers { next_frames, switched }

// Returns the mean of the top left 16 by 16 pixels.
fn mean_brightness(preview: Simulator) -> F64 {
  pixels =
    List.filled_by(256, at => preview.brightness_at(at % 16, at / 16) else panic("it's inside"))
  pixels.sum() / 256.0
}

fn saved_pixels(preview: Simulator) -> List<u8> {
  copy preview.to_pgm().last_items(preview.width * preview.height)
}

test "the simulator previews shading" {
  (picture, mean, tolerance) =
    each((shaded(16, 16, 235), 0.922, 0.01), (filled(16, 16, 235), 1.0, 0.0))
  expect mean_brightness(Simulator.settled(demo_panel(), picture, 20)).is_near(mean, tolerance)
}

test "a simulator shows the negative that drives it, and a settled preview doesn't" {
  var screen = switched(shaded(16, 16, 235)), preview = Simulator(demo_panel(), 16, 16, 20)
  for one in next_frames(edit screen, 100 * 3) { preview.drive(one) }
  expect mean_brightness(preview).is_near(0.078, 0.01)
  expect mean_brightness(Simulator.settled(demo_panel(), screen.picture, 20)).is_near(0.922, 0.01)
}

test "a preview is saved for an sRGB screen, and its brightness is still a share of the light" {
  var picture = Canvas(7, 1)
  for x, gray in [u8(0), 1, 32, 64, 128, 192, 255] { picture.fill(x, 0, 1, 1, gray) }
  preview = Simulator.settled(one_row_panel(8ms, 1.0, 1000h), picture, 0)
  expect saved_pixels(preview) == [0, 13, 99, 137, 188, 225, 255]
  expect (preview.brightness_at(4, 0) else -1.0).is_near(0.502, 0.0005)
}

test "a warm panel's preview has each blinking pixel's light" {
  expect saved_pixels(Simulator.settled(demo_panel(), filled(2, 1, 128), 25)) == [183, 192]
}

test "a shaded gray's preview gives as much light as the panel, warm or cold" {
  pixels = saved_pixels(Simulator.settled(demo_panel(), shaded(16, 16, 192), each(25, -40)))
  expect (pixels.map(value => screen_light(F64(value))).sum() / 256.0).is_near(0.753, 0.01)
}

test "a pixel that's on its way to white is saved for an sRGB screen" {
  (response, count, brightness, saved) = each((8s, 1, 0.0022, u8(7)), (80ms, 5, 0.6667, u8(213)))
  sample = one_row_panel(8ms, 10.0, response)
  var screen = Display(sample, filled(1, 1, white), 0), preview = Simulator(sample, 1, 1, 0)
  for one in next_frames(edit screen, count) { preview.drive(one) }
  expect (preview.brightness_at(0, 0) else -1.0).is_near(brightness, 0.00005)
  expect saved_pixels(preview) == [saved]
}

test "a preview with no pixels is saved as just its header" {
  expect Simulator.settled(demo_panel(), Canvas(0, 3), 20).to_pgm() == "P5\n0 3\n255\n".bytes
  expect Simulator.settled(demo_panel(), Canvas(3, 0), 20).to_pgm() == "P5\n3 0\n255\n".bytes
}
