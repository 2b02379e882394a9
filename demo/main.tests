import system { FakeDisk, FakeLog, FakeStdout }
import ../src/samples { screen_light }

with Fs, Disk, FileInfo, FileControl = FakeDisk.new()

test "the demo saves a preview for each temperature" {
  var stdout = FakeStdout.new()
  code = with Console = edit stdout, Log = FakeLog.new() { main() }
  expect code == 0
  expect stdout.out.utf8_lossy().lines() == [
    "20 °C: 3 frames, 9.2% flicker, saved as previews/at_20.pgm",
    "0 °C: 6 frames, 8.8% flicker, saved as previews/at_0.pgm",
    "-20 °C: 23 frames, 9.6% flicker, saved as previews/at_-20.pgm",
    "-40 °C: 92 frames, 10.0% flicker, saved as previews/at_-40.pgm",
  ]

  expect Fs.files["previews/at_-20.pgm"].size == "P5\n320 200\n255\n".size + 320 * 200
}

// Returns the gray that has the mean light of a patch of the warmest preview, on a screen.
fn warm_gray(x: Int, y: Int, across: Size, down: Size) -> F64 {
  pixels = Fs.files["previews/at_20.pgm"].last_items(width * height)
  patch =
    List.filled_by(across * down, at => F64(pixels[(y + at / across) * width + x + at % across]))
  255.0 * patch.map(screen_light).sum() / F64(patch.size)
}

test "on a warm panel, each ice layer and each part of the ramp has its own gray" {
  _ = with Console = FakeStdout.new(), Log = FakeLog.new() { main() }
  for layer in 0..layers {
    expect warm_gray(44, layer_top(layer, 52) + 4, 16, 8).is_near(F64(235 - 24 * layer), 3.0)
  }

  for gray in 0..256 by 16 {
    expect warm_gray(left + gray, 179, 16, 14).is_near(F64(gray) + 7.5, 3.0)
  }
}
