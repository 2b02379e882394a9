import system { FakeDisk, FakeLog, FakeStdout }

with Fs, Disk, FileInfo, FileControl = FakeDisk.new()

test "the demo saves a preview for each temperature" {
  var stdout = FakeStdout.new()
  code = with Console = edit stdout, Log = FakeLog.new() { main() }
  expect code == 0
  expect stdout.out.utf8_lossy().lines() == [
    "20 °C: 3 frames, 9.2% flicker, saved as previews/at_20.pgm",
    "0 °C: 6 frames, 8.8% flicker, saved as previews/at_0.pgm",
    "-20 °C: 23 frames, 9.6% flicker, saved as previews/at_-20.pgm",
    "-40 °C: 92 frames, 10.0% flicker, saved as previews/at_-40.pgm",
  ]

  expect Fs.files["previews/at_-20.pgm"].size == "P5\n320 200\n255\n".size + 320 * 200
}
