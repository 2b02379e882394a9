# frostgray
This package draws gray fills, lines and text on a panel whose pixels are only on or off. It makes a gray by blinking each pixel through a cycle of one-bit frames, with its neighbors out of step.

You give it a table of the panel's response times, and a limit on flicker. It chooses the longest cycle within that limit, up to 255 frames, so you get more grays as cold slows the crystals. It can also preview what the panel would show. It uses no clock, file or device, so your program times the frames and sends them.

## Showing a picture
Add the package to your program with `stet add DIR field/frostgray`, where DIR is this folder. The example saves a preview, so also add the line `may edit preview.pgm` to the limits in your package.stet.

```stet
import codec
import field/frostgray { Canvas, Display, Panel, Row, Simulator, black, white }
import io

fn main() {
  // Each response is the time that a pixel takes to go from 10% to 90% of white.
  panel = Panel(frame_time: 8ms, flicker_limit: 10.0, table: [
    Row { celsius: -40, response: 8s },
    Row { celsius: -20, response: 2s },
    Row { celsius: 0, response: 500ms },
    Row { celsius: 25, response: 150ms },
  ])

  var canvas = Canvas(128, 64)
  canvas.clear(white)
  canvas.shade(8, 24, 112, 32, 170)
  canvas.line(8, 55, 119, 24, black)
  canvas.text(8, 8, "Firn at -18°C", 60)

  var display = Display(panel, canvas, celsius: -18)
  for _ in 0..display.cycle().length {
    display.advance()  // An instrument does this every 8 ms, and sends each row to its panel.
    Console.print(codec.hex(display.frame.row(30)))
  }

  io.save("preview.pgm", Simulator.settled(panel, canvas, celsius: -18).to_pgm())
}
```

This prints one row from each of the cycle's 20 frames. A row has eight pixels in each byte, with the leftmost in the highest bit. Grays run from 0 for black, which is always off, to 255 for white, which is always on.

While the display runs, call `show(canvas)` to change the picture, and `set_temperature(celsius)` with each new reading. Both take effect when the cycle ends.

`Simulator.settled` previews a still picture, and `to_pgm` saves it for an sRGB screen. To watch a picture change, make a `Simulator(panel, width, height, celsius)` and `drive` it with frames. For a larger example, `stet run demo/main.stet` draws an ice radar plot on the same panel, and saves it at four temperatures in previews/.

`stet doc frostgray.stet` lists what you can call. NOTES.md has the finer rules, such as how flicker is measured.

## Staying within the flicker limit
The limit is in percent, and is for a still picture in an unchanging cycle. `panel.cycle_at(celsius)` says which cycle is chosen, and `panel.flicker(length, celsius)` says how much a cycle flickers.

- **Round a temperature reading up, and leave a margin in the limit.** A degree's error can pass it. The example's cycle for −39 °C flickers 10.7% at −38 °C.
- **Give the table plenty of rows.** Between two rows, each degree multiplies the response time by the same factor, which is only a guess. With just the example's rows for −20 °C and 25 °C, the package reports 9.7% at 0 °C, for a cycle that flickers 12.2% by all four rows.
- **Include the warmest that the panel will get.** Beyond the table, the nearest row is used, so a warmer panel may flicker past its limit.
- **Smooth a reading that wobbles.** The package doesn't wait for it to settle, and a cycle that keeps changing can pass the limit.
- **Draw diagonal lines in black or white on a warm panel.** In cycles of 2 and 3 frames, a gray diagonal line can blink all at once. Each pixel is within the limit, but none hides another's flicker.

## Which fill to use
A cycle of n frames has only n + 1 grays, and a warm panel's cycle is short. `fill` gives all its pixels the nearest of those grays. `shade` takes the same arguments, and mixes the two nearest in a fine texture that stands still, so that the area has the gray that you asked for. We call its pixels *shaded*, and all others *plain*.

- Use `shade` for areas whose grays have to be told apart, such as a plot's layers. It takes 16 by 16 pixels to be sure of telling every gray from the next. The texture fades as the cycle gets longer.
- Use `fill` for thin bars, small marks and the background of small text, which a texture would break up. Choose grays that are far apart, since nearby ones may merge, and a faint mark can vanish into black or white.

Lines, text and `clear` are always plain, even on top of shading.

## The negative
`display.set_negative(true)` swaps black and white with no redrawing, so a gray g shows as 255 − g. It takes effect when the cycle ends, and stays as you set it through new pictures and temperatures. `is_negative` is the switch as you last set it, and `shows_negative` says whether the present frame is a negative.

Only the frames change. The canvas, `display.picture`, the cycle and its numbers, the flicker and `Simulator.settled` stay as they were. To preview a negative, `drive` a simulator with the display's frames.

If your panel's pixels are dark when they're on, switch the negative on before the first `advance`. The panel then shows the picture as you drew it, and so does `Simulator.settled`. Until that first `advance`, the frame is all off either way, which is all white on such a panel.

## Blinking a warning
A picture that's waiting for the cycle to end is replaced by the next one that you show, so **a brief picture may never be seen.** To be sure of it, leave it for at least `display.cycle().length` frames. In this loop, `has_warning`, `read_celsius` and `send_and_wait` are your own functions, and the two pictures are your own canvases.

```stet
while has_warning() {
  for picture in [with_warning, without_warning] {
    display.show(picture)

    // 31 frames of 8 ms make two blinks a second, until the cold makes the cycle longer than that.
    for _ in 0..max(31, display.cycle().length) {
      display.set_temperature(read_celsius())
      display.advance()
      send_and_wait(display.frame)
    }
  }
}
```

The same works with `set_negative` in place of `show`. Don't take the length from `panel.cycle_at`, since a longer cycle may still be running after the panel has warmed.

Cold crystals follow only part of such a blink. On the example's panel at −34 °C, a white warning on black swings between 45% and 55% of white's light. For a deeper and slower blink, also leave each picture for `panel.response_at(celsius) / panel.frame_time` frames.

## Programs that must not panic
In a module that's marked `must not panic`, you can draw, call `show`, `set_temperature`, `set_negative` and `advance`, and read each row from 0 up to the frame's height. Asking for a row or a pixel that the frame doesn't have panics.

Make the panel, the canvas and the display outside that module, since an absurd size may panic. Keep any simulator outside it too, since its indexes are checked as it runs.

## Speed and memory
These times are from one x86-64 core with AVX2. To time your own, run `stet build bench/main.stet -o tmp/bench && tmp/bench`.

| Job | 320 by 240 | 3840 by 2160 |
|-|-|-|
| Filling or shading the whole canvas | 1.2 µs | 145 µs |
| Making a frame with no shading | 1.7 µs | 175 µs |
| Making a frame that's all shaded | 2.4 µs | 255 µs |

A frame in the negative takes up to about 10% longer. On a new display, and after the cycle's length changes, the first frame with any shading takes up to 0.5 ms more, at any size.

A canvas takes nine bits for each pixel. A display keeps two canvases, a frame and 320 KB of masks, whether you shade or not.

## What's proved
The compiler proves these for every input. The rules about a whole cycle are in proved.stet. In a cycle of n frames, a gray g's *share* is g × n / 255 frames.

**The frames.** These are proved of the bytes that `Frame.row` gives you, whatever changes you make between frames.
- Each pixel's bit is what `Cycle.is_on` says for its gray, its place and that frame, or `Cycle.is_shaded_on` if it's shaded. So shading never changes a plain pixel. In the negative, each pixel's bit is the opposite.
- Over a cycle, a pixel is on for exactly its assigned number of frames, or in the negative for all the others. A plain pixel is assigned the whole number that's nearest to its share. A shaded one is assigned its share rounded down or up, and at one place a brighter gray never gets fewer frames.
- In any 16 by 16 square of one shaded gray, the lit frames add up to the whole number that's nearest to 256 shares of the gray that's shown. No two grays have the same total.
- Black and white never blink.
- Two blinking pixels, side by side or one above the other, differ in at least one frame of the cycle.
- A row's spare bits are always 0. Before the first `advance`, so is every other bit.

**Drawing.**
- A new canvas is black and plain. At any coordinates, drawing gives your gray to the shape's pixels that are on the canvas, and changes no others. `shade` makes them shaded, and the other calls make them plain.
- A line has the nearest pixel in each column, or in each row if it's steep. It includes both ends, stays between them, and is the same from either one.
- A text has one glyph for each character, in that character's cell. A carriage return draws nothing and takes no room. The minus sign (U+2212) has the hyphen's glyph, and Greek mu (U+03BC) has the micro sign's.

**The panel.**
- A panel is accepted exactly when its times are above zero, its limit is from 0 to 100, and its table has at least one row and no two different times for one temperature. It keeps what you gave it.
- The response time is a row's at that row's temperature, and the nearest row's beyond the table. Between two rows it comes from the curve's formula, in floating point, and is never outside their times.
- The chosen cycle is the longest one, of up to 255 frames, for which `Panel.flicker` is within your limit.

**The display.**
- Only `advance` changes what's shown, and the picture, the cycle and the negative never change in the middle of a cycle.
- Each cycle starts with the last picture that `show` accepted, the cycle for the last temperature, and the negative as you last set it.
- A picture that `show` accepts, or a setting of the negative, is shown for a whole cycle if it's left for as many frames as `display.cycle()` had when you gave it.
- A new display has its negative off. Only `set_negative` moves the switch, and it changes nothing else.
- Drawing, `show`, `set_temperature`, `set_negative` and `advance` never panic, and always end. The compiler also checks that they never allocate in this package's own native build.

## What's only tested
Nothing has been tried on a real panel.

- **`Panel.flicker` gives the true flicker.** It's compared with a case worked by hand, with big integers and with the simulator. A cycle that's exactly at your limit is within it, and none is chosen that's over it by more than one part in a billion.
- **The response time is near the true curve.** It's within a microsecond, or one part in a billion if that's more.
- **Neighbors hide each other's flicker.** With a limit of up to 50%, a plain 8 by 8 patch of the gray that flickers most flickers less than an eighth as much as one pixel. With a looser limit, it can be more. Diagonal neighbors are out of step in cycles of four frames or more.
- **A plain gray is spread evenly.** Here a share is counted after the gray is rounded to whole frames, so in a cycle of two frames, gray 63 has a share of nothing.
  - In each frame, the number of lit pixels in an 8 by 8 block is within 6 of its share. Among 16 pixels of a row or a column, or 16 frames of one pixel, it's within 4, except that a column in a cycle of 4 or 6 frames is within 6.
  - A round patch whose share is 5 lit pixels has at least one, and so does a run of one pixel's frames whose share is 2.5. The same goes for dark ones.
- **A shaded gray is fine and doesn't pulse.** Here the share isn't rounded.
  - The frames of a 4 by 4 square add up to within 4 of its share. In each frame, the number of lit pixels in an 8 by 8 square is within 8 of its share.
  - Through a slight blur, the texture's most uneven gray is no worse than a Bayer matrix's.
  - A shaded pixel blinks just as a plain one with as many frames would in its place.
- **The simulator follows its model of the crystals,** and a saved preview gives each pixel's light to within half a step.
- **Each glyph looks like its character.** It's compared with a specimen in src/font.tests.
- **A refused panel or picture gets the right reason.**
- **A program that must not panic can be released,** and the first example above runs. Scripts in test/ try both.
