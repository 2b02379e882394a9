# frostgray
Draws gray fills, lines and text on a panel whose pixels are only on or off. It makes each gray by blinking a pixel through a cycle of one-bit frames, with its neighbors out of step. From your table of response times, it picks the longest cycle that stays within your flicker limit, so as cold slows the crystals, you get more grays. A shaded fill keeps every gray even when the cycle is short.

Add it to a program with `stet add DIR field/frostgray`, where DIR is this folder. This example saves a picture, so it also needs `may edit preview.pgm` among the limits in your package.stet.

```stet
import codec
import field/frostgray { Canvas, Display, Panel, Row, Simulator, black, white }
import io

fn main() {
  panel = Panel(frame_time: 8ms, flicker_limit: 10.0, table: [
    Row { celsius: -20, response: 2s },
    Row { celsius: 25, response: 150ms },
  ])

  var canvas = Canvas(128, 64)
  canvas.clear(white)
  canvas.shade(8, 24, 112, 32, 170)
  canvas.line(8, 55, 119, 24, black)
  canvas.text(8, 8, "Firn at -18°C", 60)

  var display = Display(panel, canvas, celsius: -18)
  for _ in 0..display.cycle().length {
    display.advance()  // An instrument does this every 8 ms, and sends each row to its panel.
    Console.print(codec.hex(display.frame.row(30)))
  }

  io.save("preview.pgm", Simulator.settled(panel, canvas, celsius: -18).to_pgm())
}
```

| Type | What it's for |
|-|-|
| `Panel` | The frame time, the flicker limit in percent, and 10%-to-90% response times by temperature. `cycle_at(celsius)` says which cycle it would choose, and `flicker(length, celsius)` why. |
| `Canvas` | `clear`, `fill`, `shade`, `line`, `text`, `gray_at` and `is_shaded_at`. Grays run from 0 (black, always off) to 255 (white, always on). If your panel's pixels are dark when they're on, switch on the display's [negative](#the-negative). |
| `Display` | `advance()` makes the next `frame`. `show(canvas)`, `set_temperature(celsius)` and `set_negative(is_negative)` take effect when the cycle ends, so [a brief picture](#brief-pictures-and-blinking) may never be shown. |
| `Frame` | `row(y)` has eight pixels in each byte, with the leftmost in the highest bit. |
| `Cycle` | Its `length`, and the number of frames that a pixel is assigned: `frames_on(gray)` if it's plain, and `shaded_frames_on(gray, x, y)` if it's shaded. |
| `Simulator` | `settled` previews a still picture. To watch one change, start from `Simulator(panel, width, height, celsius)` and `drive` it with frames. `brightness_at` gives a pixel's share of white's light. `to_pgm` saves the picture for an sRGB screen, so half of white's light is saved as 188. |

The package uses no clock, file or device, so the timing is yours. NOTES.md says how flicker is measured.

The table is read along a curve. Between two neighboring rows, each degree multiplies the response time by the same factor, so halfway from 2 s to 500 ms it's 1 s. That's still a guess, so give the table more rows than this example has. Beyond the table, the nearest row is used, and above the warmest row a real panel may then flicker past its limit. So include the warmest that the panel will get, and smooth a temperature reading that wobbles.

`stet run demo/main.stet` draws an ice radar plot, and saves previews of it at four temperatures in previews/. `stet build bench/main.stet -o tmp/bench && tmp/bench` times each job. On one x86-64 core with AVX2, a frame with no shading took 1.7 µs at 320 by 240, and 145 µs at 3840 by 2160. A canvas takes nine bits for each pixel, and a display keeps two of them, a frame and 320 KB of masks.

## Which fill to use
A cycle of n frames has only n + 1 grays, and a warm panel's cycle is short. `fill` gives all its pixels the nearest of those grays. `shade` takes the same arguments, and mixes the two nearest in a fine texture that stands still, so that the area has the gray that you asked for.
- Use `shade` for areas whose grays have to be told apart, such as a plot's layers or a ramp. It takes 16 by 16 pixels to be sure of telling every gray from the next. The texture shows most on a warm panel, and fades as the cycle gets longer.
- Use `fill` for thin bars, small marks and the background of small text, which a texture would break up. Nearby grays may merge, so choose ones that are far apart.

Lines, text and `clear` are always plain, like `fill`, even on top of shading.

What shading costs, on the same core:
- `shade` is as fast as `fill`. A frame that's all shaded took 2.7 µs at 320 by 240, and 255 µs at 3840 by 2160.
- After the cycle's length changes, and on a new display, the first frame that has any shading also writes the shaded masks. That took about 2 µs for each frame in the cycle, so 0.5 ms at most, on a screen of any size.
- It takes one of each pixel's nine bits, and 255 KB of the masks. That memory is set aside whether you shade or not, so that showing a picture never allocates. Keeping track of that bit makes a picture with no shading up to about 15% slower to draw, show and make frames of.

## The negative
`display.set_negative(true)` swaps black and white, with no redrawing, and `set_negative(false)` swaps them back. In the negative, a pixel is on exactly when it would otherwise be off, plain or shaded, so a gray g shows as 255 − g. A new display has it off, and it stays as you set it through new pictures and temperatures.

You can switch it at any time. Like any change, it shows from the start of the next cycle, which on a cold panel can be up to 255 frames away. `is_negative` is the switch as you last set it, and `shows_negative` says whether the present frame is a negative. So a key can call `display.set_negative(not display.is_negative)`.

Only the frames change. The canvas, `display.picture`, the cycle and its numbers, the flicker and `Simulator.settled` stay as they were. To preview a negative, `drive` a simulator with the display's frames. A frame in the negative takes up to about 10% longer to make.

**If your panel's pixels are dark when they're on,** switch the negative on before the first `advance`, in place of inverting the bytes by hand. The panel then shows the picture as you drew it, and switching it off gives the negative. The simulator always takes a pixel that's on to be white, so use `Simulator.settled` to preview the picture as drawn. A row's spare bits are 0 either way, and so is the whole frame until the first `advance`.

## Brief pictures and blinking
A picture, or a setting of the negative, that's left for as many frames as the running cycle has is shown for at least one whole cycle. **A briefer one may never be shown,** since the next can replace it while it's still waiting. A cold panel's cycle can have up to 255 frames, so no short, fixed time is safe.

To blink a warning at any temperature, read `display.cycle().length` each time that you change the picture, and leave it for at least that many frames:

```stet
while has_warning() {
  for picture in [with_warning, without_warning] {
    display.show(picture)

    // 31 frames of 8 ms make two blinks a second, until the cold makes the cycle longer than that.
    for _ in 0..max(31, display.cycle().length) {
      display.set_temperature(read_celsius())
      display.advance()
      send_and_wait(display.frame)
    }
  }
}
```

The same works with `set_negative` in place of `show`. Don't take the length from `panel.cycle_at`, since a longer cycle may still be running after the panel has warmed.

Cold crystals only follow part of such a blink. On the demo's panel at −34 °C, a white warning on black stays in view, and swings between 45% and 55% of white's light. For a deeper and slower blink, also leave each picture for the response time, which is `panel.response_at(celsius) / panel.frame_time` frames.

## What's proved
Of the bytes that `Frame.row` gives you, at every size, and whatever calls of `show`, `set_temperature` and `set_negative` come between frames:
- Each pixel's bit is what `Cycle.is_on` says for its gray, its place and that frame of the cycle, or `Cycle.is_shaded_on` if it's shaded. So shading never changes a plain pixel. In the negative, each pixel's bit is the opposite.
- A row's spare bits are always 0. Before the first `advance`, so is every other bit.
- Over a cycle, a pixel is on for exactly its assigned number of frames, or in the negative for all the others. In a cycle of n frames, a gray g's share is g × n / 255. A plain pixel is assigned the whole number that's nearest to that. A shaded one is assigned it rounded down or up, and at one place a brighter gray never gets fewer frames.
- In every 16 by 16 square of one shaded gray, at any position, the pixels' lit frames add up to the whole number that's nearest to 256 times the gray's share. In the negative, it's the share of 255 − g. No two grays have the same total, in any cycle.
- Black is never on, and white is never off, plain or shaded. In the negative, black is never off, and white is never on.
- Two blinking pixels, side by side or one above the other, differ in at least one frame of the cycle, plain or shaded, and in the negative too. That this hides their flicker is only tested.

The claims about a whole cycle are in proved.stet.

Of drawing, at any coordinates:
- A new canvas is black and plain. `clear`, `fill`, `shade`, `line` and `text` set each pixel of their shape that's on the canvas to the gray that you give, and change no other. `shade` makes those pixels shaded, and the others make them plain.
- A line's shape is the nearest pixel in each column, or in each row if it's steep. It includes both ends, stays between them, and is the same from either one.
- A text's shape is one glyph for each character, in that character's cell. The minus sign (U+2212) has the hyphen's glyph, and Greek mu (U+03BC) has the micro sign's. A carriage return draws nothing and takes no room. That each glyph looks like its character is only tested.

Of the panel:
- A panel is accepted exactly when its frame time and response times are above zero, its limit is from 0 to 100, and its table has at least one row and no two different times for one temperature. It keeps the frame time, the limit and the rows that you gave it.
- At a row's temperature, the response time is that row's. Beyond the table, it's the nearest row's.
- Between two neighboring rows, the response time is never outside their times. It comes from the curve's formula, worked out in floating point and rounded to a microsecond. How close that comes to the true curve is only tested.
- The chosen cycle is the longest one, of up to 255 frames, for which `Panel.flicker` is within your limit. `Panel.flicker` is a formula that uses your frame time and the response time, and that it gives the true flicker is only tested. It's for a still picture in an unchanging cycle, so a temperature reading that wobbles can still take a pixel past the limit.

Of the display:
- Only `advance` changes what a display shows. So after `set_temperature`, `display.cycle()` is still the old cycle until the new one's first frame is made.
- The picture, the cycle and whether the negative shows never change in the middle of a cycle.
- Each cycle starts with the last picture that `show` accepted, shading and all, the cycle for the last temperature that you gave, and the negative as you last set it.
- A picture that `show` accepts, or a setting of the negative, is shown for the whole of the next cycle if it's left for as many frames as `display.cycle()` had when you gave it. That holds from any moment, and through any changes of temperature.
- A new display has its negative off. Only `set_negative` moves the switch, and it changes nothing else.

Drawing, `show`, `set_temperature`, `set_negative` and `advance` never panic and always end. They never allocate either, which the compiler checks for this package's own native build.

So you can make those calls, and read each row from 0 up to the frame's height, in a module that's marked `must not panic`. Make the panel, the canvas and the display outside it, since an absurd size may panic, and keep any simulator outside it too. That such a program's release is built is tested by test/must_not_panic.sh.

## What's only tested
- That a flat plain gray is spread evenly, for every cycle, gray and frame:
  - A round patch whose share is 5 lit pixels has at least one, and so does a run of one pixel's frames whose share is 2.5. The same goes for dark ones.
  - The number of lit pixels in an 8 by 8 block is within 6 of its share. Among 16 pixels of a row or a column, or 16 frames of one pixel, it's within 4, except that a column in a cycle of 4 or 6 frames is within 6.
- That a shaded gray is fine and doesn't pulse, for every cycle, gray and position:
  - The frames of a 4 by 4 square add up to within 4 of its share.
  - In each frame, the number of lit pixels in an 8 by 8 square is within 8 of its share.
- That the texture is smooth. Through a slight blur, its most uneven gray is no worse than a Bayer matrix's.
- That a shaded pixel blinks just as a plain one with as many frames would there, so its frames are spread as evenly.
- That `Cycle.is_on` says what it did before there were shaded fills. It's compared with a fingerprint of its old answers, for every cycle and gray.
- That neighbors hide each other's flicker. With a limit of up to 50%, in every cycle, a plain 8 by 8 patch of the gray that flickers most flickers less than an eighth as much as one pixel. That's measured on the simulator, at limits from 0.01% to 50%. With a looser limit, it can be more.
- That diagonal neighbors are out of step, plain or shaded, in cycles of four frames or more.
- That the response time is within a microsecond of the true curve, or one part in a billion if that's more. It's compared with a curve that's worked out in big integers, for generated rows and for the most extreme ones.
- That a cycle that's exactly at your limit is within it, and that none is chosen that's over it by more than one part in a billion. The true flicker is worked out in big integers for that. `Panel.flicker` is rounded down, in about its 14th digit, so that a tie is never lost.
- The font. Every character is drawn and compared with a specimen in src/font.tests, so a glyph that's redrawn has to change there too.
- The simulator, and the formula in `Panel.flicker`, which is compared with a case worked by hand and with the flicker that's measured on the simulator, in the negative too. Nothing has been tried on a real panel.
- That a saved preview gives each pixel's light on an sRGB screen, to within half a step, with black as 0 and white as 255.
- Which reason is given when a panel is refused, and which size when a picture is.

## What's checked at run time
Asking a frame for a row or a pixel that it doesn't have panics. The simulator's indexes are checked as it runs, and so is the arithmetic on a new canvas's, display's or simulator's size.
