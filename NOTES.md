# Notes

## Rules that must always hold
1. Over a full cycle, each pixel is on for exactly the number of frames that it's assigned. In the negative, it's on for the others.
2. Pure black and pure white never blink, plain or shaded. In the negative, black is always on and white is always off.
3. Neighboring pixels of one gray never blink in step, whether both, one or neither is shaded.
4. The cycle is the longest one that stays within the flicker limit, for the response time that's read from the table. A cycle that's exactly at the limit is within it. The chosen cycle's reported flicker is never above the limit, and its true flicker is never over it by more than one part in a billion of it.
5. A new picture, a new temperature or a switch of the negative takes effect only between cycles, and then all at once. Shading is part of the picture.
6. Drawing changes the pixels of the shape and no others, however far off the screen it reaches. A text's shape is its glyphs.
7. The spare bits at the end of a frame's row are 0, in the negative too.
8. The response time is exactly the table's at a row, and between two rows it's never outside their times.
9. In a cycle of n frames, every 16 by 16 square of one shaded gray g has the whole number of lit frames that's nearest to 256 × g × n / 255, or in the negative to 256 × (255 − g) × n / 255. So no two grays give the same total, at any temperature.
10. With the negative off, a plain pixel's bit in each frame is the one that it had before there were shaded fills, whatever is shaded around it.
11. In the negative, each pixel is on in exactly the frames in which it would otherwise be off, plain or shaded.
12. A display whose negative is never switched on gives the frames that it did before there was a switch.
13. A saved preview gives each pixel's light as an sRGB screen reads it, with black as 0 and white as 255.
14. A picture, or a setting of the negative, that's left for as many frames as the running cycle has is shown for at least one whole cycle. The running cycle is the one that `Display.cycle` gives when the change is made.
15. A program can be released if it draws, shows a picture, sets the temperature and the negative, makes frames and reads their rows under `must not panic`.

## Other rules
- The negative can be switched at any time, but it waits for the cycle to end, since switching sooner would break rules 1, 2 and 5. The last setting counts, so switching it on and off again within one cycle shows nothing.
- A new display has its negative off. The switch stays as it was set, through new pictures and temperatures.
- The negative belongs to the display. A canvas, the display's picture, the numbers that a cycle assigns, the choice of cycle, the reported flicker and a settled preview are the same either way. In the negative, the rules below on a gray's lit frames and pixels are about its dark ones, so a gray g shows as 255 − g.
- The flicker limit is on one pixel's *percent flicker*, (brightest − dimmest) / (brightest + dimmest) over a cycle, for the gray that flickers most, in an unchanging cycle. The eye's own smoothing isn't counted.
- The reported flicker is rounded down, in about its 14th digit, so a cycle that flickers exactly 50% reports a hair less.
- The package doesn't wait for a steady temperature, so smoothing the reading is the caller's job. A reading that wobbles can change the cycle every time, and then a pixel can flicker past the limit.
- The longest cycle is 255 frames, since that already shows each of the 256 grays exactly.
- If even two frames would flicker too much, the cycle is one frame, and each gray is shown as the nearer of black and white.
- A plain pixel gets the nearest number of frames, even if that makes it black or white, so a faint mark can vanish in a short cycle.
- A shaded pixel gets g × n / 255 frames, rounded down or up. Which it is depends only on the gray, the cycle's length and the pixel's place on the canvas. At one place, a brighter gray never gets fewer frames.
- A flat plain gray's lit pixels are spread evenly over the screen, with no wide bands. The same goes for its dark pixels.
- A flat shaded gray has two bounds in place of that, for squares at any position. The frames of a 4 by 4 square add up to within 4 of 16 × g × n / 255. In each frame, the number of lit pixels in an 8 by 8 square is within 8 of 64 × g / 255. Within those bounds, the texture is the one that looked smoothest in the previews.
- Each pixel's lit frames are spread evenly over the cycle, plain or shaded, and so are its dark ones. But in cycles of 4 and 6, a pixel's lit frames may come in one run.
- Two pixels are out of step if they differ in at least one frame of the cycle.
- Diagonal neighbors are out of step too, in cycles of four frames or more.
- Temperatures are whole degrees Celsius. Each degree between two neighboring rows multiplies the response time by the same factor. So with time p at a degrees and q at b degrees, the time at t degrees is p × (q / p)^((t − a) / (b − a)), to within a microsecond, or one part in a billion if that's more. The choice of cycle, the reported flicker and the simulator all use this one time.
- Beyond the table, the nearest row is used. Above the warmest row, a real panel may then flicker past its limit.
- The table's rows can be in any order. A table is refused if it's empty, has a time that isn't above zero, or has two different times for one temperature. So is a frame time that isn't above zero, or a flicker limit outside 0 to 100.
- The simulated crystals close a fixed share of the gap in each frame, and rise as fast as they fall. A gray is a share of the time, and a simulator's brightness is a share of white's light, both with no gamma correction.
- A brightness b is saved as the whole number that's nearest to 255 × s, where s is 12.92 × b up to b = 0.0031308, and 1.055 × b^(1/2.4) − 0.055 above it.
- A canvas starts black and plain, and a display's frame is all off until its first `advance`, even if its negative is switched on.
- A canvas of an absurd size may panic.
- `show` copies the canvas, replaces any picture that's still waiting, and refuses a canvas of another size.
- A shaded fill covers the same pixels as a fill, and makes them shaded. Clearing, ordinary fills, lines and text make the pixels that they cover plain. A pixel reads as the gray that was drawn, either way.
- A fill whose width or height isn't positive draws nothing. A line includes both ends, and is the same from either one.
- Text has a 6 by 9 cell and no background. The font has printable ASCII and ° ± ² ³ µ. The minus sign (U+2212) is drawn as the hyphen, and Greek mu (U+03BC) as the micro sign (U+00B5). A newline starts another line, and a carriage return draws nothing and takes no room, wherever it comes. Any other character is drawn as an empty box.
