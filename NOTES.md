# Notes

## Rules that must always hold
1. Over a full cycle, each pixel is on for exactly the number of frames that it's assigned. In the negative, it's on in exactly the frames in which it would otherwise be off, plain or shaded.
2. Pure black and pure white never blink, plain or shaded, in the negative too.
3. Neighboring pixels of one gray never blink in step, whether both, one or neither is shaded. That is, they differ in at least one frame of the cycle.
4. The cycle is the longest one that stays within the flicker limit, for the response time that's read from the table. A cycle that's exactly at the limit is within it. The chosen cycle's reported flicker is never above the limit, and its true flicker is never over it by more than one part in a billion of it.
5. A new picture, a new temperature or a switch of the negative can be given at any time, but takes effect only between cycles, and then all at once. The last one that's given counts, and shading is part of the picture.
6. A picture, or a setting of the negative, that's left for as many frames as the running cycle has is shown for at least one whole cycle. The running cycle is the one that `Display.cycle` gives when the change is made.
7. Drawing changes the pixels of the shape and no others, however far off the screen it reaches. A text's shape is its glyphs.
8. Shading never changes a plain pixel. Its bits are the same whatever is shaded around it.
9. In a cycle of n frames, every 16 by 16 square of one shaded gray g has the whole number of lit frames that's nearest to 256 × g × n / 255, or in the negative to 256 × (255 − g) × n / 255. So no two grays give the same total, at any temperature.
10. The spare bits at the end of a frame's row are 0, in the negative too.
11. The response time is exactly the table's at a row, and between two rows it's never outside their times.
12. A saved preview gives each pixel's light as an sRGB screen reads it, with black as 0 and white as 255.
13. A program can be released if it draws, shows a picture, sets the temperature and the negative, makes frames and reads their rows under `must not panic`.

## Other rules
These are the ones that neither SPEC.md nor README.md gives.

- The flicker limit is on one pixel's *percent flicker*, (brightest − dimmest) / (brightest + dimmest) over a cycle, for the gray that flickers most. The eye's own smoothing isn't counted.
- The reported flicker is rounded down, in about its 14th digit, so a cycle that flickers exactly 50% reports a hair less.
- If even two frames would flicker too much, the cycle is one frame, and each plain gray is shown as the nearer of black and white.
- The table's rows can be in any order, and its temperatures are whole degrees Celsius. With time p at a degrees and q at b degrees in the next row, the time at t degrees is p × (q / p)^((t − a) / (b − a)). The choice of cycle, the reported flicker and the simulator all use this one time.
- Whether a shaded pixel's frames are rounded down or up depends only on the gray, the cycle's length and the pixel's place on the canvas. Within README.md's bounds, the texture is the one that looked smoothest in the previews.
- In cycles of 4 and 6, a pixel's lit frames may come in one run.
- In the negative, each rule on a gray's lit frames and pixels is about its dark ones.
- `show` copies the canvas, and refuses one of another size.
- A fill whose width or height isn't positive draws nothing. A pixel reads as the gray that was drawn, plain or shaded.
- Text has a 6 by 9 cell and no background, and a newline starts another line.
- The font has printable ASCII and ° ± ² ³ µ. Apart from the two look-alikes that README.md names, any other character is drawn as an empty box.
- The simulated crystals close a fixed share of the gap in each frame, and rise as fast as they fall. A gray is a share of the time, and a simulator's brightness is a share of white's light, both with no gamma correction.
- A brightness b is saved as the whole number that's nearest to 255 × s, where s is 12.92 × b up to b = 0.0031308, and 1.055 × b^(1/2.4) − 0.055 above it.
