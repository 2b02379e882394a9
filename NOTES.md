# Notes

## Open questions
- **What is the flicker limit a limit on?** SPEC.md doesn't say. Here it's the usual *percent flicker* of one pixel, (brightest − dimmest) / (brightest + dimmest) over a cycle, for the gray that flickers most, and the caller supplies it. Slow crystals smooth the blinking, so a colder panel gets a longer cycle and more grays. The eye's own smoothing isn't counted.
- **Should the limit also hold while the cycle keeps changing?** It holds once the panel has settled on one cycle. A reading that wobbles by a degree can change the cycle every time, and then a pixel can flicker about twice as much as the limit. Waiting for a steady reading would stop that, but the cycle wouldn't always be the longest that fits.
- **How should the table be read between its rows?** Along a straight line. A response time that curves, as the demo's does, is then overestimated between distant rows, so the panel flickers more than its limit. With only the demo's rows for −20 °C and 25 °C, a limit of 10% gives 22% at 0 °C. The alternatives are an exponential curve, or the faster of the two rows.
- **What should happen beyond the ends of the table?** The nearest row is used, so that the screen goes on working. That's cautious in the cold, but above the warmest row a real panel may flicker more than its limit.
- **Is there a longest cycle?** Yes, 255 frames, since that already shows each of the 256 grays exactly.
- **In cycles of 4 and 6 frames, should a pixel's lit frames be spread out?** They come in one run, which stays within the flicker limit. In a cycle of 4, spreading them would put a half gray's diagonal neighbors in step.

## Rules that must always hold
1. Over a full cycle, each pixel is on for exactly the number of frames that its gray is assigned.
2. Pure black and pure white never blink.
3. Neighboring pixels of one gray never blink in step.
4. The cycle is the longest one that stays within the flicker limit.
5. A new picture or temperature takes effect only between cycles, and then all at once.
6. Drawing changes the pixels of the shape and no others, however far off the screen it reaches.
7. The spare bits at the end of a frame's row are 0.

## Other rules
- If even two frames would flicker too much, the cycle is one frame, and each gray is shown as the nearer of black and white.
- A gray near enough to black or white is shown as that, so a faint mark can vanish in a short cycle.
- A flat gray's lit pixels are spread evenly over the screen, with no wide bands, and each pixel's lit frames evenly over the cycle, except in cycles of 4 and 6. The same goes for dark pixels and frames.
- Diagonal neighbors are out of step too, in cycles of four frames or more.
- Temperatures are whole degrees Celsius. Between two rows, the response time follows a straight line.
- The table's rows can be in any order. A table is refused if it's empty, has a time that isn't above zero, or has two different times for one temperature. So is a frame time that isn't above zero, or a flicker limit outside 0 to 100.
- The simulated crystals close a fixed share of the gap in each frame, and rise as fast as they fall. A gray is a share of the time, with no gamma correction.
- A canvas starts black, and a display's frame is black until its first `advance`.
- `show` copies the canvas, replaces any picture that's still waiting, and refuses a canvas of another size.
- A fill whose width or height isn't positive draws nothing. A line includes both ends, and is the same from either one.
- Text has a 6 by 9 cell and no background. The font has printable ASCII and ° ± ² ³ µ. A newline starts another line, and any other character is drawn as an empty box.
