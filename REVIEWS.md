# Reviews

## 2027-01-09, of f01c4e7
One minor bug: a bound in README.md that fails at very loose flicker limits. No wrong frame, wrong preview or panic was found.

"The demo's panel" has frames of 8 ms, a limit of 10%, and rows of 8 s at −40 °C, 2 s at −20 °C, 500 ms at 0 °C and 150 ms at 25 °C.

### What was tried
Everything ran in an optimized build of a separate program that added the package with `stet add`.
- README.md's example, built and released, the demo's four previews, and the benchmark.
- About 7,900 random runs (1.7 million frames, in 249 of the 255 cycle lengths), against a model in Python. They mixed all the drawing calls, coordinates at the ends of Int, odd text, empty and odd sizes, and shuffled and repeated rows, with `show`, `set_temperature` and `set_negative` in mid-cycle. The cycle's length, each pixel's lit frames, neighbors, spare bits, the simulator, settled previews and PGM files all agreed.
- Frame and response times of 1 µs and 2^60 µs, with limits of 0%, nearly 0% and 100%.
- A table of a million rows (0.1 s), a text of ten million characters (0.04 s), and a settled preview of 7680 by 4320 in the longest cycle (4 s).
- The flicker of plain and shaded patches on the simulator, and the gaps that README.md and NOTES.md name.

### Bugs
1. **Minor: at a loose flicker limit, an 8 by 8 patch flickers more than README.md says.**
   - Input: a panel with frames of 8 ms, a limit of 70% and one row, 2,443 ms at 0 °C, whose cycle has 242 frames. Clear an 8 by 8 canvas to gray 1, which is on for one frame. Start from `Simulator.settled`, drive it with one cycle, and add up the 64 brightnesses after each frame.
   - Right answer: the sum flickers less than 8.75%. README.md says that "in every cycle" such a patch "flickers less than an eighth as much as one pixel", with no condition on the limit, and one pixel flickers 69.99%.
   - What it did: 8.97%. Looser limits miss by more. The demo's panel with a limit of 95% at −8 °C gives 15.4%, where an eighth is 11.9%. With 100% at 25 °C it gives 58.6%, where an eighth is 12.5%.
   - The bound held in every cycle at limits of 10% and 50%.

### For the owner to decide
README.md or NOTES.md names each of these, so they aren't bugs, but each could hurt a user. The figures are for the demo's panel.
1. **A reading that wobbles by one degree defeats the flicker limit.** Going between 21 °C and 22 °C after every cycle makes plain gray 63 flicker 19%. After every 25 cycles, or about twice a second, it's 99%, and gray 212 swings by 36% of the way from black to white. A sensor that sits between two degrees will do this. Should the display wait for a steady reading?
2. **A plain mark can vanish on a warm panel.** At 25 °C, grays up to 63 are pure black and those from 192 are pure white. So a trace or a label in gray 200 on white shows at 20 °C, and is gone from 22 °C. Lines and text can't be shaded. Should a gray that isn't black or white always get at least one frame of each?
3. **Above the warmest row, the limit is passed with no warning.** At 40 °C the package still takes the response to be 150 ms, and reports 5.9%. If it's really 70 ms, the simulator measures 12.5%. Should a caller be told that a temperature is beyond the table?
4. **A gray diagonal line blinks all at once in cycles of 2 and 3,** which is from 14 °C up. `line(0, 0, 7, 7, 100)` has all its pixels on in one frame, and all off in the others. Each pixel is within the limit, but none hides another's flicker. Is that acceptable for a plot's traces?
5. **A panel that's dark when it's on gets an all-white frame before the first `advance`,** since that frame is all off whatever the switch says. A program that sends it at startup would dazzle in a dark tent. Is README.md's mention enough?
