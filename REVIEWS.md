# Reviews

## 2027-01-09, of f01c4e7
One minor bug: a bound in README.md that fails at very loose flicker limits. No wrong frame, wrong preview or panic was found.

"The demo's panel" has frames of 8 ms, a limit of 10%, and rows of 8 s at −40 °C, 2 s at −20 °C, 500 ms at 0 °C and 150 ms at 25 °C.

### What was tried
Everything ran in an optimized build of a separate program that added the package with `stet add`.
- README.md's example, built and released, the demo's four previews, and the benchmark.
- About 7,900 random runs (1.7 million frames, in 249 of the 255 cycle lengths), against a model in Python. They mixed all the drawing calls, coordinates at the ends of Int, odd text, empty and odd sizes, and shuffled and repeated rows, with `show`, `set_temperature` and `set_negative` in mid-cycle. The cycle's length, each pixel's lit frames, neighbors, spare bits, the simulator, settled previews and PGM files all agreed.
- Frame and response times of 1 µs and 2^60 µs, with limits of 0%, nearly 0% and 100%.
- A table of a million rows (0.1 s), a text of ten million characters (0.04 s), and a settled preview of 7680 by 4320 in the longest cycle (4 s).
- The flicker of plain and shaded patches on the simulator, and the gaps that README.md and NOTES.md name.

### Bugs
1. **Minor: at a loose flicker limit, an 8 by 8 patch flickers more than README.md says.**
   - Input: a panel with frames of 8 ms, a limit of 70% and one row, 2,443 ms at 0 °C, whose cycle has 242 frames. Clear an 8 by 8 canvas to gray 1, which is on for one frame. Start from `Simulator.settled`, drive it with one cycle, and add up the 64 brightnesses after each frame.
   - Right answer: the sum flickers less than 8.75%. README.md says that "in every cycle" such a patch "flickers less than an eighth as much as one pixel", with no condition on the limit, and one pixel flickers 69.99%.
   - What it did: 8.97%. Looser limits miss by more. The demo's panel with a limit of 95% at −8 °C gives 15.4%, where an eighth is 11.9%. With 100% at 25 °C it gives 58.6%, where an eighth is 12.5%.
   - The bound held in every cycle at limits of 10% and 50%.

### For the owner to decide
README.md or NOTES.md names each of these, so they aren't bugs, but each could hurt a user. The figures are for the demo's panel.
1. **A reading that wobbles by one degree defeats the flicker limit.** Going between 21 °C and 22 °C after every cycle makes plain gray 63 flicker 19%. After every 25 cycles, or about twice a second, it's 99%, and gray 212 swings by 36% of the way from black to white. A sensor that sits between two degrees will do this. Should the display wait for a steady reading?
2. **A plain mark can vanish on a warm panel.** At 25 °C, grays up to 63 are pure black and those from 192 are pure white. So a trace or a label in gray 200 on white shows at 20 °C, and is gone from 22 °C. Lines and text can't be shaded. Should a gray that isn't black or white always get at least one frame of each?
3. **Above the warmest row, the limit is passed with no warning.** At 40 °C the package still takes the response to be 150 ms, and reports 5.9%. If it's really 70 ms, the simulator measures 12.5%. Should a caller be told that a temperature is beyond the table?
4. **A gray diagonal line blinks all at once in cycles of 2 and 3,** which is from 14 °C up. `line(0, 0, 7, 7, 100)` has all its pixels on in one frame, and all off in the others. Each pixel is within the limit, but none hides another's flicker. Is that acceptable for a plot's traces?
5. **A panel that's dark when it's on gets an all-white frame before the first `advance`,** since that frame is all off whatever the switch says. A program that sends it at startup would dazzle in a dark tent. Is README.md's mention enough?

## 2027-01-09, second review, of bd31d50
One very minor bug: a cycle whose flicker is exactly at the limit can be passed over. No wrong frame, wrong preview or panic was found. The first review's bug is still in README.md.

### What was tried
This review looked where the first didn't, through a separate program that added the package with `stet add`.
- Other builds. 300 random runs of 300 calls gave the same frames, previews and flicker in an optimized build, with `--dev`, `--min` and `--no-avx512`, in JavaScript, in Wasm and under valgrind. They included showing a display its own picture, and copying a display in mid-cycle. A canvas that's drawn at build time works too. Builds for aarch64 and RISC-V compile, but weren't run.
- Flicker limits that a cycle meets exactly, for 11 frame times and every cycle from 2 to 255.
- README.md's other figures, which held: the spread in round patches that are centered between pixels, the comparison with a Bayer matrix, and the costs of shading and of the negative, at four sizes. With the negative off, frames are within 7% of their speed before the switch.
- No two characters in font.txt have the same glyph. A caller can't write to a display's picture, position, panel or frame. A canvas of 2^30 or 2^56 pixels each way stops the program at once.
- The wobbling reading from the first review, on a shaded 16 by 16 square. Its mean swings by at most 0.5% of the way from black to white, where a plain one's swings by 33%.
- The gaps that README.md and NOTES.md name, and that the first review doesn't list.

### Bugs
1. **Very minor: a cycle whose flicker is exactly at the limit can be passed over.**
   - Input: `Panel(8ms, 50.0, [Row { celsius: 0, response: 80ms }]).cycle_at(0).length`.
   - Right answer: 6, since SPEC.md asks for the longest cycle within the limit, and the limit is "the most that `flicker` may be". In 6 frames, the worst gray fades for 40 ms. That's half a response time, so it falls to a third, and (1 − 1/3) / (1 + 1/3) is exactly 50%.
   - What it did: 5, so the panel has one gray fewer. `flicker(6, 0)` is 50.000000000000014.
   - It missed 426 of 2,794 such ties at a limit of 50%, and as many at 80%. The same panel with its times scaled to frames of 10 ms gets 6. A limit of 10% has no exact ties.

### For the owner to decide
These aren't bugs, but each could hurt a user. README.md or NOTES.md names the first four. The figures are for the demo's panel.
1. **On a cold panel, a brief picture may never be shown.** At −40 °C, one that's shown for half a second is dropped at 30 of the 92 moments when it could start. A warning that blinks every 62 frames, or about twice a second, stays off for up to 15 s at −34 °C, whose cycle has 61. Two presses of the negative's key, 0.6 s apart, can do nothing at −40 °C. Should a caller be able to cap the cycle's length?
2. **A sparse table, or a reading that's rounded down, passes the limit with no warning.** With the two rows of README.md's example, the simulator measures 12.2% at 0 °C, where the package reports 9.7%. And a panel that's nearly a degree warmer than its reading of −39 °C flickers up to 10.7%. Should README.md say to round a reading up, and to leave a margin in the limit?
3. **A preview's middle grays look darker than the panel's.** Gray 128 is lit half the time, and is saved as 128, which an ordinary screen shows at about 22% of white. So grays that are chosen by eye from a preview will be paler on the instrument. Should `to_pgm` correct for gamma?
4. **Crystals that rise and fall at different speeds shift the grays, and the preview can't show it.** In a model whose pixels fall half as fast as they rise, the package's frames for gray 128 settle at 170. Should a row take both times?
5. **A program that's marked `must not panic` can't be released with this package.** `stet prove` says that drawing, `show`, `advance` and `Frame.row` may panic, at guards inside the package. No panic was seen, and a caller's own `claim never panics` on drawing, `show` and `advance` is proved, as are all the package's claims under `stet prove deps`. A freestanding C library is refused too, since making a panel, a canvas or a display allocates. Does an instrument's program need either?

One point of wording: under "What's only tested", README.md says that a plain 8 by 8 block is "within 6 of its share". That's the share after the gray is rounded to whole frames, and not the share that README.md defines above it. At 25 °C, plain 63 lights none of the 64 pixels, where its unrounded share is 15.8.
