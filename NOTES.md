# Notes

## Open questions
- **What is the flicker limit a limit on?** SPEC.md doesn't say. Here it's the usual *percent flicker* of one pixel, (brightest − dimmest) / (brightest + dimmest) over a cycle, for the gray that flickers most, and the caller supplies it. Slow crystals smooth the blinking, so a colder panel gets a longer cycle and more grays. The eye's own smoothing isn't counted.
- **What should happen beyond the ends of the table?** The nearest row is used, so that the screen goes on working. That's cautious in the cold, but above the warmest row a real panel may flicker more than its limit.
- **Is there a longest cycle?** Yes, 255 frames, since that already shows each of the 256 grays exactly.

## Rules that must always hold
1. Over a full cycle, each pixel is on for exactly the number of frames that its gray is assigned.
2. Pure black and pure white never blink.
3. Neighboring pixels of one gray never blink in step.
4. The cycle is the longest one that stays within the flicker limit.
5. A new picture or temperature takes effect only between cycles, and then all at once.
6. Drawing changes the pixels of the shape and no others, however far off the screen it reaches.
