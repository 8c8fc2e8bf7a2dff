# Notes

## Open questions about the spec
- **How are results "added together" if unchanged effects have to give back the input?** A plain sum
  of overlapping blocks, or of parallel paths, is louder than the input. So by default the results
  are added with weights that total one. A plain sum is there for those who ask for it, such as an
  effect that applies its own window, or paths that each carry one band. Rule 2 doesn't cover that.
- **What's a sample?** A 32-bit float. "Precisely" is taken to mean the same bits, and not just close.
- **Does the delay always have to be the least?** It's taken to be enough that it's exact, and nearly
  always the least. Blocks of 4,096, 441, 1,000, 960, 1,023 and 2,048 in series are 9,521 frames
  late, where 8,191 would do. A longer search, or one for each parallel path, would close more of
  these gaps, but `Adapter.new` could then take seconds.
- **Can a delivery end partway through a frame?** It's taken to be the host's bug, and panics, since
  the channels would be swapped from then on. If a real host does split frames, the adapter could
  carry the part over, for up to one more frame of delay.

## What must always hold
1. I get back exactly as many samples as I supplied, whatever the size of the delivery.
2. If my effects change nothing, I hear my input, late by exactly the reported delay.
3. How the sound card divides its deliveries never changes what I hear.
4. My effect only ever gets whole blocks of its own size, in order, with the overlap it asked for.
5. Parallel paths arrive together.
6. Nothing is allocated or freed once sound is flowing, not even a page that the system had put off.
7. If I deliver whole frames, my audio callback finishes, and the adapter doesn't panic in it.

## Other rules
- An effect's first block overlaps silence. Its blocks then follow at every hop (its size less its
  overlap), and it gets each one during the delivery that completes it.
- The search for the least silence stops after some tens of milliseconds, which takes several hops
  with few common factors, such as 441, 1,000, 1,023 and 4,096. The adapter then loads the sum of
  each stage's longest wait, where a stage that lines up with the one before it waits for nothing.
  That's always enough, and `delay()` is still exact, but it may not be the least.
- The order of calls between *different* effects can depend on the deliveries, so rule 3 only covers
  effects that don't share state.
- If two effects in a route have the same id, the caller can't tell their blocks apart.
- A path whose weight is 0 is never heard, even if it carries NaNs. It still runs, and still counts
  toward the delay.
- Samples aren't clipped or cleaned. A NaN from an effect spoils only the frames of its own block,
  and whatever later effects make of them.
- After 2^62 samples with no reset, `process` panics, which is the one exception to rule 7. With 64
  channels at 192 kHz, that takes over 10,000 years.
- A route is refused as too large only if it needs more than 2^48 samples in one ring or of delay.
  One that's smaller, but more than the machine has, runs out of memory in `Adapter.new`.
