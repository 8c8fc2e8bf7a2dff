# Notes

## Open questions about the spec
None.

## What must always hold
1. I get back exactly as many samples as I supplied, whatever the size of the delivery.
2. If my effects change nothing, I hear my input bit for bit, late by exactly the reported delay,
   whatever I do to the controls.
3. How the sound card divides its deliveries never changes what I hear.
4. My effect only ever gets whole blocks of its own size, in order, with the overlap it asked for.
5. Parallel paths arrive together.
6. Nothing is allocated or freed once sound is flowing, not even a page that the system had put off.
   That includes making a change, even a refused one, and playing it. It also includes muting a block,
   and asking for a count.
7. If I deliver whole frames, my audio callback finishes, and the adapter doesn't panic in it.
8. A change lands on exactly its frame, however the deliveries around it are divided. None is lost.
9. The delay never changes, and is what the route would report with fixed mixes, no bypasses and no
   limits.
10. If an effect with a limit ruins a block, none of that result reaches a later effect or my output.
11. A mix, a bypass or a crossfade of finite samples never goes outside their range.
12. Setting a control at once, before any sound, is the same as starting with that setting.
13. A dry path never costs delay, and a route of parallel paths is no later than its slowest path.

## Other rules
- Overlapping results and parallel paths are added with weights that total one, unless a plain sum
  is asked for. A plain sum is louder than the input, so rule 2 doesn't cover it.
- A sample is a 32-bit float.
- The delay is exact, but needn't always be the least. Blocks of 4,096, 441, 1,000, 960, 1,023 and
  2,048 in series are 9,521 frames late, where 8,191 would do.
- A delivery that ends partway through a frame is the host's bug, and panics.
- An effect's first block overlaps silence, and a crossfade starts from silence too. Its blocks then
  follow at every hop (its size less its overlap), and it gets each one during the delivery that
  completes it.
- The search for the least silence stops after some tens of milliseconds, which takes several hops
  with few common factors, such as 441, 1,000, 1,023 and 4,096. The adapter then loads the sum of
  each stage's longest wait, where a stage that lines up with the one before it waits for nothing.
  That's always enough, and `delay()` is still exact, but it may not be the least.
- A dry path is any path with no effect in it. Mixing or summing any part of a route with one never
  changes the delay, whatever the block sizes.
- When the whole route is a mix or a sum, the search is made for each path, so it may take as long as
  making an adapter for each. Bypasses and dry paths around it don't matter. If the slowest path's
  search is cut short, it's tried once more on the whole mix. A mix that's in series with an
  effect is searched as a whole, so its faster paths can still add delay.
- The order of calls between *different* effects can depend on the deliveries, so rule 3 only covers
  effects that don't share state.
- If two effects in a route have the same id, the caller can't tell their blocks apart.
- A path whose weight is 0 is never heard, even if it carries NaNs. It still runs, and still counts
  toward the delay.
- Samples aren't clipped or cleaned, except by a limit. A NaN from an effect with no limit spoils only
  the frames of its own block, and whatever later effects make of them.
- After 2^62 samples with no reset, `process` panics, which is the one exception to rule 7. With 64
  channels at 192 kHz, that takes over 10,000 years.
- A route is refused as too large only if it needs more than 2^48 samples in one ring or of delay.
  One that's smaller, but more than the machine has, runs out of memory in `Adapter.new`.

### Controls
- A named mix or a bypass may stand anywhere in a route. Two can't share a name, but a name may equal
  an effect's id. Names are compared with `==`, so a NaN names nothing.
- A control's name has the type of the route's ids, which has to allow comparing them, even in a route
  with no controls.
- A bypass mixes its part with the part's own input, lined up. Its effects get all their blocks, at
  the same times, even when they aren't heard.
- Bypasses may take many times the memory of the route that they're in. README.md has an example.
- A change belongs to the next frame that's delivered, and starts on that frame as it passes the
  control. Earlier sound passes as if there had been no change.
- A change with a ramp of 0, while no frame has been delivered since the start or the last reset,
  sounds as if the route had been made with that setting. That includes what any effect spreads ahead
  of the first frame. A longer ramp starts on the first frame, and what's ahead of that frame gets the
  setting that the ramp starts from.
- On frame k of a ramp of R, a path's share is old + (new − old) × k / R, within rounding. A ramp of 0
  sets the shares at once. "Old" is the shares of the last frame delivered, or those set since by a
  ramp of 0.
- Outside a ramp, a named mix gives bit for bit what a fixed one would, and a bypass gives exactly
  one of its paths. On any frame where a path's share is 0, it isn't heard, even if it carries NaNs.
- An unknown name, a setting for the other kind of control, the wrong count of weights, weights that
  a mix would refuse, or a negative ramp is refused with a reason, and changes nothing.
- A reset keeps each control's latest setting, and ends its ramp.

### Limits
- An effect has no limit unless it's given one. A limit is a finite number above 0, and any other is
  refused with a reason when the adapter is made.
- If an effect with a limit hands back a block in which any sample is a NaN, or is further from 0 than
  the limit, all of that block becomes zeros, in every channel. A sample exactly at the limit is fine.
- The one exception keeps rule 2. A block isn't muted or counted if its effect handed it back as it was
  given, *and* it's still the input, bit for bit (both late by any latency). So a block of NaNs from
  the sound card can pass even a gain. Cleaning the input is the host's job.
- The zeros are merged, mixed and given to later effects as the result would have been. The effect
  still gets its next blocks as usual.
- A limit is on each block as it's handed back. Results that are then added as they are may total more.
- An id's count is of the blocks that were muted since the start or the last reset, heard or not. A
  block counts from the delivery that completes it. Effects that share an id share a count, and any
  other id gives 0.
