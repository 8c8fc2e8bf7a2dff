# Notes

## Open questions about the spec
None.

## What must always hold
1. I get back exactly as many samples as I supplied, whatever the size of the delivery.
2. If my effects change nothing, I hear my input bit for bit, late by exactly the reported delay,
   whatever I do to the controls. This doesn't cover plain sums, which are louder than the input.
3. How the sound card divides its deliveries never changes what I hear. It can change the order of
   calls between *different* effects, so this only covers effects that don't share state.
4. My effect only ever gets whole blocks of its own size, in order, with the overlap it asked for.
5. Parallel paths arrive together.
6. Nothing is allocated or freed once sound is flowing, not even a page that the system had put off.
   That includes making a change, even a refused one, and playing it. It also includes muting a block,
   and asking for a count.
7. If I deliver whole frames, my audio callback finishes, and the adapter doesn't panic in it. The one
   exception comes after 2^62 samples with no reset, which is over 10,000 years of 64 channels at 192 kHz.
8. A change lands on exactly its frame, as that frame passes the control, however the deliveries around
   it are divided. None is lost, and earlier sound passes as if there had been no change.
9. The delay never changes, and is what the route would report with fixed mixes, no bypasses and no
   limits.
10. If an effect with a limit ruins a block, none of that result reaches a later effect or my output.
    Rule 2 comes first, so a block isn't ruined if its effect handed it back as it was given *and* it's
    still the input, bit for bit (both late by any latency).
11. A mix, a bypass or a crossfade of finite samples never goes outside their range.
12. Setting a control with a ramp of 0, while no frame has been delivered since the start or the last
    reset, is the same as making the route with that setting. That includes what any effect spreads
    ahead of the first frame.
13. A dry path, which is any path with no effect in it, never changes the delay, wherever it's mixed or
    summed and whatever the block sizes.
14. A route of parallel paths is no later than its slowest path would be alone, even with bypasses and
    dry paths around it.

## Other rules
- An effect's first block overlaps silence, and a crossfade starts from silence too. Its blocks then
  follow at every hop (its size less its overlap). It gets each one during the delivery that completes
  it, and a muted block counts from that delivery.
- If two effects in a route have the same id, the caller can't tell their blocks apart.
- A path whose weight is 0 still runs, and still counts toward the delay.
- Samples aren't clipped or cleaned, except by a limit. A NaN from an effect with no limit spoils only
  the frames of its own block, and whatever later effects make of them.
- The search for the least silence stops after some tens of milliseconds. The adapter then loads the sum
  of each stage's longest wait, where a stage that lines up with the one before it waits for nothing. So
  blocks of 4,096, 441, 1,000, 960, 1,023 and 2,048 in series are 9,521 frames late, where 8,191 would do.
- When the whole route is a mix or a sum, the search is made for each path, so it may take as long as
  making an adapter for each. If the slowest path's search is cut short, it's tried once more on the
  whole mix. That's one retry for each mix, nested ones included.
- A route is refused as too large only if it needs more than 2^48 samples in one ring or of delay.
  One that's smaller, but more than the machine has, runs out of memory in `Adapter.new`.
- Controls' names are compared with `==`, so a NaN names nothing.
- On frame k of a ramp of R, a path's share is old + (new − old) × k / R, within rounding. "Old" is the
  shares of the last frame delivered, or those set since by a ramp of 0. If the ramp starts on the first
  frame, what's spread ahead of that frame gets the old shares.
