# Reviews

## 2027-01-07, of commit 57689ed
One bug was found. All of this was seen in built programs that added the package with `stet add`.

### Bug: a mix comes out above both of its paths, and a later limit then silences good sound
**Input.** Mono, with a limit of 0.8 on each effect:

`:series([:mix([(clipper, 0.8), (saturator, 0.2)]), meter])`

- The clipper has blocks of 64, and gives `(x * 10.0).clamp(-0.8, 0.8)`.
- The saturator has blocks of 64, and gives `0.8 * F32((F64(x) * 10.0).tanh())`.
- The meter has blocks of 256, and changes nothing.
- Deliver 48,000 samples, of which sample i is `F32((F64(i) * 0.0576).sin())`.

**The right answer** is the mixed tone, with all three counts 0. Neither path is ever past 0.8, the
weights total one, and a sample exactly at the limit is fine. NOTES.md warns only that results that are
"added as they are" may total more than a limit.

**What it did.** Every output sample is 0. The counts are 0, 0 and 187, which is all of the meter's
blocks, so the host is told to restart an effect that did nothing. The mix hands the meter 0.8000001.

- The smallest case is one frame: 0.8 and 0.79999995, with weights of 8 and 2, mix to 0.8000001.
- With the same two paths listed in the other order, or at 0.7 and 0.3, the tone plays and nothing is muted.
- As a named mix that's ramped from (1, 0) to (0, 1) over that second, 64 of the 187 blocks drop out.
- A crossfade overshoots too. Blocks of 1,024 that overlap by 512, and are filled with 0.8 and
  0.79999995 in turn, give 0.8000001.
- It's only one step of rounding, so it takes a limit that equals the ceiling of the earlier effects.
  A limit of 0.81 on the meter avoids it. Of 99 settings of the mix, from 1 to 6 had it at each of the
  ceilings 0.7, 0.8, 0.9, 0.95 and 0.99, and none did at 1.

### For the owner to decide
README.md or NOTES.md names each of these gaps, but they could hurt a user.

1. **A NaN from the host gets past a limit, and ruins later effects for good.** This is the open question
   in NOTES.md, and it isn't only about effects that change nothing. An effect with blocks of 2 and a
   limit of 10 *doubles* its samples, and feeds a running total with blocks of 1. The input 1, 1, NaN,
   NaN, 1, 1, 1 gives 0, 2, 4, NaN, NaN, NaN, NaN, and a count of 0, since a doubled NaN looks untouched.
   With 1, 1, NaN, 1, 1, 1, 1, the block is muted, and it gives 0, 2, 4, 4, 4, 6, 8. So the worse input is
   the one that gets through. Should a limit stop it, as an exception to rule 2?
2. **A change that's made before the first delivery misses the first sound.** An active bypass wraps an
   effect with blocks of 4 that overlap by 2, which writes NaNs. Bypass it with a ramp of 0 straight after
   `Adapter.new`, as a host does when it loads a preset. Eight samples of 1 give 0, NaN, NaN, 1, 1, 1, 1, 1.
   A `reset` after the change gives 0, 0, 0, 1, and so on. NOTES.md says this of an *earlier* effect, but
   here it's the bypassed effect itself that's heard. Should such a change cover those frames too?
3. **Faster paths can make a mix later than its slowest path.** Blocks of 960, 1,024 and 960 in series
   are 1,919 frames late. Mixed with three paths that have blocks of 441, 1,023 and 1,000, they're 2,815
   late, which is 19 ms more at 48 kHz. The reported delay is still exact. Is that much acceptable?

### What else was tried
- 6,600 random routes against a new model in Python, with 1 to 6 channels, hops of up to 1,500, latencies,
  sums, nested controls, limits, refused changes, resets, and empty and long deliveries. The sound and
  the counts of blocks and of muted blocks matched, and so did the least delay on the 6,000 small routes.
  Unchanged effects gave the input's bits, also with NaNs, infinities and −0.
- Ramps of 2^40 frames. On a few routes these differed from the model, and with 2^20 none did. That fits
  a share of about 10^-12 being rounded to nothing, which the rules allow.
- Ids that are optional, tuples or NaN; the largest `Int` as a size, latency, ramp and count of channels;
  weights of 1e-45; an empty series; and a delivery that ends partway through a frame.
- 5,000 paths, 5,000 effects in series, 20,000 controls and 3,000 nested bypasses. Each adapter was made
  within a quarter of a second.
- Page faults from a program's very first delivery, with a latency of a million frames. There were none.
- README.md's three programs, its lines for proving a callback, and what it says that `stet add` reports.

### What's called proved
Four slips were planted together in a scratch copy. `stet prove` passed, and `stet test` failed.
README.md now calls each of these jobs only tested:
- A limit mutes blocks that are within it.
- An overlapping effect's muted blocks aren't counted.
- A fixed mix has its two sides swapped, so the path with no share is the one that's heard.
- Every path of a named mix follows the second path's share.

## 2027-01-07, of commit 29e546c
One more bug was found, in a built program that added the package with `stet add`. The code hasn't
changed since the review above, so its bug and its three questions still stand.

### Bug: after odd block sizes, each wet/dry mix adds a whole block of delay that nothing waits for
**Input.** The effects change nothing, and have no overlap or latency. `wet` is an even `:mix` of `:dry`
and an effect with blocks of 4,096. Put these in series, and ask for `delay()`:

blocks of 441, blocks of 1,000, blocks of 1,023, `wet`, `wet`, `wet`, `wet`

**The right answer** is at most 6,556 frames, which is what it gives with only one `wet`, or with the
four effects and no dry paths. The delay needn't be the least for such sizes. But NOTES.md says that even
then "a stage that lines up with the one before it waits for nothing", and README.md that "even there no
stage waits for samples that always come together". These four line up: in 20 million deliveries of one
frame, they always got their blocks in the same delivery. A separate count in C, over the route's whole
pattern, shows that 6,551 would do.

**What it did.** The delay is 18,841 frames, and the sound really is that late. At 48 kHz that's 393 ms
in place of 137 ms. Each `wet` after the first adds 4,095 frames.

- It's the same with 2 or 6 channels, with the mixes ahead of the odd sizes, and with named mixes whose
  dry paths have a weight of 0. A bypass around each effect, in place of the mix, gives 6,556.
- One mix is enough. The odd sizes, one `wet` and then a plain effect of 4,096 give 10,651.
- The odd sizes needn't be in series with the mixes. Four `wet`s in series are 4,095 late. In a `:sum`
  with paths of 441, 1,000 and 1,023, they're 16,380 late. Two plain effects of 4,096 in that sum stay at
  4,095, where two `wet`s give 8,190.
- It takes unusual sizes. In 3,000 series of 2 to 7 effects, drawn from powers of two and 441, 480, 882,
  960, 1,000, 1,152, 4,410 and 4,800, giving each effect a dry path never changed the delay.

### For the owner to decide
**Bypasses can take many times the memory of the route that they're in.** README.md says only that a late
control takes more than an early one. With 16 channels, 32 effects in series with blocks of 512 and a
latency of 4,096 take at most 13 MB. With a bypass around each, they take 151 MB. Is that acceptable?

### What else was tried
Nothing was wrong in any of these.
- 300 random routes with controls, limits and subnormal samples, each divided into deliveries in two
  ways. A plain build, a `--dev` build, a C host and a JavaScript host all gave the same checksum, and
  unchanged effects gave the input's bits. So did the C host with flush-to-zero set.
- An adapter run as an effect inside another, with its delay as the latency, under a limit and a moving
  bypass. All 500 such pairs gave the input, late by the outer delay, and muted nothing.
- 4.9 billion samples with no reset, which is past 2^32, with a bypass always ramping.
- Page faults in an adapter that was copied, made by `List.filled` or returned from another task, in a
  plain build and in a release. There were none.
- 6,000 series of real sizes, of which half could have odd ones such as 1,601 and 2,047. Going to 8
  channels never changed the delay, and nor did naming the mixes and adding bypasses and limits.
- Silence, subnormals and NaNs take about as long as ordinary sound, on one AMD processor. The benchmark
  is about as fast as README.md says, or faster, and the demo runs.
- Very uneven weights. A quiet path is rounded more if it's listed first: a weight of 1e-6 against 1 comes
  out 1.3% too loud, and 1e-8 isn't heard. That's within a step of rounding at full scale.
