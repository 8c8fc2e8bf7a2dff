# Reviews

## 2027-01-07, of commit 57689ed
One bug was found. All of this was seen in built programs that added the package with `stet add`.

### Bug: a mix comes out above both of its paths, and a later limit then silences good sound
**Input.** Mono, with a limit of 0.8 on each effect:

`:series([:mix([(clipper, 0.8), (saturator, 0.2)]), meter])`

- The clipper has blocks of 64, and gives `(x * 10.0).clamp(-0.8, 0.8)`.
- The saturator has blocks of 64, and gives `0.8 * F32((F64(x) * 10.0).tanh())`.
- The meter has blocks of 256, and changes nothing.
- Deliver 48,000 samples, of which sample i is `F32((F64(i) * 0.0576).sin())`.

**The right answer** is the mixed tone, with all three counts 0. Neither path is ever past 0.8, the
weights total one, and a sample exactly at the limit is fine. NOTES.md warns only that results that are
"added as they are" may total more than a limit.

**What it did.** Every output sample is 0. The counts are 0, 0 and 187, which is all of the meter's
blocks, so the host is told to restart an effect that did nothing. The mix hands the meter 0.8000001.

- The smallest case is one frame: 0.8 and 0.79999995, with weights of 8 and 2, mix to 0.8000001.
- With the same two paths listed in the other order, or at 0.7 and 0.3, the tone plays and nothing is muted.
- As a named mix that's ramped from (1, 0) to (0, 1) over that second, 64 of the 187 blocks drop out.
- A crossfade overshoots too. Blocks of 1,024 that overlap by 512, and are filled with 0.8 and
  0.79999995 in turn, give 0.8000001.
- It's only one step of rounding, so it takes a limit that equals the ceiling of the earlier effects.
  A limit of 0.81 on the meter avoids it. Of 99 settings of the mix, from 1 to 6 had it at each of the
  ceilings 0.7, 0.8, 0.9, 0.95 and 0.99, and none did at 1.

### For the owner to decide
README.md or NOTES.md names each of these gaps, but they could hurt a user.

1. **A NaN from the host gets past a limit, and ruins later effects for good.** This is the open question
   in NOTES.md, and it isn't only about effects that change nothing. An effect with blocks of 2 and a
   limit of 10 *doubles* its samples, and feeds a running total with blocks of 1. The input 1, 1, NaN,
   NaN, 1, 1, 1 gives 0, 2, 4, NaN, NaN, NaN, NaN, and a count of 0, since a doubled NaN looks untouched.
   With 1, 1, NaN, 1, 1, 1, 1, the block is muted, and it gives 0, 2, 4, 4, 4, 6, 8. So the worse input is
   the one that gets through. Should a limit stop it, as an exception to rule 2?
2. **A change that's made before the first delivery misses the first sound.** An active bypass wraps an
   effect with blocks of 4 that overlap by 2, which writes NaNs. Bypass it with a ramp of 0 straight after
   `Adapter.new`, as a host does when it loads a preset. Eight samples of 1 give 0, NaN, NaN, 1, 1, 1, 1, 1.
   A `reset` after the change gives 0, 0, 0, 1, and so on. NOTES.md says this of an *earlier* effect, but
   here it's the bypassed effect itself that's heard. Should such a change cover those frames too?
3. **Faster paths can make a mix later than its slowest path.** Blocks of 960, 1,024 and 960 in series
   are 1,919 frames late. Mixed with three paths that have blocks of 441, 1,023 and 1,000, they're 2,815
   late, which is 19 ms more at 48 kHz. The reported delay is still exact. Is that much acceptable?

### What else was tried
- 6,600 random routes against a new model in Python, with 1 to 6 channels, hops of up to 1,500, latencies,
  sums, nested controls, limits, refused changes, resets, and empty and long deliveries. The sound and
  the counts of blocks and of muted blocks matched, and so did the least delay on the 6,000 small routes.
  Unchanged effects gave the input's bits, also with NaNs, infinities and −0.
- Ramps of 2^40 frames. On a few routes these differed from the model, and with 2^20 none did. That fits
  a share of about 10^-12 being rounded to nothing, which the rules allow.
- Ids that are optional, tuples or NaN; the largest `Int` as a size, latency, ramp and count of channels;
  weights of 1e-45; an empty series; and a delivery that ends partway through a frame.
- 5,000 paths, 5,000 effects in series, 20,000 controls and 3,000 nested bypasses. Each adapter was made
  within a quarter of a second.
- Page faults from a program's very first delivery, with a latency of a million frames. There were none.
- README.md's three programs, its lines for proving a callback, and what it says that `stet add` reports.

### What's called proved
Four slips were planted together in a scratch copy. `stet prove` passed, and `stet test` failed.
README.md now calls each of these jobs only tested:
- A limit mutes blocks that are within it.
- An overlapping effect's muted blocks aren't counted.
- A fixed mix has its two sides swapped, so the path with no share is the one that's heard.
- Every path of a named mix follows the second path's share.
