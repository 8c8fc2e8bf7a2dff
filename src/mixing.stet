// Adds results together.
//
// A weighted sum is built up as a running mean, in which each new result takes its share of the
// mean so far. That's the same in exact arithmetic. But in floats, weights never quite total one,
// while a mean of equal samples can simply be that sample. So unchanged sound keeps every bit.

import math { pi }

import ./timing { max_samples }

// The mean of two samples, in which `newer` has the given share, from 0 to 1.
fn blend(older: F32, newer: F32, share: F32) -> F32 {
  claim if older == newer or identical(older, newer) { identical(result, newer) }
  claim stays_between(result, older, newer, share)

  mean = older * (1.0 - share) + newer * share
  prove if older.is_finite() and newer.is_finite() and 0.0 <= share <= 1.0 {
    (older * (1.0 - share)).is_finite() and (newer * share).is_finite()
  }

  if older == newer { newer } else { keep_between(mean, older, newer) }
}

// Rounding can take a mean past both of its samples, and so past a limit that they both keep to.
// Each line here is one vector instruction, where `min`, `max` and `clamp` take several.
fn keep_between(mean: F32, first: F32, second: F32) -> F32 {
  low = if first < second { first } else { second }
  high = if first > second { first } else { second }
  raised = if low > mean { low } else { mean }
  if high < raised { high } else { raised }
}

pub simd fn fade_into(edit mean: [F32], newer: [F32], shares: [F32]) {
  require newer.size == mean.size, shares.size == mean.size
  claim every i in 0..mean.size {
    if identical((old mean)[i], newer[i]) { identical(mean[i], newer[i]) }
  }

  claim every i in 0..mean.size { stays_between(mean[i], (old mean)[i], newer[i], shares[i]) }

  for i in 0..mean.size { mean[i] = blend(mean[i], newer[i], shares[i]) }
}

pub simd fn add_into(edit total: [F32], newer: [F32]) {
  require newer.size == total.size

  for i in 0..total.size { total[i] += newer[i] }
}

pub simd fn blend_pair(edit out: [F32], first: [F32], second: [F32], share: F32) {
  require first.size == out.size, second.size == out.size
  claim every i in 0..out.size {
    if identical(first[i], second[i]) { identical(out[i], second[i]) }
  }

  claim every i in 0..out.size { stays_between(out[i], first[i], second[i], share) }

  // A side with no share isn't heard, even if it holds an infinity, which times 0 is a NaN.
  claim if share == 0.0 { identical(out, first) }
  claim if share == 1.0 { identical(out, second) }

  if share == 0.0 {
    out.copy_from(first)
  } else if share == 1.0 {
    out.copy_from(second)
  } else {
    for i in 0..out.size { out[i] = blend(first[i], second[i], share) }
  }
}

// The same, with a share for each sample. They're passed in `out`, and the results replace them.
pub simd fn fade_pair(edit out: [F32], first: [F32], second: [F32]) {
  require first.size == out.size, second.size == out.size
  claim every i in 0..out.size {
    if identical(first[i], second[i]) { identical(out[i], second[i]) }
  }

  claim every i in 0..out.size { stays_between(out[i], first[i], second[i], (old out)[i]) }
  claim every i in 0..out.size {
    if (old out)[i] == 0.0 { identical(out[i], first[i]) }
  }

  claim every i in 0..out.size {
    if (old out)[i] == 1.0 { identical(out[i], second[i]) }
  }

  for i in 0..out.size {
    share = out[i]
    mean = blend(first[i], second[i], share)
    out[i] = if share == 0.0 { first[i] } else if share == 1.0 { second[i] } else { mean }
  }
}

pub simd fn add_pair(edit out: [F32], first: [F32], second: [F32]) {
  require first.size == out.size, second.size == out.size

  for i in 0..out.size { out[i] = first[i] + second[i] }
}

// The share of the mean that each path gets as it joins those before it.
pub fn path_shares(weights: [F32]) -> List<F32> {
  claim result.size == weights.size

  var total = 0.0
  weights.map(weight => {
    share = share_of(F64(weight), total)
    total += F64(weight)
    share
  })
}

// The share of a path with this weight, if the weights of those before it total `earlier`.
pub fn share_of(weight: F64, earlier: F64) -> F32 {
  if weight > 0.0 { F32(weight / (earlier + weight)) } else { 0.0 }
}

// For each sample at the start of a block that earlier blocks also cover, the share of the mean
// that this block gets. Results are weighted by a Hann window, which hides the blocks' edges.
// The sizes are in frames.
pub fn crossfade_shares(size: Size, overlap: Size, channels: Size = 1) -> List<F32> {
  require overlap < size, channels > 0, overlap * channels <= max_samples
  claim result.size == overlap * channels

  if overlap == 0 { return [] }

  // The block before this one has the same frame one hop further in.
  hop = size - overlap
  var totals = List.filled_by(size, at => hann(at, size))
  for at in reverse 0..overlap { totals[at] += totals[at + hop] }
  shares = List.filled_by(overlap, at => F32(hann(at, size) / totals[at]))
  List.filled_by(overlap * channels, at => shares[at / channels])
}

// It's measured at the middle of each frame, so that no weight is zero.
fn hann(at: Int, size: Size) -> F64 { (pi * (F64(at) + 0.5) / F64(size)).sin().powi(2) }

// Whether a mean of two finite samples is within their range, for a share from 0 to 1.
spec fn stays_between(mean: F32, first: F32, second: F32, share: F32) -> Bool {
  if first.is_finite() and second.is_finite() and 0.0 <= share <= 1.0 {
    first <= mean <= second or second <= mean <= first
  }
}
