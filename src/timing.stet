// How a signal inside the adapter keeps time with the host.

import ./multiples { is_multiple }

// No list can be longer than this. Staying below it also keeps the sums here from overflowing.
pub const max_samples = 1 << 48

pub data Timing {
  shift: Size,  // How many samples further on a sound is in this signal than in the input.
  lag: Size,    // The most that its count of finished samples can trail the host's count.
  burst: Size,  // The most that it can grow in one pass.
  grain: Size,  // Its count of finished samples is always a multiple of this.
} where grain > 0

// The host's own signal, which is taken in passes of at most `pass_size` samples.
pub fn Timing.of_input(pass_size: Size, channels: Size) -> Timing {
  require channels > 0

  Timing { shift: 0, lag: 0, burst: pass_size, grain: channels }
}

// The output of a stage that takes this signal `hop` samples at a time, and moves it on by `shift`.
pub fn Timing.after_stage(self, hop: Size, shift: Size) -> Timing {
  require 0 < hop <= max_samples, shift <= 2 * max_samples, @is_in_range()
  claim result.covers_stage(self, hop)

  // What's left over after whole hops is a multiple of this.
  common = @grain.gcd(hop)
  prove every count: Int {
    if is_multiple(count, @grain) {
      0 <= count - whole_hops(count, hop) <= hop - common
        and is_multiple(whole_hops(count, hop), hop)
    }
  } by {
    multiples.leave_less(count, @grain, hop, common)
  }

  Timing {
    shift: @shift + shift,
    lag: @lag + hop - common,
    burst: @burst.round_up(hop),
    grain: if common == hop { @grain } else { hop },
  }
}

// How many samples late this signal could be played with no gaps.
pub fn Timing.delay_samples(self) -> Int { @shift + @lag }

pub fn Timing.is_in_range(self) -> Bool {
  @delay_samples() <= max_samples and @burst <= max_samples
}

// The silence that this signal needs in front of it, so that it isn't ahead of the other.
pub fn Timing.silence_to_match(self, other: Timing) -> Size { max(other.shift - @shift, 0) }

// Two signals that are lined up and merged. The silence in front of the earlier one also covers
// some of its lag, so the two together are no later than the slower one alone.
pub fn Timing.joined(self, other: Timing) -> Timing {
  require @is_in_range(), other.is_in_range()

  spec mine = @silence_to_match(result)
  spec theirs = other.silence_to_match(result)

  // A sound arrives by both paths at once, and no later than it has to.
  claim @shift + mine == result.shift and other.shift + theirs == result.shift
  claim result.delay_samples() == max(@delay_samples(), other.delay_samples())
  claim result.covers_join(self, mine, other, theirs)

  shift = max(@shift, other.shift)
  Timing {
    shift,
    lag: max(@delay_samples(), other.delay_samples()) - shift,
    burst: max(@burst, other.burst),
    grain: shared_grain(@grain, shift - @shift, other.grain, shift - other.shift),
  }
}

// The grain that two signals have in common, once each has some silence in front.
fn shared_grain(first: Size, first_silence: Size, second: Size, second_silence: Size) -> Size {
  require first > 0, second > 0
  claim result > 0
  claim keeps_grain(first, first_silence, result) and keeps_grain(second, second_silence, result)

  first.gcd(first_silence).gcd(second.gcd(second_silence))
}

spec fn keeps_grain(source: Int, silence: Int, grain: Int) -> Bool {
  opaque

  every count: Int {
    if is_multiple(count, source) { is_multiple(count + silence, grain) }
  }
}

// Whether the signal may have finished `count` samples when the host has supplied so many.
pub spec fn Timing.allows(self, supplied: Int, count: Int) -> Bool {
  is_multiple(count, @grain) and supplied - @lag <= count <= supplied
}

// Whether one pass may take the signal's count from `before` to `after`.
pub spec fn Timing.allows_pass(self, before: Int, after: Int) -> Bool {
  0 <= before <= after <= before + @burst
}

// Whatever the source's timing allows, this one allows what a stage makes of it.
pub spec fn Timing.covers_stage(self, source: Timing, hop: Int) -> Bool {
  opaque

  (every supplied: Int, count: Int {
    if source.allows(supplied, count) { @allows(supplied, whole_hops(count, hop)) }
  })
    and every before: Int, after: Int {
      if source.allows_pass(before, after) {
        @allows_pass(whole_hops(before, hop), whole_hops(after, hop))
      }
    }
}

// The same for a join of two signals, each of which has some silence in front.
pub spec fn Timing.covers_join(
  self,
  first: Timing,
  first_silence: Int,
  second: Timing,
  second_silence: Int,
) -> Bool {
  opaque

  @burst >= max(first.burst, second.burst) and every supplied: Int, firsts: Int, seconds: Int {
    if first.allows(supplied, firsts) and second.allows(supplied, seconds) {
      @allows(supplied, min(firsts + first_silence, seconds + second_silence))
    }
  }
}

pub spec fn whole_hops(count: Int, hop: Int) -> Int {
  if hop > 0 { count / hop * hop } else { 0 }
}
