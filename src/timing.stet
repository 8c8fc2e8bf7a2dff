// How a signal inside the adapter keeps time with the host.

pub data Timing {
  shift: Size,  // How many samples further on a sound is in this signal than in the input.
  lag: Size,    // The most that its count of finished samples can trail the host's count.
  burst: Size,  // The most that it can grow in one pass.
}

// The host's own signal, which is taken in passes of at most `pass_size` samples.
pub fn Timing.of_input(pass_size: Size) -> Timing { Timing { shift: 0, lag: 0, burst: pass_size } }

// The output of a stage that takes this signal `hop` samples at a time, and moves it on by `shift`.
pub fn Timing.after_stage(self, hop: Size, shift: Size) -> Timing {
  require hop > 0

  // Loading `lag` samples of silence after the stage is enough, and no pass outgrows `burst`.
  claim every supplied: Size, count: Size {
    if @allows(supplied, count) { result.allows(supplied, whole_hops(count, hop)) }
  }

  claim every before: Size, after: Size {
    if after <= before + @burst {
      whole_hops(after, hop) <= whole_hops(before, hop) + result.burst
    }
  }

  Timing { shift: @shift + shift, lag: @lag + hop - 1, burst: @burst.round_up(hop) }
}

// How late this signal could be played with no gaps.
pub fn Timing.delay(self) -> Size { @shift + @lag }

// The silence that this signal needs in front of it, so that it isn't ahead of the other.
pub fn Timing.silence_to_match(self, other: Timing) -> Size { max(other.shift - @shift, 0) }

// Two signals that are lined up and merged. The silence in front of the earlier one also covers
// some of its lag, so the two together are no later than the slower one alone.
pub fn Timing.joined(self, other: Timing) -> Timing {
  spec mine = @silence_to_match(result)
  spec theirs = other.silence_to_match(result)

  // A sound arrives by both paths at once, and no later than it has to.
  claim @shift + mine == result.shift and other.shift + theirs == result.shift
  claim result.delay() == max(@delay(), other.delay())

  // Loading `lag` samples of silence after the join is enough.
  claim every supplied: Size, my_count: Size, their_count: Size {
    if @allows(supplied, my_count) and other.allows(supplied, their_count) {
      result.allows(supplied, min(my_count + mine, their_count + theirs))
    }
  }

  shift = max(@shift, other.shift)
  Timing { shift, lag: max(@delay(), other.delay()) - shift, burst: max(@burst, other.burst) }
}

// Whether the signal may have finished `count` samples when the host has supplied so many.
spec fn Timing.allows(self, supplied: Int, count: Int) -> Bool {
  supplied - @lag <= count <= supplied
}

spec fn whole_hops(count: Int, hop: Int) -> Int {
  if hop > 0 { count / hop * hop } else { 0 }
}
