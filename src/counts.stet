// How many samples each signal has finished, for any number that the host has supplied. It doesn't
// depend on the deliveries. This is only for proofs, and none of it is compiled.

import ./multiples { is_multiple }
import ./plan { Signal, Step, pacer_of }
import ./timing { whole_hops }
import ./wiring { is_wired, leads_to, pacers_fit, reads_before }

pub spec fn finished<Id: Plain>(steps: [Step<Id>], signal: Int, supplied: Int) -> Int {
  decreases max(signal, 0)

  if not 0 < signal <= steps.size or not reads_before(steps[signal - 1], signal) { return supplied }
  match steps[signal - 1] {
    :stage(stage) => whole_hops(finished(steps, stage.from.signal, supplied), stage.hop)
    :join(join) => min(
      finished(steps, join.first.signal, supplied) + join.first.silence,
      finished(steps, join.second.signal, supplied) + join.second.silence,
    )
  }
}

// Each step reads only earlier signals, and a join delays only one of its sides.
pub spec fn is_in_order<Id: Plain>(steps: [Step<Id>]) -> Bool {
  every at, step in steps {
    reads_before(step, at + 1)
      and if step is :join(join) { min(join.first.silence, join.second.silence) == 0 } else { true }
  }
}

// Whether the host never runs short if this much silence is loaded.
pub spec fn is_enough<Id: Plain>(steps: [Step<Id>], silence: Int) -> Bool {
  every supplied: Int {
    if supplied >= 0 { finished(steps, steps.size, supplied) + silence >= supplied }
  }
}

// The same, until the host has supplied `end` samples.
pub spec fn is_enough_before<Id: Plain>(steps: [Step<Id>], silence: Int, end: Int) -> Bool {
  every supplied in 0..end { finished(steps, steps.size, supplied) + silence >= supplied }
}

// Whether a signal never runs short with this much silence, if the host only delivers whole frames.
pub spec fn is_enough_for_frames<Id: Plain>(
  steps: [Step<Id>],
  signal: Int,
  silence: Int,
  channels: Int,
) -> Bool {
  every supplied: Int {
    if is_multiple(supplied, channels) { finished(steps, signal, supplied) + silence >= supplied }
  }
}

// Whether two signals have always finished as many samples as each other.
pub spec fn finish_alike<Id: Plain>(
  steps: [Step<Id>],
  signal: Int,
  other_steps: [Step<Id>],
  other: Int,
) -> Bool {
  every supplied: Int {
    if supplied >= 0 {
      finished(steps, signal, supplied) == finished(other_steps, other, supplied)
    }
  }
}

// Whether every stage is between two blocks after this many samples.
pub spec fn is_period<Id: Plain>(steps: [Step<Id>], period: Int) -> Bool {
  period > 0 and every step in steps {
    if step is :stage(stage) { is_multiple(period, stage.hop) }
  }
}

pub proof fn never_falls<Id: Plain>(steps: [Step<Id>], signal: Int, before: Int, after: Int) {
  require 0 <= before <= after
  claim 0 <= finished(steps, signal, before) <= finished(steps, signal, after)
  decreases max(signal, 0)

  if 0 < signal <= steps.size and reads_before(steps[signal - 1], signal) {
    if steps[signal - 1] is :stage(stage) { never_falls(steps, stage.from.signal, before, after) }
    if steps[signal - 1] is :join(join) {
      never_falls(steps, join.first.signal, before, after)
      never_falls(steps, join.second.signal, before, after)
    }
  }
}

// No signal gets ahead of one that it's made from.
proof fn never_overtakes<Id: Plain>(steps: [Step<Id>], source: Int, signal: Int, supplied: Int) {
  require is_in_order(steps), leads_to(steps, source, signal), supplied >= 0
  claim finished(steps, signal, supplied) <= finished(steps, source, supplied)
  decreases signal

  if signal > source {
    if steps[signal - 1] is :stage(stage) {
      never_overtakes(steps, source, stage.from.signal, supplied)
      never_falls(steps, stage.from.signal, 0, supplied)
    }

    if steps[signal - 1] is :join(join) {
      never_overtakes(steps, source, join.first.signal, supplied)
      never_overtakes(steps, source, join.second.signal, supplied)
    }
  }
}

// So a join with a dry path finishes just what its other path does.
pub proof fn finishes_like_pacer<Id: Plain>(steps: [Step<Id>], signal: Size, supplied: Int) {
  require is_in_order(steps), pacers_fit(steps), signal <= steps.size, supplied >= 0
  claim finished(steps, signal, supplied) == finished(steps, pacer_of(steps, signal), supplied)
  decreases signal

  if signal > 0 and steps[signal - 1] is :join(join) and join.pacer is not none {
    finishes_like_pacer(steps, join.fork, supplied)
    finishes_like_pacer(steps, join.first.signal, supplied)
    finishes_like_pacer(steps, join.second.signal, supplied)

    // Either side may be the one with the effects, and it's never ahead of the fork.
    if leads_to(steps, join.fork, join.first.signal) {
      never_overtakes(steps, join.fork, join.first.signal, supplied)
    }

    if leads_to(steps, join.fork, join.second.signal) {
      // The same goes for the other side.
      never_overtakes(steps, join.fork, join.second.signal, supplied)
    }
  }
}

// The same, for any count that the host may have supplied.
pub proof fn always_finishes_like_pacer<Id: Plain>(steps: [Step<Id>], signal: Size) {
  require is_in_order(steps), pacers_fit(steps), signal <= steps.size
  claim finish_alike(steps, signal, steps, pacer_of(steps, signal))

  prove every supplied: Int {
    if supplied >= 0 {
      finished(steps, signal, supplied) == finished(steps, pacer_of(steps, signal), supplied)
    }
  } by {
    finishes_like_pacer(steps, signal, supplied)
  }
}

// Each count is the same after a period, apart from the period itself.
proof fn repeats<Id: Plain>(steps: [Step<Id>], signal: Int, supplied: Int, period: Int) {
  require supplied >= 0, is_period(steps, period)
  claim finished(steps, signal, supplied + period) == finished(steps, signal, supplied) + period
  decreases max(signal, 0)

  if 0 < signal <= steps.size and reads_before(steps[signal - 1], signal) {
    if steps[signal - 1] is :stage(stage) {
      repeats(steps, stage.from.signal, supplied, period)
      never_falls(steps, stage.from.signal, 0, supplied)
      whole_hops_repeat(finished(steps, stage.from.signal, supplied), period, stage.hop)
    }

    if steps[signal - 1] is :join(join) {
      repeats(steps, join.first.signal, supplied, period)
      repeats(steps, join.second.signal, supplied, period)
    }
  }
}

// So silence that lasts through the first period lasts forever.
pub proof fn one_period_decides<Id: Plain>(steps: [Step<Id>], silence: Int, period: Int) {
  require is_period(steps, period), is_enough_before(steps, silence, period)
  claim is_enough(steps, silence)

  prove every supplied: Int {
    if supplied >= 0 { finished(steps, steps.size, supplied) + silence >= supplied }
  } by {
    lasts_until(steps, silence, period, supplied)
  }
}

proof fn lasts_until<Id: Plain>(steps: [Step<Id>], silence: Int, period: Int, supplied: Int) {
  require is_period(steps, period), is_enough_before(steps, silence, period), supplied >= 0
  claim finished(steps, steps.size, supplied) + silence >= supplied
  decreases supplied

  if supplied >= period {
    lasts_until(steps, silence, period, supplied - period)
    repeats(steps, steps.size, supplied - period, period)
  }
}

// A signal keeps to its timing, and finishes only whole frames if it's given whole frames.
pub proof fn count_fits_timing<Id: Plain>(
  steps: [Step<Id>],
  signals: [Signal],
  channels: Int,
  pass_size: Int,
  signal: Int,
  supplied: Int,
) {
  require is_wired(steps, signals, channels, pass_size)
  require 0 <= signal <= steps.size, is_multiple(supplied, channels), supplied <= Int.max_value()
  claim signals[signal].timing.allows(supplied, finished(steps, signal, supplied))
  claim is_multiple(finished(steps, signal, supplied), channels)
  decreases signal

  if signal > 0 {
    if steps[signal - 1] is :stage(stage) {
      count_fits_timing(steps, signals, channels, pass_size, stage.from.signal, supplied)
    }

    if steps[signal - 1] is :join(join) {
      count_fits_timing(steps, signals, channels, pass_size, join.first.signal, supplied)
      count_fits_timing(steps, signals, channels, pass_size, join.second.signal, supplied)
      if join.pacer is some(pacer) {
        count_fits_timing(steps, signals, channels, pass_size, pacer, supplied)
        finishes_like_pacer(steps, signal, supplied)
      }

      // Each side is still whole frames with its silence in front.
      multiples.add_up(finished(steps, join.first.signal, supplied), join.first.silence, channels)
      multiples.add_up(finished(steps, join.second.signal, supplied), join.second.silence, channels)
    }
  }
}

// No pass adds more to a signal than its burst.
pub proof fn growth_fits_burst<Id: Plain>(
  steps: [Step<Id>],
  signals: [Signal],
  channels: Int,
  pass_size: Int,
  signal: Int,
  before: Int,
  after: Int,
) {
  require is_wired(steps, signals, channels, pass_size)
  require 0 <= signal <= steps.size,
    0 <= before <= after <= min(before + pass_size, Int.max_value())
  require is_multiple(after, channels)
  claim signals[signal].timing.allows_pass(
    finished(steps, signal, before),
    finished(steps, signal, after),
  )
  decreases signal

  if signal > 0 {
    if steps[signal - 1] is :stage(stage) {
      growth_fits_burst(steps, signals, channels, pass_size, stage.from.signal, before, after)
      count_fits_timing(steps, signals, channels, pass_size, stage.from.signal, after)
    }

    if steps[signal - 1] is :join(join) {
      growth_fits_burst(steps, signals, channels, pass_size, join.first.signal, before, after)
      growth_fits_burst(steps, signals, channels, pass_size, join.second.signal, before, after)

      // A join with a dry path has its pacer's count at both ends of the pass.
      if join.pacer is some(pacer) {
        growth_fits_burst(steps, signals, channels, pass_size, pacer, before, after)
        finishes_like_pacer(steps, signal, before)
        finishes_like_pacer(steps, signal, after)
      }
    }
  }
}

// Adding up the longest waits on the way to a signal always gives enough silence.
pub proof fn lag_is_enough<Id: Plain>(
  steps: [Step<Id>],
  signals: [Signal],
  channels: Int,
  pass_size: Int,
  signal: Int,
) {
  require is_wired(steps, signals, channels, pass_size), 0 <= signal <= steps.size
  claim is_enough_for_frames(steps, signal, signals[signal].timing.lag, channels)

  prove every supplied: Int {
    if is_multiple(supplied, channels) {
      finished(steps, signal, supplied) + signals[signal].timing.lag >= supplied
    }
  } by {
    count_fits_timing(steps, signals, channels, pass_size, signal, supplied)
  }
}

// The part of a frame at the end of the silence is never needed.
pub proof fn whole_frames_are_enough<Id: Plain>(
  steps: [Step<Id>],
  signals: [Signal],
  channels: Int,
  pass_size: Int,
  wait: Int,
  silence: Int,
) {
  require is_wired(steps, signals, channels, pass_size)
  require is_enough_for_frames(steps, steps.size, wait, channels)
  require is_multiple(silence, channels), wait < silence + channels
  claim is_enough_for_frames(steps, steps.size, silence, channels)

  prove every supplied: Int {
    if is_multiple(supplied, channels) {
      finished(steps, steps.size, supplied) + silence >= supplied
    }
  } by {
    count_fits_timing(steps, signals, channels, pass_size, steps.size, supplied)

    // A shortfall would be at least a whole frame.
    multiples.are_apart(finished(steps, steps.size, supplied), silence, supplied, channels)
  }
}

proof fn whole_hops_repeat(count: Int, period: Int, hop: Int) {
  require count >= 0, is_multiple(period, hop)
  claim whole_hops(count + period, hop) == whole_hops(count, hop) + period
}
