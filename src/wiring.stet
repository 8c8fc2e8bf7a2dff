// What a plan's steps and rings have to be like for sound to flow through them. This is only for
// proofs, and none of it is compiled.

import ./multiples { is_multiple }
import ./plan { Join, Signal, Stage, Step, Tap, pacer_of }
import ./timing { Timing, max_samples }

pub spec fn is_wired<Id: Plain>(
  steps: [Step<Id>],
  signals: [Signal],
  channels: Int,
  pass_size: Int,
) -> Bool {
  signals.size == steps.size + 1
    and is_multiple(pass_size, channels)
    and signals[0].timing.shift == 0
    and signals[0].timing.burst == pass_size
    and signals[0].timing.grain == channels
    and signals[0].draft_size == 0
    and (every signal in signals { is_sized(signal, channels) and signal.timing.is_in_range() })
    and every at, step in steps {
      reads_before(step, at + 1) and fits(step, signals, signals[at + 1], channels)
    }
    and pacers_fit(steps)
}

pub spec fn pacers_fit<Id: Plain>(steps: [Step<Id>]) -> Bool {
  every step in steps { pacer_fits(step, steps) }
}

// A join only has a pacer if one of its paths is dry.
pub spec fn pacer_fits<Id: Plain>(step: Step<Id>, steps: [Step<Id>]) -> Bool {
  :join(join) = step else return true
  some(pacer) = join.pacer else return true
  pacer <= max(join.first.signal, join.second.signal)
    and pacer_of(steps, pacer) == pacer
    and (follows(steps, join, join.second, dry: join.first)
      or follows(steps, join, join.first, dry: join.second))
}

// Whether the join has the pacer of a side that's made from its fork, while the other side keeps
// pace with the fork itself.
spec fn follows<Id: Plain>(steps: [Step<Id>], join: Join, wet: Tap, dry: Tap) -> Bool {
  join.pacer == pacer_of(steps, wet.signal)
    and wet.silence == 0
    and leads_to(steps, join.fork, wet.signal)
    and pacer_of(steps, dry.signal) == pacer_of(steps, join.fork)
}

// Whether the signals after `source`, up to `last`, are made from nothing but it and each other.
pub spec fn leads_to<Id: Plain>(steps: [Step<Id>], source: Int, last: Int) -> Bool {
  0 <= source <= last <= steps.size and every at in source..last { reads_from(steps[at], source) }
}

pub spec fn reads_from<Id: Plain>(step: Step<Id>, start: Int) -> Bool {
  match step {
    :stage(stage) => stage.from.signal >= start
    :join(join) => join.first.signal >= start and join.second.signal >= start
  }
}

// If the step has a fader, that keeps each share until the step has used it.
pub spec fn fader_fits<Id: Plain>(
  step: Step<Id>,
  out: Timing,
  histories: [Size],
  pass_size: Int,
) -> Bool {
  if step is :join(join) and join.share is :fader(at) {
    at < histories.size and histories[at] >= out.shift + out.lag + pass_size
  } else {
    true
  }
}

// If the step has a limit, that's lined up with its source and the input, and their rings keep each
// sample until the limit has used it.
pub spec fn limit_fits<Id: Plain>(step: Step<Id>, signals: [Signal], out: Timing) -> Bool {
  :stage(stage) = step else return true
  some(limit) = stage.limit else return true
  some(source) = signals.get(stage.from.signal) else return false
  limit.source_shift >= stage.from.silence
    and source.timing.shift + limit.source_shift == out.shift
    and limit.input_shift == out.shift
    and source.history >= limit.source_shift + stage.hop - 1 + source.timing.burst
    and signals[0].history >= out.shift + out.lag + signals[0].timing.burst
}

// The ring has room for all that one pass can write to it.
pub spec fn is_sized(signal: Signal, channels: Int) -> Bool {
  0 < signal.timing.burst <= signal.history
    and signal.unit <= max_samples
    and signal.draft_size <= max_samples
    and signal.history <= max(max_samples, signal.timing.burst)
    and is_multiple(signal.history, signal.unit)
    and is_multiple(signal.timing.shift, channels)
}

pub spec fn reads_before<Id: Plain>(step: Step<Id>, end: Int) -> Bool {
  match step {
    :stage(stage) => stage.from.signal < end
    :join(join) => join.first.signal < end and join.second.signal < end
  }
}

// Whether a step can make the signal `out` from these signals.
pub spec fn fits<Id: Plain>(step: Step<Id>, signals: [Signal], out: Signal, channels: Int) -> Bool {
  reads_before(step, signals.size) and match step {
    :stage(stage) => stage_fits(stage, signals[stage.from.signal], out, channels)
    :join(join) => join_fits(join, signals, out, channels)
  }
}

spec fn stage_fits<Id: Plain>(
  stage: Stage<Id>,
  source: Signal,
  out: Signal,
  channels: Int,
) -> Bool {
  overlap = stage.size - stage.hop
  stage.from.silence == overlap
    and is_multiple(stage.hop, channels)
    and (stage.merge is :add or stage.shares.size == overlap)
    and source.history >= stage.size - 1 + source.timing.burst
    and out.timing.covers_stage(source.timing, stage.hop)
    and out.timing.burst >= stage.hop
    and out.draft_size == overlap
    and (overlap > 0 or out.unit == stage.size)
}

spec fn join_fits(join: Join, signals: [Signal], out: Signal, channels: Int) -> Bool {
  some(first) = signals.get(join.first.signal) else return false
  some(second) = signals.get(join.second.signal) else return false
  side_fits(join.first, first, out, channels)
    and side_fits(join.second, second, out, channels)
    and (if join.pacer is some(pacer) {
      pacer <= max(join.first.signal, join.second.signal) and out.timing == signals[pacer].timing
    } else {
      out.timing.covers_join(first.timing, join.first.silence, second.timing, join.second.silence)
        and out.timing.delay_samples()
          == max(first.timing.delay_samples(), second.timing.delay_samples())
    })
    and join.shift == out.timing.shift
    and out.draft_size == 0
    and min(join.first.silence, join.second.silence) == 0
}

// The silence lines this side up with the join, and its ring can hold it until the other is ready.
spec fn side_fits(tap: Tap, source: Signal, out: Signal, channels: Int) -> Bool {
  source.timing.shift + tap.silence == out.timing.shift
    and is_multiple(tap.silence, channels)
    and source.history >= tap.silence + out.timing.lag + source.timing.burst
}

// Whether a step only takes means, and moves the sound on by no more than its tap's silence.
pub spec fn only_delays<Id: Plain>(step: Step<Id>, signals: [Signal], out: Signal) -> Bool {
  reads_before(step, signals.size) and match step {
    :stage(stage) => (stage.hop == stage.size or stage.merge is :crossfade)
      and out.timing.shift == signals[stage.from.signal].timing.shift + stage.from.silence
    :join(join) => join.share is not :added
  }
}
