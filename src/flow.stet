// Why a plan's steps can always run on its rings. This is only for proofs, and none of it is
// compiled.

import ./counts { finished }
import ./fader { Fader, are_faders_for }
import ./multiples { is_multiple }
import ./plan { Plan }
import ./ring { Ring, max_position }
import ./steps { can_run, has_shares, is_between_blocks, ready_count }

pub spec fn are_rings_for<Id: Plain>(plan: Plan<Id>, rings: [Ring]) -> Bool {
  rings.size == plan.signals.size
    and (every at, signal in plan.signals { rings[at].has_room(signal.history, signal.draft_size) })
    and every at, step in plan.steps { is_between_blocks(step, rings[at + 1]) }
}

// No step has muted more blocks than it has written samples, so no count can overflow.
pub spec fn are_counts_for(muted: [Int], rings: [Ring]) -> Bool {
  rings.size == muted.size + 1 and every at, count in muted { 0 <= count <= rings[at + 1].written }
}

// Whether the rings from `start` to `end` have all that can be finished from this many samples.
pub spec fn have_caught_up<Id: Plain>(
  plan: Plan<Id>,
  rings: [Ring],
  start: Int,
  end: Int,
  supplied: Int,
) -> Bool {
  0 <= start
    and end <= rings.size
    and every at in start..end { rings[at].written == finished(plan.steps, at, supplied) }
}

pub proof fn start_caught_up<Id: Plain>(plan: Plan<Id>, rings: [Ring]) {
  require rings.size == plan.signals.size, every ring in rings { ring.is_at_start() }
  claim have_caught_up(plan, rings, 0, rings.size, 0)

  prove every at in 0..rings.size { finished(plan.steps, at, 0) == 0 }
}

// A pass takes the host's count from `before` to `after`.
spec fn is_pass<Id: Plain>(plan: Plan<Id>, before: Int, after: Int) -> Bool {
  0 <= before <= after <= min(before + plan.pass_size, max_position)
    and is_multiple(before, plan.channels)
    and is_multiple(after, plan.channels)
}

// Partway through a pass, the next step has what it needs.
pub proof fn step_can_run<Id: Plain>(
  plan: Plan<Id>,
  rings: [Ring],
  faders: [Fader],
  scratch_size: Int,
  at: Int,
  before: Int,
  after: Int,
) {
  require are_rings_for(plan, rings), plan.fits_scratch(scratch_size)
  require 0 <= at < plan.steps.size, is_pass(plan, before, after)
  require have_caught_up(plan, rings, 0, at + 1, after)
  require are_faders_for(plan, faders, after)
  require rings[at + 1].written == finished(plan.steps, at + 1, before)
  claim can_run(plan.steps[at], rings[..at + 1], rings[at + 1], scratch_size)
  claim has_shares(plan.steps[at], rings[..at + 1], faders, rings[at + 1])
  claim ready_count(plan.steps[at], rings[..at + 1]) == finished(plan.steps, at + 1, after)

  pass_fits_timing(plan, at + 1, before, after)
  if plan.steps[at] is :stage(stage) { pass_fits_timing(plan, stage.from.signal, before, after) }
  if plan.steps[at] is :join(join) {
    pass_fits_timing(plan, join.first.signal, before, after)
    pass_fits_timing(plan, join.second.signal, before, after)
  }
}

// At the end of a pass, the last ring has all the samples that the host is owed.
pub proof fn output_is_ready<Id: Plain>(plan: Plan<Id>, rings: [Ring], before: Int, after: Int) {
  require are_rings_for(plan, rings), plan.never_runs_short()
  require is_pass(plan, before, after)
  require have_caught_up(plan, rings, 0, rings.size, after)

  spec last = rings[plan.output.signal]

  claim last.written - last.history <= before - plan.output.silence
  claim after - plan.output.silence <= last.written

  pass_fits_timing(plan, plan.output.signal, before, after)
}

proof fn pass_fits_timing<Id: Plain>(plan: Plan<Id>, signal: Int, before: Int, after: Int) {
  require 0 <= signal <= plan.steps.size, is_pass(plan, before, after)

  spec timing = plan.signals[signal].timing
  spec had = finished(plan.steps, signal, before)
  spec has = finished(plan.steps, signal, after)

  claim timing.allows(before, had) and timing.allows(after, has) and timing.allows_pass(had, has)

  counts.growth_fits_burst(
    plan.steps, plan.signals, plan.channels, plan.pass_size, signal, before, after,
  )
}
