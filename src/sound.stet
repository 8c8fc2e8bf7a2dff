// Why each ring holds the input, moved on by its signal's shift, if the effects change nothing.
// This is only for proofs, and none of it is compiled.

import ./plan { Plan }
import ./ring { Ring }
import ./steps { can_pass_on, can_run, last_tap, ready_count }
import ./unchanged { has_passed_on }

// The input's sample at a position. There's silence before its start.
pub spec fn heard_at(input: [F32], position: Int) -> F32 {
  if 0 <= position < input.size { input[position] } else { 0.0 }
}

// Whether the ring's history and draft are both the input, `shift` samples later.
pub spec fn carries(ring: Ring, input: [F32], shift: Int) -> Bool {
  ring.written + ring.draft_size() - shift <= input.size
    and every position in ring.written - ring.history..ring.written + ring.draft_size() {
      identical(ring.sample_at(position), heard_at(input, position - shift))
    }
}

pub spec fn all_carry<Id: Plain>(plan: Plan<Id>, rings: [Ring], input: [F32]) -> Bool {
  rings.size == plan.signals.size
    and every at, ring in rings { carries(ring, input, plan.signals[at].timing.shift) }
}

// Parallel paths arrive together, and so do overlapping blocks.
pub proof fn step_can_pass_on<Id: Plain>(
  plan: Plan<Id>,
  rings: [Ring],
  scratch_size: Int,
  at: Int,
  input: [F32],
) {
  require plan.only_delays(), all_carry(plan, rings, input), 0 <= at < plan.steps.size
  require can_run(plan.steps[at], rings[..at + 1], rings[at + 1], scratch_size)
  claim can_pass_on(plan.steps[at], rings[..at + 1], rings[at + 1])
}

// So the step's own ring still carries the input afterward.
pub proof fn step_has_passed_on<Id: Plain>(
  plan: Plan<Id>,
  rings: [Ring],
  out: Ring,
  scratch_size: Int,
  at: Int,
  input: [F32],
) {
  require plan.only_delays(), all_carry(plan, rings, input), 0 <= at < plan.steps.size
  require can_run(plan.steps[at], rings[..at + 1], rings[at + 1], scratch_size)
  require out.is_sized_like(rings[at + 1])
  require rings[at + 1].written <= out.written,
    out.written == ready_count(plan.steps[at], rings[..at + 1])
  require has_passed_on(
    out,
    rings[at + 1],
    rings[last_tap(plan.steps[at]).signal],
    last_tap(plan.steps[at]).silence,
  )
  claim carries(out, input, plan.signals[at + 1].timing.shift)
}
