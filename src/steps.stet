// Runs a plan's steps while sound is flowing. A step keeps no position of its own, since the count
// of samples that it has written also says how far it has read. The work is in src/stages.stet and
// src/joins.stet, and each condition here just picks theirs for the kind of step.
//
// `must only panic explicitly` can't use claims in a function that takes `effects`. So those leave
// their indexes to helpers, whose callers prove what's needed.

import ./fader { Fader }
import ./joins { can_run_join, join_can_pass_on, join_has_shares, joined_count, run_join }
import ./plan { Step, Tap }
import ./ring { Ring }
import ./runner { Runner, can_enforce, is_given_input }
import ./stages {
  can_run_stage, run_in_place, run_overlapping, stage_can_pass_on, stage_is_between_blocks,
}
import ./timing { whole_hops }
import ./unchanged { changes_nothing, has_passed_on }
import ./wiring { reads_before }

// Writes to `out` all that can be finished from what's in the earlier rings, and counts the blocks
// that are muted on the way.
pub fn run<Id: Plain>(
  step: Step<Id>,
  rings: [Ring],
  faders: [Fader],
  edit out: Ring,
  edit muted: Int,
  edit scratch: [F32],
  effects: fn(Id, edit [F32]),
) {
  proved require can_run(step, rings, out, scratch.size), has_shares(step, rings, faders, out)
  proved require 0 <= muted <= out.written
  claim 0 <= muted <= out.written
  claim out.is_sized_like(old out) and out.written == ready_count(step, rings)
  claim is_between_blocks(step, out)
  claim if changes_nothing(effects) and can_pass_on(step, rings, old out) {
    has_passed_on(out, old out, rings[last_tap(step).signal], last_tap(step).silence)
  }

  match step {
    :stage(stage) => {
      // Most short deliveries complete no block, and needn't pay for setting up the loops below.
      source = ring_at(stage.from, rings)
      if source.written - out.written < stage.hop { return }

      var runner = Runner { source, input: input_ring(rings), muted }
      if stage.overlaps() {
        run_overlapping(stage, edit runner, edit out, edit scratch, effects)
      } else {
        run_in_place(stage, edit runner, edit out, effects)
      }

      muted = runner.muted
    }
    :join(join) =>
      run_join(join, ring_at(join.first, rings), ring_at(join.second, rings), faders, edit out)
  }
}

fn ring_at(tap: Tap, rings: [Ring]) -> read Ring {
  proved require tap.signal < rings.size

  rings[tap.signal]
}

fn input_ring(rings: [Ring]) -> read Ring {
  proved require not rings.is_empty()

  rings[0]
}

// How many samples a step can finish from what's in these rings.
pub spec fn ready_count<Id: Plain>(step: Step<Id>, rings: [Ring]) -> Int {
  require reads_before(step, rings.size)

  match step {
    :stage(stage) => whole_hops(rings[stage.from.signal].written, stage.hop)
    :join(join) => joined_count(join, rings[join.first.signal], rings[join.second.signal])
  }
}

// Whether all that the step has yet to read is still in its rings, and what it writes will fit.
pub spec fn can_run<Id: Plain>(
  step: Step<Id>,
  rings: [Ring],
  out: Ring,
  scratch_size: Int,
) -> Bool {
  reads_before(step, rings.size) and match step {
    :stage(stage) => can_run_stage(stage, rings[stage.from.signal], out)
      and can_enforce(stage, rings[stage.from.signal], rings[0], out)
      and (stage.hop == stage.size or stage.size <= scratch_size)
    :join(join) => can_run_join(join, rings[join.first.signal], rings[join.second.signal], out)
  }
}

// Whether the step's fader, if it has one, holds a share for all that the step has yet to write.
pub spec fn has_shares<Id: Plain>(
  step: Step<Id>,
  rings: [Ring],
  faders: [Fader],
  out: Ring,
) -> Bool {
  reads_before(step, rings.size) and match step {
    :stage(_) => true
    :join(join) =>
      join_has_shares(join, rings[join.first.signal], rings[join.second.signal], faders, out)
  }
}

pub spec fn is_between_blocks<Id: Plain>(step: Step<Id>, out: Ring) -> Bool {
  if step is :stage(stage) { stage_is_between_blocks(stage, out) } else { true }
}

pub spec fn last_tap<Id: Plain>(step: Step<Id>) -> Tap {
  match step {
    :stage(stage) => stage.from
    :join(join) => join.second
  }
}

// Whether the step would only take means of samples that are the same, and mute none of them.
pub spec fn can_pass_on<Id: Plain>(step: Step<Id>, rings: [Ring], out: Ring) -> Bool {
  reads_before(step, rings.size) and match step {
    :stage(stage) => is_given_input(stage, rings[stage.from.signal], rings[0], out)
      and (stage.hop == stage.size or stage_can_pass_on(stage, rings[stage.from.signal], out))
    :join(join) => join_can_pass_on(join, rings[join.first.signal], rings[join.second.signal], out)
  }
}
