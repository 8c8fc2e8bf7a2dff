// Takes a stage through all the blocks that are ready, and puts their results in its ring.

import ./merging { can_merge, overlap_add }
import ./multiples { is_multiple }
import ./plan { Stage }
import ./ring { Ring }
import ./runner { Runner, can_enforce, is_given_input, is_harmless }
import ./timing { whole_hops }
import ./unchanged { changes_nothing, has_passed_on }

// With nothing to merge, the effect can work directly in the next ring, which saves a copy.
pub fn run_in_place<Id: Plain>(
  stage: Stage<Id>,
  edit runner: Runner,
  edit out: Ring,
  effects: fn(Id, edit [F32]),
) {
  proved require stage.hop == stage.size, can_run_stage(stage, runner.source, out)
  proved require can_enforce(stage, runner.source, runner.input, out),
    0 <= runner.muted <= out.written
  claim 0 <= runner.muted <= out.written
  claim out.is_sized_like(old out) and out.written == whole_hops(runner.source.written, stage.hop)
  claim stage_is_between_blocks(stage, out)

  // Nothing that the effect has ruined is in the ring that later steps and the host read.
  claim if stage.limit is some(limit) {
    every position in max(old out.written, out.written - out.history)..out.written {
      limit.is_harmless(out.sample_at(position), position, runner.input)
    }
  }

  claim if changes_nothing(effects)
      and is_given_input(stage, runner.source, runner.input, old out) {
    has_passed_on(out, old out, runner.source, 0)
  }

  while runner.source.written - out.written >= stage.size {
    // Each block leaves the rings fit for the next.
    invariant out.is_sized_like(old out) and can_run_stage(stage, runner.source, out)
    invariant out.written >= old out.written and 0 <= runner.muted <= out.written
    decreases runner.source.written - out.written

    position = out.written
    runner.make_result(stage, position, edit out.next_block(stage.size), effects)
    out.advance(stage.size)
  }
}

// Overlapping results share samples, so the effect works in `scratch`, and each is then merged.
pub fn run_overlapping<Id: Plain>(
  stage: Stage<Id>,
  edit runner: Runner,
  edit out: Ring,
  edit scratch: [F32],
  effects: fn(Id, edit [F32]),
) {
  proved require stage.hop < stage.size, can_run_stage(stage, runner.source, out)
  proved require stage.size <= scratch.size
  proved require can_enforce(stage, runner.source, runner.input, out),
    0 <= runner.muted <= out.written

  spec is_plain = changes_nothing(effects)
    and stage_can_pass_on(stage, old runner.source, old out)
    and is_given_input(stage, old runner.source, old runner.input, old out)

  claim 0 <= runner.muted <= out.written

  // Nothing that the effect has ruined is merged with its other results.
  claim before overlap_add(merged, _, _, _, ring) {
    is_harmless(stage, merged, ring.written, old runner.input)
  }

  claim if is_plain {
    has_passed_on(out, old out, runner.source, stage.from.silence)
  }

  claim out.is_sized_like(old out) and out.written == whole_hops(runner.source.written, stage.hop)

  edit block = scratch.first_items(stage.size)
  while runner.source.written - out.written >= stage.hop {
    // Each block leaves the rings fit for the next.
    invariant out.is_sized_like(old out) and can_run_stage(stage, runner.source, out)
    invariant out.written >= old out.written and 0 <= runner.muted <= out.written
    decreases runner.source.written - out.written

    runner.make_result(stage, out.written - stage.from.silence, edit block, effects)
    overlap_add(block, stage.hop, stage.merge, stage.shares, edit out)
  }
}

// Whether the source still has the next block, and `out` has room for its result.
pub spec fn can_run_stage<Id: Plain>(stage: Stage<Id>, source: Ring, out: Ring) -> Bool {
  stage.from.silence == stage.size - stage.hop
    and source.still_holds(out.written - stage.from.silence)
    and out.written <= source.written
    and can_merge(stage.size, stage.hop, stage.merge, stage.shares, out)
    and stage_is_between_blocks(stage, out)
}

// A stage that works in place also needs its next block to lie in one piece.
pub spec fn stage_is_between_blocks<Id: Plain>(stage: Stage<Id>, out: Ring) -> Bool {
  is_multiple(out.written, stage.hop)
    and (stage.hop < stage.size
      or (is_multiple(out.head, stage.size) and is_multiple(out.history, stage.size)))
}

// Whether an unchanged block would only be crossfaded with a draft of the same samples.
pub spec fn stage_can_pass_on<Id: Plain>(stage: Stage<Id>, source: Ring, out: Ring) -> Bool {
  stage.merge is :crossfade and has_passed_on(out, out, source, stage.from.silence)
}
