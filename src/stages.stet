// Runs one effect's blocks while sound is flowing.

import ./merging { can_merge, overlap_add }
import ./plan { Stage }
import ./ring { Ring, max_position }
import ./timing { whole_hops }
import ./unchanged { changes_nothing, has_passed_on, imagined_result }
import ./wiring { is_multiple }

// With nothing to merge, the effect can work directly in the next ring, which saves a copy.
pub fn run_in_place<Id: Plain>(
  stage: Stage<Id>,
  source: Ring,
  input: Ring,
  edit out: Ring,
  edit muted: Int,
  effects: fn(Id, edit [F32]),
) {
  proved require stage.hop == stage.size, can_run_stage(stage, source, out)
  proved require can_enforce(stage, source, input, out), 0 <= muted <= out.written
  claim 0 <= muted <= out.written
  claim out.is_sized_like(old out) and out.written == whole_hops(source.written, stage.hop)
  claim stage_is_between_blocks(stage, out)

  // Nothing that the effect has ruined is in the ring that later steps and the host read.
  claim if stage.limit is some(limit) {
    every position in max(old out.written, out.written - out.history)..out.written {
      limit.is_harmless(out.sample_at(position), position, input)
    }
  }

  claim if changes_nothing(effects) and is_given_input(stage, source, input, old out) {
    has_passed_on(out, old out, source, 0)
  }

  while source.written - out.written >= stage.size {
    // Each block leaves the rings fit for the next.
    invariant out.is_sized_like(old out) and can_run_stage(stage, source, out)
    invariant out.written >= old out.written and 0 <= muted <= out.written
    decreases source.written - out.written

    position = out.written
    edit block = out.next_block(stage.size)
    source.read(position, edit block)
    hand_over(stage, edit block, effects)
    keep_to_limit(stage, edit block, position, source, input, edit muted)
    out.advance(stage.size)
  }
}

pub fn run_overlapping<Id: Plain>(
  stage: Stage<Id>,
  source: Ring,
  input: Ring,
  edit out: Ring,
  edit muted: Int,
  edit scratch: [F32],
  effects: fn(Id, edit [F32]),
) {
  proved require stage.hop < stage.size, can_run_stage(stage, source, out)
  proved require stage.size <= scratch.size
  proved require can_enforce(stage, source, input, out), 0 <= muted <= out.written

  spec is_plain = changes_nothing(effects)
    and stage_can_pass_on(stage, source, old out)
    and is_given_input(stage, source, input, old out)

  claim 0 <= muted <= out.written

  // Nothing that the effect has ruined is merged with its other results.
  claim before overlap_add(merged, _, _, _, ring) {
    is_harmless(stage, merged, ring.written, input)
  }

  claim if is_plain { has_passed_on(out, old out, source, stage.from.silence) }
  claim out.is_sized_like(old out) and out.written == whole_hops(source.written, stage.hop)

  edit block = scratch.first_items(stage.size)
  while source.written - out.written >= stage.hop {
    // Each block leaves the rings fit for the next.
    invariant out.is_sized_like(old out) and can_run_stage(stage, source, out)
    invariant out.written >= old out.written and 0 <= muted <= out.written
    decreases source.written - out.written

    source.read(out.written - stage.from.silence, edit block)
    hand_over(stage, edit block, effects)
    keep_to_limit(stage, edit block, out.written, source, input, edit muted)
    overlap_add(block, stage.hop, stage.merge, stage.shares, edit out)
  }
}

pub spec fn can_run_stage<Id: Plain>(stage: Stage<Id>, source: Ring, out: Ring) -> Bool {
  stage.from.silence == stage.size - stage.hop
    and source.still_holds(out.written - stage.from.silence)
    and out.written <= source.written
    and can_merge(stage.size, stage.hop, stage.merge, stage.shares, out)
    and stage_is_between_blocks(stage, out)
}

// A stage that works in place also needs its next block to lie in one piece.
pub spec fn stage_is_between_blocks<Id: Plain>(stage: Stage<Id>, out: Ring) -> Bool {
  is_multiple(out.written, stage.hop)
    and (stage.hop < stage.size
      or (is_multiple(out.head, stage.size) and is_multiple(out.history, stage.size)))
}

pub spec fn stage_can_pass_on<Id: Plain>(stage: Stage<Id>, source: Ring, out: Ring) -> Bool {
  stage.merge is :crossfade and has_passed_on(out, out, source, stage.from.silence)
}

// Every block reaches its effect through here.
fn hand_over<Id: Plain>(stage: Stage<Id>, edit block: [F32], effects: fn(Id, edit [F32])) {
  proved require block.size == stage.size
  claim if changes_nothing(effects) { identical(block, old block) }

  // `changes_nothing` speaks of a call on a copy, which does the same as this one.
  prove if changes_nothing(effects) { identical(imagined_result(effects, stage.id, block), block) }
  effects(stage.id, edit block)
}

// Every result comes back through here.
fn keep_to_limit<Id: Plain>(
  stage: Stage<Id>,
  edit block: [F32],
  position: Int,
  source: Ring,
  input: Ring,
  edit muted: Int,
) {
  proved require 0 <= muted < max_position
  proved require if stage.limit is some(limit) {
    limit.can_compare(position, block.size, source, input)
  } else {
    true
  }

  claim is_harmless(stage, block, position, input)

  // A block is counted just when it's changed here.
  claim muted == old muted + if identical(block, old block) { 0 } else { 1 }
  claim if stage.limit is some(limit) {
    not limit.is_untouched(old block, position, source, input) or identical(block, old block)
  } else {
    identical(block, old block)
  }

  if stage.limit is some(limit) and limit.enforce(edit block, position, source, input) {
    muted += 1
  }
}

// Whether the rings hold all that the stage's limit, if it has one, may compare a result with.
pub spec fn can_enforce<Id: Plain>(stage: Stage<Id>, source: Ring, input: Ring, out: Ring) -> Bool {
  some(limit) = stage.limit else return true
  stage.from.silence <= limit.source_shift <= limit.input_shift
    and source.written <= input.written
    and source.written - source.history <= out.written - limit.source_shift
    and input.written - input.history <= out.written - limit.input_shift
}

spec fn is_harmless<Id: Plain>(stage: Stage<Id>, block: [F32], position: Int, input: Ring) -> Bool {
  some(limit) = stage.limit else return true
  every i in 0..block.size { limit.is_harmless(block[i], position + i, input) }
}

// Whether the stage's limit, if it has one, would find each unchanged block in the input.
pub spec fn is_given_input<Id: Plain>(
  stage: Stage<Id>,
  source: Ring,
  input: Ring,
  out: Ring,
) -> Bool {
  some(limit) = stage.limit else return true
  limit.source_shift == stage.from.silence
    and every position in out.written - limit.source_shift..source.written {
      identical(
        source.sample_at(position),
        input.sample_at(position + limit.source_shift - limit.input_shift),
      )
    }
}
