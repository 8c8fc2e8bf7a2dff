// Runs a plan's steps while sound is flowing. A step keeps no state of its own, since the count of
// samples that it has written also says how far it has read.
//
// `must only panic explicitly` can't use claims in a function that takes `effects`. So those leave
// their indexes to helpers, whose callers prove what's needed.

import ./mixing
import ./plan { Join, Stage, Step, Tap }
import ./ring { Ring, max_position }
import ./route { Merge }
import ./timing { whole_hops }
import ./wiring { is_multiple, reads_before }

// Writes to `out` all that can be finished from what's in the earlier rings.
pub fn run<Id: Plain>(
  step: Step<Id>,
  rings: [Ring],
  edit out: Ring,
  edit scratch: [F32],
  effects: fn(Id, edit [F32]),
) {
  proved require can_run(step, rings, out, scratch.size)
  claim out.is_sized_like(old out) and out.written == ready_count(step, rings)
  claim is_between_blocks(step, out)

  match step {
    :stage(stage) if stage.overlaps() =>
      run_overlapping(stage, ring_at(stage.from, rings), edit out, edit scratch, effects)
    :stage(stage) => run_in_place(stage, ring_at(stage.from, rings), edit out, effects)
    :join(join) => run_join(join, ring_at(join.first, rings), ring_at(join.second, rings), edit out)
  }
}

fn ring_at(tap: Tap, rings: [Ring]) -> read Ring {
  proved require tap.signal < rings.size

  rings[tap.signal]
}

// Every block reaches its effect through here.
fn hand_over<Id: Plain>(stage: Stage<Id>, edit block: [F32], effects: fn(Id, edit [F32])) {
  proved require block.size == stage.size

  effects(stage.id, edit block)
}

// With nothing to merge, the effect can work directly in the next ring, which saves a copy.
fn run_in_place<Id: Plain>(
  stage: Stage<Id>,
  source: Ring,
  edit out: Ring,
  effects: fn(Id, edit [F32]),
) {
  proved require stage.hop == stage.size, can_run_stage(stage, source, out)
  claim out.is_sized_like(old out) and out.written == whole_hops(source.written, stage.hop)
  claim stage_is_between_blocks(stage, out)

  while source.written - out.written >= stage.size {
    invariant out.is_sized_like(old out) and can_run_stage(stage, source, out)
    decreases source.written - out.written

    position = out.written
    edit block = out.next_block(stage.size)
    source.read(position, edit block)
    hand_over(stage, edit block, effects)
    out.advance(stage.size)
  }
}

fn run_overlapping<Id: Plain>(
  stage: Stage<Id>,
  source: Ring,
  edit out: Ring,
  edit scratch: [F32],
  effects: fn(Id, edit [F32]),
) {
  proved require stage.hop < stage.size, can_run_stage(stage, source, out)
  proved require stage.size <= scratch.size
  claim out.is_sized_like(old out) and out.written == whole_hops(source.written, stage.hop)

  edit block = scratch.first_items(stage.size)
  while source.written - out.written >= stage.hop {
    invariant out.is_sized_like(old out) and can_run_stage(stage, source, out)
    decreases source.written - out.written

    source.read(out.written - stage.from.silence, edit block)
    hand_over(stage, edit block, effects)
    overlap_add(block, stage.hop, stage.merge, stage.shares, edit out)
  }
}

// Merges a result with those before it, and finishes the samples that no later block will cover.
fn overlap_add(block: [F32], hop: Size, merge: Merge, shares: [F32], edit out: Ring) {
  proved require can_merge(block.size, hop, merge, shares, out)
  proved require out.written + hop <= max_position
  claim out.is_sized_like(old out)
  claim out.written == old out.written + hop

  overlap = block.size - hop
  match merge {
    :crossfade => fade_into_draft(block[..overlap], shares, edit out)
    :add => out.edit_draft(0, overlap, (edit draft, start) => {
      mixing.add_into(edit draft, block[start..start + draft.size])
    })
  }

  out.edit_draft(overlap, block.size, (edit draft, start) => {
    draft.copy_from(block[start..start + draft.size])
  })

  out.advance(hop)
}

fn fade_into_draft(newer: [F32], shares: [F32], edit out: Ring) {
  require shares.size == newer.size
  proved require newer.size <= out.draft_size()

  out.edit_draft(0, newer.size, (edit draft, start) => {
    end = start + draft.size
    mixing.fade_into(edit draft, newer[start..end], shares[start..end])
  })
}

fn run_join(join: Join, first: Ring, second: Ring, edit out: Ring) {
  proved require can_run_join(join, first, second, out)
  claim out.is_sized_like(old out) and out.written == joined_count(join, first, second)

  ready = min(first.written + join.first.silence, second.written + join.second.silence)
  while out.written < ready {
    invariant out.is_sized_like(old out) and can_run_join(join, first, second, out)
    decreases ready - out.written

    // Each round goes as far as it can before either ring wraps.
    firsts = first.piece(out.written - join.first.silence, ready - out.written)
    seconds = second.piece(out.written - join.second.silence, firsts.size)
    out.edit_draft(0, seconds.size, (edit draft, start) => {
      end = start + draft.size
      match join.share {
        some(share) => mixing.blend_pair(edit draft, firsts[start..end], seconds[start..end], share)
        none => mixing.add_pair(edit draft, firsts[start..end], seconds[start..end])
      }
    })

    out.advance(seconds.size)
  }
}

// How many samples a step can finish from what's in these rings.
pub spec fn ready_count<Id: Plain>(step: Step<Id>, rings: [Ring]) -> Int {
  require reads_before(step, rings.size)

  match step {
    :stage(stage) => whole_hops(rings[stage.from.signal].written, stage.hop)
    :join(join) => joined_count(join, rings[join.first.signal], rings[join.second.signal])
  }
}

spec fn joined_count(join: Join, first: Ring, second: Ring) -> Int {
  min(first.written + join.first.silence, second.written + join.second.silence)
}

// Whether all that the step has yet to read is still in its rings, and what it writes will fit.
pub spec fn can_run<Id: Plain>(
  step: Step<Id>,
  rings: [Ring],
  out: Ring,
  scratch_size: Int,
) -> Bool {
  reads_before(step, rings.size) and match step {
    :stage(stage) => can_run_stage(stage, rings[stage.from.signal], out)
      and (stage.hop == stage.size or stage.size <= scratch_size)
    :join(join) => can_run_join(join, rings[join.first.signal], rings[join.second.signal], out)
  }
}

spec fn can_run_stage<Id: Plain>(stage: Stage<Id>, source: Ring, out: Ring) -> Bool {
  stage.from.silence == stage.size - stage.hop
    and still_holds(source, stage.from, out)
    and out.written <= source.written
    and can_merge(stage.size, stage.hop, stage.merge, stage.shares, out)
    and stage_is_between_blocks(stage, out)
}

spec fn can_run_join(join: Join, first: Ring, second: Ring, out: Ring) -> Bool {
  still_holds(first, join.first, out)
    and still_holds(second, join.second, out)
    and out.written
      <= joined_count(join, first, second)
      <= min(out.written + out.history, max_position)
}

spec fn still_holds(source: Ring, tap: Tap, out: Ring) -> Bool {
  source.written - source.history <= out.written - tap.silence
}

spec fn can_merge(size: Int, hop: Int, merge: Merge, shares: [F32], out: Ring) -> Bool {
  hop <= out.history
    and out.draft_size() == size - hop
    and (merge is :add or shares.size == size - hop)
}

pub spec fn is_between_blocks<Id: Plain>(step: Step<Id>, out: Ring) -> Bool {
  if step is :stage(stage) { stage_is_between_blocks(stage, out) } else { true }
}

// A stage that works in place also needs its next block to lie in one piece.
spec fn stage_is_between_blocks<Id: Plain>(stage: Stage<Id>, out: Ring) -> Bool {
  is_multiple(out.written, stage.hop)
    and (stage.hop < stage.size
      or (is_multiple(out.head, stage.size) and is_multiple(out.history, stage.size)))
}
