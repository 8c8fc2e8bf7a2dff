// Runs a plan's steps while sound is flowing. A step keeps no state of its own, since the count of
// samples that it has written also says how far it has read.

import ./mixing
import ./plan { Join, Stage, Step }
import ./ring { Ring }

// Writes to `out` all that can be finished from what's in the earlier rings.
pub fn run<Id: Plain>(
  step: Step<Id>,
  rings: [Ring],
  edit out: Ring,
  edit scratch: [F32],
  effects: fn(Id, edit [F32]),
) {
  match step {
    :stage(stage) if stage.overlaps() =>
      run_overlapping(stage, rings[stage.from.signal], edit out, edit scratch, effects)
    :stage(stage) => run_in_place(stage, rings[stage.from.signal], edit out, effects)
    :join(join) => run_join(join, rings[join.first.signal], rings[join.second.signal], edit out)
  }
}

// With nothing to merge, the effect can work directly in the next ring, which saves a copy.
fn run_in_place<Id: Plain>(
  stage: Stage<Id>,
  source: Ring,
  edit out: Ring,
  effects: fn(Id, edit [F32]),
) {
  while source.written - out.written >= stage.size {
    position = out.written
    edit block = out.next_block(stage.size)
    source.read(position, edit block)
    effects(stage.id, edit block)
    out.advance(stage.size)
  }
}

fn run_overlapping<Id: Plain>(
  stage: Stage<Id>,
  source: Ring,
  edit out: Ring,
  edit scratch: [F32],
  effects: fn(Id, edit [F32]),
) {
  edit block = scratch[..stage.size]
  while source.written - out.written >= stage.hop {
    source.read(out.written - stage.from.silence, edit block)
    effects(stage.id, edit block)
    overlap_add(stage, block, edit out)
  }
}

// Merges a result with those before it, and finishes the samples that no later block will cover.
fn overlap_add<Id: Plain>(stage: Stage<Id>, block: [F32], edit out: Ring) {
  overlap = stage.size - stage.hop
  out.edit_draft(0, overlap, (edit draft, start) => {
    end = start + draft.size
    match stage.merge {
      :crossfade => mixing.fade_into(edit draft, block[start..end], stage.shares[start..end])
      :add => mixing.add_into(edit draft, block[start..end])
    }
  })

  out.edit_draft(overlap, stage.size, (edit draft, start) => {
    draft.copy_from(block[start..start + draft.size])
  })

  out.advance(stage.hop)
}

fn run_join(join: Join, first: Ring, second: Ring, edit out: Ring) {
  ready = min(first.written + join.first.silence, second.written + join.second.silence)
  while out.written < ready {
    // Each round goes as far as it can before either ring wraps.
    firsts = first.piece(out.written - join.first.silence, ready - out.written)
    seconds = second.piece(out.written - join.second.silence, firsts.size)
    out.edit_draft(0, seconds.size, (edit draft, start) => {
      end = start + draft.size
      match join.share {
        some(share) => mixing.blend_pair(edit draft, firsts[start..end], seconds[start..end], share)
        none => mixing.add_pair(edit draft, firsts[start..end], seconds[start..end])
      }
    })

    out.advance(seconds.size)
  }
}
