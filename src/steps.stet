// Runs a plan's steps while sound is flowing. A step keeps no state of its own, since the count of
// samples that it has written also says how far it has read.

import ./mixing
import ./plan { Stage }
import ./ring { Ring }

// Gives the effect each block that's ready, and adds the results to `out`.
pub fn run_stage<Id: Plain>(
  stage: Stage<Id>,
  rings: [Ring],
  edit out: Ring,
  edit scratch: [F32],
  effects: fn(Id, edit [F32]),
) {
  source = rings[stage.from.signal]
  edit block = scratch[..stage.size]
  while source.written - out.written >= stage.hop {
    source.read(out.written - stage.from.silence, edit block)
    effects(stage.id, edit block)
    overlap_add(stage, block, edit out)
  }
}

// Merges a result with those before it, and finishes the samples that no later block will cover.
fn overlap_add<Id: Plain>(stage: Stage<Id>, block: [F32], edit out: Ring) {
  overlap = stage.size - stage.hop
  out.edit_draft(0, overlap, (edit draft, start) => {
    end = start + draft.size
    match stage.merge {
      :crossfade => mixing.fade_into(edit draft, block[start..end], stage.shares[start..end])
      :add => mixing.add_into(edit draft, block[start..end])
    }
  })

  out.edit_draft(overlap, stage.size, (edit draft, start) => {
    draft.copy_from(block[start..start + draft.size])
  })

  out.advance(stage.hop)
}
