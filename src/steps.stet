// Runs a plan's steps while sound is flowing. A step keeps no state of its own, since the count of
// samples that it has written also says how far it has read.

import ./plan { Stage }
import ./ring { Ring }

// Gives the effect each block that's ready, and writes the results to `out`.
pub fn run_stage<Id: Plain>(
  stage: Stage<Id>,
  rings: [Ring],
  edit out: Ring,
  edit scratch: [F32],
  effects: fn(Id, edit [F32]),
) {
  source = rings[stage.from.signal]
  edit block = scratch[..stage.size]
  while source.written - out.written >= stage.size {
    source.read(out.written - stage.from.silence, edit block)
    effects(stage.id, edit block)
    out.write(block)
  }
}
