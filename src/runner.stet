// Gives an effect one block at a time, and holds each result to the effect's limit.

import ./plan { Stage }
import ./ring { Ring, max_position }
import ./unchanged { changes_nothing, imagined_result }

// What a stage's effect needs during one pass.
pub data Runner {
  source: read Ring,  // Its blocks are cut from this.
  input: read Ring,   // What the host delivered, which a limit lets through.
  muted: Int,         // How many of its blocks have been muted, counting earlier passes.
}

// Fills `block` with what the effect makes of the source from `start` on. It's inline because a
// call would be a noticeable part of a small block's cost.
pub inline fn Runner.make_result<Id: Plain>(
  edit self,
  stage: Stage<Id>,
  start: Int,
  edit block: [F32],
  effects: fn(Id, edit [F32]),
) {
  proved require block.size == stage.size, @source.can_read(start, block.size)
  proved require @can_keep_to_limit(stage, start, block.size)

  @source.read(start, edit block)
  hand_over(stage, edit block, effects)
  @keep_to_limit(stage, start, edit block)
}

// Every block reaches its effect through here.
fn hand_over<Id: Plain>(stage: Stage<Id>, edit block: [F32], effects: fn(Id, edit [F32])) {
  proved require block.size == stage.size
  claim if changes_nothing(effects) { identical(block, old block) }

  // `changes_nothing` speaks of a call on a copy, which does the same as this one.
  prove if changes_nothing(effects) { identical(imagined_result(effects, stage.id, block), block) }
  effects(stage.id, edit block)
}

// Every result comes back through here.
fn Runner.keep_to_limit<Id: Plain>(edit self, stage: Stage<Id>, start: Int, edit block: [F32]) {
  proved require @can_keep_to_limit(stage, start, block.size)

  // The result is further on in its own stream, by the silence that the first block overlaps.
  spec position = start + stage.from.silence

  claim is_harmless(stage, block, position, @input)

  // A block is counted just when it's changed here.
  claim @muted == old @muted + if identical(block, old block) { 0 } else { 1 }
  claim if stage.limit is some(limit) {
    not limit.is_untouched(old block, position, @source, @input) or identical(block, old block)
  } else {
    identical(block, old block)
  }

  if stage.limit is some(limit)
      and limit.enforce(edit block, start + stage.from.silence, @source, @input) {
    @muted += 1
  }
}

// Whether one more block can be counted, and the rings still have what this one was made from.
spec fn Runner.can_keep_to_limit<Id: Plain>(self, stage: Stage<Id>, start: Int, size: Int) -> Bool {
  0 <= @muted < max_position
    and if stage.limit is some(limit) {
      limit.can_compare(start + stage.from.silence, size, @source, @input)
    } else {
      true
    }
}

// Whether the stage's limit, if it has one, allows each sample of a result.
pub spec fn is_harmless<Id: Plain>(
  stage: Stage<Id>,
  block: [F32],
  position: Int,
  input: Ring,
) -> Bool {
  some(limit) = stage.limit else return true
  every i in 0..block.size { limit.is_harmless(block[i], position + i, input) }
}

// Whether the rings hold all that the stage's limit, if it has one, may compare a result with.
pub spec fn can_enforce<Id: Plain>(stage: Stage<Id>, source: Ring, input: Ring, out: Ring) -> Bool {
  some(limit) = stage.limit else return true
  stage.from.silence <= limit.source_shift <= limit.input_shift
    and source.written <= input.written
    and source.written - source.history <= out.written - limit.source_shift
    and input.written - input.history <= out.written - limit.input_shift
}

// Whether the stage's limit, if it has one, would find each unchanged block in the input.
pub spec fn is_given_input<Id: Plain>(
  stage: Stage<Id>,
  source: Ring,
  input: Ring,
  out: Ring,
) -> Bool {
  some(limit) = stage.limit else return true
  limit.source_shift == stage.from.silence
    and every position in out.written - limit.source_shift..source.written {
      identical(
        source.sample_at(position),
        input.sample_at(position + limit.source_shift - limit.input_shift),
      )
    }
}
