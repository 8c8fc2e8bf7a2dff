// What it means for effects and steps to leave the sound as it was. This is only for proofs, and
// nothing calls it as the program runs.

import ./ring { Ring }

// Whether every effect leaves every block as it was.
pub spec fn changes_nothing<Id: Plain>(effects: fn(Id, edit [F32])) -> Bool {
  every id: Id, block: List<F32> { identical(imagined_result(effects, id, block), block) }
}

// A claim can't call a function that edits its argument, so it asks what one would make of a copy.
// For the same reason this can't be a `spec fn`, though only claims and proofs use it.
pub fn imagined_result<Id: Plain>(effects: fn(Id, edit [F32]), id: Id, block: [F32]) -> List<F32> {
  var samples = copy block
  effects(id, edit samples)
  samples
}

// Whether `out` has kept its history, and all that's newer is a copy of the source, after silence.
pub spec fn has_passed_on(out: Ring, earlier: Ring, source: Ring, silence: Int) -> Bool {
  every position in out.written - out.history..out.written + out.draft_size() {
    identical(
      out.sample_at(position),
      if position < earlier.written {
        earlier.sample_at(position)
      } else {
        source.sample_at(position - silence)
      },
    )
  }
}
