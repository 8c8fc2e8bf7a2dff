// Adds an effect's overlapping results together, in the draft at the end of its ring.

import ./mixing
import ./ring { Ring, max_position }
import ./route { Merge }

// Merges a result with those before it, and finishes the samples that no later block will cover.
pub fn overlap_add(block: [F32], hop: Size, merge: Merge, shares: [F32], edit out: Ring) {
  proved require can_merge(block.size, hop, merge, shares, out)
  proved require out.written + hop <= max_position
  claim out.is_sized_like(old out)
  claim out.written == old out.written + hop
  claim if merge is :crossfade and draft_is(old out, block[..block.size - hop]) {
    every position in out.written - out.history..out.written + out.draft_size() {
      identical(
        out.sample_at(position),
        if position < old out.written {
          (old out).sample_at(position)
        } else {
          block[position - old out.written]
        },
      )
    }
  }

  overlap = block.size - hop
  match merge {
    :crossfade => fade_into_draft(block[..overlap], shares, edit out)
    :add => out.edit_draft(0, overlap, (edit draft, start) => {
      mixing.add_into(edit draft, block[start..start + draft.size])
    })
  }

  out.edit_draft(overlap, block.size, (edit draft, start) => {
    draft.copy_from(block[start..start + draft.size])
  })

  out.advance(hop)
}

fn fade_into_draft(newer: [F32], shares: [F32], edit out: Ring) {
  require shares.size == newer.size
  proved require newer.size <= out.draft_size()
  claim out.has_moved_on(old out, 0)
  claim if draft_is(old out, newer) {
    every position in out.written - out.history..out.written + out.draft_size() {
      identical(out.sample_at(position), (old out).sample_at(position))
    }
  }

  out.edit_draft(0, newer.size, (edit draft, start) => {
    end = start + draft.size
    mixing.fade_into(edit draft, newer[start..end], shares[start..end])
  })
}

pub spec fn can_merge(size: Int, hop: Int, merge: Merge, shares: [F32], out: Ring) -> Bool {
  hop <= out.history
    and out.draft_size() == size - hop
    and (merge is :add or shares.size == size - hop)
}

spec fn draft_is(ring: Ring, samples: [F32]) -> Bool {
  every i in 0..samples.size { identical(ring.sample_at(ring.written + i), samples[i]) }
}
