// Merges two lined-up paths while sound is flowing.

import ./fader { Fader }
import ./mixing
import ./plan { Join }
import ./ring { Ring, max_position }
import ./unchanged { has_passed_on }

// Writes to `out` all that both sides have finished.
pub fn run_join(join: Join, first: Ring, second: Ring, faders: [Fader], edit out: Ring) {
  proved require can_run_join(join, first, second, out)
  proved require join_has_shares(join, first, second, faders, out)
  claim out.is_sized_like(old out) and out.written == joined_count(join, first, second)
  claim if join_can_pass_on(join, first, second, old out) {
    has_passed_on(out, old out, second, join.second.silence)
  }

  claim follows_fader(join, first, second, faders, out, old out.written)

  ready = min(first.written + join.first.silence, second.written + join.second.silence)
  while out.written < ready {
    // Each round leaves the rings fit for the next.
    invariant out.is_sized_like(old out) and can_run_join(join, first, second, out)
    invariant out.written >= old out.written
    decreases ready - out.written

    // Each round goes as far as it can before either ring wraps.
    firsts = first.piece(out.written - join.first.silence, ready - out.written)
    seconds = second.piece(out.written - join.second.silence, firsts.size)
    input_position = out.written - join.shift
    out.edit_draft(0, seconds.size, (edit draft, start) => {
      end = start + draft.size
      match join.share {
        :fixed(share) =>
          mixing.blend_pair(edit draft, firsts[start..end], seconds[start..end], share)
        :fader(at) => {
          fader_at(at, faders).read(input_position + start, edit draft)
          mixing.fade_pair(edit draft, firsts[start..end], seconds[start..end])
        }
        :added => mixing.add_pair(edit draft, firsts[start..end], seconds[start..end])
      }
    })

    out.advance(seconds.size)
  }
}

fn fader_at(at: Size, faders: [Fader]) -> read Fader {
  proved require at < faders.size

  faders[at]
}

pub spec fn joined_count(join: Join, first: Ring, second: Ring) -> Int {
  min(first.written + join.first.silence, second.written + join.second.silence)
}

// Whether both sides still have all that's yet to be merged, and `out` has room for it.
pub spec fn can_run_join(join: Join, first: Ring, second: Ring, out: Ring) -> Bool {
  out.draft_size() == 0
    and first.still_holds(out.written - join.first.silence)
    and second.still_holds(out.written - join.second.silence)
    and out.written
      <= joined_count(join, first, second)
      <= min(out.written + out.history, max_position)
}

pub spec fn join_has_shares(
  join: Join,
  first: Ring,
  second: Ring,
  faders: [Fader],
  out: Ring,
) -> Bool {
  :fader(at) = join.share else return true
  at < faders.size
    and faders[at].shares.written - faders[at].shares.history <= out.written - join.shift
    and joined_count(join, first, second) <= faders[at].shares.written
}

// Whether a side had no part in each sample from `start` on for which its fader gave it no share.
// A sample is `shift` further on here than it was in the input, where the fader recorded its share.
spec fn follows_fader(
  join: Join,
  first: Ring,
  second: Ring,
  faders: [Fader],
  out: Ring,
  start: Int,
) -> Bool {
  :fader(at) = join.share else return true
  at < faders.size and every position in start..out.written {
    share = faders[at].share_at(position - join.shift)
    heard = out.sample_at(position)
    (share != 0.0 or identical(heard, first.sample_at(position - join.first.silence)))
      and (share != 1.0 or identical(heard, second.sample_at(position - join.second.silence)))
  }
}

// Whether the join would only take means of samples that are the same.
pub spec fn join_can_pass_on(join: Join, first: Ring, second: Ring, out: Ring) -> Bool {
  join.share is not :added and every position in out.written..joined_count(join, first, second) {
    identical(
      first.sample_at(position - join.first.silence),
      second.sample_at(position - join.second.silence),
    )
  }
}
