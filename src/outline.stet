// Picks out the steps that can keep a signal waiting, so that they can be rehearsed alone.
// src/silence.stet says when and why.

import ./counts { finish_alike, finished, is_in_order }
import ./plan { Join, Stage, Step, Tap, pacer_of }
import ./wiring { pacers_fit }

// The steps that a signal is made by, as a plan of their own. Joins with a dry path are left out,
// so a path has the same outline with or without those, and wherever it stands in a mix.
pub fn outline<Id: Plain>(steps: [Step<Id>], last: Size) -> List<Step<Id>> {
  proved require is_in_order(steps), pacers_fit(steps), last <= steps.size
  claim is_in_order(result) and finish_alike(result, result.size, steps, last)

  end = pacer_of(steps, last)
  start = start_of(steps, end)

  // Signal `start + n` of the plan becomes `places[n]`. Any earlier one that's read is the input.
  var kept = List<Step<Id>>(), places: List<Size> = [0]
  for at in start..end {
    invariant places.size == at - start + 1 and places[at - start] == kept.size
    invariant is_in_order(kept) and is_outline(kept, steps, start, places)

    if pacer_of(steps, at + 1) == at + 1 {
      kept.push(with_taps(steps[at], tap => {
        pacer = pacer_of(steps, tap.signal)
        Tap { ..tap, signal: if pacer == 0 { 0 } else { places[pacer - start] } }
      }))
    }

    places.push(kept.size)
  }

  prove finish_alike(kept, kept.size, steps, end) by {
    prove every supplied: Int {
      if supplied >= 0 {
        finished(kept, kept.size, supplied) == finished(steps, end, supplied)
      }
    } by {
      if end > 0 {
        copy_finishes_alike(kept, steps, start, places, end, supplied)
      }
    }
  }

  kept
}

// How far back the steps before `end` have to be taken, to need nothing else but the input.
fn start_of<Id: Plain>(steps: [Step<Id>], end: Size) -> Size {
  proved require is_in_order(steps), pacers_fit(steps), end <= steps.size
  claim result < end or result == end == 0
  claim every at in result..end { needs_only(steps, steps[at], result) }

  var start = max(end - 1, 0), at = end
  while at > start {
    decreases at

    at -= 1
    start = match steps[at] {
      :stage(stage) => reach_back(steps, start, stage.from)
      :join(join) =>
        min(reach_back(steps, start, join.first), reach_back(steps, start, join.second))
    }
  }

  start
}

// Moves a start back far enough to take in the step that sets a tap's pace. The input has no step.
fn reach_back<Id: Plain>(steps: [Step<Id>], start: Size, tap: Tap) -> Size {
  pacer = pacer_of(steps, tap.signal)
  if pacer > 0 { min(start, pacer - 1) } else { start }
}

// A step that keeps the same time, and reads from other taps.
fn with_taps<Id: Plain>(step: Step<Id>, moved: fn(Tap) -> Tap) -> Step<Id> {
  match step {
    :stage(stage) => :stage(Stage { ..stage, from: moved(stage.from), shares: [] })
    :join(join) => :join(Join { ..join, first: moved(join.first), second: moved(join.second) })
  }
}

// Whether all that a step reads keeps pace with the input, or with a signal after `start`.
spec fn needs_only<Id: Plain>(steps: [Step<Id>], step: Step<Id>, start: Int) -> Bool {
  match step {
    :stage(stage) => is_paced_after(steps, stage.from, start)
    :join(join) =>
      is_paced_after(steps, join.first, start) and is_paced_after(steps, join.second, start)
  }
}

spec fn is_paced_after<Id: Plain>(steps: [Step<Id>], tap: Tap, start: Int) -> Bool {
  pacer_of(steps, tap.signal) == 0 or pacer_of(steps, tap.signal) > start
}

// Whether each signal after `start` that sets its own pace has a copy of its step in its place.
spec fn is_outline<Id: Plain>(
  kept: [Step<Id>],
  steps: [Step<Id>],
  start: Size,
  places: [Size],
) -> Bool {
  start + places.size <= steps.size + 1 and every n, place in places {
    place <= kept.size
      and if n > 0 and pacer_of(steps, start + n) == start + n {
        place > 0 and match (kept[place - 1], steps[start + n - 1]) {
          (:stage(new), :stage(stage)) =>
            new.hop == stage.hop and is_moved(new.from, stage.from, steps, start, places)
          (:join(new), :join(join)) => is_moved(new.first, join.first, steps, start, places)
            and is_moved(new.second, join.second, steps, start, places)
          else => false
        }
      } else {
        true
      }
  }
}

spec fn is_moved<Id: Plain>(
  new: Tap,
  tap: Tap,
  steps: [Step<Id>],
  start: Size,
  places: [Size],
) -> Bool {
  pacer = pacer_of(steps, tap.signal)
  new.silence == tap.silence
    and if pacer == 0 {
      new.signal == 0
    } else {
      start < pacer < start + places.size and new.signal == places[pacer - start]
    }
}

// So it finishes as many samples there as it does in the plan.
proof fn copy_finishes_alike<Id: Plain>(
  kept: [Step<Id>],
  steps: [Step<Id>],
  start: Size,
  places: [Size],
  signal: Size,
  supplied: Int,
) {
  require is_in_order(steps), pacers_fit(steps), supplied >= 0
  require is_in_order(kept), is_outline(kept, steps, start, places)
  require start < signal < start + places.size, pacer_of(steps, signal) == signal
  claim finished(kept, places[signal - start], supplied) == finished(steps, signal, supplied)
  decreases signal

  // Each source finishes what its pacer does, and that's the input or an earlier step here.
  if steps[signal - 1] is :stage(stage) {
    source = pacer_of(steps, stage.from.signal)
    counts.finishes_like_pacer(steps, stage.from.signal, supplied)
    if source > 0 {
      copy_finishes_alike(kept, steps, start, places, source, supplied)
    }
  }

  if steps[signal - 1] is :join(join) {
    first = pacer_of(steps, join.first.signal)
    second = pacer_of(steps, join.second.signal)

    // The same goes for both sides of a join.
    counts.finishes_like_pacer(steps, join.first.signal, supplied)
    counts.finishes_like_pacer(steps, join.second.signal, supplied)
    if first > 0 {
      copy_finishes_alike(kept, steps, start, places, first, supplied)
    }

    if second > 0 {
      copy_finishes_alike(kept, steps, start, places, second, supplied)
    }
  }
}
