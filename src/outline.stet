// Picks out the steps that can keep a signal waiting, so that they can be rehearsed alone.

import ./plan { Join, Stage, Step, Tap, pacer_of }

// The steps that a signal is made by, as a plan of their own. Joins with a dry path are left out,
// so a path has the same outline with or without those, and wherever it stands in a mix.
pub fn outline<Id: Plain>(steps: [Step<Id>], last: Size) -> List<Step<Id>> {
  end = pacer_of(steps, last)
  start = start_of(steps, end)

  // Signal `start + n` of the plan becomes `places[n]`. Any earlier one that's read is the input.
  var kept = List<Step<Id>>(), places: List<Size> = [0]
  for at in start..end {
    if pacer_of(steps, at + 1) == at + 1 {
      kept.push(with_taps(steps[at], tap => {
        pacer = pacer_of(steps, tap.signal)
        Tap { ..tap, signal: if pacer == 0 { 0 } else { places[pacer - start] } }
      }))
    }

    places.push(kept.size)
  }

  kept
}

// How far back the steps before `end` have to be taken, to need nothing else but the input.
fn start_of<Id: Plain>(steps: [Step<Id>], end: Size) -> Size {
  var start = max(end - 1, 0), at = end
  while at > start {
    at -= 1
    for tap in taps_of(steps[at]) {
      pacer = pacer_of(steps, tap.signal)
      if pacer > 0 { start = min(start, pacer - 1) }
    }
  }

  start
}

fn taps_of<Id: Plain>(step: Step<Id>) -> [Tap; 2] {
  match step {
    :stage(stage) => [stage.from, stage.from]
    :join(join) => [join.first, join.second]
  }
}

// A step that keeps the same time, and reads from other taps.
fn with_taps<Id: Plain>(step: Step<Id>, moved: fn(Tap) -> Tap) -> Step<Id> {
  match step {
    :stage(stage) => :stage(Stage { ..stage, from: moved(stage.from), shares: [] })
    :join(join) => :join(Join { ..join, first: moved(join.first), second: moved(join.second) })
  }
}
