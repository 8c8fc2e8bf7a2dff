// Picks out the steps that can keep a signal waiting, so that they can be rehearsed alone.

import ./plan { Join, Stage, Step, Tap, pacer_of }

// The steps up to a signal, as a plan of their own. Joins with a dry path are left out, so a route
// has the same outline with or without those.
pub fn outline<Id: Plain>(steps: [Step<Id>], last: Size) -> List<Step<Id>> {
  var kept = List<Step<Id>>(), places: List<Size> = [0]
  for at in 0..pacer_of(steps, last) {
    if pacer_of(steps, at + 1) == at + 1 {
      kept.push(with_taps(steps[at], tap => {
        Tap { ..tap, signal: places[pacer_of(steps, tap.signal)] }
      }))
    }

    places.push(kept.size)
  }

  kept
}

// A step that keeps the same time, and reads from other taps.
fn with_taps<Id: Plain>(step: Step<Id>, moved: fn(Tap) -> Tap) -> Step<Id> {
  match step {
    :stage(stage) => :stage(Stage { ..stage, from: moved(stage.from), shares: [] })
    :join(join) => :join(Join { ..join, first: moved(join.first), second: moved(join.second) })
  }
}
