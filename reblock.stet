// Feeds fixed, overlapping blocks of samples to audio effects, from a host's irregular deliveries.

pub module

import ./src/plan { Plan }
import ./src/ring { Ring }
import ./src/route as routes
import ./src/steps

pub type Route<Id: Plain> = routes.Route<Id>
pub type Blocks = routes.Blocks
pub type Merge = routes.Merge
pub type Problem = routes.Problem

// A longer delivery is taken in several passes, so the rings don't depend on the host's sizes, and
// stay small enough for the processor's cache.
const default_pass_size = 1024

pub type Adapter<Id: Plain> {
  plan: Plan<Id>,
  pass_size: Size,
  rings: List<Ring>,   // One for each of the plan's signals.
  scratch: List<F32>,  // Holds a block while an effect works on it.
} where pass_size > 0

// Works out the delay, and allocates all the memory that the adapter will ever use.
pub fn Adapter.new(route: Route<Id>) -> Adapter<Id> fails Problem {
  Adapter.with_pass_size(route, default_pass_size)
}

fn Adapter.with_pass_size(route: Route<Id>, pass_size: Size) -> Adapter<Id> fails Problem {
  plan = Plan.new(route, pass_size)
  rings = plan.signals.map(signal => Ring.new(signal.history, signal.draft_size))
  scratch = List.filled(plan.largest_block(), F32(0))
  Adapter { plan, pass_size, rings, scratch }
}

// How many samples later than the input the output is. It never changes.
pub fn Adapter.delay(self) -> Size { @plan.delay() }

// Replaces a delivery of any size with as many samples of output. `effects` is called with each
// block that becomes ready and the id of the effect that it's for, and changes the block in place.
pub fn Adapter.process(edit self, edit samples: [F32], effects: fn(Id, edit [F32])) {
  claim never allocates
  claim never frees

  var done: Size = 0
  while done < samples.size {
    end = min(done + @pass_size, samples.size)
    @run_pass(edit samples[done..end], effects)
    done = end
  }
}

fn Adapter.run_pass(edit self, edit samples: [F32], effects: fn(Id, edit [F32])) {
  position = @rings[0].written - @plan.output.silence
  @rings[0].write(samples)
  for at, step in @plan.steps {
    steps.run(step, @rings[..at + 1], edit @rings[at + 1], edit @scratch, effects)
  }

  @rings[@plan.output.signal].read(position, edit samples)
}
