// Feeds fixed, overlapping blocks of samples to audio effects, from a host's irregular deliveries.

pub module

import ./src/plan { Plan }
import ./src/ring { Ring }
import ./src/route as routes
import ./src/steps

pub type Route<Id: Plain> = routes.Route<Id>
pub type Blocks = routes.Blocks
pub type Merge = routes.Merge
pub type Problem = routes.Problem

// A longer delivery is taken in several passes, so the rings don't depend on the host's sizes, and
// stay small enough for the processor's cache.
const default_pass_frames = 1024

pub type Adapter<Id: Plain> {
  plan: Plan<Id>,
  rings: List<Ring>,   // One for each of the plan's signals.
  scratch: List<F32>,  // Holds an overlapping block while an effect works on it.
}

// Works out the delay, and allocates all the memory that the adapter will ever use.
pub fn Adapter.new(route: Route<Id>, channels: Int = 1) -> Adapter<Id> fails Problem {
  Adapter.with_passes(route, default_pass_frames, channels)
}

fn Adapter.with_passes(route: Route<Id>, pass_frames: Size, channels: Int = 1) -> Adapter<Id>
    fails Problem {
  plan = Plan.new(route, channels, pass_frames)
  rings = plan.signals.map(signal => Ring.new(signal.history, signal.draft_size))
  scratch = List.filled(plan.scratch_size(), F32(0))
  Adapter { plan, rings, scratch }
}

// The number of samples in a frame. Deliveries and blocks have them interleaved.
pub fn Adapter.channels(self) -> Size { @plan.channels }

// How many frames later than the input the output is. It never changes.
pub fn Adapter.delay(self) -> Size { @plan.delay() }

// Replaces a delivery of any number of frames with as many frames of output. `effects` is called
// with each block that becomes ready and the id of its effect, and changes the block in place.
pub fn Adapter.process(edit self, edit samples: [F32], effects: fn(Id, edit [F32])) {
  require samples.size % @channels() == 0
  claim never allocates
  claim never frees

  var done: Size = 0
  while done < samples.size {
    end = min(done + @plan.pass_size, samples.size)
    @run_pass(edit samples[done..end], effects)
    done = end
  }
}

// Forgets the sound that's held, as a host needs after a seek. The effects' own state is left to
// the caller.
pub fn Adapter.reset(edit self) {
  claim never allocates
  claim never frees

  for edit ring in @rings { ring.clear() }
}

fn Adapter.run_pass(edit self, edit samples: [F32], effects: fn(Id, edit [F32])) {
  position = @rings[0].written - @plan.output.silence
  @rings[0].write(samples)
  for at, step in @plan.steps {
    steps.run(step, @rings[..at + 1], edit @rings[at + 1], edit @scratch, effects)
  }

  @rings[@plan.output.signal].read(position, edit samples)
}
