// Feeds fixed, overlapping blocks of samples to audio effects, from a host's irregular deliveries.

pub module

// A host relies on its audio callback finishing, so each guard and loop has to be proved.
must only panic explicitly
must terminate

import ./src/fader { Fader, are_faders_for, follows_on, new_faders, start_ramp }
import ./src/flow
import ./src/multiples { is_multiple }
import ./src/plan { ControlKind, Plan }
import ./src/ring { Ring, max_position, new_buffer }
import ./src/route as routes
import ./src/sound { all_carry, heard_at }
import ./src/steps
import ./src/unchanged { changes_nothing }

pub type Route<Id: Plain> = routes.Route<Id>
pub type Blocks = routes.Blocks
pub type Merge = routes.Merge
pub type Switch = routes.Switch
pub type Problem = routes.Problem
pub type Refusal = routes.Refusal

// A longer delivery is taken in several passes, so the rings don't depend on the host's sizes, and
// stay small enough for the processor's cache.
const default_pass_frames = 1024

pub type Adapter<Id: Plain> {
  plan: Plan<Id>,
  rings: List<Ring>,  // One for each of the plan's signals.
  faders: List<Fader>,  // One for each join of a control.
  muted: List<Int>,  // How many blocks each step has muted since the start or the last reset.
  scratch: List<F32>,  // Holds an overlapping block while an effect works on it.
  input: ProofOnly<List<F32>>,  // All that has been delivered since the start or the last reset.
}
  where rings.size == plan.steps.size + 1
    and plan.output.signal < rings.size
    and muted.size == plan.steps.size
  claim @plan.never_runs_short() and @plan.fits_scratch(@scratch.size)
  claim flow.are_rings_for(@plan, @rings) and is_multiple(@rings[0].written, @plan.channels)
  claim flow.have_caught_up(@plan, @rings, 0, @rings.size, @rings[0].written)
  claim are_faders_for(@plan, @faders, @rings[0].written)
  claim flow.are_counts_for(@muted, @rings)
  claim @input.size == @rings[0].written

// Works out the delay, and allocates all the memory that the adapter will ever use.
pub fn Adapter.new<Id: Plain + Equal>(route: Route<Id>, channels: Int = 1) -> Adapter<Id>
    fails Problem {
  claim if succeeds { result.channels() == channels and result.heard().is_empty() }
  claim if succeeds and routes.is_transparent(route) { result.is_delay_line() }
  claim never panics except ["deep recursion"]
  claim terminates

  Adapter.with_passes(route, default_pass_frames, channels)
}

fn Adapter.with_passes<Id: Plain + Equal>(
  route: Route<Id>,
  pass_frames: Size,
  channels: Int = 1,
) -> Adapter<Id> fails Problem {
  require pass_frames > 0
  claim if succeeds { result.channels() == channels and result.heard().is_empty() }
  claim if succeeds and routes.is_transparent(route) { result.is_delay_line() }

  plan = Plan.new(route, channels, pass_frames)
  rings = plan.signals.map(signal => Ring.new(signal.history, signal.draft_size))
  faders = new_faders(plan)
  muted = List.filled_by(plan.steps.size, _ => 0)  // `List.filled` could put off its pages.
  scratch = new_buffer(plan.scratch_size())
  proof flow.start_caught_up(plan, rings)
  Adapter { plan, rings, faders, muted, scratch, input: proof_only([]) }
}

// The number of samples in a frame. Deliveries and blocks have them interleaved.
pub fn Adapter.channels(self) -> Size { @plan.channels }

// How many frames later than the input the output is. It never changes.
pub fn Adapter.delay(self) -> Size { @plan.delay_frames() }

// Replaces a delivery of any number of frames with as many frames of output. `effects` is called
// with each block that becomes ready and the id of its effect, and changes the block in place.
pub fn Adapter.process(edit self, edit samples: [F32], effects: fn(Id, edit [F32])) {
  require samples.size % @channels() == 0
  claim @delay() == (old self).delay() and @channels() == (old self).channels()

  // Unchanged blocks give the input, late by exactly the delay.
  claim identical(@heard(), (old self).heard() + old samples)
  claim if (old self).is_delay_line() and changes_nothing(effects) {
    @is_delay_line() and every at in 0..samples.size {
      identical(
        samples[at],
        heard_at(@heard(), (old self).heard().size + at - @delay() * @channels()),
      )
    }
  }

  // Each frame takes each ramp one step on, however many passes the delivery needs.
  claim @has_ramped(old self, samples.size)

  claim never allocates
  claim never frees
  claim never panics except [stream_is_too_long]
  claim before stream_is_too_long() { old @rings[0].written + old samples.size > 1 << 62 }
  claim terminates

  if samples.size > max_position - @rings[0].written { stream_is_too_long() }
  var done: Size = 0
  while done < samples.size {
    // Each pass is whole frames.
    invariant identical(@plan, old @plan) and is_multiple(done, @channels())
    invariant done <= samples.size and @rings[0].written == old @rings[0].written + done
    invariant identical(@input, old @input + (old samples)[..done])
    invariant @has_ramped(old self, done)
    invariant identical(samples[done..], (old samples)[done..])
    invariant if (old self).is_delay_line() and changes_nothing(effects) {
      @is_delay_line() and every at in 0..done {
        identical(
          samples[at],
          heard_at(old @input + old samples, old @input.size + at - @plan.delay_samples()),
        )
      }
    }

    end = min(done + @plan.pass_size, samples.size)
    spec earlier = @faders
    @run_pass(edit samples[done..end], effects)
    prove every at, fader in @faders {
      fader.has_followed((old @faders)[at], end, @plan.channels)
    } by {
      follows_on((old @faders)[at], earlier[at], fader, done, end - done, @plan.channels)
    }

    done = end
  }
}

fn stream_is_too_long() -> never { panic("an adapter needs a reset after 2^62 samples") }

// Moves a named mix to new weights, one for each path. The ramp starts with the next frame that's
// delivered, and lasts for so many frames. A ramp of 0 before any frame is the same as making the
// route with those weights.
pub fn Adapter.set_weights<Id: Plain + Equal>(edit self, name: Id, weights: [F32], ramp: Int)
    fails Refusal {
  claim succeeds
    == (@has_named_mix(name, weights.size) and routes.can_total_one(weights) and ramp >= 0)
  claim @sounds_on_from(old self)
  claim (ramp == 0 and @heard().is_empty()) or @opens_like(old self)
  claim if fails { identical(self, old self) }
  claim never allocates
  claim never frees
  claim never panics
  claim terminates

  @change(name, :named_mix, weights, ramp)
}

// The same for a bypass.
pub fn Adapter.set_bypass<Id: Plain + Equal>(edit self, name: Id, switch: Switch, ramp: Int)
    fails Refusal {
  claim succeeds == (@has_bypass(name) and ramp >= 0)
  claim @sounds_on_from(old self)
  claim (ramp == 0 and @heard().is_empty()) or @opens_like(old self)
  claim if fails { identical(self, old self) }
  claim never allocates
  claim never frees
  claim never panics
  claim terminates

  @change(name, :bypass, switch.weights(), ramp)
}

fn Adapter.change<Id: Plain + Equal>(
  edit self,
  name: Id,
  kind: ControlKind,
  weights: [F32],
  ramp: Int,
) fails Refusal {
  control = @plan.controls.first_where(control => control.name == name) else fail :unknown_name
  if control.kind != kind { fail :wrong_kind }
  if weights.size != control.weights.size { fail :wrong_count(control.weights.size) }
  if not routes.can_total_one(weights) { fail :bad_weights }
  if ramp < 0 { fail :bad_ramp(ramp) }

  start_ramp(edit @faders[control.first_fader..control.faders_end()], weights, ramp)
}

// How many blocks have been muted for the effects with this id, since the start or the last reset.
// Any number of effects may share an id, so the total is wider than their own counts.
pub fn Adapter.muted_blocks<Id: Plain + Equal>(self, id: Id) -> i128 {
  claim never allocates
  claim never frees
  claim never panics
  claim terminates

  var total = i128(0)
  for at, step in @plan.steps {
    invariant 0 <= total <= at * max_position

    if step is :stage(stage) and stage.id == id { total += @muted[at] }
  }

  total
}

// Forgets the sound that's held and the counts of muted blocks, as a host needs after a seek. Each
// control goes straight to its latest setting. The effects' own state is left to the caller.
pub fn Adapter.reset(edit self) {
  claim @delay() == (old self).delay() and @channels() == (old self).channels()
  claim @heard().is_empty() and if (old self).is_delay_line() { @is_delay_line() } else { true }
  claim never allocates
  claim never frees
  claim never panics
  claim terminates

  for edit ring in @rings { ring.clear() }
  for edit fader in @faders { fader.reset() }
  @muted.fill(0)
  @input = proof_only([])
  proof flow.start_caught_up(@plan, @rings)
}

fn Adapter.run_pass(edit self, edit samples: [F32], effects: fn(Id, edit [F32])) {
  proved require samples.size <= @plan.pass_size, is_multiple(samples.size, @plan.channels)
  proved require @rings[0].written + samples.size <= max_position
  claim identical(@plan, old @plan) and @rings[0].written == old @rings[0].written + samples.size
  claim identical(@input, old @input + old samples)
  claim @has_ramped(old self, samples.size)

  spec is_plain = (old self).is_delay_line() and changes_nothing(effects)

  claim if is_plain {
    @is_delay_line() and every at in 0..samples.size {
      identical(samples[at], heard_at(@input, old @input.size + at - @plan.delay_samples()))
    }
  }

  spec before = @rings[0].written
  spec after = before + samples.size
  position = @rings[0].written - @plan.output.silence
  @rings[0].write(samples)
  @input = proof_only(@input + samples)
  for edit fader in @faders { fader.advance(samples.size, @plan.channels) }

  for at, step in @plan.steps {
    // The rings up to this step's sources have taken in this pass, and the others haven't yet.
    invariant flow.are_rings_for(@plan, @rings) and @plan.fits_scratch(@scratch.size)
    invariant flow.have_caught_up(@plan, @rings, 0, at + 1, after)
    invariant flow.have_caught_up(@plan, @rings, at + 1, @rings.size, before)
    invariant flow.are_counts_for(@muted, @rings)
    invariant if is_plain { all_carry(@plan, @rings, @input) }

    proof flow.step_can_run(@plan, @rings, @faders, @scratch.size, at, before, after)
    proof if is_plain {
      sound.step_can_pass_on(@plan, @rings, @scratch.size, at, @input)
    }

    spec earlier = @rings
    steps.run(
      step,
      @rings[..at + 1],
      @faders,
      edit @rings[at + 1],
      edit @muted[at],
      edit @scratch,
      effects,
    )
    proof if is_plain {
      sound.step_has_passed_on(@plan, earlier, @rings[at + 1], @scratch.size, at, @input)
    }
  }

  proof flow.output_is_ready(@plan, @rings, before, after)
  @rings[@plan.output.signal].read(position, edit samples)
}

// All that has been delivered since the start or the last reset.
pub spec fn Adapter.heard(self) -> [F32] { @input }

// Whether the steps do nothing but delay, and the rings hold nothing but the input.
pub spec fn Adapter.is_delay_line(self) -> Bool {
  @plan.only_delays() and all_carry(@plan, @rings, @input)
}

// Whether the adapter has kept its delay, and all the sound that it held.
pub spec fn Adapter.sounds_on_from(self, earlier: Adapter<Id>) -> Bool {
  identical(@plan, earlier.plan)
    and identical(@rings, earlier.rings)
    and identical(@input, earlier.input)
    and @faders.size == earlier.faders.size
    and every at, fader in @faders { identical(fader.shares, earlier.faders[at].shares) }
}

// Whether each fader has kept its share for the sound ahead of the first frame.
pub spec fn Adapter.opens_like(self, earlier: Adapter<Id>) -> Bool {
  @faders.size == earlier.faders.size and every at, fader in @faders {
    identical(fader.opening_share, earlier.faders[at].opening_share)
  }
}

// Whether each fader has recorded the next `count` samples of the ramp that it was on.
pub spec fn Adapter.has_ramped(self, earlier: Adapter<Id>, count: Int) -> Bool {
  @faders.size == earlier.faders.size and every at, fader in @faders {
    fader.has_followed(earlier.faders[at], count, @plan.channels)
  }
}

// Whether the name belongs to a mix with so many paths.
pub spec fn Adapter.has_named_mix<Id: Plain + Equal>(self, name: Id, paths: Int) -> Bool {
  @plan.controls.first_where(control => control.name == name) is some(found)
    and found.kind is :named_mix
    and found.weights.size == paths
}

pub spec fn Adapter.has_bypass<Id: Plain + Equal>(self, name: Id) -> Bool {
  @plan.controls.first_where(control => control.name == name) is some(found)
    and found.kind is :bypass
}
