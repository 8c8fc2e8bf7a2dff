// A program that uses the package. A pretend sound card plays a stereo tone that starts quiet and
// turns loud. It's clipped in small blocks, and then mixed with a copy whose level is evened out
// in large, overlapping ones. The mix has a knob, and the clipper has a bypass.

import math { tau }
import random
import reblock { Adapter, Blocks, Route, Switch }

const rate = 48_000
const channels = 2

// The clipper's bypass has the effect's own name.
type Part = clipper | leveler | knob

// What the user has done since the last delivery.
type Gesture = turn_knob(F32) | switch_clipper(Switch)

// A change takes 10 ms, so that it doesn't click.
const ramp = rate / 100

fn new_adapter() -> Adapter<Part> {
  clipper: Route<Part> = :effect(:clipper, Blocks { size: 64 })
  leveler: Route<Part> = :effect(:leveler, Blocks { size: 1024, overlap: 768 })
  knob: Route<Part> = :named_mix(:knob, [(:dry, 0.25), (leveler, 0.75)])
  Adapter<Part>.new(:series([:bypass(:clipper, :active, clipper), knob]), channels)
}

// The sound card's callback. The claim covers the effects as well as the adapter.
fn on_delivery(edit adapter: Adapter<Part>, edit samples: [F32], gestures: [Gesture]) {
  claim never allocates

  for gesture in gestures {
    match gesture {
      :turn_knob(wet) => adapter.set_weights(:knob, [1.0 - wet, wet], ramp)
      :switch_clipper(switch) => adapter.set_bypass(:clipper, switch, ramp)
    }
  }

  adapter.process(edit samples, (effect, edit block) => {
    match effect {
      :clipper => clip(edit block)
      :leveler => level(edit block)
      :knob => {}  // It's only a control, so it gets no blocks.
    }
  })
}

fn clip(edit block: [F32]) {
  for edit sample in block { sample = sample.clamp(-0.8, 0.8) }
}

// Brings a block's peak to 0.5, unless it's almost silent. The crossfade smooths the changes.
fn level(edit block: [F32]) {
  gain = 0.5 / max(peak(block), 0.05)
  for edit sample in block { sample *= gain }
}

fn peak(samples: [F32]) -> F32 {
  var loudest = F32(0)
  for sample in samples { loudest = max(loudest, sample.abs()) }
  loudest
}

// Delivers the sound in irregular pieces, as a sound card would. The gestures come with the first.
fn play(edit adapter: Adapter<Part>, sound: [F32], gestures: [Gesture]) -> List<F32> {
  var samples = copy sound, rng = random.new(1), done = 0
  while done < samples.size {
    end = min(done + rng.below(700) * channels, samples.size)
    on_delivery(edit adapter, edit samples[done..end], if done == 0 { gestures } else { [] })
    done = end
  }

  samples
}

fn tone() -> List<F32> {
  List.filled_by(rate * channels, at => {
    seconds = F64(at / channels) / F64(rate)
    volume = if seconds < 0.5 { 0.1 } else { 1.0 }
    F32(volume * (tau * 440.0 * seconds).sin())
  })
}

fn describe_levels(samples: [F32]) -> Text {
  quiet = peak(samples[..samples.size / 4])
  loud = peak(samples[samples.size * 3 / 4..])
  "{quiet.to_fixed(3)} and then {loud.to_fixed(3)}"
}

fn main() {
  var adapter = new_adapter()
  input = tone()
  Console.print("The delay is {adapter.delay()} frames.")

  output = play(edit adapter, input, [])
  Console.print("The input peaks at {describe_levels(input)}.")
  Console.print("The output peaks at {describe_levels(output)}.")

  dry = play(edit adapter, input, [:turn_knob(0.0)])
  Console.print("With the knob turned to dry, it peaks at {peak(dry[dry.size / 2..]).to_fixed(3)}.")

  bypassed = play(edit adapter, input, [:switch_clipper(:bypassed)])
  late = adapter.delay() * channels
  faded = ramp * channels
  is_exact = bypassed[faded + late..] == input[faded..input.size - late]
  Console.print("With the clipper bypassed too, it fades to exactly the input: {is_exact}.")
}
