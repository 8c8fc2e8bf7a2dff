// A program that uses the package. A pretend sound card plays a stereo tone that starts quiet and
// turns loud. It's clipped in small blocks, and then mixed with a copy whose level is evened out
// in large, overlapping ones.

import math { tau }
import random
import reblock { Adapter, Blocks, Route }

const rate = 48_000
const channels = 2

type Effect = clipper | leveler

fn new_adapter() -> Adapter<Effect> {
  clipper: Route<Effect> = :effect(:clipper, Blocks { size: 64 })
  leveler: Route<Effect> = :effect(:leveler, Blocks { size: 1024, overlap: 768 })
  Adapter<Effect>.new(:series([clipper, :mix([(:dry, 0.25), (leveler, 0.75)])]), channels)
}

// The sound card's callback. The claim covers the effects as well as the adapter.
fn on_delivery(edit adapter: Adapter<Effect>, edit samples: [F32], is_bypassed: Bool) {
  claim never allocates

  adapter.process(edit samples, (effect, edit block) => {
    if is_bypassed { return }
    match effect {
      :clipper => clip(edit block)
      :leveler => level(edit block)
    }
  })
}

fn clip(edit block: [F32]) {
  for edit sample in block { sample = sample.clamp(-0.8, 0.8) }
}

// Brings a block's peak to 0.5, unless it's almost silent. The crossfade smooths the changes.
fn level(edit block: [F32]) {
  gain = 0.5 / max(peak(block), 0.05)
  for edit sample in block { sample *= gain }
}

fn peak(samples: [F32]) -> F32 {
  var loudest = F32(0)
  for sample in samples { loudest = max(loudest, sample.abs()) }
  loudest
}

// Delivers the sound in irregular pieces, as a sound card would.
fn play(edit adapter: Adapter<Effect>, sound: [F32], is_bypassed: Bool) -> List<F32> {
  var samples = copy sound, rng = random.new(1), done = 0
  while done < samples.size {
    end = min(done + rng.below(700) * channels, samples.size)
    on_delivery(edit adapter, edit samples[done..end], is_bypassed)
    done = end
  }

  samples
}

fn tone() -> List<F32> {
  List.filled_by(rate * channels, at => {
    seconds = F64(at / channels) / F64(rate)
    volume = if seconds < 0.5 { 0.1 } else { 1.0 }
    F32(volume * (tau * 440.0 * seconds).sin())
  })
}

fn describe_levels(samples: [F32]) -> Text {
  quiet = peak(samples[..samples.size / 4])
  loud = peak(samples[samples.size * 3 / 4..])
  "{quiet.to_fixed(3)} and then {loud.to_fixed(3)}"
}

fn main() {
  var adapter = new_adapter()
  input = tone()
  Console.print("The delay is {adapter.delay()} frames.")

  bypassed = play(edit adapter, input, is_bypassed: true)
  late = adapter.delay() * channels
  is_exact = bypassed[late..] == input[..input.size - late]
  Console.print("Bypassed, the output is exactly the input, that much later: {is_exact}.")

  adapter.reset()
  output = play(edit adapter, input, is_bypassed: false)
  Console.print("The input peaks at {describe_levels(input)}.")
  Console.print("The output peaks at {describe_levels(output)}.")
}
