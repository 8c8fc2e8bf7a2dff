// Mixes, bypasses and crossfades stay between the samples that they combine.

import random
import reblock { Route, with_passes }

import ./support/helpers { delayed, effect, expect_near, limited }
import ./support/host { Host, perform }
import ./support/rigs

// No F32 lies between these.
const high: F32 = 0.8
const low: F32 = 0.79999995

const clipper = 0
const saturator = 1
const meter = 2

fn shaped(id: Int, sample: F32) -> F32 {
  if id == clipper { return (10.0 * sample).clamp(-0.8, 0.8) }
  if id == saturator { 0.8 * F32((10.0 * F64(sample)).tanh()) } else { sample }
}

fn tone_through(mix: Route<Int>) -> Host {
  tone = List.filled_by(48_000, i => F32((0.0576 * F64(i)).sin()))
  Host.new(:series([mix, limited(meter, 256, 0.8)]), tone)
}

// `wet` gives the saturator's share of each frame.
fn expect_mixed_tone(edit host: Host, wet: fn(Int) -> F32) {
  host.deliver(48_000, (id, edit block) => {
    for edit sample in block { sample = shaped(id, sample) }
  })

  for id in [clipper, saturator, meter] { expect host.adapter.muted_blocks(id) == 0 }
  mixed = List.filled_by(48_000, i => {
    (1.0 - wet(i)) * shaped(clipper, host.input[i]) + wet(i) * shaped(saturator, host.input[i])
  })

  expect host.adapter.delay() == 255
  expect_near(host.output, delayed(mixed, 255), 1e-6)
}

test "a mix of paths that keep to a limit isn't muted by the same limit later on" {
  var host =
    tone_through(:mix([(limited(clipper, 64, 0.8), 0.8), (limited(saturator, 64, 0.8), 0.2)]))
  expect_mixed_tone(edit host, _ => 0.2)
}

test "a ramp between paths that keep to a limit isn't muted by the same limit later on" {
  var host = tone_through(:named_mix(9, [
    (limited(clipper, 64, 0.8), 1.0),
    (limited(saturator, 64, 0.8), 0.0),
  ]))
  host.adapter.set_weights(9, [0.0, 1.0], ramp: 48_000)
  expect_mixed_tone(edit host, frame => F32(frame + 1) / 48_000.0)
}

fn count_strays(samples: [F32]) -> Int { samples.count(sample => sample != low and sample != high) }

test "a mix of neighbouring samples gives one of them" {
  var host = Host.new(:mix([(effect(0, 1), 8.0), (effect(1, 1), 2.0)]), [0.0, 0.0])
  host.deliver(2, (id, edit block) => block.fill(if id == 0 { high } else { low }))
  expect count_strays(host.output) == 0
}

test "a crossfade of neighbouring samples gives one of them" {
  var host = Host.new(effect(0, 1024, overlap: 512), List.filled(8192, F32(0))), level = low
  host.deliver(8192, (_, edit block) => {
    level = if level == low { high } else { low }
    block.fill(level)
  })

  expect count_strays(host.output[1023..]) == 0
}

test "a bypass's ramp between neighbouring samples gives one of them" {
  var host = Host.new(:bypass(1, :active, effect(0, 1)), List.filled(1000, high))
  host.adapter.set_bypass(1, :bypassed, ramp: 1000)
  host.deliver(1000, (_, edit block) => block.fill(low))
  expect count_strays(host.output) == 0
}

// A range that's only a few floats wide shows any rounding, and may be of any size.
test "mixes, bypasses and crossfades never leave the range of their samples" (seed: u64) {
  var rng = random.new(seed)
  show = rigs.random_show(edit rng, has_plain_sums: false)
  levels = rigs.close_levels(edit rng)
  var adapter = with_passes(show.route, rng.below(12) + 1)

  // Until then, the sound is also mixed with the silence that it started from.
  settled = adapter.delay() + show.rig.effects.sum(blocks => 2 * blocks.size)
  input = List.filled_by(settled + show.frames, _ => levels[rng.below(levels.size)])
  is_changed = show.rig.effects.map(blocks => blocks.latency > 0 or rng.below(2) == 0)
  output = perform(edit adapter, input, show.changes, [], (id, edit block) => {
    if is_changed[id] {
      for edit sample in block { sample = levels[rng.below(levels.size)] }
    }
  })

  for sample in output[settled..] { expect levels.has(sample) }
}
