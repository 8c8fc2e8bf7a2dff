// Mixes, bypasses and crossfades stay between the samples that they combine.

import reblock { Route }

import ./support/helpers { delayed, effect, expect_near, limited }
import ./support/host { Host }

// No F32 lies between these.
const high: F32 = 0.8
const low: F32 = 0.79999995

const clipper = 0
const saturator = 1
const meter = 2

fn shaped(id: Int, sample: F32) -> F32 {
  if id == clipper { return (10.0 * sample).clamp(-0.8, 0.8) }
  if id == saturator { 0.8 * F32((10.0 * F64(sample)).tanh()) } else { sample }
}

fn tone_through(mix: Route<Int>) -> Host {
  tone = List.filled_by(48_000, i => F32((0.0576 * F64(i)).sin()))
  Host.new(:series([mix, limited(meter, 256, 0.8)]), tone)
}

// `wet` gives the saturator's share of each frame.
fn expect_mixed_tone(edit host: Host, wet: fn(Int) -> F32) {
  host.deliver(48_000, (id, edit block) => {
    for edit sample in block { sample = shaped(id, sample) }
  })

  for id in [clipper, saturator, meter] { expect host.adapter.muted_blocks(id) == 0 }
  mixed = List.filled_by(48_000, i => {
    (1.0 - wet(i)) * shaped(clipper, host.input[i]) + wet(i) * shaped(saturator, host.input[i])
  })

  expect host.adapter.delay() == 255
  expect_near(host.output, delayed(mixed, 255), 1e-6)
}

test "a mix of paths that keep to a limit isn't muted by the same limit later on" {
  var host =
    tone_through(:mix([(limited(clipper, 64, 0.8), 0.8), (limited(saturator, 64, 0.8), 0.2)]))
  expect_mixed_tone(edit host, _ => 0.2)
}

test "nor is a ramp from one such path to the other" {
  var host = tone_through(:named_mix(9, [
    (limited(clipper, 64, 0.8), 1.0),
    (limited(saturator, 64, 0.8), 0.0),
  ]))
  host.adapter.set_weights(9, [0.0, 1.0], ramp: 48_000)
  expect_mixed_tone(edit host, frame => F32(frame + 1) / 48_000.0)
}

fn count_strays(samples: [F32]) -> Int { samples.count(sample => sample != low and sample != high) }

test "a mix of neighbouring samples gives one of them" {
  var host = Host.new(:mix([(effect(0, 1), 8.0), (effect(1, 1), 2.0)]), [0.0, 0.0])
  host.deliver(2, (id, edit block) => block.fill(if id == 0 { high } else { low }))
  expect count_strays(host.output) == 0
}

test "so does a crossfade" {
  var host = Host.new(effect(0, 1024, overlap: 512), List.filled(8192, F32(0))), level = low
  host.deliver(8192, (_, edit block) => {
    level = if level == low { high } else { low }
    block.fill(level)
  })

  expect count_strays(host.output[1023..]) == 0
}

test "so does a bypass's ramp" {
  var host = Host.new(:bypass(1, :active, effect(0, 1)), List.filled(1000, high))
  host.adapter.set_bypass(1, :bypassed, ramp: 1000)
  host.deliver(1000, (_, edit block) => block.fill(low))
  expect count_strays(host.output) == 0
}
