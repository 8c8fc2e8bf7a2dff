// Limits, which mute an effect's ruined blocks and count them.

import random
import reblock { Adapter, Blocks, Route, with_passes }

import ./support/checks { expect_like_model, expect_only_delayed }
import ./support/helpers {
  bits, counting, delayed, effect, expect_near, limited, ones, scale, scramble,
}
import ./support/host { Host, perform }
import ./support/rigs { Show }

test "a block that's too loud is muted, and one at the limit isn't" {
  var host = Host.new(limited(0, 2, 10.0), [1.0, 2.0, 5.0, -5.0, 1.0, -6.0, 3.0, 4.0, 0.0])
  host.deliver(9, (_, edit block) => scale(edit block, 2.0))
  expect host.adapter.delay() == 1 and host.adapter.muted_blocks(0) == 1
  expect host.output == [0.0, 2.0, 4.0, 10.0, -10.0, 0.0, 0.0, 6.0, 8.0]
}

// Plays seven stereo frames, and spoils the very last sample of the second block.
fn with_one_bad_sample(route: Route<Int>, bad: F32) -> Host {
  var host = Host.new(route, counting(7).flat_map(sample => [sample, -sample].list()), channels: 2)
  var blocks = 0
  host.deliver(7, (_, edit block) => {
    blocks += 1
    if blocks == 2 { block[3] = bad }
  })

  host
}

test "one bad sample mutes its whole block, in every channel" {
  bad = each(F32.nan(), F32.infinity(), -F32.infinity())
  host = with_one_bad_sample(limited(0, 2, 10.0), bad)
  expect bits(host.output)
    == bits([0.0, 0.0, 1.0, -1.0, 2.0, -2.0, 0.0, 0.0, 0.0, 0.0, 5.0, -5.0, 6.0, -6.0])
  expect host.adapter.muted_blocks(0) == 1
}

test "with no limit, a bad sample is heard" {
  host = with_one_bad_sample(effect(0, 2), F32.nan())
  expect bits(host.output[6..10]) == bits([3.0, -3.0, 4.0, F32.nan()])
  expect host.adapter.muted_blocks(0) == 0
}

test "a muted block is crossfaded, and the next block overlaps the input as usual" {
  var host = Host.new(:effect(0, Blocks { size: 4, overlap: 2, limit: 2.0 }), ones(12))
  var given = List<List<F32>>()
  host.deliver(12, (_, edit block) => {
    given.push(copy block)
    if given.size == 3 { block.fill(F32.nan()) }
  })

  expect host.adapter.delay() == 3 and given[3] == ones(4) and host.adapter.muted_blocks(0) == 1
  expected = [F32(0), 0.0, 0.0, 1.0, 1.0, 0.853553, 0.146447, 0.146447, 0.853553, 1.0, 1.0, 1.0]
  expect_near(host.output, expected, 1e-6)
}

test "an effect after a muted block is given the zeros" {
  var host = Host.new(:series([limited(0, 2, 10.0), effect(1, 3)]), ones(12))
  var blocks = 0, total = F32(0)
  host.deliver(12, (id, edit block) => {
    if id == 0 {
      blocks += 1
      if blocks == 2 { block.fill(F32.infinity()) }
    } else {
      for edit sample in block {
        total += sample
        sample = total
      }
    }
  })

  expect host.adapter.delay() == 3
  expect host.output == [0.0, 0.0, 0.0, 1.0, 2.0, 2.0, 2.0, 3.0, 4.0, 5.0, 6.0, 7.0]
  expect host.adapter.muted_blocks(0) == 1 and host.adapter.muted_blocks(1) == 0
}

test "results that are added as they are may pass their limit, but not a later one" {
  added: Route<Int> = :effect(0, Blocks { size: 4, overlap: 2, merge: :add, limit: 1.0 })
  (route, total, later_count) =
    each((added, F32(2), 0), (:series([added, limited(1, 1, 1.0)]), 0.0, 6))
  var host = Host.new(route, List.filled(8, F32(0)))
  host.deliver(8, (id, edit block) => {
    if id == 0 { block.fill(1.0) }
  })

  expect host.output == [0.0, 1.0, 1.0, total, total, total, total, total]
  expect host.adapter.muted_blocks(0) == 0 and host.adapter.muted_blocks(1) == later_count
}

test "other paths play on, and a block counts until a reset, even if it isn't heard" {
  broken = limited(0, 2, 2.0)
  (route, level) = each(
    (Route<Int>.mix([(broken, 1.0), (:dry, 1.0)]), F32(0.5)),
    (:bypass(1, :bypassed, broken), 1.0),
  )
  var host = Host.new(route, ones(5))
  host.deliver(5, (_, edit block) => block.fill(100.0))
  expect host.output == [0.0, level, level, level, level] and host.adapter.muted_blocks(0) == 2

  host.adapter.reset()
  expect host.adapter.muted_blocks(0) == 0
}

test "effects that share an id share a count" {
  var host = Host.new(:mix([(limited(7, 2, 2.0), 1.0), (limited(7, 3, 2.0), 1.0)]), ones(6))
  host.deliver(6, (_, edit block) => block.fill(100.0))
  expect host.output == [0.0, 0.0, 0.0, 0.0, 0.0, 0.0]
  expect host.adapter.muted_blocks(7) == 5 and host.adapter.muted_blocks(0) == 0
}

test "a block counts from the delivery that completes it, which may be before it's heard" {
  late: Route<Int> = :effect(1, Blocks { size: 1, latency: 50 })
  var host = Host.new(:series([limited(0, 3, 2.0), late]), ones(7))
  for count in [0, 0, 1, 1, 1, 2, 2] {
    host.deliver(1, (_, edit block) => block.fill(100.0))
    expect host.adapter.muted_blocks(0) == count
  }
}

// The tests below are of where a limit meets the rule that unchanged blocks give back the input.

test "effects that change nothing give the input, even if it's past their limits" {
  overlapping: Route<Int> = :effect(1, Blocks { size: 7, overlap: 5, limit: 0.01 })
  input = rigs.odd_floats.repeat(4)
  var host = Host.new(:series([limited(0, 3, 0.01), overlapping]), input)
  host.deliver(input.size, (_, _) => {})
  expect bits(host.output) == bits(delayed(input, host.adapter.delay()))
  expect host.adapter.muted_blocks(0) == 0 and host.adapter.muted_blocks(1) == 0
}

// The effect delays a loud sound by its latency of one frame, and multiplies it by the gain.
fn looking_ahead(gain: F32) -> Host {
  route: Route<Int> = :effect(0, Blocks { size: 2, latency: 1, limit: 1.0 })
  var host = Host.new(route, [5.0, 6.0, 7.0, 8.0, 9.0, 10.0]), held = F32(0)
  host.deliver(6, (_, edit block) => {
    for edit sample in block { sample = replace(edit held, gain * sample) }
  })

  host
}

test "an effect that only delays a loud input by its latency isn't muted" {
  host = looking_ahead(gain: 1.0)
  expect host.adapter.delay() == 2 and host.adapter.muted_blocks(0) == 0
  expect host.output == [0.0, 0.0, 5.0, 6.0, 7.0, 8.0]
}

test "an effect with a latency that changes a loud input is muted" {
  host = looking_ahead(gain: -1.0)
  expect bits(host.output) == bits(List.filled(6, F32(0))) and host.adapter.muted_blocks(0) == 3
}

test "a block of NaNs from the host passes even a gain, since it keeps its bits" {
  nan = F32.nan()
  var host = Host.new(limited(0, 2, 10.0), [1.0, 1.0, nan, nan, 1.0, nan, 0.0])
  host.deliver(7, (_, edit block) => scale(edit block, 2.0))
  expect bits(host.output) == bits([0.0, 2.0, 2.0, nan, nan, 0.0, 0.0])
  expect host.adapter.muted_blocks(0) == 1
}

test "a loud input is muted if the effect changes any bit of its block" {
  var host = Host.new(limited(0, 2, 10.0), [100.0, 0.0, 100.0, -0.0, 0.0])
  host.deliver(5, (_, edit block) => block[1] = 0.0)
  expect host.output == [0.0, 100.0, 0.0, 0.0, 0.0] and host.adapter.muted_blocks(0) == 1
}

test "an effect that changes nothing still mutes what an earlier one ruined" {
  var host = Host.new(:series([effect(0, 2), limited(1, 2, 10.0)]), counting(5))
  gain = each(F32(4), 100.0, F32.nan())
  host.deliver(5, (id, edit block) => {
    if id == 0 and block[0] == 3.0 { scale(edit block, gain) }
  })

  expect host.output == [0.0, 1.0, 2.0, 0.0, 0.0] and host.adapter.muted_blocks(1) == 1
}

test "an effect that brings a loud input back is muted" {
  var host = Host.new(:series([effect(0, 2), limited(1, 2, 3.0)]), counting(5))
  host.deliver(5, (id, edit block) => scale(edit block, if id == 0 { 0.5 } else { 2.0 }))
  expect host.output == [0.0, 1.0, 2.0, 0.0, 0.0] and host.adapter.muted_blocks(1) == 1
}

// The tests below put random limits on random routes.

test "unchanged blocks give the input with the same delay, whatever their limits" (seed: u64) {
  var rng = random.new(seed)
  show = rigs.random_show(edit rng, has_plain_sums: false, scale: each(rigs.Scale.all))
  route = rigs.with_limits(show.route, rigs.random_limits(edit rng, show.rig, [0.01, 0.9]))
  channels = rng.below(3) + 1
  var adapter = with_passes(route, rng.below(show.frames / 8) + 1, channels)
  input = rigs.odd_noise(edit rng, show.frames * channels)
  expect_only_delayed(edit adapter, show, input, rigs.random_deliveries(edit rng))
  expect adapter.delay() == Adapter.new(show.route, channels).delay()
  for id in 0..show.rig.effects.size { expect adapter.muted_blocks(id) == 0 }
}

// A random show is all in a bypass, which keeps the input for just as long as a limit needs it.
test "limits find the input in a route with no controls" (seed: u64) {
  var rng = random.new(seed)
  show = rigs.plain_show(rigs.random_rig(edit rng, has_plain_sums: false), outlasts: 200)
  route = rigs.with_limits(show.route, rigs.random_limits(edit rng, show.rig, [0.01]))
  var adapter = with_passes(route, rng.below(12) + 1, channels: rng.below(3) + 1)
  input = rigs.odd_noise(edit rng, show.frames * adapter.channels())
  expect_only_delayed(edit adapter, show, input, rigs.random_deliveries(edit rng))
}

test "any limits sound like the plain model, and count the same blocks" (seed: u64) {
  var rng = random.new(seed)
  show = rigs.random_show(edit rng, has_plain_sums: true)

  // The model rounds differently, so these limits are far from any sample.
  limits = rigs.random_limits(edit rng, show.rig, [1e-30, 1e30])
  with_limits = Show { ..show, route: rigs.with_limits(show.route, limits) }
  var adapter = with_passes(with_limits.route, rng.below(12) + 1)
  input = rigs.noise(edit rng, show.frames)
  kinds = List.filled_by(limits.size, _ => rng.below(4))
  deliveries = rigs.random_deliveries(edit rng)
  _ = expect_like_model(edit adapter, with_limits, input, deliveries, (id, edit block) => {
    // Half of the effects change nothing, and a quarter spoil one sample in each block.
    if kinds[id] == 0 { scramble(id, edit block) }
    if kinds[id] == 1 { block[id % block.size] = F32.nan() }
  })
}

// Changes every block, and blows up in some.
fn unstable(id: Int, edit block: [F32]) {
  scramble(id, edit block)
  choice = Int(block[0].bits() >> 8)
  if choice % 5 == 0 { block[choice % block.size] = rigs.odd_floats[choice / 5 % 8] }
}

test "a limit gives the bits and the blocks of an effect that mutes itself" (seed: u64) {
  var rng = random.new(seed)
  show = rigs.random_show(edit rng, has_plain_sums: true, scale: each(rigs.Scale.all))
  limits = rigs.random_limits(edit rng, show.rig, [0.5, 0.75, 2.0, F32.max_value()])
  channels = rng.below(3) + 1
  input = rigs.noise(edit rng, show.frames * channels)

  var plain = Adapter.new(show.route, channels), counts = List.filled(limits.size, 0)
  var expected_blocks = List.filled(limits.size, List<F32>()), blocks = copy expected_blocks
  expected = perform(edit plain, input, show.changes, [], (id, edit block) => {
    expected_blocks[id].extend(block)
    unstable(id, edit block)
    if limits[id] is some(limit) and not block.all(sample => -limit <= sample <= limit) {
      block.fill(0.0)
      counts[id] += 1
    }
  })

  route = rigs.with_limits(show.route, limits)
  var adapter = with_passes(route, rng.below(show.frames / 8) + 1, channels)
  deliveries = rigs.random_deliveries(edit rng)
  output = perform(edit adapter, input, show.changes, deliveries, (id, edit block) => {
    blocks[id].extend(block)
    unstable(id, edit block)
  })

  expect bits(output) == bits(expected)
  for id, count in counts {
    expect adapter.muted_blocks(id) == count and bits(blocks[id]) == bits(expected_blocks[id])
  }
}
