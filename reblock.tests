import random

import ./tests/support/checks { expect_like_model, expect_only_delayed }
import ./tests/support/helpers { bits, scramble }
import ./tests/support/host { perform }
import ./tests/support/rigs { Show }

// Short passes make the rings small enough to wrap many times in a short sound.
pub fn with_passes(route: Route<Int>, pass_frames: Size, channels: Int = 1) -> Adapter<Int>
    fails Problem {
  Adapter.with_passes(route, pass_frames, channels)
}

// The claims only say that each buffer is large enough.
test "no buffer is much larger than a pass and all of the route's blocks" (seed: u64) {
  var rng = random.new(seed)
  rig = rigs.random_rig(edit rng, has_plain_sums: true, scale: each(rigs.Scale.all))
  limits = rigs.random_limits(edit rng, rig, [1.0])
  adapter = Adapter.new(each(rig.route, rigs.with_limits(rig.route, limits)))

  // A ring holds what's waiting and what a pass sets free, and has room for one more block.
  held = rig.effects.sum(blocks => blocks.size + blocks.latency)
  for signal in adapter.plan.signals {
    expect signal.history + signal.draft_size <= default_pass_frames + 3 * held
  }

  expect adapter.scratch.size <= (rig.effects.map(blocks => blocks.size).max() else 0)
}

// A range that's only a few floats wide shows any rounding, and may be of any size.
test "mixes, bypasses and crossfades never leave the range of their samples" (seed: u64) {
  var rng = random.new(seed)
  show = rigs.random_show(edit rng, has_plain_sums: false)
  levels = rigs.close_levels(edit rng)
  var adapter = with_passes(show.route, rng.below(12) + 1)

  // Until then, the sound is also mixed with the silence that it started from.
  settled = adapter.delay() + show.rig.effects.sum(blocks => 2 * blocks.size)
  input = List.filled_by(settled + show.frames, _ => levels[rng.below(levels.size)])
  is_changed = show.rig.effects.map(blocks => blocks.latency > 0 or rng.below(2) == 0)
  output = perform(edit adapter, input, show.changes, [], (id, edit block) => {
    if is_changed[id] {
      for edit sample in block { sample = levels[rng.below(levels.size)] }
    }
  })

  for sample in output[settled..] { expect levels.has(sample) }
}

test "a control keeps no more shares than a pass and all of the route's blocks" (seed: u64) {
  var rng = random.new(seed)
  rig = rigs.random_rig(edit rng, has_plain_sums: true, scale: each(rigs.Scale.all))
  held = rig.effects.sum(blocks => blocks.size + blocks.latency)
  adapter = Adapter.new(rigs.random_panel(edit rng, rig.route).route)
  expect adapter.faders.all(fader => fader.shares.history <= default_pass_frames + held)
  expect Adapter.new(rig.route).faders.is_empty()
}

test "unchanged blocks give the input with the same delay, whatever their limits" (seed: u64) {
  var rng = random.new(seed)
  show = rigs.random_show(edit rng, has_plain_sums: false, scale: each(rigs.Scale.all))
  route = rigs.with_limits(show.route, rigs.random_limits(edit rng, show.rig, [0.01, 0.9]))
  channels = rng.below(3) + 1
  var adapter = with_passes(route, rng.below(show.frames / 8) + 1, channels)
  input = rigs.odd_noise(edit rng, show.frames * channels)
  expect_only_delayed(edit adapter, show, input, rigs.random_deliveries(edit rng))
  expect adapter.delay() == Adapter.new(show.route, channels).delay()
  for id in 0..show.rig.effects.size { expect adapter.muted_blocks(id) == 0 }
}

// A random show is all in a bypass, which keeps the input for just as long as a limit needs it.
test "limits also find the input in a route with no controls" (seed: u64) {
  var rng = random.new(seed)
  show = rigs.plain_show(rigs.random_rig(edit rng, has_plain_sums: false), outlasts: 200)
  route = rigs.with_limits(show.route, rigs.random_limits(edit rng, show.rig, [0.01]))
  var adapter = with_passes(route, rng.below(12) + 1, channels: rng.below(3) + 1)
  input = rigs.odd_noise(edit rng, show.frames * adapter.channels())
  expect_only_delayed(edit adapter, show, input, rigs.random_deliveries(edit rng))
}

test "any limits sound like the plain model, and count the same blocks" (seed: u64) {
  var rng = random.new(seed)
  show = rigs.random_show(edit rng, has_plain_sums: true)

  // The model rounds differently, so these limits are far from any sample.
  limits = rigs.random_limits(edit rng, show.rig, [1e-30, 1e30])
  limited = Show { ..show, route: rigs.with_limits(show.route, limits) }
  var adapter = with_passes(limited.route, rng.below(12) + 1)
  input = rigs.noise(edit rng, show.frames)
  kinds = List.filled_by(limits.size, _ => rng.below(4))
  deliveries = rigs.random_deliveries(edit rng)
  _ = expect_like_model(edit adapter, limited, input, deliveries, (id, edit block) => {
    // Half of the effects change nothing, and a quarter spoil one sample in each block.
    if kinds[id] == 0 { scramble(id, edit block) }
    if kinds[id] == 1 { block[id % block.size] = F32.nan() }
  })
}

// Changes every block, and blows up in some.
fn unstable(id: Int, edit block: [F32]) {
  scramble(id, edit block)
  choice = Int(block[0].bits() >> 8)
  if choice % 5 == 0 { block[choice % block.size] = rigs.odd_floats[choice / 5 % 8] }
}

test "a limit gives the bits and the blocks of an effect that mutes itself" (seed: u64) {
  var rng = random.new(seed)
  show = rigs.random_show(edit rng, has_plain_sums: true, scale: each(rigs.Scale.all))
  limits = rigs.random_limits(edit rng, show.rig, [0.5, 0.75, 2.0, F32.max_value()])
  channels = rng.below(3) + 1
  input = rigs.noise(edit rng, show.frames * channels)

  var plain = Adapter.new(show.route, channels), counts = List.filled(limits.size, 0)
  var expected_blocks = List.filled(limits.size, List<F32>()), blocks = copy expected_blocks
  expected = perform(edit plain, input, show.changes, [], (id, edit block) => {
    expected_blocks[id].extend(block)
    unstable(id, edit block)
    if limits[id] is some(limit) and not block.all(sample => -limit <= sample <= limit) {
      block.fill(0.0)
      counts[id] += 1
    }
  })

  route = rigs.with_limits(show.route, limits)
  var adapter = with_passes(route, rng.below(show.frames / 8) + 1, channels)
  deliveries = rigs.random_deliveries(edit rng)
  output = perform(edit adapter, input, show.changes, deliveries, (id, edit block) => {
    blocks[id].extend(block)
    unstable(id, edit block)
  })

  expect bits(output) == bits(expected)
  for id, count in counts {
    expect adapter.muted_blocks(id) == count and bits(blocks[id]) == bits(expected_blocks[id])
  }
}
