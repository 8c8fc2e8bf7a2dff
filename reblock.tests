import random

import ./tests/support/checks { expect_like_model, expect_only_delayed }
import ./tests/support/helpers { bits, counting, effect, one_channel, scramble, scramble_channels }
import ./tests/support/host { perform, play }
import ./tests/support/rigs { Change, Show }

// Short passes make the rings small enough to wrap many times in a short sound.
pub fn with_passes(route: Route<Int>, pass_frames: Size, channels: Int = 1) -> Adapter<Int>
    fails Problem {
  Adapter.with_passes(route, pass_frames, channels)
}

// The claims only say that each buffer is large enough.
test "no buffer is much larger than a pass and all of the route's blocks" (seed: u64) {
  var rng = random.new(seed)
  rig = rigs.random_rig(edit rng, has_plain_sums: true, scale: each(rigs.Scale.all))
  limits = rigs.random_limits(edit rng, rig, [1.0])
  adapter = Adapter.new(each(rig.route, rigs.with_limits(rig.route, limits)))

  // A ring holds what's waiting and what a pass sets free, and has room for one more block.
  held = rig.effects.sum(blocks => blocks.size + blocks.latency)
  for signal in adapter.plan.signals {
    expect signal.history + signal.draft_size <= default_pass_frames + 3 * held
  }

  expect adapter.scratch.size <= (rig.effects.map(blocks => blocks.size).max() else 0)
}

test "unchanged blocks give the input, whatever is done to the controls" (seed: u64) {
  var rng = random.new(seed)
  show = rigs.random_show(edit rng, has_plain_sums: false, scale: each(rigs.Scale.all))
  channels = rng.below(3) + 1
  var adapter = with_passes(show.route, rng.below(show.frames / 8) + 1, channels)
  input = rigs.odd_noise(edit rng, show.frames * channels)
  expect_only_delayed(edit adapter, show, input, rigs.random_deliveries(edit rng))
}

// A range that's only a few floats wide shows any rounding, and may be of any size.
test "mixes, bypasses and crossfades never leave the range of their samples" (seed: u64) {
  var rng = random.new(seed)
  show = rigs.random_show(edit rng, has_plain_sums: false)
  levels = rigs.close_levels(edit rng)
  var adapter = with_passes(show.route, rng.below(12) + 1)

  // Until then, the sound is also mixed with the silence that it started from.
  settled = adapter.delay() + show.rig.effects.sum(blocks => 2 * blocks.size)
  input = List.filled_by(settled + show.frames, _ => levels[rng.below(levels.size)])
  is_changed = show.rig.effects.map(blocks => blocks.latency > 0 or rng.below(2) == 0)
  output = perform(edit adapter, input, show.changes, [], (id, edit block) => {
    if is_changed[id] {
      for edit sample in block { sample = levels[rng.below(levels.size)] }
    }
  })

  for sample in output[settled..] { expect levels.has(sample) }
}

test "any changes sound like the plain model, down to which frames a NaN reaches" (seed: u64) {
  var rng = random.new(seed)
  show = rigs.random_show(edit rng, has_plain_sums: true)
  var adapter = with_passes(show.route, rng.below(12) + 1)
  input = rigs.noise(edit rng, show.frames)
  has_broken_effect = each(false, true)
  _ = expect_like_model(
    edit adapter,
    show,
    input,
    rigs.random_deliveries(edit rng),
    (id, edit block) => {
      if has_broken_effect and id == 1 { block.fill(F32.nan()) } else { scramble(id, edit block) }
    },
  )
}

test "changes on routes of real sizes sound like the plain model" (seed: u64) {
  set_time_limit(120s)
  var rng = random.new(seed)
  show = rigs.random_show(edit rng, has_plain_sums: true, scale: :real)
  var adapter = Adapter.new(show.route)
  input = rigs.noise(edit rng, show.frames)
  _ = expect_like_model(edit adapter, show, input, rigs.real_deliveries(edit rng), scramble)
}

test "changes sound the same in every channel, however the deliveries are divided" (seed: u64) {
  var rng = random.new(seed)
  show = rigs.random_show(edit rng, has_plain_sums: true)
  channels = rng.below(3) + 1
  var divided = with_passes(show.route, rng.below(12) + 1, channels)
  input = rigs.noise(edit rng, show.frames * channels)
  output = perform(
    edit divided,
    input,
    show.changes,
    rigs.random_deliveries(edit rng),
    (id, edit block) => { scramble_channels(id, edit block, channels) },
  )

  for channel in 0..channels {
    var whole = Adapter.new(show.route)
    alone = perform(edit whole, one_channel(input, channel, channels), show.changes, [], scramble)
    expect bits(one_channel(output, channel, channels)) == bits(alone)
  }
}

test "after a reset, controls give the bits of fixed mixes with their latest settings" (seed: u64) {
  var rng = random.new(seed)
  show = rigs.random_show(edit rng, has_plain_sums: true)
  var used = with_passes(show.route, rng.below(12) + 1)
  var fixed = Adapter.new(rigs.with_fixed_mixes(rigs.with_settings(show.route, show.changes)))
  input = rigs.noise(edit rng, show.frames)
  _ = perform(edit used, input, show.changes, [], scramble)
  used.reset()
  expect bits(play(edit used, input, [], scramble)) == bits(play(edit fixed, input, [], scramble))
}

test "once their ramps have ended, controls give the bits of fixed mixes" (seed: u64) {
  var rng = random.new(seed)
  show = rigs.random_show(edit rng, has_plain_sums: true)
  var moved = with_passes(show.route, rng.below(12) + 1)
  var fixed = Adapter.new(rigs.with_fixed_mixes(rigs.with_settings(show.route, show.changes)))

  // The last ramp has ended by then, and nothing is left of it in any block.
  settled = 3 * show.frames + moved.delay() + show.rig.effects.sum(blocks => 2 * blocks.size)
  input = rigs.noise(edit rng, settled + 50)
  expect bits(perform(edit moved, input, show.changes, [], scramble)[settled..])
    == bits(play(edit fixed, input, [], scramble)[settled..])
}

test "effects get their blocks on the same frames, whether or not they're heard" (seed: u64) {
  var rng = random.new(seed)
  show = rigs.random_show(edit rng, has_plain_sums: true)
  var with_controls = Adapter.new(show.route), without = Adapter.new(show.rig.route)
  for frame in 0..show.frames {
    due = show.changes.filter(change => change.frame == frame)
    changes = due.map(change => Change { ..change, frame: 0 })
    var calls = List<(Int, Int)>(), expected = List<(Int, Int)>()
    _ = perform(
      edit with_controls,
      [1.0],
      changes,
      [],
      (id, edit block) => calls.push((id, block.size)),
    )
    _ = play(edit without, [1.0], [], (id, edit block) => expected.push((id, block.size)))
    expect calls == expected
  }
}

test "no change is lost, even with one on every frame of a long delay" {
  late: Route<Int> = :effect(0, Blocks { size: 5000, latency: 7000 })
  var adapter = Adapter<Int>.new(:series([late, :bypass(1, :active, effect(1, 4096))]))
  changes = List.filled_by(20_000, frame => {
    Change { frame, name: 1, setting: :switch(Switch.all[frame % 3 % 2]), ramp: 0 }
  })

  // The first effect plays a steady 1, and the second mutes it.
  input = counting(changes.size + adapter.delay())
  output = perform(edit adapter, input, changes, [], (id, edit block) => block.fill(F32(1 - id)))
  expect output[adapter.delay()..] == changes.map(change => F32(change.frame % 3 % 2))
}

test "a control keeps no more shares than a pass and all of the route's blocks" (seed: u64) {
  var rng = random.new(seed)
  rig = rigs.random_rig(edit rng, has_plain_sums: true, scale: each(rigs.Scale.all))
  held = rig.effects.sum(blocks => blocks.size + blocks.latency)
  adapter = Adapter.new(rigs.random_panel(edit rng, rig.route).route)
  expect adapter.faders.all(fader => fader.shares.history <= default_pass_frames + held)
  expect Adapter.new(rig.route).faders.is_empty()
}

test "unchanged blocks give the input with the same delay, whatever their limits" (seed: u64) {
  var rng = random.new(seed)
  show = rigs.random_show(edit rng, has_plain_sums: false, scale: each(rigs.Scale.all))
  route = rigs.with_limits(show.route, rigs.random_limits(edit rng, show.rig, [0.01, 0.9]))
  channels = rng.below(3) + 1
  var adapter = with_passes(route, rng.below(show.frames / 8) + 1, channels)
  input = rigs.odd_noise(edit rng, show.frames * channels)
  expect_only_delayed(edit adapter, show, input, rigs.random_deliveries(edit rng))
  expect adapter.delay() == Adapter.new(show.route, channels).delay()
  for id in 0..show.rig.effects.size { expect adapter.muted_blocks(id) == 0 }
}

// A random show is all in a bypass, which keeps the input for just as long as a limit needs it.
test "limits also find the input in a route with no controls" (seed: u64) {
  var rng = random.new(seed)
  show = rigs.plain_show(rigs.random_rig(edit rng, has_plain_sums: false), outlasts: 200)
  route = rigs.with_limits(show.route, rigs.random_limits(edit rng, show.rig, [0.01]))
  var adapter = with_passes(route, rng.below(12) + 1, channels: rng.below(3) + 1)
  input = rigs.odd_noise(edit rng, show.frames * adapter.channels())
  expect_only_delayed(edit adapter, show, input, rigs.random_deliveries(edit rng))
}

test "any limits sound like the plain model, and count the same blocks" (seed: u64) {
  var rng = random.new(seed)
  show = rigs.random_show(edit rng, has_plain_sums: true)

  // The model rounds differently, so these limits are far from any sample.
  limits = rigs.random_limits(edit rng, show.rig, [1e-30, 1e30])
  limited = Show { ..show, route: rigs.with_limits(show.route, limits) }
  var adapter = with_passes(limited.route, rng.below(12) + 1)
  input = rigs.noise(edit rng, show.frames)
  kinds = List.filled_by(limits.size, _ => rng.below(4))
  deliveries = rigs.random_deliveries(edit rng)
  _ = expect_like_model(edit adapter, limited, input, deliveries, (id, edit block) => {
    // Half of the effects change nothing, and a quarter spoil one sample in each block.
    if kinds[id] == 0 { scramble(id, edit block) }
    if kinds[id] == 1 { block[id % block.size] = F32.nan() }
  })
}

// Changes every block, and blows up in some.
fn unstable(id: Int, edit block: [F32]) {
  scramble(id, edit block)
  choice = Int(block[0].bits() >> 8)
  if choice % 5 == 0 { block[choice % block.size] = rigs.odd_floats[choice / 5 % 8] }
}

test "a limit gives the bits and the blocks of an effect that mutes itself" (seed: u64) {
  var rng = random.new(seed)
  show = rigs.random_show(edit rng, has_plain_sums: true, scale: each(rigs.Scale.all))
  limits = rigs.random_limits(edit rng, show.rig, [0.5, 0.75, 2.0, F32.max_value()])
  channels = rng.below(3) + 1
  input = rigs.noise(edit rng, show.frames * channels)

  var plain = Adapter.new(show.route, channels), counts = List.filled(limits.size, 0)
  var expected_blocks = List.filled(limits.size, List<F32>()), blocks = copy expected_blocks
  expected = perform(edit plain, input, show.changes, [], (id, edit block) => {
    expected_blocks[id].extend(block)
    unstable(id, edit block)
    if limits[id] is some(limit) and not block.all(sample => -limit <= sample <= limit) {
      block.fill(0.0)
      counts[id] += 1
    }
  })

  route = rigs.with_limits(show.route, limits)
  var adapter = with_passes(route, rng.below(show.frames / 8) + 1, channels)
  deliveries = rigs.random_deliveries(edit rng)
  output = perform(edit adapter, input, show.changes, deliveries, (id, edit block) => {
    blocks[id].extend(block)
    unstable(id, edit block)
  })

  expect bits(output) == bits(expected)
  for id, count in counts {
    expect adapter.muted_blocks(id) == count and bits(blocks[id]) == bits(expected_blocks[id])
  }
}
