// Named mixes and bypasses, and changes to them while the sound plays.

import random
import reblock { Adapter, Blocks, Refusal, Route, Switch, with_passes }

import ./support/checks { expect_like_model, expect_only_delayed }
import ./support/helpers {
  bits, counting, delayed, effect, expect_near, one_channel, ones, scale, scramble,
  scramble_channels,
}
import ./support/host { Host, perform, play }
import ./support/rigs { Change }

const knob_name = 100

// A dry path that's heard, and an effect with blocks of 4 that isn't.
fn knob() -> Route<Int> { :named_mix(knob_name, [(:dry, 1.0), (effect(0, 4), 0.0)]) }

test "a named mix starts with the weights in its route" {
  var adapter = Adapter<Int>.new(:named_mix(1, [(effect(8, 2), 3.0), (effect(16, 3), 1.0)]))
  var samples = counting(4)
  adapter.process(edit samples, (id, edit block) => block.fill(F32(id)))
  expect adapter.delay() == 2 and samples == [0.0, 0.0, 10.0, 10.0]
}

test "a bypass starts as its part or as that part's input, and is as late either way" {
  (switch, gain) = each((Switch.active, F32(-1)), (:bypassed, 1.0))
  var adapter = Adapter<Int>.new(:bypass(1, switch, effect(0, 4))), samples = counting(9)
  adapter.process(edit samples, (_, edit block) => scale(edit block, -1.0))

  expect adapter.delay() == 3 and samples == delayed(counting(9).map(sample => gain * sample), 3)
}

// The knob's effect writes zeros, and the others change nothing.
fn mute(id: Int, edit block: [F32]) {
  if id == 0 { block.fill(0.0) }
}

const fade: List<F32> = [0.0, 0.0, 0.0, 1.0, 1.0, 1.0, 1.0, 1.0, 0.75, 0.5, 0.25, 0.0, 0.0, 0.0]

test "a fade starts on the next frame, and is heard one delay later" {
  var host = Host.new(knob(), ones(14))
  host.deliver(5, mute)
  host.adapter.set_weights(knob_name, [0.0, 1.0], ramp: 4)
  host.deliver(9, mute)
  expect host.adapter.delay() == 3 and host.output == fade
}

test "a change takes over from an unfinished ramp, and a reset ends one" {
  var host = Host.new(knob(), ones(22))
  host.deliver(5, mute)
  host.adapter.set_weights(knob_name, [0.0, 1.0], ramp: 4)
  host.deliver(2, mute)
  host.adapter.set_weights(knob_name, [3.0, 0.0], ramp: 2)
  host.deliver(7, mute)
  expect host.output == [0.0, 0.0, 0.0, 1.0, 1.0, 1.0, 1.0, 1.0, 0.75, 0.5, 0.75, 1.0, 1.0, 1.0]

  host.adapter.set_weights(knob_name, [1.0, 3.0], ramp: 1000)
  host.deliver(2, mute)
  host.adapter.reset()
  host.deliver(6, mute)
  expect host.output[16..] == [0.0, 0.0, 0.0, 0.25, 0.25, 0.25]
}

fn knob_in_bypass() -> Route<Int> { :bypass(1, :active, knob()) }

test "a mix and the bypass around it can ramp at once" {
  var host = Host.new(knob_in_bypass(), ones(8))
  host.adapter.set_weights(knob_name, [0.0, 1.0], ramp: 4)
  host.adapter.set_bypass(1, :bypassed, ramp: 4)
  host.deliver(8, mute)
  expect host.output == [0.0, 0.0, 0.0, 0.8125, 0.75, 0.8125, 1.0, 1.0]
}

test "three paths ramp evenly, from shares that were set at once" {
  route: Route<Int> = :named_mix(1, [(:dry, 1.0), (effect(2, 2), 1.0), (effect(4, 1), 1.0)])
  var host = Host.new(route, ones(6))
  host.adapter.set_weights(1, [1.0, 0.0, 0.0], ramp: 0)
  host.adapter.set_weights(1, [0.0, 2.0, 2.0], ramp: 4)
  host.deliver(6, (gain, edit block) => scale(edit block, F32(gain)))

  expect host.adapter.delay() == 1
  expect_near(host.output, [0.0, 1.5, 2.0, 2.5, 3.0, 3.0], 1e-6)
}

test "a bypass keeps time with an effect that looks ahead, which still gets every block" {
  var host = Host.new(:bypass(1, :active, :effect(0, Blocks { size: 4, latency: 2 })), counting(14))
  var given = List<List<F32>>(), held = [F32(0); 2]
  for (switch, frames) in [(Switch.active, 3), (:bypassed, 3), (:active, 8)] {
    host.adapter.set_bypass(1, switch, ramp: 0)
    host.deliver(frames, (_, edit block) => {
      given.push(copy block)
      for at, edit sample in block { sample = replace(edit held[at % 2], -sample) }
    })
  }

  expect host.adapter.delay() == 5
  expect host.output == [0.0, 0.0, 0.0, 0.0, 0.0, -1.0, -2.0, -3.0, 4.0, 5.0, 6.0, -7.0, -8.0, -9.0]
  expect given == [[1.0, 2.0, 3.0, 4.0], [5.0, 6.0, 7.0, 8.0], [9.0, 10.0, 11.0, 12.0]]
}

test "a change on every frame is heard, in the middle of a stereo series" {
  route: Route<Int> = :series([effect(1, 4, overlap: 2), knob(), effect(2, 5)])
  var host = Host.new(route, counting(16).flat_map(sample => [sample, -sample].list()), channels: 2)
  for frame in 1..=16 {
    dry = F32(frame % 2)
    host.adapter.set_weights(knob_name, [dry, 1.0 - dry], ramp: 0)
    host.deliver(1, mute)
  }

  expect host.adapter.delay() == 9 and host.output[..18].all(sample => sample == 0.0)
  expect host.output[18..]
    == [1.0, -1.0, 0.0, 0.0, 3.0, -3.0, 0.0, 0.0, 5.0, -5.0, 0.0, 0.0, 7.0, -7.0]
}

test "no change is lost, even with one on every frame of a long delay" {
  late: Route<Int> = :effect(0, Blocks { size: 5000, latency: 7000 })
  var adapter = Adapter<Int>.new(:series([late, :bypass(1, :active, effect(1, 4096))]))
  changes = List.filled_by(20_000, frame => {
    Change { frame, name: 1, setting: :switch(Switch.all[frame % 3 % 2]), ramp: 0 }
  })

  // The first effect plays a steady 1, and the second mutes it.
  input = counting(changes.size + adapter.delay())
  output = perform(edit adapter, input, changes, [], (id, edit block) => block.fill(F32(1 - id)))
  expect output[adapter.delay()..] == changes.map(change => F32(change.frame % 3 % 2))
}

test "a broken effect is heard only on the frames where it has a share" {
  nan = F32.nan()
  var host = Host.new(:bypass(1, :bypassed, effect(0, 2)), counting(9))
  host.deliver(3, (_, edit block) => block.fill(nan))
  host.adapter.set_bypass(1, :active, ramp: 2)
  host.deliver(2, (_, edit block) => block.fill(nan))
  host.adapter.set_bypass(1, :bypassed, ramp: 2)
  host.deliver(4, (_, edit block) => block.fill(nan))
  expect host.adapter.delay() == 1
  expect bits(host.output) == bits([0.0, 1.0, 2.0, 3.0, nan, nan, nan, 7.0, 8.0])
}

test "a real chain keeps its delay and every bit, while its bypasses flip" {
  set_time_limit(120s)
  sizes = [441, 1000, 1023, 4096, 4096, 4096, 4096]
  parts = List.filled_by(sizes.size, at => Route.bypass(at, :active, effect(at, sizes[at])))
  var rng = random.new(1), is_bypassed = [false; 7]
  var host = Host.new(:series(parts), rigs.noise(edit rng, 2 * 480_000), channels: 2)
  while host.output.size < host.input.size {
    at = rng.below(sizes.size)
    is_bypassed[at] = not is_bypassed[at]
    host.adapter.set_bypass(at, if is_bypassed[at] { :bypassed } else { :active }, ramp: 480)
    host.deliver(min(rng.below(1000) + 1, (host.input.size - host.output.size) / 2), (_, _) => {})
  }

  expect host.adapter.delay() == 6556 and bits(host.output) == bits(delayed(host.input, 2 * 6556))
}

test "a change that's refused doesn't disturb a fade" {
  var host = Host.new(knob(), ones(14))
  host.deliver(5, mute)
  host.adapter.set_weights(knob_name, [0.0, 1.0], ramp: 4)
  host.deliver(2, mute)

  edit adapter = host.adapter
  expect adapter.set_weights(0, [1.0, 0.0], ramp: 0) fails :unknown_name
  expect adapter.set_bypass(knob_name, :bypassed, ramp: 0) fails :wrong_kind
  expect adapter.set_weights(knob_name, [1.0, 0.0, 0.0], ramp: 0) fails :wrong_count(2)
  expect adapter.set_weights(knob_name, [], ramp: 0) fails :wrong_count(2)
  expect adapter.set_weights(knob_name, [0.0, 0.0], ramp: 0) fails :bad_weights
  expect adapter.set_weights(knob_name, [-1.0, 2.0], ramp: 0) fails :bad_weights
  expect adapter.set_weights(knob_name, [F32.nan(), 1.0], ramp: 0) fails :bad_weights
  expect adapter.set_weights(knob_name, [F32.infinity(), 1.0], ramp: 0) fails :bad_weights
  expect adapter.set_weights(knob_name, [1.0, 0.0], ramp: -1) fails :bad_ramp(-1)

  host.deliver(7, mute)
  expect host.output == fade
}

test "a bypass refuses weights, and a negative ramp" {
  var adapter = Adapter<Int>.new(:bypass(1, :active, effect(0, 4)))
  expect adapter.set_weights(1, [1.0, 0.0], ramp: 0) fails :wrong_kind
  expect adapter.set_bypass(1, :bypassed, ramp: Int.min_value()) fails :bad_ramp(_)
  expect adapter.set_bypass(0, :bypassed, ramp: 0) fails :unknown_name
}

test "a named mix of one path takes one weight, and is always that path" {
  var host = Host.new(:named_mix(1, [(effect(0, 2), 3.0)]), counting(4))
  host.adapter.set_weights(1, [0.5], ramp: 4)
  expect host.adapter.set_weights(1, [0.0], ramp: 4) fails :bad_weights
  expect host.adapter.set_weights(1, [1.0, 1.0], ramp: 4) fails :wrong_count(1)

  host.deliver(4, (_, edit block) => scale(edit block, -1.0))
  expect host.output == [0.0, -1.0, -2.0, -3.0]
}

test "a change that's wrong in several ways is refused for its name, kind, count or weights first" {
  var adapter = Adapter.new(knob_in_bypass())
  expect adapter.set_weights(2, [0.0, 0.0, 0.0], ramp: -1) fails :unknown_name
  expect adapter.set_weights(1, [0.0, 0.0, 0.0], ramp: -1) fails :wrong_kind
  expect adapter.set_weights(knob_name, [0.0, 0.0, 0.0], ramp: -1) fails :wrong_count(2)
  expect adapter.set_weights(knob_name, [0.0, 0.0], ramp: -1) fails :bad_weights
}

test "a refused change says what's wrong" {
  (refusal, word) = each(
    (Refusal.unknown_name, "name"),
    (:wrong_kind, "bypass"),
    (:wrong_count(2), "2"),
    (:bad_weights, "finite"),
    (:bad_ramp(-1), "ramp"),
  )

  expect "{refusal}".contains(word)
}

// The tests below make random changes to random routes.

test "unchanged blocks give the input, whatever is done to the controls" (seed: u64) {
  var rng = random.new(seed)
  show = rigs.random_show(edit rng, has_plain_sums: false, scale: each(rigs.Scale.all))
  channels = rng.below(3) + 1
  var adapter = with_passes(show.route, rng.below(show.frames / 8) + 1, channels)
  input = rigs.odd_noise(edit rng, show.frames * channels)
  expect_only_delayed(edit adapter, show, input, rigs.random_deliveries(edit rng))
}

test "any changes sound like the plain model, down to which frames a NaN reaches" (seed: u64) {
  var rng = random.new(seed)
  show = rigs.random_show(edit rng, has_plain_sums: true)
  var adapter = with_passes(show.route, rng.below(12) + 1)
  input = rigs.noise(edit rng, show.frames)
  has_broken_effect = each(false, true)
  _ = expect_like_model(
    edit adapter,
    show,
    input,
    rigs.random_deliveries(edit rng),
    (id, edit block) => {
      if has_broken_effect and id == 1 { block.fill(F32.nan()) } else { scramble(id, edit block) }
    },
  )
}

test "changes on routes of real sizes sound like the plain model" (seed: u64) {
  set_time_limit(120s)
  var rng = random.new(seed)
  show = rigs.random_show(edit rng, has_plain_sums: true, scale: :real)
  var adapter = Adapter.new(show.route)
  input = rigs.noise(edit rng, show.frames)
  _ = expect_like_model(edit adapter, show, input, rigs.real_deliveries(edit rng), scramble)
}

test "changes sound the same in every channel, however the deliveries are divided" (seed: u64) {
  var rng = random.new(seed)
  show = rigs.random_show(edit rng, has_plain_sums: true)
  channels = rng.below(3) + 1
  var divided = with_passes(show.route, rng.below(12) + 1, channels)
  input = rigs.noise(edit rng, show.frames * channels)
  output = perform(
    edit divided,
    input,
    show.changes,
    rigs.random_deliveries(edit rng),
    (id, edit block) => { scramble_channels(id, edit block, channels) },
  )

  for channel in 0..channels {
    var whole = Adapter.new(show.route)
    alone = perform(edit whole, one_channel(input, channel, channels), show.changes, [], scramble)
    expect bits(one_channel(output, channel, channels)) == bits(alone)
  }
}

test "after a reset, controls give the bits of fixed mixes with their latest settings" (seed: u64) {
  var rng = random.new(seed)
  show = rigs.random_show(edit rng, has_plain_sums: true)
  var used = with_passes(show.route, rng.below(12) + 1)
  var fixed = Adapter.new(rigs.with_fixed_mixes(rigs.with_settings(show.route, show.changes)))
  input = rigs.noise(edit rng, show.frames)
  _ = perform(edit used, input, show.changes, [], scramble)
  used.reset()
  expect bits(play(edit used, input, [], scramble)) == bits(play(edit fixed, input, [], scramble))
}

test "once their ramps have ended, controls give the bits of fixed mixes" (seed: u64) {
  var rng = random.new(seed)
  show = rigs.random_show(edit rng, has_plain_sums: true)
  var moved = with_passes(show.route, rng.below(12) + 1)
  var fixed = Adapter.new(rigs.with_fixed_mixes(rigs.with_settings(show.route, show.changes)))

  // The last ramp has ended by then, and nothing is left of it in any block.
  settled = 3 * show.frames + moved.delay() + show.rig.effects.sum(blocks => 2 * blocks.size)
  input = rigs.noise(edit rng, settled + 50)
  expect bits(perform(edit moved, input, show.changes, [], scramble)[settled..])
    == bits(play(edit fixed, input, [], scramble)[settled..])
}

test "effects get their blocks on the same frames, whether or not they're heard" (seed: u64) {
  var rng = random.new(seed)
  show = rigs.random_show(edit rng, has_plain_sums: true)
  var with_controls = Adapter.new(show.route), without = Adapter.new(show.rig.route)
  for frame in 0..show.frames {
    due = show.changes.filter(change => change.frame == frame)
    changes = due.map(change => Change { ..change, frame: 0 })
    var calls = List<(Int, Int)>(), expected = List<(Int, Int)>()
    _ = perform(
      edit with_controls,
      [1.0],
      changes,
      [],
      (id, edit block) => calls.push((id, block.size)),
    )
    _ = play(edit without, [1.0], [], (id, edit block) => expected.push((id, block.size)))
    expect calls == expected
  }
}
