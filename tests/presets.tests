// Changes that are made before the first frame.

import random
import reblock { Adapter, Route, Switch, with_passes }

import ./support/helpers { bits, delayed, effect, expect_near, one_channel, ones, scramble }
import ./support/host { Host, perform }
import ./support/rigs { Change }

// It spreads each sound two frames ahead, and its delay is 3.
fn spectral() -> Route<Int> { effect(0, 4, overlap: 2) }

test "an effect that's bypassed before the first frame is never heard" {
  var host = Host.new(:bypass(1, :active, spectral()), ones(17))
  if each(false, true) {
    host.deliver(9, (_, edit block) => block.fill(F32.nan()))
    host.adapter.reset()
  }

  var nothing = List<F32>()
  if each(false, true) {
    host.adapter.process(edit nothing, (_, _) => {})
  }

  host.adapter.set_bypass(1, :bypassed, ramp: 0)
  host.deliver(8, (_, edit block) => block.fill(F32.nan()))
  expect host.adapter.delay() == 3 and host.output.last_items(8) == delayed(ones(8), 3)
}

// The changes are made after so many of the eight frames.
fn switched(start: Switch, frames: Size, changes: List<(Switch, Int)>) -> List<F32> {
  var host = Host.new(:bypass(1, start, spectral()), ones(8))
  if frames > 0 { host.deliver(frames, (_, edit block) => block.fill(5.0)) }
  for (switch, length) in changes { host.adapter.set_bypass(1, switch, ramp: length) }
  host.deliver(8 - frames, (_, edit block) => block.fill(5.0))
  host.output
}

test "an effect that's made active before the first frame is heard ahead of it" {
  expect_near(
    switched(:bypassed, 0, [(:active, 0)]),
    [0.0, 0.73223, 4.26777, 5.0, 5.0, 5.0, 5.0, 5.0],
    1e-5,
  )
}

test "what's ahead of the first frame gets the setting that a ramp starts from" {
  expect_near(
    switched(:active, 0, [(:bypassed, 0), (:active, 4)]),
    [0.0, 0.0, 0.0, 2.0, 3.0, 4.0, 5.0, 5.0],
    1e-5,
  )

  expect_near(
    switched(:active, 0, [(:bypassed, 4)]),
    [0.0, 0.73223, 4.26777, 4.0, 3.0, 2.0, 1.0, 1.0],
    1e-5,
  )
}

test "a change after the first frame leaves what's ahead of it alone" {
  expect_near(
    switched(:active, 1, [(:bypassed, 0)]),
    [0.0, 0.73223, 4.26777, 5.0, 1.0, 1.0, 1.0, 1.0],
    1e-5,
  )
}

test "a reset before any sound ends a ramp, even for what's ahead of the first frame" {
  var host = Host.new(:bypass(1, :bypassed, spectral()), ones(12), channels: 2)
  host.adapter.set_bypass(1, :active, ramp: 1000)
  host.adapter.reset()
  host.deliver(6, (_, edit block) => block.fill(5.0))
  for channel in 0..2 {
    expect_near(one_channel(host.output, channel, 2), [0.0, 0.73223, 4.26777, 5.0, 5.0, 5.0], 1e-5)
  }
}

test "a preset covers what an earlier effect spreads ahead of the first frame" {
  paths: Route<Int> = :named_mix(1, [(:dry, 1.0), (effect(1, 1), 0.0)])
  var host = Host.new(:series([spectral(), paths]), ones(8))
  host.adapter.set_weights(1, [0.0, 1.0], ramp: 0)
  host.deliver(8, (id, edit block) => {
    for edit sample in block {
      sample = if id == 0 { 5.0 } else { -sample }
    }
  })

  expect_near(host.output, [0.0, -0.73223, -4.26777, -5.0, -5.0, -5.0, -5.0, -5.0], 1e-5)
}

test "setting controls at once, before any sound, is the same as starting that way" (seed: u64) {
  var rng = random.new(seed)
  show = rigs.random_show(edit rng, has_plain_sums: true)
  channels = rng.below(3) + 1
  var used = with_passes(show.route, rng.below(12) + 1, channels), earlier = List<Change>()
  input = rigs.odd_noise(edit rng, show.frames * channels)
  if each(false, true) {
    earlier = copy show.changes
    _ = perform(edit used, input, earlier, [], scramble)
    used.reset()
  }

  // Each setting takes over from a ramp that never got started.
  for _ in 0..rng.below(6) {
    change = Change { ..rng.choice(show.changes) else break, frame: 0, ramp: 0 }
    ramped = show.changes.filter(other => other.name == change.name)[0]
    _ = perform(edit used, [], [Change { ..ramped, frame: 0 }, change], [], scramble)
    earlier.push(change)
  }

  var made = Adapter.new(rigs.with_settings(show.route, earlier), channels)
  expect bits(perform(edit used, input, show.changes, [], scramble))
    == bits(perform(edit made, input, show.changes, [], scramble))
}
