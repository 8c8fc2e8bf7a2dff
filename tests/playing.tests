// What any route sounds like if its effects change their blocks, for any deliveries and channels,
// and after a reset.

import random
import reblock { Adapter, Route, with_passes }
import sim
import tasks

import ./support/checks { expect_like_model }
import ./support/helpers { bits, counting, effect, one_channel, scramble, scramble_channels }
import ./support/host { play }
import ./support/rigs

test "any route sounds like the plain model" (seed: u64) {
  var rng = random.new(seed)
  show = rigs.plain_show(rigs.random_rig(edit rng, has_plain_sums: true), outlasts: 100)
  var adapter = with_passes(show.route, rng.below(12) + 1)
  input = rigs.noise(edit rng, show.frames)
  output = expect_like_model(edit adapter, show, input, rigs.random_deliveries(edit rng), scramble)
  expect not output.any(sample => sample.is_nan())
}

// The sound outlasts the delay by about three of the longest hops.
test "any route of real sizes sounds like the plain model, however it's delivered" (seed: u64) {
  var rng = random.new(seed)
  rig = rigs.random_rig(edit rng, has_plain_sums: true, scale: :real)
  show = rigs.plain_show(rig, outlasts: 12_000)
  var adapter = Adapter.new(show.route)
  input = rigs.noise(edit rng, show.frames)
  output = expect_like_model(edit adapter, show, input, rigs.real_deliveries(edit rng), scramble)
  expect not output.any(sample => sample.is_nan())

  adapter.reset()
  expect bits(play(edit adapter, input, [], scramble)) == bits(output)
}

test "the deliveries never change the output" (seed: u64) {
  var rng = random.new(seed)
  route = rigs.random_rig(edit rng, has_plain_sums: true).route
  var whole = Adapter.new(route), divided = with_passes(route, rng.below(12) + 1)
  input = rigs.noise(edit rng, whole.delay() + 200)
  deliveries = rigs.random_deliveries(edit rng)
  expected = play(edit whole, input, [], scramble)
  expect bits(play(edit divided, input, deliveries, scramble)) == bits(expected)
}

test "each channel sounds as it would alone" (seed: u64) {
  var rng = random.new(seed)
  route = rigs.random_rig(edit rng, has_plain_sums: true).route
  channels = rng.below(4) + 2
  var adapter = with_passes(route, rng.below(12) + 1, channels)
  input = rigs.noise(edit rng, (adapter.delay() + 100) * channels)
  output = play(edit adapter, input, rigs.random_deliveries(edit rng), (id, edit block) => {
    scramble_channels(id, edit block, channels)
  })

  for channel in 0..channels {
    var mono = Adapter.new(route)
    alone = play(edit mono, one_channel(input, channel, channels), [], scramble)
    expect mono.delay() == adapter.delay()
    expect bits(one_channel(output, channel, channels)) == bits(alone)
  }
}

// Nothing else would go wrong in the call itself, but the channels would be swapped from then on.
test "a delivery that ends partway through a frame panics" {
  route = each(Route<Int>.dry, effect(0, 4, overlap: 1))
  (channels, size) = each((2, 1), (2, 7), (3, 4), (2, 2049))
  sim.allow_panics(1)
  expect deliver_once(route, channels, size - size % channels) succeeds
  expect deliver_once(route, channels, size) fails tasks.StopReport { reason: :panic, .. }
}

fn deliver_once(route: Route<Int>, channels: Int, size: Size) {
  tasks.isolated(() => {
    var adapter = Adapter.new(route, channels), samples = counting(size)
    adapter.process(edit samples, (_, _) => {})
  })
}

test "after a reset, nothing of the old sound is heard" (seed: u64) {
  var rng = random.new(seed)
  route = rigs.random_rig(edit rng, has_plain_sums: true).route
  var used = with_passes(route, rng.below(12) + 1), fresh = Adapter.new(route)
  _ = play(edit used, rigs.noise(edit rng, rng.below(100)), [], scramble)
  used.reset()

  input = rigs.noise(edit rng, fresh.delay() + 50)
  expect bits(play(edit used, input, [], scramble)) == bits(play(edit fresh, input, [], scramble))
}
