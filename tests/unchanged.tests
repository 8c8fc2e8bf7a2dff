// The main promise: effects that change nothing give the input, late by exactly the delay.
// tests/controls.tests and tests/limits.tests try it with controls and with limits.

import random
import reblock { Adapter, Route, with_passes }

import ./support/checks { expect_only_delayed }
import ./support/helpers { bits, counting, delayed, effect }
import ./support/host { play }
import ./support/rigs

test "unchanged blocks in series give the input, late by the delay" {
  route: Route<Int> = :series([effect(0, each(1..6)), effect(1, each(1..6)), effect(2, 4)])
  var adapter = with_passes(route, each(1, 3, 50))
  output = play(edit adapter, counting(150), [1, 7, 0, 2, 40], (_, _) => {})
  expect output == delayed(counting(150), adapter.delay())
}

test "unchanged blocks give back the input with any overlap" {
  size = each(1..10)
  var adapter = with_passes(effect(0, size, overlap: each(0..size)), each(1, 4))
  input = counting(60).map(sample => 1.0 / sample)
  expect play(edit adapter, input, [1, 7, 0, 2], (_, _) => {}) == delayed(input, size - 1)
  expect adapter.delay() == size - 1
}

test "unchanged blocks keep even the oddest floats" {
  slow = effect(0, 7, overlap: 5)
  route = each(slow, :mix([(slow, 0.3), (:dry, 0.7)]), :mix([(effect(1, 3), 1.0), (slow, 0.0)]))
  input = rigs.odd_floats.repeat(4)
  var adapter = Adapter.new(route)
  expect bits(play(edit adapter, input, [], (_, _) => {})) == bits(delayed(input, 6))
}

test "any route of unchanged blocks gives the input, late by the delay" (seed: u64) {
  var rng = random.new(seed)
  show = rigs.plain_show(rigs.random_rig(edit rng, has_plain_sums: false), outlasts: 200)
  var adapter = with_passes(show.route, rng.below(12) + 1)
  input = rigs.odd_noise(edit rng, show.frames)
  expect_only_delayed(edit adapter, show, input, rigs.random_deliveries(edit rng))
}

// A stereo rig with the sizes that real effects use.
test "real sizes and deliveries give the input, late by the delay" {
  paths: Route<Int> = :mix([(:dry, 0.2), (effect(1, 8192, 6144), 0.7), (effect(2, 441), 0.1)])
  route: Route<Int> = :series([effect(0, 64), paths, effect(3, 480, 160)])
  var adapter = Adapter.new(route, channels: 2), rng = random.new(1)
  input = rigs.odd_noise(edit rng, 2 * 96_000)
  deliveries = List.filled_by(100, _ => Size(rng.below(1500)))
  output = play(edit adapter, input, deliveries, (_, _) => {})
  expect bits(output) == bits(delayed(input, 2 * adapter.delay()))
}

// The sound outlasts the delay by about three of the longest hops.
test "any route of real sizes gives the input, late by the delay" (seed: u64) {
  var rng = random.new(seed)
  rig = rigs.random_rig(edit rng, has_plain_sums: false, scale: :real)
  show = rigs.plain_show(rig, outlasts: 12_000)
  var adapter = Adapter.new(show.route, channels: rng.below(2) + 1)
  input = rigs.odd_noise(edit rng, show.frames * adapter.channels())
  expect_only_delayed(edit adapter, show, input, rigs.real_deliveries(edit rng))
}

// The claims on `Adapter.new` would let it refuse any route, and the random ones are all modest.
test "routes far larger than the random ones are accepted, and give the input" {
  var nested = effect(0, 3)
  for _ in 0..200 {
    nested = :mix([(:series([nested, effect(0, 3)]), 1.0), (:dry, 1.0)])
  }

  (route, channels, delay) = each(
    (effect(0, 64, overlap: 48), 128, 63),
    (effect(0, 512, overlap: 511), 1, 511),
    (:mix(List.filled_by(300, at => (effect(at, at + 1), F32(1)))), 1, 299),
    (:series(List.filled(300, effect(0, 32))), 2, 31),
    (nested, 1, 2),
  )

  var adapter = Adapter.new(route, channels)
  input = counting(1500 * channels)
  expect adapter.delay() == delay
  expect play(edit adapter, input, [1, 70], (_, _) => {}) == delayed(input, delay * channels)
}
