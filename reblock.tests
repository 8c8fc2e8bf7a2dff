// The tests that need the adapter's private parts, which are those of its memory. The rest are in
// tests/, by subject.

import random

import ./tests/support/rigs

// Short passes make the rings small enough to wrap many times in a short sound.
pub fn with_passes(route: Route<Int>, pass_frames: Size, channels: Int = 1) -> Adapter<Int>
    fails Problem {
  Adapter.with_passes(route, pass_frames, channels)
}

// The claims only say that each buffer is large enough.
test "no buffer is much larger than a pass and all of the route's blocks" (seed: u64) {
  var rng = random.new(seed)
  rig = rigs.random_rig(edit rng, has_plain_sums: true, scale: each(rigs.Scale.all))
  limits = rigs.random_limits(edit rng, rig, [1.0])
  adapter = Adapter.new(each(rig.route, rigs.with_limits(rig.route, limits)))

  // A ring holds what's waiting and what a pass sets free, and has room for one more block.
  held = rig.effects.sum(blocks => blocks.size + blocks.latency)
  for signal in adapter.plan.signals {
    expect signal.history + signal.draft_size <= default_pass_frames + 3 * held
  }

  expect adapter.scratch.size <= (rig.effects.map(blocks => blocks.size).max() else 0)
}

test "a control keeps no more shares than a pass and all of the route's blocks" (seed: u64) {
  var rng = random.new(seed)
  rig = rigs.random_rig(edit rng, has_plain_sums: true, scale: each(rigs.Scale.all))
  held = rig.effects.sum(blocks => blocks.size + blocks.latency)
  adapter = Adapter.new(rigs.random_panel(edit rng, rig.route).route)
  expect adapter.faders.all(fader => fader.shares.history <= default_pass_frames + held)
  expect Adapter.new(rig.route).faders.is_empty()
}
