import random

import ./plan { Plan, Stage }
import ./route { Route }
import /tests/support/helpers { effect }
import /tests/support/rigs

fn chain(hops: [Size]) -> List<Step<Int>> {
  List.filled_by(hops.size, at => {
    from = Tap { signal: at, silence: 0 }
    Step.stage(Stage { id: at, from, size: hops[at], hop: hops[at], merge: :add, shares: [] })
  })
}

test "a rehearsal that runs out of effort settles for what's known to be enough" {
  expect rehearse(chain([480, 512, 480]), enough: 1469, effort: 1000).silence == 959
  expect rehearse(chain([480, 512, 480]), enough: 1469, effort: 10).silence == 1469
}

test "a rehearsal whose pattern is too long to count settles for what's known to be enough" {
  hops: List<Size> = [1009, 1013, 1019, 1021, 1031, 1033, 1039]
  expect period_of(chain(hops)) is none
  expect rehearse(chain(hops), enough: 7158, effort: default_effort).silence == 7158
}

fn plan_of(route: Route<Int>) -> Plan<Int> { Plan.new(route, channels: 1, pass_frames: 64) }

fn three_effects() -> List<Route<Int>> { [effect(0, 480), effect(1, 512), effect(2, 480)] }

fn expect_silence_of_three_effects(route: Route<Int>) {
  plan = plan_of(route)
  plain = plan_of(:series(three_effects()))
  for effort in 0..=1000 {
    expect least_silence(plan, effort) == least_silence(plain, effort)
  }
}

test "bypasses don't change where a rehearsal runs out of effort" {
  parts = List.filled_by(3, at => Route<Int>.bypass(at, :active, three_effects()[at]))
  expect_silence_of_three_effects(:series(parts))
}

test "dry paths don't change where a rehearsal runs out of effort" (seed: u64) {
  var rng = random.new(seed)
  expect_silence_of_three_effects(rigs.with_dry_paths(edit rng, :series(three_effects())))
}

test "a tighter bound never makes a rehearsal give up sooner" {
  (hops, enough) = each(([Size(76), 112, 76, 2], Size(255)), ([534, 294, 534, 2], 1349))
  steps = chain(hops)
  for effort in 0..=1000 {
    expect rehearse(steps, enough, effort).silence <= rehearse(steps, enough + 1, effort).silence
  }
}

test "with any effort, a sum is no later than its slowest path, or than if it's rehearsed whole" (
  seed: u64,
) {
  var rng = random.new(seed)
  paths = List.filled_by(rng.below(3) + 2, _ => rigs.random_rig(edit rng, true).route)
  sum = plan_of(:sum(paths))
  alone = paths.map(path => plan_of(path))
  timing = sum.signals[sum.steps.size].timing
  for effort in 0..=600 by 3 {
    silence = least_silence(sum, effort)
    expect silence <= rehearse(outline(sum.steps, sum.steps.size), timing.lag, effort).silence
    expect alone.any(path => {
      timing.shift + silence
        <= path.signals[path.steps.size].timing.shift + least_silence(path, effort)
    })
  }
}
