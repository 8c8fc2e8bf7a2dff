import random

import ./plan { Plan, Stage }
import ./route { Route }
import /tests/helpers { effect }
import /tests/rigs

fn chain(hops: [Size]) -> List<Step<Int>> {
  List.filled_by(hops.size, at => {
    from = Tap { signal: at, silence: 0 }
    Step.stage(Stage { id: at, from, size: hops[at], hop: hops[at], merge: :add, shares: [] })
  })
}

test "a rehearsal that runs out of effort settles for what's known to be enough" {
  expect least_silence(chain([480, 512, 480]), enough: 1469, effort: 1000) == 959
  expect least_silence(chain([480, 512, 480]), enough: 1469, effort: 10) == 1469
}

test "so does one whose pattern is too long to count" {
  hops: List<Size> = [1009, 1013, 1019, 1021, 1031, 1033, 1039]
  expect period_of(chain(hops)) is none
  expect least_silence(chain(hops), enough: 7158, effort: default_effort) == 7158
}

test "bypasses don't change where a rehearsal runs out of effort" {
  hops: List<Size> = [480, 512, 480]
  parts = List.filled_by(hops.size, at => Route<Int>.bypass(at, :active, effect(at, hops[at])))
  steps = Plan<Int>.new(:series(parts), channels: 1, pass_frames: 64).steps
  for effort in 0..=1000 {
    expect least_silence(steps, 1469, effort) == least_silence(chain(hops), 1469, effort)
  }
}

test "nor do dry paths" (seed: u64) {
  var rng = random.new(seed)
  hops: List<Size> = [480, 512, 480]
  route = rigs.with_dry_paths(edit rng, :series(hops.map(hop => effect(0, hop))))
  steps = Plan<Int>.new(route, channels: 1, pass_frames: 64).steps
  for effort in 0..=1000 {
    expect least_silence(steps, 1469, effort) == least_silence(chain(hops), 1469, effort)
  }
}

test "a tighter bound never makes a rehearsal give up sooner" {
  (hops, enough) = each(([Size(76), 112, 76, 2], Size(255)), ([534, 294, 534, 2], 1349))
  steps = chain(hops)
  for effort in 0..=1000 {
    expect least_silence(steps, enough, effort) <= least_silence(steps, enough + 1, effort)
  }
}
