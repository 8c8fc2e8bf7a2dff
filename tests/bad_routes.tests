// Which routes `Adapter.new` refuses, and why.

import reblock { Adapter, Blocks, Problem, Route }

import ./support/helpers { effect, limited }

test "a count of channels that's empty or absurd is refused" {
  expect Adapter.new(effect(0, 4), channels: 0) fails :bad_channels(0)
  expect Adapter.new(effect(0, 4), channels: Int.max_value()) fails :too_large
  expect Adapter.new(effect(0, 1 << 47), channels: 1 << 20) fails :too_large
}

test "a block size that's empty or absurd is refused" {
  expect Adapter.new(effect(0, 0)) fails :bad_size(0)
  expect Adapter.new(effect(0, Int.min_value())) fails :bad_size(_)
  expect Adapter.new(effect(0, Int.max_value())) fails :too_large
  expect Adapter.new(:series([effect(0, 1 << 47), effect(1, 1 << 48)])) fails :too_large
}

test "an overlap has to leave something new in each block" {
  overlap = each(-1, 4, 5)
  expect Adapter.new(effect(0, 4, overlap)) fails Problem.bad_overlap(overlap)
}

test "a latency that's negative or absurd is refused" {
  expect Adapter.new(:effect(0, Blocks { size: 4, latency: -1 })) fails :bad_latency(-1)
  expect Adapter.new(:effect(0, Blocks { size: 4, latency: Int.max_value() })) fails :too_large
}

test "a limit has to be finite and above 0" {
  bad = each(F32(0), -0.0, -1.0, F32.nan(), F32.infinity(), -F32.infinity())
  expect Adapter.new(limited(0, 2, bad)) fails :bad_limit(_)
  expect Adapter.new(limited(0, 2, each(F32(1e-45), 1.0, F32.max_value()))) succeeds
}

test "a mix needs a path, and weights that can total one" {
  expect Adapter<Int>.new(each(Route<Int>.mix([]), :sum([]))) fails :no_paths
  expect Adapter<Int>.new(:mix([(:dry, 0.0), (:dry, 0.0)])) fails :bad_weights
  weight = each(F32(-1), F32.nan(), F32.infinity())
  expect Adapter<Int>.new(:mix([(:dry, 5.0), (:dry, weight)])) fails :bad_weights
}

test "a named mix needs a path, and weights that can total one" {
  expect Adapter<Int>.new(:named_mix(1, [])) fails :no_paths
  expect Adapter<Int>.new(:named_mix(1, [(:dry, 0.0), (:dry, 0.0)])) fails :bad_weights
}

test "two controls can't share a name, wherever they stand" {
  knob: Route<Int> = :named_mix(100, [(:dry, 1.0), (effect(0, 4), 0.0)])
  route = each(
    Route<Int>.series([knob, :named_mix(1, [(:dry, 1.0)]), knob]),
    :sum([knob, knob]),
    :bypass(100, :active, knob),
    :series([:bypass(1, :active, :dry), :bypass(1, :bypassed, :dry)]),
    :named_mix(100, [(knob, 1.0)]),
  )

  expect Adapter.new(route) fails :duplicate_name
}

test "a name may equal an effect's id" {
  expect Adapter<Int>.new(:named_mix(7, [(effect(7, 4), 1.0)])) succeeds
  expect Adapter<Int>.new(:bypass(7, :active, effect(7, 4))) succeeds
}

test "a route is refused for its channels before its sizes, and for those before its names" {
  bypass: Route<Int> = :bypass(1, :active, :dry)
  route: Route<Int> = :series([bypass, bypass, effect(0, 0)])
  expect Adapter.new(route, channels: 0) fails :bad_channels(0)
  expect Adapter.new(route, channels: 1) fails :bad_size(0)
}

test "a mix is refused for its weights before its paths" {
  paths: List<(Route<Int>, F32)> = [(effect(0, 0), 0.0)]
  expect Adapter.new(each(Route.mix(paths), :named_mix(1, paths))) fails :bad_weights
}

test "a refused route says what's wrong" {
  problem = each(
    (Problem.bad_size(0), "size"),
    (:bad_overlap(9), "overlap"),
    (:bad_latency(-1), "latency"),
    (:bad_limit(0.0), "limit"),
    (:bad_channels(0), "channel"),
    (:no_paths, "path"),
    (:bad_weights, "weights"),
    (:duplicate_name, "name"),
    (:too_large, "memory"),
  )

  expect "{problem.0}".contains(problem.1)
}
