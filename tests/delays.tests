// How late a route is. src/silence.tests tries the search behind that with less effort.

import random
import reblock { Adapter, Blocks, Route }

import ./support/helpers { counting, delayed, effect, even_mix, nine_primes, series_of }
import ./support/host { Host, play }
import ./support/model
import ./support/rigs

fn expect_late_by(route: Route<Int>, delay: Size, channels: Size = 1) {
  frames = delay + 10_000
  var host = Host.new(route, counting(frames * channels), channels)
  expect host.adapter.delay() == delay
  host.deliver(frames, (_, _) => {})
  expect host.output == delayed(host.input, delay * channels)
}

test "a route with no effects has no delay" {
  var adapter = Adapter<Int>.new(each(Route<Int>.dry, :series([])))
  expect adapter.delay() == 0
  expect play(edit adapter, counting(3000), [1], (_, edit block) => block.fill(0.0))
    == counting(3000)
}

fn delay_of_series(sizes: List<Int>) -> Size { Adapter.new(series_of(sizes)).delay() }

test delay_of_series {
  [256, 256, 256]    => 255
  [512, 64, 512]     => 511
  [64, 1024]         => 1023
  [480, 512]         => 959
  [480, 512, 480]    => 959
  [441, 512]         => 951
  [262_144, 262_144] => 262_143
}

test "with any less delay, some delivery would run short" (seed: u64) {
  var rng = random.new(seed)
  route = rigs.random_rig(edit rng, has_plain_sums: true).route

  // A rig's hops are from 1 to 6, so its pattern repeats every 60 samples.
  shortfalls = List.filled_by(180, supplied => supplied - model.finished(route, supplied))
  expect Adapter.new(route).delay() == model.shift(route) + try shortfalls.max()
}

// Series whose pattern is too long to rehearse.

test "a route whose pattern is too long to rehearse still keeps its delay" {
  var adapter = Adapter.new(nine_primes(), channels: 2)
  input = counting(2 * 5000)
  expect play(edit adapter, input, [1, 999], (_, _) => {}) == delayed(input, 2 * adapter.delay())
}

test "a series of odd sizes is later than it need be, by just the delay that it reports" {
  expect_late_by(series_of([4096, 441, 1000, 960, 1023, 2048]), 9521, channels: each(1, 2))
}

test "blocks that line up don't wait for each other, even after odd sizes" {
  expect delay_of_series([441, 1000, 1023, 4096, 4096, 4096, 4096])
    == delay_of_series([441, 1000, 1023, 4096])
}

test "more channels don't add to the delay of odd sizes" {
  expect Adapter.new(nine_primes(), channels: each(1, 2, 8)).delay() == 1058
}

test "without a rehearsal, any route has the same delay for any count of channels" (seed: u64) {
  var rng = random.new(seed)
  rig = rigs.random_rig(edit rng, has_plain_sums: true)
  route: Route<Int> = :series([nine_primes(), rig.route])
  expect Adapter.new(route, channels: rng.below(7) + 2).delay() == Adapter.new(route).delay()
}

test "without a rehearsal, no series waits for samples that always come together" (seed: u64) {
  var rng = random.new(seed)
  effects = rigs.random_rig(edit rng, has_plain_sums: true).effects
  chain: Route<Int> = :series(effects.map(blocks => Route.effect(0, blocks)))

  // Every hop from 1 to 6 divides 60.
  feeder: Route<Int> = :series([nine_primes(), effect(0, 60)])
  paths: Route<Int> = :sum([:dry, effect(0, rng.below(6) + 1)])
  expect Adapter<Int>.new(:series([feeder, paths, chain])).delay()
    == Adapter.new(feeder).delay() + model.shift(chain)
}

// Dry paths and controls.

test "dry paths never change a route's delay" (seed: u64) {
  var rng = random.new(seed)
  rig = rigs.random_rig(edit rng, has_plain_sums: true, scale: each(rigs.Scale.all))
  route = each(
    rig.route,
    :series([nine_primes(), rig.route, effect(0, 60)]),
    :sum([rig.route, nine_primes()]),
  )

  channels = rng.below(2) + 1
  expect Adapter.new(rigs.with_dry_paths(edit rng, route), channels).delay()
    == Adapter.new(route, channels).delay()
}

test "controls never change a route's delay" (seed: u64) {
  var rng = random.new(seed)
  rig = rigs.random_rig(edit rng, has_plain_sums: true, scale: each(rigs.Scale.all))
  fixed = each(rig.route, :series([nine_primes(), rig.route, effect(0, 60)]))
  channels = rng.below(2) + 1
  expect Adapter.new(rigs.random_panel(edit rng, fixed).route, channels).delay()
    == Adapter.new(fixed, channels).delay()
}

test "a bypass doesn't make later blocks wait, even after odd sizes" {
  odd = series_of([441, 1000, 1023])
  large = effect(0, 4096)
  expect Adapter<Int>.new(:series([odd, :bypass(1, :active, large), large])).delay() == 6556
}

fn four(part: Route<Int>) -> Route<Int> { :series(List.filled(4, part)) }

test "wet and dry mixes are as late as their effects alone, beside odd sizes" {
  odd = series_of([441, 1000, 1023])
  wet = effect(0, 4096)
  mixes = each(
    four(even_mix([:dry, wet])),
    four(even_mix([wet, :dry])),
    :series(List.filled_by(4, name => Route.named_mix(name, [(:dry, 1.0), (wet, 1.0)]))),
  )

  (route, plain) = each(([odd, mixes], [odd, four(wet)]), ([mixes, odd], [four(wet), odd]))
  channels = each(1, 2)
  delay = Adapter<Int>.new(:series(plain), channels).delay()
  expect delay <= 6556
  expect_late_by(:series(route), delay, channels)
}

test "wet and dry sums are as late as their effects alone, after odd sizes" {
  odd = series_of([441, 1000, 1023])
  wet = effect(0, 4096)
  expect Adapter<Int>.new(:series([odd, four(:sum([:dry, wet]))])).delay()
    == Adapter<Int>.new(:series([odd, four(wet)])).delay()
}

test "wet and dry mixes add no delay in parallel with odd sizes" {
  mixes = four(even_mix([:dry, effect(0, 4096)]))
  route: Route<Int> = :sum([mixes, effect(0, 441), effect(0, 1000), effect(0, 1023)])
  expect Adapter.new(route).delay() == 4095
}

// Parallel paths.

test "parallel paths are no later than the slowest would be alone" (seed: u64) {
  var rng = random.new(seed)
  paths = List.filled_by(rng.below(4) + 2, _ => {
    rigs.random_rig(edit rng, has_plain_sums: true, scale: :real).route
  })

  channels = rng.below(2) + 1
  slowest = try paths.map(path => Adapter.new(path, channels).delay()).max()
  mix = even_mix(paths)
  route = each(:sum(paths), rigs.random_panel(edit rng, rigs.with_dry_paths(edit rng, mix)).route)
  expect Adapter.new(route, channels).delay() <= slowest
}

test "fast paths with odd sizes don't add to the delay of a slow one" {
  slow: Route<Int> = :series([effect(0, 4096), effect(1, 4096)])
  sizes: List<Int> = each([441, 1000, 1023], [1009, 1013])
  expect Adapter.new(slow).delay() == 4095
  expect Adapter.new(:sum([slow] + sizes.map(size => effect(2, size)))).delay() == 4095
}

// The first path is the slowest, unless the second has a long latency.
fn four_paths(latency: Int = 0) -> List<Route<Int>> {
  second: Route<Int> = :effect(1, Blocks { size: 441, latency })
  [series_of([960, 1024, 960]), second, effect(0, 1023), effect(0, 1000)]
}

test "faster paths don't make a mix later than its slowest" {
  paths = each(four_paths(), four_paths().reversed())
  route = each(
    even_mix(paths),
    :named_mix(1, paths.map(path => (path, F32(1)))),
    :bypass(1, :active, even_mix(paths)),
  )

  expect Adapter.new(series_of([960, 1024, 960])).delay() == 1919
  expect_late_by(route, 1919)
  expect Adapter<Int>.new(:sum(paths)).delay() == 1919
}

test "faster paths can add to the delay of a mix that's in series with an effect" {
  mix = even_mix(four_paths())
  (parts, delay) = each(([effect(0, 64), mix], 2815), ([mix, effect(0, 64)], 2878))
  expect_late_by(:series(parts), delay, channels: each(1, 2))
}

test "a path that's slowest by its latency sets the delay" {
  var host = Host.new(even_mix(four_paths(latency: 2000)), counting(10_000))
  var held = List.filled(2000, F32(0)), next = 0
  host.deliver(10_000, (id, edit block) => {
    if id != 1 { return }
    for edit sample in block {
      swap(edit sample, edit held[next])
      next = (next + 1) % held.size
    }
  })

  expect host.adapter.delay() == 2440 and host.output == delayed(host.input, 2440)
}

test "a mix can be less late than a path that's too long to rehearse alone" {
  long = series_of([960, 2048, 882, 1023].repeat(3))
  expect Adapter.new(long).delay() == 14_525
  expect Adapter.new(even_mix([long, effect(0, 14_336)])).delay() == 14_335
}

// The third path makes the pattern of all three too long to start on.
test "a mix inside another gets its own retry, even if it ends with a dry path" {
  slow: List<Route<Int>> = [series_of([960, 2048, 882, 1023].repeat(3)), effect(0, 14_336)]
  paths = each(slow, slow + [Route<Int>.dry])
  expect Adapter.new(even_mix([even_mix(paths), effect(0, 1009)])).delay() == 14_335
  expect Adapter.new(even_mix(paths + [effect(0, 1009)])).delay() == 14_525
}
