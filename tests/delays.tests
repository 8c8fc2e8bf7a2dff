// The delays of parallel paths, with sizes whose pattern is too long to rehearse.

import reblock { Adapter, Blocks, Route }

import ./support/helpers { counting, delayed, effect, even_mix, series_of }
import ./support/host { Host }

fn expect_late_by(route: Route<Int>, delay: Size, channels: Size = 1) {
  frames = delay + 10_000
  var host = Host.new(route, counting(frames * channels), channels)
  expect host.adapter.delay() == delay
  host.deliver(frames, (_, _) => {})
  expect host.output == delayed(host.input, delay * channels)
}

fn four(part: Route<Int>) -> Route<Int> { :series(List.filled(4, part)) }

test "wet and dry mixes are as late as their effects alone, beside odd sizes" {
  odd = series_of([441, 1000, 1023])
  wet = effect(0, 4096)
  mixes = each(
    four(even_mix([:dry, wet])),
    four(even_mix([wet, :dry])),
    :series(List.filled_by(4, name => Route.named_mix(name, [(:dry, 1.0), (wet, 1.0)]))),
  )

  (route, plain) = each(([odd, mixes], [odd, four(wet)]), ([mixes, odd], [four(wet), odd]))
  channels = each(1, 2)
  delay = Adapter<Int>.new(:series(plain), channels).delay()
  expect delay <= 6556
  expect_late_by(:series(route), delay, channels)
}

test "so are sums" {
  odd = series_of([441, 1000, 1023])
  wet = effect(0, 4096)
  expect Adapter<Int>.new(:series([odd, four(:sum([:dry, wet]))])).delay()
    == Adapter<Int>.new(:series([odd, four(wet)])).delay()
}

test "wet and dry mixes add no delay in parallel with odd sizes" {
  mixes = four(even_mix([:dry, effect(0, 4096)]))
  route: Route<Int> = :sum([mixes, effect(0, 441), effect(0, 1000), effect(0, 1023)])
  expect Adapter.new(route).delay() == 4095
}

// The first path is the slowest, unless the second has a long latency.
fn four_paths(latency: Int = 0) -> List<Route<Int>> {
  second: Route<Int> = :effect(1, Blocks { size: 441, latency })
  [series_of([960, 1024, 960]), second, effect(0, 1023), effect(0, 1000)]
}

test "faster paths don't make a mix later than its slowest" {
  paths = each(four_paths(), four_paths().reversed())
  route = each(
    even_mix(paths),
    :named_mix(1, paths.map(path => (path, F32(1)))),
    :bypass(1, :active, even_mix(paths)),
  )

  expect Adapter.new(series_of([960, 1024, 960])).delay() == 1919
  expect_late_by(route, 1919)
  expect Adapter<Int>.new(:sum(paths)).delay() == 1919
}

test "a path that's slowest by its latency sets the delay" {
  var host = Host.new(even_mix(four_paths(latency: 2000)), counting(10_000))
  var held = List.filled(2000, F32(0)), next = 0
  host.deliver(10_000, (id, edit block) => {
    if id != 1 { return }
    for edit sample in block {
      swap(edit sample, edit held[next])
      next = (next + 1) % held.size
    }
  })

  expect host.adapter.delay() == 2440 and host.output == delayed(host.input, 2440)
}

test "a mix can be less late than a path that's too long to rehearse alone" {
  long = series_of([960, 2048, 882, 1023].repeat(3))
  expect Adapter.new(long).delay() == 14_525
  expect Adapter.new(even_mix([long, effect(0, 14_336)])).delay() == 14_335
}
