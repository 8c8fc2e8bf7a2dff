// Times the adapter alone, on an hour of stereo at 48 kHz for each route and size of delivery. The
// effects change nothing, so the output is also compared with the input.

import random
import reblock { Adapter, Blocks, Route }

const channels = 2
const second = 48_000 * channels
const hour = 3600

fn effect(size: Int, overlap: Int = 0) -> Route<Int> { :effect(0, Blocks { size, overlap }) }

fn with_bypasses() -> Route<Int> {
  :series(List.filled_by(8, at => Route.bypass(at, :active, effect(32 << (at % 4)))))
}

fn with_limits(limit: F32) -> Route<Int> {
  :series(List.filled_by(8, at => Route.effect(0, Blocks { size: 32 << (at % 4), limit })))
}

fn routes() -> List<(Text, Route<Int>)> {
  paths: Route<Int> = :mix([(:dry, 1.0), (effect(2048, 1536), 1.0), (effect(441), 1.0)])
  [
    ("one block of 512", effect(512)),
    ("1024, overlap 768", effect(1024, 768)),
    ("eight in series", :series(List.filled_by(8, at => effect(32 << (at % 4))))),
    ("three paths and two stages", :series([effect(64), paths, effect(480, 240)])),
    ("eight with bypasses", with_bypasses()),
    ("eight with limits", with_limits(1.0)),
    ("eight past their limits", with_limits(0.01)),
  ]
}

// Plays the same second of noise over and over, and returns the time spent in the adapter.
fn time_an_hour(route: Route<Int>, max_delivery: Int) -> Duration {
  var adapter = Adapter.new(route, channels), rng = random.new(1)
  input = List.filled_by(second, _ => F32(rng.float() - 0.5))
  deliveries = List.filled_by(second, _ => (rng.below(max_delivery) + 1) * channels)
  var expected = copy input, samples = copy input, spent = 0s
  expected.rotate_right(adapter.delay() * channels)

  for round in 0..hour {
    samples.copy_from(input)
    start = Clock.monotonic()
    play(edit adapter, edit samples, deliveries)
    spent += Clock.monotonic() - start
    if round > 0 and samples != expected { panic("the output isn't the delayed input") }
  }

  spent
}

fn play(edit adapter: Adapter<Int>, edit samples: [F32], deliveries: [Int]) {
  var done = 0
  for size in deliveries {
    end = min(done + size, samples.size)
    adapter.process(edit samples[done..end], (_, _) => {})
    done = end
    if done == samples.size { return }
  }
}

fn main() {
  for (name, route) in routes() {
    for max_delivery in [16, 1000] {
      spent = time_an_hour(route, max_delivery).float_seconds()
      each_sample = (spent * 1e9 / F64(hour * second)).to_fixed(2)
      label = "{name}, 1 to {max_delivery} frames".pad_end(46)
      Console.print("{label} {spent.to_fixed(2)} s an hour, {each_sample} ns a sample")
    }
  }
}
