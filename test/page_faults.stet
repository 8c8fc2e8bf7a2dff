// The system only gives a program a page of memory when it's first written. `claim never allocates`
// can't see that, so this counts the page faults of a built program while sound is flowing.

import io
import random { Rng }
import reblock { Adapter, Blocks, Route }

const stat_file = "/proc/self/stat"

const knob = 1
const switch = 2
const unstable = 3

fn page_faults() -> Int {
  stat = io.read(stat_file)

  // The minor faults are the eighth field after the program's name, which ends with a parenthesis.
  fields = stat.cut_last(')').1 else panic("the name is in parentheses")
  fields.words().get(7)?.to_int() else panic("the count is a number")
}

// Reading the count takes memory too, and may fault just after the count was taken. So this reads
// until a reading has cost nothing.
fn settled_page_faults() -> Int {
  for _ in 0..100 {
    count = page_faults()
    if page_faults() == count { return count }
  }

  panic("reading the count reuses its memory")
}

// Plays enough to go around each ring. A route with no such controls refuses the changes.
fn faults_while_playing(edit adapter: Adapter<Int>) -> Int {
  var samples = List.filled(512 * adapter.channels(), F32(1))
  before = settled_page_faults()
  for round in 0..adapter.delay() / 128 + 16 {
    adapter.set_weights(knob, [1.0, F32(round % 3)], ramp: 700) catch _ {}
    adapter.set_bypass(
      switch,
      if round % 2 == 0 { :bypassed } else { :active },
      ramp: 300,
    ) catch _ {}
    adapter.process(edit samples, (id, edit block) => {
      if id == unstable { block.fill(F32.nan()) }
    })
  }

  _ = adapter.muted_blocks(unstable)
  page_faults() - before
}

fn surround(size: Int) -> Adapter<Int> {
  spectral: Route<Int> = :effect(0, Blocks { size, overlap: size / 2 })
  Adapter<Int>.new(:mix([(:dry, 1.0), (spectral, 1.0)]), channels: 8)
}

fn with_controls(part: Route<Int>, channels: Int) -> Adapter<Int> {
  paths: Route<Int> = :named_mix(knob, [(:dry, 1.0), (part, 1.0)])
  Adapter<Int>.new(:bypass(switch, :active, paths), channels)
}

// The part is followed by so many effects that blow up.
fn with_limits(part: Route<Int>, count: Size) -> Adapter<Int> {
  limited: Route<Int> = :effect(unstable, Blocks { size: 16, limit: 1.0 })
  Adapter<Int>.new(:series([part, :series(List.filled(count, limited))]))
}

// Sizes run from a few frames to some seconds, since the allocator treats large lists differently.
fn random_route(edit rng: Rng, depth: Int) -> Route<Int> {
  claim terminates

  if depth <= 0 {
    hop = rng.below(1 << (rng.below(14) + 4)) + 1
    overlap = rng.below(2) * rng.below(3 * hop)
    return :effect(0, Blocks { size: hop + overlap, overlap, latency: rng.below(2 * hop) })
  }

  // allow(deep-input): main asks for a depth of at most 2.
  parts = List.filled_by(rng.below(2) + 1, _ => random_route(edit rng, depth - 1))
  match rng.below(3) {
    0 => :series(parts)
    1 => :sum(parts)
    else => :mix(parts.map(part => (part, F32(1))))
  }
}

fn main() -> u8 {
  if not io.exists(stat_file) {
    io.save("{Env.get("SKIP_FILE") else return 1}", "this system doesn't count page faults")
    return 0
  }

  // The first sound also brings in the program's code and stack, so it isn't counted.
  var first = surround(64), first_controls = with_controls(:dry, channels: 8)
  _ = faults_while_playing(edit first)
  _ = faults_while_playing(edit first_controls)
  var first_limits = with_limits(:dry, count: 1)
  _ = faults_while_playing(edit first_limits)

  // All are kept, so that none is given memory that an earlier one has already written.
  var adapters: List<Adapter<Int>> = [surround(65_536)], rng = random.new(1)
  for at in 0..40 {
    route = random_route(edit rng, depth: at % 3)
    adapters.push(Adapter.new(route, channels: rng.below(4) + 1))
  }

  for at in 0..10 {
    route = random_route(edit rng, depth: at % 3)
    adapters.push(with_controls(route, channels: rng.below(4) + 1))
  }

  adapters.push(with_limits(:dry, count: 20_000))
  for at in 0..5 {
    adapters.push(with_limits(random_route(edit rng, depth: at % 3), count: 2))
  }

  var failures = 0
  for at, edit adapter in adapters {
    faults = faults_while_playing(edit adapter)
    if faults > 0 {
      Log.line("route {at} had {faults} page faults while sound was flowing")
      failures += 1
    }
  }

  if failures > 0 { 1 } else { 0 }
}
