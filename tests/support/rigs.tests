// Random routes, sounds and deliveries.

import random { Rng }
import reblock { Adapter, Blocks, Route, Switch }

import ./helpers { even_mix }

// Effect number n of the route wants `effects[n]`.
pub data Rig { route: Route<Int>, effects: List<Blocks> }

// Tiny blocks meet every alignment in a short sound. Real ones have the sizes that effects use,
// some of which are longer than a pass of `Adapter.new`.
pub type Scale = tiny | real

const real_hops = [16, 64, 128, 160, 256, 441, 480, 512, 960, 1023, 1024, 1025, 1152, 2048, 4096]

// Plain sums are optional, because they make even unchanged sound louder.
pub fn random_rig(edit rng: Rng, has_plain_sums: Bool, scale: Scale = :tiny) -> Rig {
  var effects = List<Blocks>()
  depth = rng.below(match scale {
    :tiny => 3
    :real => 2
  }) + 1

  route = random_route(edit rng, edit effects, has_plain_sums, scale, depth)
  Rig { route, effects }
}

fn random_route(
  edit rng: Rng,
  edit effects: List<Blocks>,
  has_plain_sums: Bool,
  scale: Scale,
  depth: Int,
) -> Route<Int> {
  if depth == 0 or rng.below(6) == 0 {
    if rng.below(5) == 0 { return :dry }
    effects.push(random_blocks(edit rng, has_plain_sums, scale))
    return :effect(effects.size - 1, effects[effects.size - 1])
  }

  parts = List.filled_by(
    rng.below(3) + 1,
    _ => random_route(edit rng, edit effects, has_plain_sums, scale, depth - 1),
  )
  match rng.below(4) {
    0 | 1 => :series(parts)
    2 if has_plain_sums => :sum(parts)
    else => :mix(parts.map(part => (part, F32(rng.float() + 0.01))))
  }
}

fn random_blocks(edit rng: Rng, has_plain_sums: Bool, scale: Scale) -> Blocks {
  (hop, overlap, latency) = match scale {
    :tiny => (rng.below(6) + 1, rng.below(2) * rng.below(9), rng.below(2) * rng.below(9))
    :real => real_sizes(edit rng)
  }

  is_added = has_plain_sums and rng.below(3) == 0
  Blocks { size: hop + overlap, overlap, latency, merge: if is_added { :add } else { :crossfade } }
}

// A hop, an overlap and a latency.
fn real_sizes(edit rng: Rng) -> (Int, Int, Int) {
  hop = if rng.below(4) == 0 { rng.below(3000) + 1 } else { real_hops[rng.below(real_hops.size)] }
  overlaps = [0, 0, hop, 3 * hop, rng.below(2 * hop)]
  (hop, overlaps[rng.below(overlaps.size)], rng.below(2) * rng.below(2000))
}

// The same route, with a change to each part or path that's directly inside it.
fn map_parts(route: Route<Int>, change: fn(Route<Int>) -> Route<Int>) -> Route<Int> {
  match route {
    :dry | :effect(_, _) => route
    :series(parts) => :series(parts.map(part => change(part)))
    :sum(paths) => :sum(paths.map(path => change(path)))
    :mix(paths) => :mix(paths.map(((path, weight)) => (change(path), weight)))
    :named_mix(name, paths) =>
      :named_mix(name, paths.map(((path, weight)) => (change(path), weight)))
    :bypass(name, switch, part) => :bypass(name, switch, change(part))
  }
}

// A limit for each of a rig's effects, though about one in three has none.
pub fn random_limits(edit rng: Rng, rig: Rig, choices: [F32]) -> List<F32?> {
  List.filled_by(rig.effects.size, _ => if rng.below(3) == 0 { none } else { rng.choice(choices) })
}

// Gives effect number n the limit `limits[n]`.
pub fn with_limits(route: Route<Int>, limits: [F32?]) -> Route<Int> {
  if route is :effect(id, blocks) { return :effect(id, Blocks { ..blocks, limit: limits[id] }) }
  map_parts(route, part => with_limits(part, limits))
}

// Gives dry paths to some of a route's parts, to some runs of its series, and to some of its mixes.
pub fn with_dry_paths(edit rng: Rng, route: Route<Int>) -> Route<Int> {
  var part: Route<Int> = match route {
    :series(parts) => {
      inner = parts.map(each => with_dry_paths(edit rng, each))
      start = rng.below(parts.size + 1)
      end = start + rng.below(parts.size - start + 1)
      run = in_parallel(edit rng, [:series(inner[start..end])])
      :series(inner[..start] + [run] + inner[end..])
    }
    :sum(paths) => in_parallel(edit rng, paths.map(path => with_dry_paths(edit rng, path)))
    :mix(paths) => in_parallel(edit rng, paths.map(((path, _)) => with_dry_paths(edit rng, path)))
    else => route
  }

  while rng.below(3) == 0 { part = in_parallel(edit rng, [part]) }
  part
}

// Mixes or sums the paths with up to two dry ones, which may have steps of their own.
fn in_parallel(edit rng: Rng, take paths: List<Route<Int>>) -> Route<Int> {
  for _ in 0..rng.below(3) {
    dry: Route<Int> = match rng.below(6) {
      0 => :sum([:dry, :series([])])
      1 => :bypass(rng.below(1 << 60), :active, :dry)
      else => :dry
    }

    paths.insert(rng.below(paths.size + 1), dry)
  }

  match rng.below(3) {
    0 => :sum(paths)
    1 => even_mix(paths)
    else => :named_mix(rng.below(1 << 60), paths.map(path => (path, F32(1))))
  }
}

// What a control is set to.
pub type Setting = weights(List<F32>) | switch(Switch)

// The control named n starts with `settings[n]`.
pub data Panel { route: Route<Int>, settings: List<Setting> }

// Names most of a route's mixes, and wraps it and some of its parts in bypasses.
pub fn random_panel(edit rng: Rng, route: Route<Int>) -> Panel {
  var settings = List<Setting>()
  inner = with_controls(edit rng, edit settings, route)
  Panel { route: with_bypass(edit rng, edit settings, inner), settings }
}

fn with_controls(edit rng: Rng, edit settings: List<Setting>, route: Route<Int>) -> Route<Int> {
  var part = map_parts(route, inner => with_controls(edit rng, edit settings, inner))
  if part is :mix(paths) and rng.below(4) > 0 {
    settings.push(:weights(paths.map(((_, weight)) => weight)))
    part = :named_mix(settings.size - 1, paths)
  }

  while rng.below(4) == 0 { part = with_bypass(edit rng, edit settings, part) }
  part
}

fn with_bypass(edit rng: Rng, edit settings: List<Setting>, part: Route<Int>) -> Route<Int> {
  switch: Switch = if rng.below(3) == 0 { :bypassed } else { :active }
  settings.push(:switch(switch))
  :bypass(settings.size - 1, switch, part)
}

// A change that's made just before this frame is delivered.
pub data Change { frame: Size, name: Int, setting: Setting, ramp: Size }

// The changes are in order. Some share a frame, some ramps are cut short, and some never end.
pub fn random_changes(edit rng: Rng, panel: Panel, frames: Size) -> List<Change> {
  spacing = 2 + rng.below(2) * rng.below(frames / 4 + 1) + frames / 1000
  var changes = List<Change>(), frame = rng.below(2) * rng.below(spacing)
  while frame < frames {
    name = rng.below(panel.settings.size)
    ramps = [0, 1, rng.below(spacing), rng.below(8 * spacing), rng.below(frames), 2 * frames]
    setting = random_setting(edit rng, like: panel.settings[name])
    changes.push(Change { frame, name, setting, ramp: ramps[rng.below(ramps.size)] })
    frame += rng.below(4).sign() * rng.below(spacing)
  }

  changes
}

// About half of a mix's paths are muted.
fn random_setting(edit rng: Rng, like: Setting) -> Setting {
  :weights(paths) = like else return :switch(Switch.all[rng.below(2)])
  heard = rng.below(paths.size)
  :weights(List.filled_by(paths.size, at => {
    if at == heard or rng.below(2) == 0 { F32(5.0 * rng.float() + 0.01) } else { 0.0 }
  }))
}

// The route as it would be written with each control's latest setting.
pub fn with_settings(route: Route<Int>, changes: [Change]) -> Route<Int> {
  inner = map_parts(route, part => with_settings(part, changes))
  match inner {
    :named_mix(name, paths) if latest_setting(name, changes) is some(:weights(weights)) =>
      :named_mix(name, List.filled_by(paths.size, at => (paths[at].0, weights[at])))
    :bypass(name, _, part) if latest_setting(name, changes) is some(:switch(switch)) =>
      :bypass(name, switch, part)
    else => inner
  }
}

fn latest_setting(name: Int, changes: [Change]) -> Setting? {
  changes.last_where(change => change.name == name)?.setting
}

// The route with a fixed mix in place of each control.
pub fn with_fixed_mixes(route: Route<Int>) -> Route<Int> {
  inner = map_parts(route, part => with_fixed_mixes(part))
  match inner {
    :named_mix(_, paths) => :mix(paths)
    :bypass(_, :active, part) => :mix([(part, 1.0), (:dry, 0.0)])
    :bypass(_, :bypassed, part) => :mix([(part, 0.0), (:dry, 1.0)])
    else => inner
  }
}

// A rig's route as it's played, and what the host does to its controls over so many frames.
pub data Show { rig: Rig, route: Route<Int>, frames: Size, changes: List<Change> }

pub fn random_show(edit rng: Rng, has_plain_sums: Bool, scale: Scale = :tiny) -> Show {
  rig = random_rig(edit rng, has_plain_sums, scale)
  panel = random_panel(edit rng, rig.route)
  frames = Adapter.new(rig.route).delay() + if scale is :tiny { 150 } else { 3000 }
  Show { rig, route: panel.route, frames, changes: random_changes(edit rng, panel, frames) }
}

// A show with no controls, whose sound outlasts the delay by so many frames.
pub fn plain_show(rig: Rig, outlasts: Size) -> Show {
  Show { rig, route: rig.route, frames: Adapter.new(rig.route).delay() + outlasts, changes: [] }
}

pub fn noise(edit rng: Rng, size: Size) -> List<F32> {
  List.filled_by(size, _ => F32(2.0 * rng.float() - 1.0))
}

// A few floats with no others between them. They may be ordinary, the largest or the smallest.
pub fn close_levels(edit rng: Rng) -> List<F32> {
  peaks = [F32(rng.float()), F32(rng.float()).ldexp(rng.below(250) - 125), F32.max_value(), 1e-44]
  var levels: List<F32> = [peaks[rng.below(peaks.size)] * F32(2 * rng.below(2) - 1)]
  for at in 0..=rng.below(3) { levels.push(levels[at].nextafter(0.0)) }
  levels
}

// Arithmetic that leaves ordinary samples alone, such as adding 0, may still change these.
pub const odd_floats: List<F32> = [
  -0.0,
  0.0,
  F32.infinity(),
  -F32.infinity(),
  F32.nan(),
  F32.max_value(),
  1e-45,
  0.1,
]

// Noise in which about one sample in eight is an odd float.
pub fn odd_noise(edit rng: Rng, size: Size) -> List<F32> {
  noise(edit rng, size).map(sample => {
    if rng.below(8) == 0 { odd_floats[rng.below(odd_floats.size)] } else { sample }
  })
}

// Some are empty, most are small, and a few are many blocks long.
pub fn random_deliveries(edit rng: Rng) -> List<Size> {
  List.filled_by(rng.below(100), _ => Size(rng.below(if rng.below(9) == 0 { 60 } else { 5 })))
}

// A sound card that keeps to one size, with some shorter deliveries and some of several passes.
pub fn real_deliveries(edit rng: Rng) -> List<Size> {
  usual = real_hops[rng.below(real_hops.size)]
  List.filled_by(rng.below(100), _ => {
    Size(match rng.below(9) {
      0 => rng.below(5000)
      1 | 2 => rng.below(usual)
      else => usual
    })
  })
}
