// A slow and plain version of the adapter, which has the whole sound in lists and uses no rings.

import math { pi }
import reblock { Blocks, Route }

import ./helpers { bits, delayed }
import ./rigs { Change, Setting }

// How many samples further on a route puts a sound, apart from the silence loaded for the host.
pub fn shift(route: Route<Int>) -> Int {
  match route {
    :dry => 0
    :effect(_, blocks) => blocks.overlap + blocks.latency
    :series(parts) => parts.sum(part => shift(part))
    :mix(paths) | :named_mix(_, paths) => shift(:sum(paths.map(((path, _)) => path)))
    :sum(paths) => paths.map(path => shift(path)).max() else panic("a sum has a path")
    :bypass(_, _, part) => shift(part)
  }
}

// How many samples a route can finish from this many.
pub fn finished(route: Route<Int>, supplied: Int) -> Int {
  match route {
    :dry => supplied
    :effect(_, blocks) => supplied - supplied % (blocks.size - blocks.overlap)
    :series(parts) => {
      var count = supplied
      for part in parts { count = finished(part, count) }
      count
    }
    :mix(paths) | :named_mix(_, paths) => finished(:sum(paths.map(((path, _)) => path)), supplied)
    :sum(paths) => {
      counts = paths.map(path => shift(route) - shift(path) + finished(path, supplied))
      counts.min() else panic("a sum has a path")
    }
    :bypass(_, _, part) => finished(part, supplied)
  }
}

// What the host did, and the id of the effect for each block that has been muted.
data Session { delivered: List<F32>, changes: List<Change>, muted: List<Int> = [] }

// All the output that a route can finish from this input, and the ids for its muted blocks.
pub fn play(
  route: Route<Int>,
  input: [F32],
  effects: fn(Int, edit [F32]),
  changes: [Change] = [],
) -> (List<F64>, List<Int>) {
  var session = Session { delivered: input, changes }
  output = render(route, input.map(sample => F64(sample)), effects, edit session, 0)
  (output, session.muted)
}

// Earlier parts have moved the input on by `offset`.
fn render(
  route: Route<Int>,
  input: [F64],
  effects: fn(Int, edit [F32]),
  edit session: Session,
  offset: Int,
) -> List<F64> {
  match route {
    :dry => copy input
    :effect(id, blocks) => render_effect(id, blocks, input, effects, edit session, offset)
    :series(parts) => {
      var sound = copy input, moved = offset
      for part in parts {
        sound = render(part, sound, effects, edit session, moved)
        moved += shift(part)
      }

      sound
    }
    :mix(paths) => {
      shares = shares_of(:weights(paths.map(((_, weight)) => weight)))
      render_paths(
        paths.map(((path, _)) => path),
        input,
        effects,
        edit session,
        offset,
        _ => shares,
      )
    }
    :sum(paths) =>
      render_paths(paths, input, effects, edit session, offset, _ => paths.map(_ => 1.0))
    :named_mix(name, paths) => {
      start: Setting = :weights(paths.map(((_, weight)) => weight))
      render_control(
        name,
        start,
        paths.map(((path, _)) => path),
        input,
        effects,
        edit session,
        offset,
      )
    }
    :bypass(name, switch, part) =>
      render_control(name, :switch(switch), [part, :dry], input, effects, edit session, offset)
  }
}

fn render_effect(
  id: Int,
  blocks: Blocks,
  input: [F64],
  effects: fn(Int, edit [F32]),
  edit session: Session,
  offset: Int,
) -> List<F64> {
  hop = blocks.size - blocks.overlap
  weights = weights_of(blocks)
  padded = List.filled(blocks.overlap, 0.0) + input

  // What the results would be if this effect changed nothing, and if none did.
  as_given = bits(delayed(padded.map(sample => F32(sample)), blocks.latency))
  as_delivered =
    bits(List.filled(offset + blocks.overlap + blocks.latency, F32(0)) + session.delivered)

  var output = List.filled(padded.size, 0.0), start = 0
  while start + blocks.size <= padded.size {
    end = start + blocks.size
    var block = padded[start..end].map(sample => F32(sample))
    effects(id, edit block)
    if blocks.limit is some(limit)
        and block.any(sample => sample.is_nan() or sample > limit or sample < -limit)
        and not (bits(block) == as_given[start..end] and bits(block) == as_delivered[start..end]) {
      block.fill(0.0)
      session.muted.push(id)
    }

    for at, sample in block { output[start + at] += F64(sample) * weights[at] }
    start += hop
  }

  output.truncate(start)
  output
}

// A crossfade is a Hann window, scaled so that the weights that fall on each sample total one.
fn weights_of(blocks: Blocks) -> List<F64> {
  if blocks.merge is :add { return List.filled(blocks.size, 1.0) }

  hop = blocks.size - blocks.overlap
  window = List.filled_by(blocks.size, i => 1.0 - (pi * F64(2 * i + 1) / F64(blocks.size)).cos())
  var totals = List.filled(hop, 0.0)
  for at, value in window { totals[at % hop] += value }
  List.filled_by(blocks.size, at => window[at] / totals[at % hop])
}

// `gains` gives each path's gain on a frame of the host's input. A path with none isn't heard.
fn render_paths(
  paths: [Route<Int>],
  input: [F64],
  effects: fn(Int, edit [F32]),
  edit session: Session,
  offset: Int,
  gains: fn(Int) -> List<F64>,
) -> List<F64> {
  slowest = shift(:sum(paths))
  var output = List.filled(input.size, 0.0)
  for index, path in paths {
    sound =
      List.filled(slowest - shift(path), 0.0) + render(path, input, effects, edit session, offset)
    output.truncate(sound.size)
    for at, edit sample in output {
      gain = gains(at - offset - slowest)[index]
      if gain != 0.0 { sample += gain * sound[at] }
    }
  }

  output
}

fn render_control(
  name: Int,
  start: Setting,
  paths: [Route<Int>],
  input: [F64],
  effects: fn(Int, edit [F32]),
  edit session: Session,
  offset: Int,
) -> List<F64> {
  changes = session.changes.filter(change => change.name == name)
  shares = shares_by_frame(start, changes, input.size)

  // A change with no ramp before the first frame counts as what the route was made with.
  preset = changes.last_where(change => change.frame == 0 and change.ramp == 0)?.setting else start
  render_paths(paths, input, effects, edit session, offset, frame => {
    if frame < 0 { shares_of(preset) } else { shares[frame] }
  })
}

// Each path's share on each frame that the host delivers.
fn shares_by_frame(start: Setting, changes: [Change], frames: Size) -> List<List<F64>> {
  var now = shares_of(start), from = copy now, to = copy now, k = 0, ramp = 0, next = 0
  List.filled_by(frames, frame => {
    while changes.get(next) is some(change) and change.frame == frame {
      to = shares_of(change.setting)
      if change.ramp == 0 { now = to }
      from = now
      k = 0
      ramp = change.ramp
      next += 1
    }

    k += 1
    now = List.filled_by(to.size, at => {
      if k < ramp { from[at] + (to[at] - from[at]) * F64(k) / F64(ramp) } else { to[at] }
    })

    now
  })
}

fn shares_of(setting: Setting) -> List<F64> {
  match setting {
    :weights(weights) => weights.map(weight => F64(weight) / weights.sum(each => F64(each)))
    :switch(:active) => [1.0, 0.0]
    :switch(:bypassed) => [0.0, 1.0]
  }
}
