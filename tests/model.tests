// A slow and plain version of the adapter, which has the whole sound in lists and uses no rings.

import math { pi }
import reblock { Blocks, Route }

// How many samples further on a route puts a sound, apart from the silence loaded for the host.
pub fn shift(route: Route<Int>) -> Int {
  match route {
    :dry => 0
    :effect(_, blocks) => blocks.overlap + blocks.latency
    :series(parts) => parts.sum(part => shift(part))
    :mix(paths) | :named_mix(_, paths) => shift(:sum(paths.map(((path, _)) => path)))
    :sum(paths) => paths.map(path => shift(path)).max() else panic("a sum has a path")
    :bypass(_, _, part) => shift(part)
  }
}

// How many samples a route can finish from this many.
pub fn finished(route: Route<Int>, supplied: Int) -> Int {
  match route {
    :dry => supplied
    :effect(_, blocks) => supplied - supplied % (blocks.size - blocks.overlap)
    :series(parts) => {
      var count = supplied
      for part in parts { count = finished(part, count) }
      count
    }
    :mix(paths) | :named_mix(_, paths) => finished(:sum(paths.map(((path, _)) => path)), supplied)
    :sum(paths) => {
      counts = paths.map(path => shift(route) - shift(path) + finished(path, supplied))
      counts.min() else panic("a sum has a path")
    }
    :bypass(_, _, part) => finished(part, supplied)
  }
}

// All the output that a route can finish from this input.
pub fn render(route: Route<Int>, input: [F64], effects: fn(Int, edit [F32])) -> List<F64> {
  match route {
    :dry => copy input
    :effect(id, blocks) => render_effect(blocks, input, (edit block) => effects(id, edit block))
    :series(parts) => {
      var sound = copy input
      for part in parts { sound = render(part, sound, effects) }
      sound
    }
    :mix(paths) | :named_mix(_, paths) => {
      total = paths.sum(((_, weight)) => F64(weight))
      render_paths(paths, input, effects).map(sample => sample / total)
    }
    :sum(paths) => render_paths(paths.map(path => (path, F32(1))), input, effects)
    :bypass(_, switch, part) => {
      wet: F32 = if switch is :active { 1.0 } else { 0.0 }
      render_paths([(:dry, 1.0 - wet), (part, wet)], input, effects)
    }
  }
}

fn render_effect(blocks: Blocks, input: [F64], effect: fn(edit [F32])) -> List<F64> {
  hop = blocks.size - blocks.overlap
  weights = weights_of(blocks)
  padded = List.filled(blocks.overlap, 0.0) + input
  var output = List.filled(padded.size, 0.0), start = 0
  while start + blocks.size <= padded.size {
    var block = padded[start..start + blocks.size].map(sample => F32(sample))
    effect(edit block)
    for at, sample in block { output[start + at] += F64(sample) * weights[at] }
    start += hop
  }

  output.truncate(start)
  output
}

// A crossfade is a Hann window, scaled so that the weights that fall on each sample total one.
fn weights_of(blocks: Blocks) -> List<F64> {
  if blocks.merge is :add { return List.filled(blocks.size, 1.0) }

  hop = blocks.size - blocks.overlap
  window = List.filled_by(blocks.size, i => 1.0 - (pi * F64(2 * i + 1) / F64(blocks.size)).cos())
  var totals = List.filled(hop, 0.0)
  for at, value in window { totals[at % hop] += value }
  List.filled_by(blocks.size, at => window[at] / totals[at % hop])
}

fn render_paths(
  paths: [(Route<Int>, F32)],
  input: [F64],
  effects: fn(Int, edit [F32]),
) -> List<F64> {
  slowest = shift(:mix(paths))
  var output = List.filled(input.size, 0.0)
  for (path, gain) in paths {
    sound = List.filled(slowest - shift(path), 0.0) + render(path, input, effects)
    output.truncate(sound.size)
    for at, edit sample in output { sample += F64(gain) * sound[at] }
  }

  output
}
