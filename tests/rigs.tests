// Random routes, sounds and deliveries.

import random { Rng }
import reblock { Blocks, Route }

// Effect number n of the route wants `effects[n]`.
pub data Rig { route: Route<Int>, effects: List<Blocks> }

// Plain sums are optional, because they make even unchanged sound louder.
pub fn random_rig(edit rng: Rng, has_plain_sums: Bool) -> Rig {
  var effects = List<Blocks>()
  route = random_route(edit rng, edit effects, has_plain_sums, depth: rng.below(3) + 1)
  Rig { route, effects }
}

fn random_route(
  edit rng: Rng,
  edit effects: List<Blocks>,
  has_plain_sums: Bool,
  depth: Int,
) -> Route<Int> {
  if depth == 0 or rng.below(6) == 0 {
    if rng.below(5) == 0 { return :dry }
    effects.push(random_blocks(edit rng, has_plain_sums))
    return :effect(effects.size - 1, effects[effects.size - 1])
  }

  parts = List.filled_by(
    rng.below(3) + 1,
    _ => random_route(edit rng, edit effects, has_plain_sums, depth - 1),
  )
  match rng.below(4) {
    0 | 1 => :series(parts)
    2 if has_plain_sums => :sum(parts)
    else => :mix(parts.map(part => (part, F32(rng.float() + 0.01))))
  }
}

fn random_blocks(edit rng: Rng, has_plain_sums: Bool) -> Blocks {
  hop = rng.below(6) + 1
  overlap = rng.below(2) * rng.below(9)
  latency = rng.below(2) * rng.below(9)
  is_added = has_plain_sums and rng.below(3) == 0
  Blocks { size: hop + overlap, overlap, latency, merge: if is_added { :add } else { :crossfade } }
}

pub fn noise(edit rng: Rng, size: Size) -> List<F32> {
  List.filled_by(size, _ => F32(2.0 * rng.float() - 1.0))
}

// Arithmetic that leaves ordinary samples alone, such as adding 0, may still change these.
pub const odd_floats: List<F32> = [
  -0.0,
  0.0,
  F32.infinity(),
  -F32.infinity(),
  F32.nan(),
  F32.max_value(),
  1e-45,
  0.1,
]

// Noise in which about one sample in eight is an odd float.
pub fn odd_noise(edit rng: Rng, size: Size) -> List<F32> {
  noise(edit rng, size).map(sample => {
    if rng.below(8) == 0 { odd_floats[rng.below(odd_floats.size)] } else { sample }
  })
}

// Some are empty, most are small, and a few are many blocks long.
pub fn random_deliveries(edit rng: Rng) -> List<Size> {
  List.filled_by(rng.below(100), _ => Size(rng.below(if rng.below(9) == 0 { 60 } else { 5 })))
}
