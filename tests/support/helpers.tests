// Short ways to write routes, sounds and effects, and to compare them.

import reblock { Blocks, Route }

pub fn effect(id: Int, size: Int, overlap: Int = 0) -> Route<Int> {
  :effect(id, Blocks { size, overlap })
}

pub fn limited(id: Int, size: Int, limit: F32) -> Route<Int> { :effect(id, Blocks { size, limit }) }

// Effects with blocks of these sizes, one after another.
pub fn series_of(sizes: List<Int>) -> Route<Int> { :series(sizes.map(size => effect(0, size))) }

// A series with this in it has a pattern that's too long to rehearse.
pub fn nine_primes() -> Route<Int> { series_of([101, 103, 107, 109, 113, 127, 131, 137, 139]) }

pub fn even_mix(paths: [Route<Int>]) -> Route<Int> { :mix(paths.map(path => (path, F32(1)))) }

// The samples 1, 2, 3 and so on, which can be told from each other and from silence.
pub fn counting(size: Size) -> List<F32> { List.filled_by(size, i => F32(i + 1)) }

pub fn ones(size: Size) -> List<F32> { List.filled(size, F32(1)) }

pub fn delayed(samples: [F32], delay: Size) -> List<F32> {
  List.filled_by(samples.size, i => if i < delay { 0.0 } else { samples[i - delay] })
}

// Comparing these tells -0.0 from 0.0, and finds a NaN equal to a NaN, which `==` on floats
// doesn't.
pub fn bits(samples: [F32]) -> List<u32> { samples.map(sample => sample.bits()) }

pub fn expect_near(output: [F32], expected: [F32], tolerance: F32) {
  expect output.size == expected.size
  for at, sample in output { expect sample.is_near(expected[at], tolerance) }
}

pub fn scale(edit block: [F32], gain: F32) {
  for edit sample in block { sample *= gain }
}

// Each result depends on the effect, on the place in the block, and on the block's other samples.
pub fn scramble(id: Int, edit block: [F32]) {
  block.reverse()
  for at, edit sample in block { sample = 0.5 * sample + F32((id + at) % 7) / 16.0 }
}

pub fn one_channel(samples: [F32], channel: Size, channels: Size) -> List<F32> {
  List.filled_by(samples.size / channels, frame => samples[frame * channels + channel])
}

pub fn scramble_channels(id: Int, edit block: [F32], channels: Size) {
  for channel in 0..channels {
    var part = one_channel(block, channel, channels)
    scramble(id, edit part)
    for frame, sample in part { block[frame * channels + channel] = sample }
  }
}
