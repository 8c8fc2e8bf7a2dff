// Short ways to write routes and sounds, and to compare them.

import reblock { Blocks, Route }

pub fn effect(id: Int, size: Int, overlap: Int = 0) -> Route<Int> {
  :effect(id, Blocks { size, overlap })
}

// The samples 1, 2, 3 and so on, which can be told from each other and from silence.
pub fn counting(size: Size) -> List<F32> { List.filled_by(size, i => F32(i + 1)) }

pub fn delayed(samples: [F32], delay: Size) -> List<F32> {
  List.filled_by(samples.size, i => if i < delay { 0.0 } else { samples[i - delay] })
}

// Comparing these tells -0.0 from 0.0, and finds a NaN equal to a NaN, which `==` on floats
// doesn't.
pub fn bits(samples: [F32]) -> List<u32> { samples.map(sample => sample.bits()) }

pub fn ones(size: Size) -> List<F32> { List.filled(size, F32(1)) }
