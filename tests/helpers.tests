// Short ways to write routes and sounds, and to play and compare them.

import reblock { Adapter, Blocks, Route }

pub fn effect(id: Int, size: Int, overlap: Int = 0) -> Route<Int> {
  :effect(id, Blocks { size, overlap })
}

// The samples 1, 2, 3 and so on, which can be told from each other and from silence.
pub fn ramp(size: Size) -> List<F32> { List.filled_by(size, i => F32(i + 1)) }

pub fn delayed(samples: [F32], delay: Size) -> List<F32> {
  List.filled_by(samples.size, i => if i < delay { 0.0 } else { samples[i - delay] })
}

// Comparing these tells -0.0 from 0.0, and finds a NaN equal to a NaN, which `==` on floats
// doesn't.
pub fn bits(samples: [F32]) -> List<u32> { samples.map(sample => sample.bits()) }

// Plays an input a part at a time, and keeps the output.
pub data Host {
  adapter: Adapter<Int>,
  input: List<F32>,
  is_frame_by_frame: Bool,
  output: List<F32> = [],
}

// A test that uses this runs twice: with its deliveries whole, and split into single frames.
pub fn Host.new(route: Route<Int>, input: [F32], channels: Int = 1) -> Host {
  Host { adapter: Adapter.new(route, channels), input, is_frame_by_frame: each(false, true) }
}

pub fn Host.deliver(edit self, frames: Size, effects: fn(Int, edit [F32])) {
  size = @adapter.channels() * if @is_frame_by_frame { 1 } else { frames }
  end = @output.size + frames * @adapter.channels()
  while @output.size < end {
    var samples = copy @input[@output.size..@output.size + size]
    @adapter.process(edit samples, effects)
    @output.extend(samples)
  }
}

pub fn ones(size: Size) -> List<F32> { List.filled(size, F32(1)) }
