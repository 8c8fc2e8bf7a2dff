// Stands in for a host, which divides a sound into deliveries and changes the controls.

import reblock { Adapter, Route }

import ./rigs { Change }

// Plays the input in deliveries of so many frames, and then delivers whatever is left.
pub fn play(
  edit adapter: Adapter<Int>,
  input: [F32],
  deliveries: [Size],
  effects: fn(Int, edit [F32]),
) -> List<F32> {
  var samples = copy input, done: Size = 0
  for size in deliveries {
    end = min(done + size * adapter.channels(), samples.size)
    adapter.process(edit samples[done..end], effects)
    done = end
  }

  adapter.process(edit samples[done..], effects)
  samples
}

// Like `play`, but a delivery is also cut short wherever there's a change to make.
pub fn perform(
  edit adapter: Adapter<Int>,
  input: [F32],
  changes: [Change],
  deliveries: [Size],
  effects: fn(Int, edit [F32]),
) -> List<F32> {
  var output = List<F32>()
  for at, change in changes {
    part = input[output.size..change.frame * adapter.channels()]
    output.extend(play(edit adapter, part, deliveries[min(at, deliveries.size)..], effects))
    match change.setting {
      :weights(weights) => adapter.set_weights(change.name, weights, change.ramp)
      :switch(switch) => adapter.set_bypass(change.name, switch, change.ramp)
    }
  }

  output + play(edit adapter, input[output.size..], deliveries, effects)
}

// Plays an input a part at a time, and keeps the output.
pub data Host {
  adapter: Adapter<Int>,
  input: List<F32>,
  is_frame_by_frame: Bool,
  output: List<F32> = [],
}

// A test that uses this runs twice: with its deliveries whole, and split into single frames.
pub fn Host.new(route: Route<Int>, input: [F32], channels: Int = 1) -> Host {
  Host { adapter: Adapter.new(route, channels), input, is_frame_by_frame: each(false, true) }
}

pub fn Host.deliver(edit self, frames: Size, effects: fn(Int, edit [F32])) {
  require frames > 0

  part = @input[@output.size..@output.size + frames * @adapter.channels()]
  all_but_last = List.filled(if @is_frame_by_frame { frames - 1 } else { 0 }, Size(1))
  @output.extend(play(edit @adapter, part, all_but_last, effects))
}
