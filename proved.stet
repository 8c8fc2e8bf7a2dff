// This file is only here for its proof, which goes through the package's public calls.

import ./reblock { Adapter, Problem, Route, Switch }
import ./src/route { is_transparent }

// Something that a host does. A change may be one that's refused.
pub type Action =
  | deliver(Size)  // So many frames.
  | set_weights(Int, List<F32>, Int)
  | set_bypass(Int, Switch, Int)

// The spec's main promise: with effects that change nothing, the output is the input shifted by
// precisely the reported delay, however the deliveries were divided, and whatever was done to the
// controls. This takes each action, then delivers whatever is left, and returns the reported delay.
pub fn play_unchanged(
  route: Route<Int>,
  channels: Int,
  edit sound: [F32],
  actions: [Action],
) -> Size fails Problem {
  require channels > 0, sound.size % channels == 0
  claim if succeeds and is_transparent(route) {
    is_late(sound, old sound, result * channels, sound.size)
  }

  var adapter = Adapter.new(route, channels), done: Size = 0
  delay = adapter.delay()
  for at in 0..actions.size + 1 {
    invariant at <= actions.size or done == sound.size
    invariant identical(adapter.heard(), (old sound)[..done])
    invariant identical(sound[done..], (old sound)[done..])
    invariant if is_transparent(route) {
      adapter.is_delay_line() and is_late(sound, old sound, delay * channels, done)
    }

    end = match actions.get(at) {
      some(:deliver(frames)) => min(done + frames * channels, sound.size)
      some(:set_weights(name, weights, ramp)) => {
        adapter.set_weights(name, weights, ramp) catch _ {}
        continue
      }
      some(:set_bypass(name, switch, ramp)) => {
        adapter.set_bypass(name, switch, ramp) catch _ {}
        continue
      }
      none => sound.size
    }

    adapter.process(edit sound[done..end], (_, _) => {})
    done = end
  }

  delay
}

// Whether the output up to `end` is silence and then the input, bit for bit.
spec fn is_late(output: [F32], input: [F32], late: Int, end: Int) -> Bool {
  late >= 0 and end <= min(output.size, input.size) and every at in 0..end {
    identical(output[at], if at < late { 0.0 } else { input[at - late] })
  }
}
