// This file is only here for its proof, which goes through the package's public calls.

import ./reblock { Adapter, Problem, Route }
import ./src/route { is_transparent }
import ./src/wiring { is_multiple }

// The spec's main promise: with effects that change nothing, the output is the input shifted by
// precisely the reported delay, however the deliveries were divided. This plays the sound in
// deliveries of so many frames, then delivers whatever is left, and returns the reported delay.
pub fn play_unchanged(
  route: Route<Int>,
  channels: Int,
  edit sound: [F32],
  deliveries: [Size],
) -> Size fails Problem {
  require channels > 0, sound.size % channels == 0
  claim if succeeds and is_transparent(route) {
    is_late(sound, old sound, result * channels, sound.size)
  }

  var adapter = Adapter.new(route, channels), done: Size = 0
  delay = adapter.delay()
  for at in 0..deliveries.size + 1 {
    invariant at <= deliveries.size or done == sound.size
    invariant identical(adapter.heard(), (old sound)[..done])
    invariant identical(sound[done..], (old sound)[done..])
    invariant if is_transparent(route) {
      adapter.is_delay_line() and is_late(sound, old sound, delay * channels, done)
    }

    end = if at < deliveries.size {
      min(done + deliveries[at] * channels, sound.size)
    } else {
      sound.size
    }

    adapter.process(edit sound[done..end], (_, _) => {})
    done = end
  }

  delay
}

// Whether the output up to `end` is silence and then the input, bit for bit.
spec fn is_late(output: [F32], input: [F32], late: Int, end: Int) -> Bool {
  late >= 0 and end <= min(output.size, input.size) and every at in 0..end {
    identical(output[at], if at < late { 0.0 } else { input[at - late] })
  }
}
