// Works out how much silence has to be loaded so that the host never runs short.
//
// Adding up each stage's longest wait is always enough, but it's often too much. A stage that takes
// 256 samples at a time never waits for one that gives it 512. So this rehearses the steps with
// counts in place of samples, until their pattern repeats, and finds the longest wait that happens.

import ./plan { Step, Tap }

// How many steps a rehearsal may run, which takes some tens of milliseconds. The pattern is only
// longer than this if many hops have few factors in common.
pub const default_effort = 1 << 22

// The least silence that works for any deliveries, or `enough` if that takes too long to find.
pub fn least_silence<Id: Plain>(steps: [Step<Id>], enough: Size, effort: Size) -> Size {
  claim result <= enough

  period = period_of(steps) else return enough
  var rehearsal = Rehearsal { counts: List.filled(steps.size + 1, 0) }
  var silence: Size = 0, supplied = 0
  while supplied < period and silence < enough {
    if rehearsal.effort > effort { return enough }
    finished = rehearsal.finished(steps, supplied)
    if supplied > finished + silence {
      // The host would run short here, so find how long it has to wait for the next sample.
      silence =
        enough.partition_point(wait => rehearsal.finished(steps, finished + wait + 1) <= finished)
    }

    // What's finished, and the silence, last until then.
    supplied = finished + silence + 1
  }

  silence
}

// After this many samples, every stage is between two blocks, as it was at the start.
fn period_of<Id: Plain>(steps: [Step<Id>]) -> Size? {
  var period: Size = 1
  for step in steps {
    if step is :stage(stage) {
      period = try Size.of(try period.checked_mul(stage.hop / period.gcd(stage.hop)))
    }
  }

  period
}

// There's a count for each signal.
type Rehearsal { counts: List<Int>, effort: Int = 0 }

// How many samples the last step has finished once the host has supplied this many.
fn Rehearsal.finished<Id: Plain>(edit self, steps: [Step<Id>], supplied: Int) -> Int {
  @counts[0] = supplied
  for at, step in steps {
    @counts[at + 1] = match step {
      :stage(stage) => @counts[stage.from.signal].round_down(stage.hop)
      :join(join) => min(@count_at(join.first), @count_at(join.second))
    }
  }

  @effort += steps.size
  @counts[steps.size]
}

fn Rehearsal.count_at(self, tap: Tap) -> Int { tap.silence + @counts[tap.signal] }
