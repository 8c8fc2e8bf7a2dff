// Works out how much silence has to be loaded so that the host never runs short.
//
// Adding up each stage's longest wait is always enough, but it's often too much. With blocks of
// 480, 512 and 480, the three longest waits never come together. So this rehearses the steps with
// counts in place of samples, until their pattern repeats, and finds the longest wait that happens.
//
// Parallel paths can have a far longer pattern together than apart. So if the whole route is a mix
// or a sum, its paths are rehearsed one at a time.

import ./counts {
  finished, is_enough, is_enough_before, is_enough_for_frames, is_in_order, is_period,
}
import ./outline { outline }
import ./plan { Join, Plan, Step, Tap, pacer_of }
import ./wiring

// How many steps a rehearsal may run, which takes some tens of milliseconds. The pattern is only
// longer than this if many hops have few factors in common.
pub const default_effort = 1 << 22

// Enough silence for a signal. It's settled if no rehearsal could find that less would do, even
// along with other paths.
data Wait { silence: Size, is_settled: Bool }

// The least silence that works for any deliveries, or more if that takes too long to find.
pub fn least_silence<Id: Plain>(plan: Plan<Id>, effort: Size) -> Size {
  claim is_enough_for_frames(plan.steps, plan.steps.size, result, plan.channels)
  claim result <= plan.signals[plan.steps.size].timing.lag
  claim terminates

  steps = plan.steps
  is_path = find_paths(steps)
  var waits = plan.signals.map(signal => Wait { silence: signal.timing.lag, is_settled: false })
  prove every signal, wait in waits {
    is_enough_for_frames(steps, signal, wait.silence, plan.channels)
  } by {
    counts.lag_is_enough(steps, plan.signals, plan.channels, plan.pass_size, signal)
  }

  for at, step in steps {
    invariant every signal, wait in waits {
      is_enough_for_frames(steps, signal, wait.silence, plan.channels)
    }

    invariant every signal, wait in waits { wait.silence <= plan.signals[signal].timing.lag }

    if not is_path[at + 1] { continue }
    if step is :join(join) and forks_at_input(steps, join) {
      proof counts.always_keeps_to_pacer(steps, join.first.signal)
      proof counts.always_keeps_to_pacer(steps, join.second.signal)
      waits[at + 1] = slower_side(steps, join, waits)
    }

    // A path that ran out of effort alone may still get through with the rest of its mix, whose
    // silence lets it take longer strides.
    is_whole = step is :stage(_) or plan.mix_ends.has(at + 1)
    if is_whole and not waits[at + 1].is_settled {
      waits[at + 1] = rehearse(outline(steps, at + 1), waits[at + 1].silence, effort)
    }
  }

  waits[pacer_of(steps, steps.size)].silence
}

// Whether each signal sets the pace of the whole route, or of one of the paths that it consists of.
fn find_paths<Id: Plain>(steps: [Step<Id>]) -> List<Bool> {
  proved require is_in_order(steps), wiring.pacers_fit(steps)
  claim result.size == steps.size + 1
  claim every signal, is_marked in result { not is_marked or pacer_of(steps, signal) == signal }

  var is_path = List.filled(steps.size + 1, false)
  is_path[pacer_of(steps, steps.size)] = true
  for at, step in reverse steps {
    if is_path[at + 1] and step is :join(join) and forks_at_input(steps, join) {
      is_path[pacer_of(steps, join.first.signal)] = true
      is_path[pacer_of(steps, join.second.signal)] = true
    }
  }

  is_path
}

fn forks_at_input<Id: Plain>(steps: [Step<Id>], join: Join) -> Bool {
  pacer_of(steps, join.fork) == 0
}

// A join waits for as long as its slower side, less the silence that lines that side up.
fn slower_side<Id: Plain>(steps: [Step<Id>], join: Join, waits: [Wait]) -> Wait {
  proved require max(pacer_of(steps, join.first.signal), pacer_of(steps, join.second.signal))
    < waits.size
  proved require min(join.first.silence, join.second.silence) == 0

  first = waits[pacer_of(steps, join.first.signal)]
  second = waits[pacer_of(steps, join.second.signal)]
  (silence, is_settled) = max(
    (first.silence - join.first.silence, first.is_settled),
    (second.silence - join.second.silence, second.is_settled),
  )

  Wait { silence, is_settled }
}

// The least silence that these steps need, or `enough` if that takes too long to find.
fn rehearse<Id: Plain>(steps: [Step<Id>], enough: Size, effort: Size) -> Wait {
  proved require is_in_order(steps)
  claim result.silence <= enough
  claim result.silence == enough or is_enough(steps, result.silence)
  claim terminates

  if steps.is_empty() { return Wait { silence: 0, is_settled: true } }

  // No run gets further than the silence lasts, so a long pattern isn't worth starting on.
  max_runs = effort.ceil_div(steps.size)
  period = period_of(steps) else return Wait { silence: enough, is_settled: true }
  if period / (enough + 1) > max_runs { return Wait { silence: enough, is_settled: true } }

  var rehearsal = Rehearsal { counts: List.filled(steps.size + 1, 0) }
  var silence: Size = 0, supplied = 0, runs = 0
  while supplied < period and silence < enough {
    // The host hasn't run short so far.
    invariant silence == enough or is_enough_before(steps, silence, supplied)
    decreases if silence < enough { max(period - supplied, 0) + 1 } else { 0 }

    if runs >= max_runs { return Wait { silence: enough, is_settled: false } }
    done = rehearsal.run(steps, supplied)
    runs += 1
    if supplied > done + silence {
      // A search counts as the fewest runs that it could take. Its real count can be higher in a
      // narrower range, and then a tighter bound could end the rehearsal early, and add delay.
      runs += (enough - silence).bit_width() - 1

      // The host would run short here, so find how long it has to wait for the next sample.
      silence = rehearsal.wait_after(steps, done, at_least: silence + 1, at_most: enough)
      prove if silence < enough { supplied <= done + silence } by {
        if done + silence + 1 <= supplied {
          counts.never_falls(steps, steps.size, done + silence + 1, supplied)
        }
      }
    }

    // What's finished, and the silence, last until then.
    prove every later in supplied..done + silence + 1 {
      finished(steps, steps.size, later) >= done
    } by {
      counts.never_falls(steps, steps.size, supplied, later)
    }

    supplied = done + silence + 1
  }

  proof if silence < enough { counts.one_period_decides(steps, silence, period) }
  Wait { silence, is_settled: true }
}

// After this many samples, every stage is between two blocks, as it was at the start.
fn period_of<Id: Plain>(steps: [Step<Id>]) -> Size? {
  claim if result is some(period) { is_period(steps, period) }

  var period: Size = 1
  for at, step in steps {
    invariant is_period(steps[..at], period)

    if step is :stage(stage) {
      common = period.gcd(stage.hop)
      period = try Size.of(try period.checked_mul(stage.hop / common))
    }
  }

  period
}

// There's a count for each signal.
type Rehearsal { counts: List<Int> }

// The least wait in a range after which the last step has finished more than `done` samples, or
// else the end of that range.
fn Rehearsal.wait_after<Id: Plain>(
  edit self,
  steps: [Step<Id>],
  done: Size,
  at_least: Size,
  at_most: Size,
) -> Size {
  proved require is_in_order(steps), @counts.size == steps.size + 1, at_least <= at_most
  claim at_least <= result <= at_most and @counts.size == steps.size + 1
  claim result == at_most or finished(steps, steps.size, done + result + 1) > done

  var low = at_least, high = at_most
  while low < high {
    wait = (low + high) / 2
    if @run(steps, done + wait + 1) > done { high = wait } else { low = wait + 1 }
  }

  high
}

// How many samples the last step has finished once the host has supplied this many.
fn Rehearsal.run<Id: Plain>(edit self, steps: [Step<Id>], supplied: Int) -> Int {
  proved require is_in_order(steps), @counts.size == steps.size + 1, 0 <= supplied <= 1 << 60
  claim result == finished(steps, steps.size, supplied) and 0 <= result <= supplied
  claim @counts.size == steps.size + 1

  @counts[0] = supplied
  for at, step in steps {
    invariant every signal in 0..at + 1 {
      @counts[signal] == finished(steps, signal, supplied) and 0 <= @counts[signal] <= supplied
    }

    @counts[at + 1] = match step {
      :stage(stage) => @counts[stage.from.signal].round_down(stage.hop)
      :join(join) => min(@count_at(join.first), @count_at(join.second))
    }
  }

  @counts[steps.size]
}

fn Rehearsal.count_at(self, tap: Tap) -> Int {
  require tap.signal < @counts.size, @counts[tap.signal] <= 1 << 60

  tap.silence + @counts[tap.signal]
}
