// Chooses how much silence to load, so that the host never runs short. A route's delay is that
// silence, and the shift that its overlaps and latencies give the sound.
//
// 1. The plan has already added up each stage's longest wait, as each signal's `lag`. That's always
//    enough, but often too much. With blocks of 480, 512 and 480, the three never come together.
// 2. So a path is *rehearsed*. Its steps are run with counts in place of samples, until their
//    pattern repeats, to find the longest wait that really happens. A rehearsal has only so much
//    *effort*, and if that won't do, the path keeps its lag.
// 3. A join with a dry path waits for nothing but its other path, whose end is its *pacer*. The
//    pacer always stands in for it here, and a path's *outline*, which is the steps that are
//    rehearsed, leaves it out. So dry paths and bypasses use no effort, and never change a delay.
// 4. Parallel paths can have a far longer pattern together than apart. So if the route is a mix or
//    a sum, each path is rehearsed alone, and the slowest sets the wait. The same goes for a path
//    that's a mix itself. A mix in series with an effect is just part of a longer path.
// 5. If the slowest path's rehearsal was cut short, its whole mix is rehearsed, once.

import ./counts {
  finished, is_enough, is_enough_before, is_enough_for_frames, is_in_order, is_period,
}
import ./outline { outline }
import ./plan { Join, Plan, Step, Tap, pacer_of }
import ./wiring

// How many steps a rehearsal may run, which takes some tens of milliseconds. The pattern is only
// longer than this if many hops have few factors in common.
pub const default_effort = 1 << 22

// Enough silence for a signal, and how the rehearsal that it comes from ended.
data Wait { silence: Size, outcome: Outcome }

type Outcome =
  | complete     // No rehearsal could find that less would do.
  | never_began  // The pattern is too long to start on, and other paths could only lengthen it.
  | cut_short    // It ran out of effort partway.

// What a signal is to the search. A sum counts as a mix.
type Role =
  | unneeded     // It's inside a path, or its pacer stands in for it.
  | path         // It's the end of a path, which is rehearsed as one.
  | part_of_mix  // It joins some of a mix's paths, and more are to come.
  | whole_mix

// The least silence that works for any deliveries, or more if that takes too long to find.
pub fn least_silence<Id: Plain>(plan: Plan<Id>, effort: Size) -> Size {
  claim is_enough_for_frames(plan.steps, plan.steps.size, result, plan.channels)
  claim result <= plan.signals[plan.steps.size].timing.lag
  claim terminates

  steps = plan.steps
  roles = find_roles(steps)
  var waits = plan.signals.map(signal => Wait { silence: signal.timing.lag, outcome: :never_began })
  prove every signal, wait in waits {
    is_enough_for_frames(steps, signal, wait.silence, plan.channels)
  } by {
    counts.lag_is_enough(steps, plan.signals, plan.channels, plan.pass_size, signal)
  }

  for at, step in steps {
    invariant every signal, wait in waits {
      is_enough_for_frames(steps, signal, wait.silence, plan.channels)
    }

    invariant every signal, wait in waits { wait.silence <= plan.signals[signal].timing.lag }

    proof if step is :join(join) {
      counts.always_finishes_like_pacer(steps, join.first.signal)
      counts.always_finishes_like_pacer(steps, join.second.signal)
    }

    end = at + 1
    waits[end] = match (roles[end], step) {
      (:path, _) => rehearse(outline(steps, end), waits[end].silence, effort)
      (:part_of_mix, :join(join)) => slower_side(steps, join, waits)
      (:whole_mix, :join(join)) => retry(steps, end, slower_side(steps, join, waits), effort)
      else => continue
    }
  }

  waits[pacer_of(steps, steps.size)].silence
}

// Works back from the output, and takes each mix that's fed by the input apart into its paths.
fn find_roles<Id: Plain>(steps: [Step<Id>]) -> List<Role> {
  proved require is_in_order(steps), wiring.pacers_fit(steps)
  claim result.size == steps.size + 1
  claim every signal, role in result { role is :unneeded or pacer_of(steps, signal) == signal }

  var roles = List.filled(steps.size + 1, Role.unneeded)
  mark_needed(edit roles, steps, steps.size)
  for at, step in reverse steps {
    :join(join) = step else continue

    // A mix counts as partial until its last join is met, which may be one with a dry path.
    pacer = pacer_of(steps, at + 1)
    if join.is_last and roles[pacer] is :part_of_mix { roles[pacer] = :whole_mix }

    if roles[at + 1] is :part_of_mix | :whole_mix {
      mark_needed(edit roles, steps, join.first.signal)
      mark_needed(edit roles, steps, join.second.signal)
    }
  }

  roles
}

fn mark_needed<Id: Plain>(edit roles: [Role], steps: [Step<Id>], signal: Size) {
  proved require pacer_of(steps, signal) < roles.size

  pacer = pacer_of(steps, signal)
  is_mix = steps.get(pacer - 1) is some(:join(join)) and pacer_of(steps, join.fork) == 0
  roles[pacer] = if is_mix { :part_of_mix } else { :path }
}

// A join waits for as long as its slower side, less the silence that lines that side up.
fn slower_side<Id: Plain>(steps: [Step<Id>], join: Join, waits: [Wait]) -> Wait {
  proved require max(pacer_of(steps, join.first.signal), pacer_of(steps, join.second.signal))
    < waits.size
  proved require min(join.first.silence, join.second.silence) == 0

  first = waits[pacer_of(steps, join.first.signal)]
  second = waits[pacer_of(steps, join.second.signal)]
  for_first = first.silence - join.first.silence
  for_second = second.silence - join.second.silence

  // In a tie, a retry can only help if both sides were cut short. So any other outcome wins.
  if for_first > for_second or (for_first == for_second and first.outcome is not :cut_short) {
    Wait { ..first, silence: for_first }
  } else {
    Wait { ..second, silence: for_second }
  }
}

// A path that was cut short alone may still get through with the rest of its mix, whose silence
// lets it take longer strides.
fn retry<Id: Plain>(steps: [Step<Id>], mix: Size, slowest: Wait, effort: Size) -> Wait {
  proved require is_in_order(steps), wiring.pacers_fit(steps), mix <= steps.size

  if slowest.outcome is not :cut_short { return slowest }
  rehearse(outline(steps, mix), slowest.silence, effort)
}

// The least silence that these steps need, or `enough` if that takes too long to find.
fn rehearse<Id: Plain>(steps: [Step<Id>], enough: Size, effort: Size) -> Wait {
  proved require is_in_order(steps)
  claim result.silence <= enough
  claim result.silence == enough or is_enough(steps, result.silence)
  claim terminates

  if steps.is_empty() { return Wait { silence: 0, outcome: :complete } }

  // No run gets further than the silence lasts, so a long pattern isn't worth starting on.
  max_runs = effort.ceil_div(steps.size)
  period = period_of(steps) else return Wait { silence: enough, outcome: :never_began }
  if period / (enough + 1) > max_runs { return Wait { silence: enough, outcome: :never_began } }

  var rehearsal = Rehearsal { counts: List.filled(steps.size + 1, 0) }
  var silence: Size = 0, supplied = 0, runs = 0
  while supplied < period and silence < enough {
    // The host hasn't run short so far.
    invariant silence == enough or is_enough_before(steps, silence, supplied)
    decreases if silence < enough { max(period - supplied, 0) + 1 } else { 0 }

    if runs >= max_runs { return Wait { silence: enough, outcome: :cut_short } }
    done = rehearsal.run(steps, supplied)
    runs += 1
    if supplied > done + silence {
      // A search counts as the fewest runs that it could take. Its real count can be higher in a
      // narrower range, and then a tighter bound could end the rehearsal early, and add delay.
      runs += (enough - silence).bit_width() - 1

      // The host would run short here, so find how long it has to wait for the next sample.
      silence = rehearsal.wait_after(steps, done, at_least: silence + 1, at_most: enough)
      prove if silence < enough { supplied <= done + silence } by {
        if done + silence + 1 <= supplied {
          counts.never_falls(steps, steps.size, done + silence + 1, supplied)
        }
      }
    }

    // What's finished, and the silence, last until then.
    prove every later in supplied..done + silence + 1 {
      finished(steps, steps.size, later) >= done
    } by {
      counts.never_falls(steps, steps.size, supplied, later)
    }

    supplied = done + silence + 1
  }

  proof if silence < enough { counts.one_period_decides(steps, silence, period) }
  Wait { silence, outcome: :complete }
}

// After this many samples, every stage is between two blocks, as it was at the start.
fn period_of<Id: Plain>(steps: [Step<Id>]) -> Size? {
  claim if result is some(period) { is_period(steps, period) }

  var period: Size = 1
  for at, step in steps {
    invariant is_period(steps[..at], period)

    if step is :stage(stage) {
      common = period.gcd(stage.hop)
      period = try Size.of(try period.checked_mul(stage.hop / common))
    }
  }

  period
}

// There's a count for each signal.
type Rehearsal { counts: List<Int> }

// The least wait in a range after which the last step has finished more than `done` samples, or
// else the end of that range.
fn Rehearsal.wait_after<Id: Plain>(
  edit self,
  steps: [Step<Id>],
  done: Size,
  at_least: Size,
  at_most: Size,
) -> Size {
  proved require is_in_order(steps), @counts.size == steps.size + 1, at_least <= at_most
  claim at_least <= result <= at_most and @counts.size == steps.size + 1
  claim result == at_most or finished(steps, steps.size, done + result + 1) > done

  var low = at_least, high = at_most
  while low < high {
    wait = (low + high) / 2
    if @run(steps, done + wait + 1) > done { high = wait } else { low = wait + 1 }
  }

  high
}

// How many samples the last step has finished once the host has supplied this many.
fn Rehearsal.run<Id: Plain>(edit self, steps: [Step<Id>], supplied: Int) -> Int {
  proved require is_in_order(steps), @counts.size == steps.size + 1, 0 <= supplied <= 1 << 60
  claim result == finished(steps, steps.size, supplied) and 0 <= result <= supplied
  claim @counts.size == steps.size + 1

  @counts[0] = supplied
  for at, step in steps {
    invariant every signal in 0..at + 1 {
      @counts[signal] == finished(steps, signal, supplied) and 0 <= @counts[signal] <= supplied
    }

    @counts[at + 1] = match step {
      :stage(stage) => @counts[stage.from.signal].round_down(stage.hop)
      :join(join) => min(@count_at(join.first), @count_at(join.second))
    }
  }

  @counts[steps.size]
}

fn Rehearsal.count_at(self, tap: Tap) -> Int {
  require tap.signal < @counts.size, @counts[tap.signal] <= 1 << 60

  tap.silence + @counts[tap.signal]
}
