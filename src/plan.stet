// Flattens a route into a list of steps, and works out the size of the ring after each one.
// A route counts frames, but a plan counts samples, so the steps needn't know about channels.

import ./counts
import ./limit { Limit }
import ./mixing
import ./multiples { is_multiple }
import ./route { Blocks, Merge, Problem, Route, Switch, can_total_one, is_transparent }
import ./silence { default_effort, least_silence }
import ./timing { Timing, max_samples }
import ./wiring { is_wired }

// A stream of samples, which gets a ring that reaches `history` samples back, and has room for
// `draft_size` unfinished ones ahead. The history is a multiple of `unit`.
pub data Signal { timing: Timing, history: Size, draft_size: Size = 0, unit: Size = 1 }
  where unit > 0

// A place where a signal is read. The reader hears `silence` samples before the signal's first.
pub data Tap { signal: Size, silence: Size }

pub data Stage<Id: Plain> {
  id: Id,
  from: Tap,
  size: Size,
  hop: Size,  // How far each block starts after the one before.
  merge: Merge,
  shares: List<F32>,  // For a crossfade.
  limit: Limit? = none,
} where 0 < hop <= size

pub fn Stage.overlaps(self) -> Bool { @hop < @size }

// Merges two paths. A mix or a sum of more takes them in one at a time.
pub data Join {
  first: Tap,
  second: Tap,
  share: Share,
  shift: Size,  // That of the signal that it writes.
  fork: Size,   // The signal that both paths are made from.
  // If one path is dry, the join never waits for it, and has the other path's pacer.
  pacer: Size?,
  is_last: Bool,  // Whether it takes in the last path of its mix, sum or bypass.
}

// How much of their mean a join's second path gets.
pub type Share =
  | fixed(F32)
  | fader(Size)  // It's whatever this fader recorded as the sound was delivered.
  | added        // The paths are added as they are.

pub type Step<Id: Plain> = stage(Stage<Id>) | join(Join)

// The signal that sets this one's pace, so that both have always finished as many samples. It's the
// signal itself, unless that comes from a join with a dry path.
pub fn pacer_of<Id: Plain>(steps: [Step<Id>], signal: Size) -> Size {
  if steps.get(signal - 1) is some(:join(join)) { join.pacer else signal } else { signal }
}

// A part of the route that the host can change by name, and the weights that its paths start with.
// Its joins have a fader each, from `first_fader` on.
pub data Control<Id: Plain> { name: Id, kind: ControlKind, weights: List<F32>, first_fader: Size }
  where kind is :named_mix or weights.size == 2

pub type ControlKind = named_mix | bypass

pub fn Control.faders_end(self) -> Int { @first_fader + @weights.size - 1 }

// Signal 0 is the host's input. Step n writes signal n + 1, and reads only earlier ones. The last
// signal goes back to the host.
pub type Plan<Id: Plain> {
  pub readonly channels: Size,
  pub readonly pass_size: Size,
  pub readonly signals: List<Signal>,
  pub readonly steps: List<Step<Id>> = [],
  pub readonly controls: List<Control<Id>> = [],
  pub readonly fader_histories: List<Size> = [],  // How many shares each fader has to keep.
  pub readonly output: Tap = Tap { signal: 0, silence: 0 },
} where channels > 0 and pass_size > 0
  claim is_wired(@steps, @signals, @channels, @pass_size)
  claim @output.signal < @signals.size and @output.silence <= max_samples
  claim every at, step in @steps {
    wiring.fader_fits(step, @signals[at + 1].timing, @fader_histories, @pass_size)
  }

  claim every at, step in @steps { wiring.limit_fits(step, @signals, @signals[at + 1].timing) }
  claim every history in @fader_histories { @pass_size <= history }
  claim every control in @controls {
    control.weights.size > 0 and control.faders_end() <= @fader_histories.size
  }

pub fn Plan.new<Id: Plain + Equal>(route: Route<Id>, channels: Int, pass_frames: Size) -> Plan<Id>
    fails Problem {
  require pass_frames > 0
  claim if succeeds { result.never_runs_short() and result.channels == channels }
  claim if succeeds and is_transparent(route) { result.only_delays() }

  if channels < 1 { fail :bad_channels(channels) }

  pass_size = checked_samples(pass_frames.checked_mul(channels) else fail :too_large)
  var plan = Plan<Id> {
    channels,
    pass_size,
    signals: [Signal { timing: Timing.of_input(pass_size, channels), history: pass_size }],
  }

  last = plan.add_route(route, 0)
  for at, control in plan.controls {
    if plan.controls[..at].any(other => other.name == control.name) { fail :duplicate_name }
  }

  // The host and the steps both move in whole frames, so nobody waits for part of one.
  wait = least_silence(plan, default_effort)
  silence = wait.round_down(channels)
  proof counts.whole_frames_are_enough(plan.steps, plan.signals, channels, pass_size, wait, silence)
  plan.output = plan.add_tap(last, silence, backlog: silence)
  plan
}

// How many frames late the host's output is.
pub fn Plan.delay_frames(self) -> Size {
  claim if @never_runs_short() { result * @channels == @delay_samples() }

  (@signals[@output.signal].timing.shift + @output.silence) / @channels
}

// Only blocks that overlap need room outside the rings.
pub fn Plan.scratch_size(self) -> Size {
  claim @fits_scratch(result)

  @steps.map(step => if step is :stage(stage) and stage.overlaps() { stage.size } else { 0 }).max()
    else 0
}

// Feeds the signal `from` to a route, and returns the signal that comes out of it.
fn Plan.add_route(edit self, route: Route<Id>, from: Size) -> Size fails Problem {
  proved require @is_fed_by(from)
  claim if succeeds { @has_led_on(old self, from, result) }
  claim if succeeds and (old self).only_delays() and is_transparent(route) { @only_delays() }

  match route {
    :dry => from
    :effect(id, blocks) => @add_stage(id, blocks, from)
    :series(parts) => {
      var last = from
      for part in parts { last = @add_route(part, last) }

      last
    }
    :mix(paths) => @add_mix(paths, fixed_shares(checked_weights(paths)), from)
    :named_mix(name, paths) => {
      first_fader = @add_control(name, :named_mix, checked_weights(paths))
      @add_mix(paths, fader_shares(first_fader, @fader_histories.size), from)
    }
    :sum(paths) => @add_sum(paths, from)
    :bypass(name, switch, part) => @add_bypass(name, switch, part, from)
  }
}

fn Plan.add_stage(edit self, id: Id, blocks: Blocks, from: Size) -> Size fails Problem {
  proved require @is_fed_by(from)
  claim if succeeds { @has_led_on(old self, from, result) }
  claim if succeeds and (old self).only_delays() and is_transparent(Route<Id>.effect(id, blocks)) {
    @only_delays()
  }

  blocks.check()
  size = @samples_in(blocks.size)
  overlap = @samples_in(blocks.overlap)
  latency = @samples_in(blocks.latency)
  hop = size - overlap

  // The first block overlaps silence, so that the first sample is in as many blocks as any other.
  tap = @add_tap(from, silence: overlap, backlog: size - 1)
  timing = @signals[from].timing.after_stage(hop, shift: overlap + latency)
  shares = if blocks.merge is :crossfade {
    mixing.crossfade_shares(blocks.size, blocks.overlap, @channels)
  } else {
    []
  }

  // A limit compares a result with the sound that it was made from, so that has to be kept.
  var limit: Limit? = none
  if blocks.limit is some(peak) {
    limit = Limit {
      peak,
      source_shift: @add_tap(from, overlap + latency, backlog: size - 1 + latency).silence,
      input_shift: @add_tap(0, timing.shift, backlog: timing.delay_samples()).silence,
    }
  }

  stage = Stage { id, from: tap, size, hop, merge: blocks.merge, shares, limit }
  prove is_multiple(hop, @channels) and is_multiple(timing.shift, @channels)
  @add_step(:stage(stage), Signal {
    timing,
    history: timing.burst,
    draft_size: overlap,
    unit: if overlap == 0 { size } else { 1 },
  })
}

// Each path after the first has a join, and `shares` has one for each of those.
fn Plan.add_mix(edit self, paths: [(Route<Id>, F32)], shares: [Share], from: Size) -> Size
    fails Problem {
  proved require @is_fed_by(from), shares.size == paths.size - 1
  proved require every share in shares { share is not :added and @has_fader_for(share) }
  claim if succeeds { @has_led_on(old self, from, result) }
  claim if succeeds
      and (old self).only_delays()
      and (every path in paths { is_transparent(path.0) }) {
    @only_delays()
  }

  var mean = @add_route(paths[0].0, from)
  for at in 1..paths.size {
    next = @add_route(paths[at].0, from)
    mean = @add_join(from, mean, next, shares[at - 1], is_last: at == paths.size - 1)
  }

  mean
}

fn checked_weights<Id: Plain>(paths: [(Route<Id>, F32)]) -> List<F32> fails Problem {
  claim if succeeds { result.size == paths.size > 0 }

  if paths.is_empty() { fail :no_paths }
  weights = paths.map(((_, weight)) => weight)
  if not can_total_one(weights) { fail :bad_weights }
  weights
}

fn fixed_shares(weights: [F32]) -> List<Share> {
  require weights.size > 0

  mixing.path_shares(weights)[1..].map(share => :fixed(share))
}

fn fader_shares(first: Size, end: Size) -> List<Share> {
  require first <= end

  List.filled_by(end - first, at => :fader(first + at))
}

fn Plan.add_sum(edit self, paths: [Route<Id>], from: Size) -> Size fails Problem {
  proved require @is_fed_by(from)
  claim if succeeds { @has_led_on(old self, from, result) }

  if paths.is_empty() { fail :no_paths }

  var total = @add_route(paths[0], from)
  for at in 1..paths.size {
    next = @add_route(paths[at], from)
    total = @add_join(from, total, next, :added, is_last: at == paths.size - 1)
  }

  total
}

fn Plan.add_bypass(edit self, name: Id, switch: Switch, part: Route<Id>, from: Size) -> Size
    fails Problem {
  proved require @is_fed_by(from)
  claim if succeeds { @has_led_on(old self, from, result) }
  claim if succeeds and (old self).only_delays() and is_transparent(part) { @only_delays() }

  fader = @add_control(name, :bypass, switch.weights())
  last = @add_route(part, from)
  @add_join(from, from, last, :fader(fader), is_last: true)
}

// Returns the first of the control's faders. They're set aside before its paths are added, since
// those may have controls of their own.
fn Plan.add_control(edit self, name: Id, kind: ControlKind, weights: [F32]) -> Size {
  require weights.size > 0, kind is :named_mix or weights.size == 2

  first_fader = @fader_histories.size
  @controls.push(Control { name, kind, weights, first_fader })
  @fader_histories.grow_by(weights.size - 1, @pass_size)
  first_fader
}

fn Plan.add_join(
  edit self,
  fork: Size,
  first: Size,
  second: Size,
  share: Share,
  is_last: Bool,
) -> Size fails Problem {
  proved require @is_fed_by(fork), @is_made_from(first, fork), @is_made_from(second, fork)
  proved require @has_fader_for(share)
  claim if succeeds {
    @extends(old self, min(first, second))
      and result == @steps.size > old @steps.size
      and @signals[result].timing.shift >= @signals[first].timing.shift
  }

  claim if succeeds and (old self).only_delays() and share is not :added { @only_delays() }

  // A dry path leaves the other's timing as it is. `joined` would lose the grain, and later stages
  // would then be charged for waits that can't happen.
  wet = @path_beside_dry(fork, first, second)
  timing = match wet {
    some(path) => @signals[path].timing
    none => @signals[first].timing.joined(@signals[second].timing)
  }

  // A share waits for as long as its sample takes to get here, and a pass may add more first.
  if share is :fader(at) {
    @fader_histories[at] =
      max(@fader_histories[at], checked_samples(timing.delay_samples() + @pass_size))
  }

  join = Join {
    first: @add_matched_tap(first, timing),
    second: @add_matched_tap(second, timing),
    share,
    shift: timing.shift,
    fork,
    pacer: wet.map(path => pacer_of(@steps, path)),
    is_last,
  }

  @add_step(:join(join), Signal { timing, history: timing.burst })
}

// If one of two paths is dry, returns the other. A path with no effects has its fork's pacer.
fn Plan.path_beside_dry(self, fork: Size, first: Size, second: Size) -> Size? {
  dry = pacer_of(@steps, fork)
  if pacer_of(@steps, first) == dry { return second }
  if pacer_of(@steps, second) == dry { first } else { none }
}

// Taps one side of a join. Its samples wait there for as long as the other side is behind.
fn Plan.add_matched_tap(edit self, from: Size, joined: Timing) -> Tap fails Problem {
  proved require from < @signals.size, joined.shift + joined.lag <= max_samples

  silence = @signals[from].timing.silence_to_match(joined)
  @add_tap(from, silence, backlog: silence + joined.lag)
}

// Makes room in a signal's ring for a reader that leaves at most `backlog` samples for the next
// pass. That pass may add a whole burst before the reader gets its turn.
fn Plan.add_tap(edit self, from: Size, silence: Size, backlog: Size) -> Tap fails Problem {
  proved require from < @signals.size
  claim if succeeds {
    result == Tap { signal: from, silence }
      and @has_only_grown(old self)
      and @signals[from].history >= backlog + @signals[from].timing.burst
  }

  edit signal = @signals[from]
  needed = checked_samples((backlog + signal.timing.burst).round_up(signal.unit))
  signal.history = max(signal.history, needed)
  Tap { signal: from, silence }
}

fn Plan.add_step(edit self, take step: Step<Id>, signal: Signal) -> Size fails Problem {
  proved require wiring.fits(step, @signals, signal, @channels)
  proved require wiring.is_sized(signal, @channels)
  proved require wiring.fader_fits(step, signal.timing, @fader_histories, @pass_size)
  proved require wiring.limit_fits(step, @signals, signal.timing)
  proved require wiring.pacer_fits(step, @steps)

  if not signal.timing.is_in_range() { fail :too_large }
  @steps.push(step)
  @signals.push(signal)
  @steps.size
}

fn Plan.samples_in(self, frames: Int) -> Size fails Problem {
  require frames >= 0
  claim if succeeds {
    result == frames * @channels and is_multiple(result, @channels)
  }

  checked_samples(frames.checked_mul(@channels) else fail :too_large)
}

fn checked_samples(count: Int) -> Size fails Problem {
  require count >= 0

  if count > max_samples { fail :too_large }
  count
}

// After any number of whole frames, the output has as many for the host, and its ring still has
// those that the host hasn't taken.
pub spec fn Plan.never_runs_short(self) -> Bool {
  last = @signals[@output.signal]
  @output.signal == @steps.size
    and is_multiple(@output.silence, @channels)
    and last.history >= @output.silence + last.timing.burst
    and counts.is_enough_for_frames(@steps, @steps.size, @output.silence, @channels)
}

pub spec fn Plan.fits_scratch(self, size: Int) -> Bool {
  every step in @steps {
    if step is :stage(stage) { stage.hop == stage.size or stage.size <= size }
  }
}

// How many samples late the host's output is.
pub spec fn Plan.delay_samples(self) -> Int {
  @signals[@output.signal].timing.shift + @output.silence
}

pub spec fn Plan.only_delays(self) -> Bool {
  every at, step in @steps { wiring.only_delays(step, @signals, @signals[at + 1]) }
}

// Whether every signal after this one is made from it.
spec fn Plan.is_fed_by(self, from: Int) -> Bool { wiring.leads_to(@steps, from, @steps.size) }

spec fn Plan.has_fader_for(self, share: Share) -> Bool {
  if share is :fader(at) { at < @fader_histories.size } else { true }
}

// Whether a signal can be the end of a path that starts at `from`.
spec fn Plan.is_made_from(self, signal: Int, from: Int) -> Bool {
  0 <= from <= signal < @signals.size
    and @signals[signal].timing.shift >= @signals[from].timing.shift
}

// Whether the earlier steps are as they were, and the new ones read no signal before `from`.
spec fn Plan.extends(self, earlier: Plan<Id>, from: Int) -> Bool {
  @channels == earlier.channels
    and @pass_size == earlier.pass_size
    and @steps.size >= earlier.steps.size
    and @fader_histories.size >= earlier.fader_histories.size
    and (every at, step in earlier.steps { identical(@steps[at], step) })
    and (every at, signal in earlier.signals { @signals[at].timing == signal.timing })
    and every at in earlier.steps.size..@steps.size { wiring.reads_from(@steps[at], from) }
}

// Whether all that has changed is that some rings reach further back.
spec fn Plan.has_only_grown(self, earlier: Plan<Id>) -> Bool {
  @channels == earlier.channels
    and @pass_size == earlier.pass_size
    and identical(@steps, earlier.steps)
    and identical(@fader_histories, earlier.fader_histories)
    and @signals.size == earlier.signals.size
    and every at, signal in @signals {
      signal.timing == earlier.signals[at].timing and signal.history >= earlier.signals[at].history
    }
}

// Whether `to` is the newest signal, or else no step was added and it's still `from`.
spec fn Plan.has_led_on(self, earlier: Plan<Id>, from: Int, to: Int) -> Bool {
  @extends(earlier, from)
    and to == (if @steps.size == earlier.steps.size { from } else { @steps.size })
    and @signals[to].timing.shift >= @signals[from].timing.shift
}
