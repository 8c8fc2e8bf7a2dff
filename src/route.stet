// What the user asks for: which effects there are, how they're connected, and the blocks they want.

// The way that sound takes from the host's input to its output. Id is the user's own type for
// telling effects apart, and also for naming controls.
pub type Route<Id: Plain> =
  | dry  // Passes the sound on as it is.
  | effect(Id, Blocks)
  | series(List<Route<Id>>)  // Each part feeds the next.
  | mix(List<(Route<Id>, F32)>)  // Parallel paths and their weights, which are scaled to total one.
  | sum(List<Route<Id>>)  // Parallel paths that are added as they are, such as frequency bands.
  | named_mix(Id, List<(Route<Id>, F32)>)  // A mix whose weights can be changed.
  | bypass(Id, Switch, Route<Id>)  // A part that can be swapped for its own input, lined up.

// Whether a bypass lets its part be heard.
pub type Switch = active | bypassed

// A bypass is a mix of its part's input and its part, in that order.
pub fn Switch.weights(self) -> [F32; 2] {
  match self {
    :active => [0.0, 1.0]
    :bypassed => [1.0, 0.0]
  }
}

// Whether the route gives back its input if its effects leave their blocks alone. A plain sum is
// louder, and an effect with a latency has promised to change its blocks.
pub spec fn is_transparent<Id: Plain>(route: Route<Id>) -> Bool {
  match route {
    :dry => true
    :effect(_, blocks) =>
      blocks.latency == 0 and (blocks.overlap == 0 or blocks.merge is :crossfade)
    :series(parts) => every part in parts { is_transparent(part) }
    :mix(paths) | :named_mix(_, paths) => every path in paths { is_transparent(path.0) }
    :sum(_) => false
    :bypass(_, _, part) => is_transparent(part)
  }
}

// The blocks that an effect wants. The numbers count frames, which have one sample for each
// channel.
pub data Blocks {
  size: Int,
  overlap: Int = 0,  // How much of each block repeats the end of the one before.
  merge: Merge = :crossfade,
  latency: Int = 0,    // How much the effect itself delays the sound, as one that looks ahead does.
  limit: F32? = none,  // A result with a NaN, or a sample further from 0 than this, is muted.
}

// How the results for overlapping blocks are added together.
pub type Merge =
  | crossfade  // With smooth weights that total one, so unchanged blocks give back the input.
  | add        // As they are, for an effect that applies its own window.

// Why a route was refused.
pub type Problem =
  | bad_size(Int)
  | bad_overlap(Int)
  | bad_latency(Int)
  | bad_limit(F32)
  | bad_channels(Int)
  | no_paths
  | bad_weights
  | duplicate_name
  | too_large

Problem is Shown {
  fn text(self) -> Text {
    match self {
      :bad_size(size) => "a block's size has to be at least 1, and not {size}"
      :bad_overlap(overlap) => "an overlap has to be from 0 to below the size, and not {overlap}"
      :bad_latency(latency) => "an effect's latency has to be at least 0, and not {latency}"
      :bad_limit(limit) => "an effect's limit has to be finite and above 0, and not {limit}"
      :bad_channels(count) => "there has to be at least 1 channel, and not {count}"
      :no_paths => "a mix or a sum needs at least one path"
      :bad_weights => "a mix's weights have to be finite, with none below 0 and some above"
      :duplicate_name => "two controls can't have the same name"
      :too_large => "the route has to hold back more samples than any memory could"
    }
  }
}

// Why a change to a control was refused.
pub type Refusal =
  | unknown_name
  | wrong_kind
  | wrong_count(Int)  // It holds the mix's count of paths.
  | bad_weights
  | bad_ramp(Int)

Refusal is Shown {
  fn text(self) -> Text {
    match self {
      :unknown_name => "no control in the route has that name"
      :wrong_kind => "only a named mix has weights, and only a bypass can be switched"
      :wrong_count(count) => "the count of weights has to be {count}, which is one for each path"
      :bad_weights => "{Problem.bad_weights}"
      :bad_ramp(frames) => "a ramp has to be at least 0 frames, and not {frames}"
    }
  }
}

pub fn Blocks.check(self) fails Problem {
  claim if succeeds { 0 <= @overlap < @size and @latency >= 0 }
  claim if succeeds and @limit is some(limit) { limit.is_finite() and limit > 0.0 }

  if @size < 1 { fail :bad_size(@size) }
  if not 0 <= @overlap < @size { fail :bad_overlap(@overlap) }
  if @latency < 0 { fail :bad_latency(@latency) }
  if @limit is some(limit) and not (limit.is_finite() and limit > 0.0) { fail :bad_limit(limit) }
}

pub fn can_total_one(weights: [F32]) -> Bool {
  weights.all(weight => weight.is_finite() and weight >= 0.0)
    and weights.any(weight => weight > 0.0)
}
