// Moves a control's shares while sound is flowing.
//
// A control is a chain of joins, and each join has a fader. A frame's share is worked out as the
// frame is delivered, and then waits in a ring until the frame reaches the join. So changes need no
// queue, however many there are.

import ./mixing
import ./multiples { is_multiple }
import ./plan { Plan }
import ./ring { Ring, max_position }

// How much of a whole control is a join's second path, and how much is all the paths before it.
// These move evenly in a ramp. The join's own share is a ratio of them, and so it doesn't.
data Levels { earlier: F64 = 0.0, own: F64 = 0.0 }

pub type Fader {
  pub readonly shares: Ring,              // The join's share for each sample of the input.
  pub readonly opening_share: F32 = 0.0,  // For what effects spread ahead of the first frame.
  from: Levels = Levels {},
  to: Levels = Levels {},
  final_share: F32 = 0.0,  // It comes straight from the weights, so it has a fixed mix's bits.
  ramp_frames: Int = 0,
  frames_done: Int = 0,
} where 0 <= frames_done <= ramp_frames

fn Fader.new(history: Size) -> Fader {
  require history > 0

  Fader { shares: Ring.new(history) }
}

// Makes all of a plan's faders, at the weights that its route starts with.
pub fn new_faders<Id: Plain>(plan: Plan<Id>) -> List<Fader> {
  claim are_faders_for(plan, result, 0)

  var faders = plan.fader_histories.map(history => Fader.new(history))
  for control in plan.controls {
    start_ramp(edit faders[control.first_fader..control.faders_end()], control.weights, 0)
  }

  faders
}

// Starts a ramp to new weights, from wherever the last one had got to. Each of the control's paths
// but the first has a fader.
pub fn start_ramp(edit faders: [Fader], weights: [F32], ramp_frames: Int) {
  require weights.size == faders.size + 1, ramp_frames >= 0
  claim every at, fader in faders { identical(fader.shares, (old faders)[at].shares) }
  claim every at, fader in faders {
    (ramp_frames == 0 and fader.shares.written == 0)
      or identical(fader.opening_share, (old faders)[at].opening_share)
  }

  total = weights.sum(weight => F64(weight))
  var earlier = 0.0
  for at, edit fader in faders {
    earlier += F64(weights[at])
    own = F64(weights[at + 1])
    fader.from = fader.levels_on(fader.frames_done)
    fader.to = Levels { earlier: earlier / total, own: own / total }
    fader.final_share = mixing.share_of(own, earlier)
    fader.frames_done = 0
    fader.ramp_frames = ramp_frames

    // With no ramp and no sound yet, it's as if these weights had always been set.
    if ramp_frames == 0 and fader.shares.written == 0 { fader.opening_share = fader.final_share }
  }
}

// Records the shares for the next `count` samples of the input.
pub fn Fader.advance(edit self, count: Size, channels: Size) {
  require channels > 0
  proved require count <= @shares.history, @shares.written + count <= max_position
  claim @shares.has_moved_on(old @shares, count)

  // Each frame gets its own step of the ramp, and earlier frames keep theirs.
  claim if is_multiple(count, channels) { @has_followed(old self, count, channels) }

  var left = count
  while @frames_done < @ramp_frames and left >= channels {
    invariant count - left == (@frames_done - old @frames_done) * channels
    invariant @has_followed(old self, count - left, channels)

    @frames_done += 1
    @shares.write_level(@share_on(@frames_done), channels)
    left -= channels
  }

  @shares.write_level(@final_share, left)
}

// Fills `out` with the shares for the input's samples from `position` on.
pub fn Fader.read(self, position: Int, edit out: [F32]) {
  proved require @shares.can_read(position, out.size)
  claim every i in 0..out.size { identical(out[i], @share_at(position + i)) }

  @shares.read(position, edit out)
  if position < 0 { out.first_items(-position).fill(@opening_share) }
}

// Ends the ramp, and starts again as if the latest weights had always been set.
pub fn Fader.reset(edit self) {
  claim @shares.is_sized_like(old @shares) and @shares.written == 0

  @frames_done = @ramp_frames
  @opening_share = @final_share
  @shares.clear()
}

// The ramp's frames count from 1, and frame 0 is where it starts from.
fn Fader.levels_on(self, frame: Int) -> Levels {
  if frame >= @ramp_frames { return @to }

  progress = F64(frame) / F64(@ramp_frames)
  Levels {
    earlier: @from.earlier + (@to.earlier - @from.earlier) * progress,
    own: @from.own + (@to.own - @from.own) * progress,
  }
}

fn Fader.share_on(self, frame: Int) -> F32 {
  if frame >= @ramp_frames { return @final_share }

  levels = @levels_on(frame)
  mixing.share_of(levels.own, levels.earlier)
}

pub spec fn Fader.share_at(self, position: Int) -> F32 {
  if position < 0 { @opening_share } else { @shares.sample_at(position) }
}

// Whether these are the plan's faders, with a share for each sample that the host has supplied.
pub spec fn are_faders_for<Id: Plain>(plan: Plan<Id>, faders: [Fader], supplied: Int) -> Bool {
  faders.size == plan.fader_histories.size and every at, fader in faders {
    fader.shares.history == plan.fader_histories[at] and fader.shares.written == supplied
  }
}

// Whether the fader has gone `count` samples further along the same ramp, and recorded the way.
pub spec fn Fader.has_followed(self, earlier: Fader, count: Int, channels: Int) -> Bool {
  start = earlier.shares.written
  channels > 0
    and @shares.has_moved_on(earlier.shares, count)
    and identical(@opening_share, earlier.opening_share)
    and identical(@from, earlier.from)
    and identical(@to, earlier.to)
    and identical(@final_share, earlier.final_share)
    and @ramp_frames == earlier.ramp_frames
    and @frames_done == min(earlier.frames_done + count / channels, @ramp_frames)
    and every position in @shares.written - @shares.history..@shares.written {
      identical(
        @shares.sample_at(position),
        if position < start {
          earlier.shares.sample_at(position)
        } else {
          earlier.share_on(
            min(earlier.frames_done + (position - start) / channels + 1, @ramp_frames)
          )
        },
      )
    }
}

// So it makes no difference where a delivery is divided.
pub proof fn follows_on(
  start: Fader,
  middle: Fader,
  end: Fader,
  first: Int,
  second: Int,
  channels: Int,
) {
  require is_multiple(first, channels), second >= 0
  require middle.has_followed(start, first, channels), end.has_followed(middle, second, channels)
  claim end.has_followed(start, first + second, channels)

  // The first part is whole frames, so the two parts' frames can be counted apart.
  multiples.divide_apart(first, second, channels)
  prove every position in middle.shares.written..end.shares.written {
    (position - start.shares.written) / channels
      == first / channels + (position - middle.shares.written) / channels
  }
}
