// How a signal inside the adapter keeps time with the host.

pub data Timing {
  shift: Size,  // How many samples further on a sound is in this signal than in the input.
  lag: Size,    // The most that its count of finished samples can trail the host's count.
  burst: Size,  // The most that it can grow in one pass.
}

// The host's own signal, which is taken in passes of at most `pass_size` samples.
pub fn Timing.of_input(pass_size: Size) -> Timing { Timing { shift: 0, lag: 0, burst: pass_size } }

// The output of a stage that takes this signal `hop` samples at a time, and moves it on by `shift`.
pub fn Timing.after_stage(self, hop: Size, shift: Size) -> Timing {
  require hop > 0

  Timing { shift: @shift + shift, lag: @lag + hop - 1, burst: @burst.round_up(hop) }
}
