// How a signal inside the adapter keeps time with the host.

pub data Timing {
  lag: Size,    // The most that its count of finished samples can trail the host's count.
  burst: Size,  // The most that it can grow in one pass.
}

// The host's own signal, which is taken in passes of at most `pass_size` samples.
pub fn Timing.of_input(pass_size: Size) -> Timing { Timing { lag: 0, burst: pass_size } }

// The output of a stage that takes this signal `hop` samples at a time.
pub fn Timing.after_stage(self, hop: Size) -> Timing {
  require hop > 0

  Timing { lag: @lag + hop - 1, burst: @burst.round_up(hop) }
}
