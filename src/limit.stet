// Mutes an effect's result if it has blown up.

import ./ring { Ring }

pub data Limit {
  peak: F32,
  // How much further on a sound is in the results than in what they're made from.
  source_shift: Size,
  input_shift: Size,  // The same, from the host's input.
} where peak > 0.0

// Mutes a result that starts at `position` in its stream, if it's ruined, and returns whether it
// did. `source` holds what its effect was given, and `input` what the host delivered.
pub fn Limit.enforce(self, edit block: [F32], position: Int, source: Ring, input: Ring) -> Bool {
  proved require @can_compare(position, block.size, source, input)
  claim result
    == (is_past(old block, @peak) and not @is_untouched(old block, position, source, input))
  claim if result {
    every sample in block { identical(sample, 0.0) }
  } else {
    identical(block, old block)
  }

  if is_within_peak(block, @peak) { return false }

  // Effects that change nothing have to give back the input, however loud or odd that is.
  is_untouched =
    source.holds(position - @source_shift, block) and input.holds(position - @input_shift, block)
  if is_untouched { return false }

  block.fill(0.0)
  true
}

// A NaN isn't within any limit, since it fails every comparison.
simd fn is_within_peak(block: [F32], peak: F32) -> Bool {
  claim if peak > 0.0 { result == not is_past(block, peak) }

  block.all(sample => sample.abs() <= peak)
}

spec fn is_past(block: [F32], peak: F32) -> Bool {
  any sample in block { sample.is_nan() or sample > peak or sample < -peak }
}

// Whether a sample at this position is in range, or else just what the host delivered.
pub spec fn Limit.is_harmless(self, sample: F32, position: Int, input: Ring) -> Bool {
  -@peak <= sample <= @peak or identical(sample, input.sample_at(position - @input_shift))
}

// Whether a result is both what its effect was given and what the host delivered.
pub spec fn Limit.is_untouched(
  self,
  block: [F32],
  position: Int,
  source: Ring,
  input: Ring,
) -> Bool {
  source.has_at(position - @source_shift, block) and input.has_at(position - @input_shift, block)
}

// Whether both rings still have the sound that a result was made from.
pub spec fn Limit.can_compare(self, position: Int, size: Int, source: Ring, input: Ring) -> Bool {
  source.can_read(position - @source_shift, size) and input.can_read(position - @input_shift, size)
}
