// The two ways to judge what a random route sounds like.

import reblock { Adapter }

import ./helpers { bits, delayed }
import ./host { perform }
import ./model
import ./rigs { Show }

// Each effect checks its blocks, and only delays what it has heard, by the latency that it
// declared.
pub fn expect_only_delayed(
  edit adapter: Adapter<Int>,
  show: Show,
  input: [F32],
  deliveries: [Size],
) {
  channels = adapter.channels()
  effects = show.rig.effects
  var heard =
    effects.map(blocks => List.filled((blocks.overlap + blocks.latency) * channels, F32(0)))
  output = perform(edit adapter, input, show.changes, deliveries, (id, edit block) => {
    blocks = effects[id]
    overlap = blocks.overlap * channels
    expect block.size == blocks.size * channels
    expect bits(block[..overlap]) == bits(heard[id].last_items(overlap))
    heard[id].extend(block[overlap..])
    block.copy_from(heard[id].last_items(block.size + blocks.latency * channels)[..block.size])
  })

  expect bits(output) == bits(delayed(input, adapter.delay() * channels))
}

// Compares the sound and the counts of muted blocks with the plain model's, and returns the sound.
pub fn expect_like_model(
  edit adapter: Adapter<Int>,
  show: Show,
  input: [F32],
  deliveries: [Size],
  effects: fn(Int, edit [F32]),
) -> List<F32> {
  output = perform(edit adapter, input, show.changes, deliveries, effects)
  (sound, muted) = model.play(show.route, input, effects, show.changes)
  for id in 0..=show.rig.effects.size {
    expect adapter.muted_blocks(id) == muted.count(each => each == id)
  }

  // The model rounds less often, so allow for rounding at the level of the loudest sample.
  expected = List.filled(adapter.delay() - model.shift(show.route), 0.0) + sound
  peak = expected.filter(sample => not sample.is_nan()).map(sample => sample.abs()).max() else 0.0
  for at, sample in output {
    expect sample.is_nan() == expected[at].is_nan()
    expect sample.is_nan() or F64(sample).is_near(expected[at], 1e-5 * max(peak, 1.0))
  }

  output
}
