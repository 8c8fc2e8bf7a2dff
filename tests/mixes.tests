// Fixed mixes and sums: how their paths are lined up and weighted.

import random
import reblock { Adapter, Blocks, Route, with_passes }

import ./support/helpers { bits, counting, delayed, effect }
import ./support/host { play }
import ./support/rigs

fn click(size: Size) -> List<F32> {
  List.filled_by(size, i => if i == 0 { 1.0 } else { 0.0 })
}

test "a click on parallel paths comes out once, as late as the slowest path alone" {
  slow = effect(0, 16, overlap: 12)
  fast = effect(1, 5, overlap: each(0, 2))
  var adapter = with_passes(:sum(each([slow, fast, :dry], [Route<Int>.dry, fast, slow])), 3)
  output = play(edit adapter, click(50), [2, 9], (_, _) => {})
  expect adapter.delay() == 15 and output == delayed(click(50), 15).map(sample => 3.0 * sample)
}

test "a dry path waits for an effect that looks ahead" {
  var adapter = Adapter<Int>.new(:sum([:dry, :effect(0, Blocks { size: 4, latency: 1 })]))
  var held = F32(0)
  output = play(edit adapter, counting(20), [3, 6], (_, edit block) => {
    for edit sample in block { swap(edit sample, edit held) }
  })

  expect adapter.delay() == 4 and output == delayed(counting(20), 4).map(sample => 2.0 * sample)
}

test "a mix scales its weights to total one" {
  var adapter = Adapter.new(:mix([(effect(8, 2), 2.0), (effect(16, 3), 2.0), (effect(64, 1), 4.0)]))
  output = play(edit adapter, counting(4), [], (id, edit block) => block.fill(F32(id)))
  expect output == [0.0, 0.0, 38.0, 38.0]
}

test "only the ratios of a mix's weights matter, however large or small they are" {
  // With the largest unit, the total is more than an F32 can hold.
  unit = F32(2.0.powi(each(-149, -20, 20, 126)))
  var adapter = Adapter.new(:mix([(effect(8, 1), 3.0 * unit), (effect(16, 1), unit)]))
  expect play(edit adapter, counting(2), [], (id, edit block) => block.fill(F32(id)))
    == [10.0, 10.0]
}

test "a path with no weight isn't heard, but still sets the delay" {
  muted: (Route<Int>, F32) = (effect(0, 4), 0.0)
  heard: (Route<Int>, F32) = (:dry, 0.3)
  var adapter = Adapter.new(:mix(each([muted, muted, heard], [heard, muted, muted])))
  expect play(edit adapter, counting(9), [], (_, edit block) => block.fill(1e9))
    == delayed(counting(9), 3)
}

test "a path with no weight isn't heard even if its effect blows up" {
  muted: (Route<Int>, F32) = (effect(0, 4), 0.0)
  heard: (Route<Int>, F32) = (:dry, 1.0)
  var adapter = Adapter.new(:mix(each([muted, heard], [heard, muted])))
  noise = each(F32.infinity(), F32.nan())
  expect play(edit adapter, counting(9), [], (_, edit block) => block.fill(noise))
    == delayed(counting(9), 3)
}

test "paths with no weight never change a bit of a mix, whatever they carry" (seed: u64) {
  var rng = random.new(seed)
  heard = List.filled_by(rng.below(3) + 1, _ => {
    (rigs.random_rig(edit rng, has_plain_sums: true).route, F32(rng.float() + 0.01))
  })

  // Blocks of one frame add no delay.
  muted_id = -1
  var paths = copy heard
  for _ in 0..=rng.below(3) {
    paths.insert(rng.below(paths.size + 1), (effect(muted_id, 1), 0.0))
  }

  var with_muted = Adapter.new(:mix(paths)), without = Adapter.new(:mix(heard))
  input = rigs.odd_noise(edit rng, without.delay() + 100)
  output = play(edit with_muted, input, [], (id, edit block) => {
    if id == muted_id { block.copy_from(rigs.odd_noise(edit rng, 1)) }
  })

  expect bits(output) == bits(play(edit without, input, [], (_, _) => {}))
}
