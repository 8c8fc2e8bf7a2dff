// The blocks that an effect is given, and how its results are put back together.

import reblock { Adapter, Blocks }

import ./support/helpers { counting, delayed, effect }
import ./support/host { play }

test "an effect gets whole blocks, however they were delivered" {
  var adapter = Adapter.new(effect(0, 3)), seen = List<List<F32>>()
  output = play(edit adapter, counting(8), [1, 0, 4, 2], (_, edit block) => {
    seen.push(copy block)
    block.reverse()
  })

  expect seen == [[1.0, 2.0, 3.0], [4.0, 5.0, 6.0]]
  expect adapter.delay() == 2 and output == [0.0, 0.0, 3.0, 2.0, 1.0, 6.0, 5.0, 4.0]
}

test "effects in series run in order" {
  var adapter = Adapter.new(:series([effect(1, 2), effect(2, 3)]))
  output = play(edit adapter, counting(6), [], (id, edit block) => {
    for edit sample in block { sample = sample * 10.0 + F32(id) }
  })

  expect output == [0.0, 0.0, 0.0, 112.0, 212.0, 312.0]
}

test "each block repeats the end of the one before, and the first repeats silence" {
  var adapter = Adapter.new(effect(0, 5, overlap: 3)), seen = List<List<F32>>()
  _ = play(edit adapter, counting(7), [3, 3], (_, edit block) => {
    seen.push(copy block)
    block.fill(-1.0)  // The next block mustn't see this.
  })

  expect seen == [[0.0, 0.0, 0.0, 1.0, 2.0], [0.0, 1.0, 2.0, 3.0, 4.0], [2.0, 3.0, 4.0, 5.0, 6.0]]
  expect adapter.delay() == 4
}

test "results that are added as they are sum up" {
  var adapter = Adapter.new(:effect(0, Blocks { size: 3, overlap: 2, merge: :add }))
  output =
    play(edit adapter, counting(5), [], (_, edit block) => block.copy_from([1.0, 10.0, 100.0]))
  expect output == [1.0, 11.0, 111.0, 111.0, 111.0]
}

test "a crossfade hides a jump between blocks" {
  var adapter = Adapter.new(effect(0, 256, overlap: 128)), level = F32(0)
  output = play(edit adapter, counting(2000), [], (_, edit block) => {
    level = 1.0 - level
    block.fill(level)
  })

  for i in 1..output.size { expect output[i].is_near(output[i - 1], 0.013) }
  expect output.any(sample => sample > 0.99) and output[1000..].any(sample => sample < 0.01)
}

test "a bad result doesn't outlast its block" {
  var adapter = Adapter.new(effect(0, 4, overlap: 2)), is_first = true
  output = play(edit adapter, counting(20), [], (_, edit block) => {
    if is_first { block.fill(F32.nan()) }
    is_first = false
  })

  expect output[5..] == delayed(counting(20), 3)[5..]
}
