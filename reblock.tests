fn effect(id: Int, size: Int) -> Route<Int> { :effect(id, Blocks { size }) }

// The samples 1, 2, 3 and so on, which can be told from each other and from silence.
fn ramp(size: Size) -> List<F32> { List.filled_by(size, i => F32(i + 1)) }

fn delayed(samples: [F32], delay: Size) -> List<F32> {
  List.filled_by(samples.size, i => if i < delay { 0.0 } else { samples[i - delay] })
}

// Plays the input in deliveries of the given sizes, and then delivers whatever is left.
fn play(
  edit adapter: Adapter<Int>,
  input: [F32],
  deliveries: [Size],
  effects: fn(Int, edit [F32]),
) -> List<F32> {
  var samples = copy input, done: Size = 0
  for size in deliveries {
    end = min(done + size, samples.size)
    adapter.process(edit samples[done..end], effects)
    done = end
  }

  adapter.process(edit samples[done..], effects)
  samples
}

test "an effect gets whole blocks, however they were delivered" {
  var adapter = Adapter.new(effect(0, 3)), seen = List<List<F32>>()
  output = play(edit adapter, ramp(8), [1, 0, 4, 2], (_, edit block) => {
    seen.push(copy block)
    block.reverse()
  })

  expect seen == [[1.0, 2.0, 3.0], [4.0, 5.0, 6.0]]
  expect adapter.delay() == 2 and output == [0.0, 0.0, 3.0, 2.0, 1.0, 6.0, 5.0, 4.0]
}

test "effects in series run in order" {
  var adapter = Adapter.new(:series([effect(1, 2), effect(2, 3)]))
  output = play(edit adapter, ramp(6), [], (id, edit block) => {
    for edit sample in block { sample = sample * 10.0 + F32(id) }
  })

  expect output == [0.0, 0.0, 0.0, 112.0, 212.0, 312.0]
}

test "a route with no effects has no delay" {
  var adapter = Adapter<Int>.new(each(Route<Int>.dry, :series([])))
  expect adapter.delay() == 0
  expect play(edit adapter, ramp(3000), [1], (_, edit block) => block.fill(0.0)) == ramp(3000)
}

test "unchanged blocks in series give the input, late by the delay" {
  route: Route<Int> = :series([effect(0, each(1..6)), effect(1, each(1..6)), effect(2, 4)])
  var adapter = Adapter.with_pass_size(route, each(1, 3, 50))
  output = play(edit adapter, ramp(150), [1, 7, 0, 2, 40], (_, _) => {})
  expect output == delayed(ramp(150), adapter.delay())
}

test "a block size that's empty or absurd is refused" {
  expect Adapter.new(effect(0, 0)) fails :bad_size(0)
  expect Adapter.new(effect(0, Int.min_value())) fails :bad_size(_)
  expect Adapter.new(effect(0, Int.max_value())) fails :too_large
  expect Adapter.new(:series([effect(0, 1 << 47), effect(1, 1 << 48)])) fails :too_large
}
