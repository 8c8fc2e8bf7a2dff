// Named mixes and bypasses, on fixed routes. reblock.tests tries them on random ones.

import reblock { Adapter, Route, Switch }

import ./helpers { delayed, effect, ramp }

const knob_name = 100

// A dry path that's heard, and an effect with blocks of 4 that isn't.
fn knob() -> Route<Int> { :named_mix(knob_name, [(:dry, 1.0), (effect(0, 4), 0.0)]) }

test "a named mix starts with the weights in its route" {
  var adapter = Adapter<Int>.new(:named_mix(1, [(effect(8, 2), 3.0), (effect(16, 3), 1.0)]))
  var samples = ramp(4)
  adapter.process(edit samples, (id, edit block) => block.fill(F32(id)))
  expect adapter.delay() == 2 and samples == [0.0, 0.0, 10.0, 10.0]
}

test "a named mix needs a path, and weights that can total one" {
  expect Adapter<Int>.new(:named_mix(1, [])) fails :no_paths
  expect Adapter<Int>.new(:named_mix(1, [(:dry, 0.0), (:dry, 0.0)])) fails :bad_weights
}

test "two controls can't share a name, wherever they stand" {
  route = each(
    Route<Int>.series([knob(), :named_mix(1, [(:dry, 1.0)]), knob()]),
    :sum([knob(), knob()]),
    :bypass(knob_name, :active, knob()),
    :series([:bypass(1, :active, :dry), :bypass(1, :bypassed, :dry)]),
    :named_mix(knob_name, [(knob(), 1.0)]),
  )

  expect Adapter.new(route) fails :duplicate_name
}

test "a name may equal an effect's id" {
  expect Adapter<Int>.new(:named_mix(7, [(effect(7, 4), 1.0)])) succeeds
  expect Adapter<Int>.new(:bypass(7, :active, effect(7, 4))) succeeds
}

test "a bypass starts as its part or as that part's input, and is as late either way" {
  (switch, gain) = each((Switch.active, F32(-1)), (:bypassed, 1.0))
  var adapter = Adapter<Int>.new(:bypass(1, switch, effect(0, 4))), samples = ramp(9)
  adapter.process(edit samples, (_, edit block) => {
    for edit sample in block { sample = -sample }
  })

  expect adapter.delay() == 3 and samples == delayed(ramp(9).map(sample => gain * sample), 3)
}

test "a bypass doesn't make later blocks wait, even after odd sizes" {
  odd: Route<Int> = :series([441, 1000, 1023].map(size => effect(0, size)))
  large = effect(0, 4096)
  expect Adapter<Int>.new(:series([odd, :bypass(1, :active, large), large])).delay() == 6556
}
