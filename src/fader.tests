fn faders_at(weights: [F32]) -> List<Fader> {
  var faders = List.filled_by(weights.size - 1, _ => Fader.new(8))
  start_ramp(edit faders, weights, 0)
  faders
}

fn Fader.latest(self, count: Size) -> List<F32> {
  var shares = List.filled(count, F32(-1))
  @read(@shares.written - count, edit shares)
  shares
}

test "a ramp moves once a frame, and leaves the shares before it alone" {
  var faders = faders_at([3.0, 1.0])
  start_ramp(edit faders, [1.0, 3.0], 2)
  faders[0].advance(6, channels: 2)
  expect faders[0].latest(8) == [0.25, 0.25, 0.5, 0.5, 0.75, 0.75, 0.75, 0.75]
}

test "a ramp takes over from the last frame, and not from a ramp that never started" {
  var faders = faders_at([1.0, 0.0])
  start_ramp(edit faders, [0.0, 1.0], 4)
  faders[0].advance(2, channels: 1)
  start_ramp(edit faders, [0.0, 1.0], 1)
  start_ramp(edit faders, [1.0, 0.0], 2)
  faders[0].advance(3, channels: 1)
  expect faders[0].latest(5) == [0.25, 0.5, 0.25, 0.0, 0.0]
}

test "it's each path's share of the whole that moves evenly, and not each join's" {
  var faders = faders_at([1.0, 0.0, 0.0])
  start_ramp(edit faders, [0.0, 2.0, 2.0], 2)
  for edit fader in faders { fader.advance(2, channels: 1) }

  // Halfway, the paths have 0.5, 0.25 and 0.25.
  expect faders[0].latest(2) == [F32(1.0 / 3.0), 1.0] and faders[1].latest(2) == [0.25, 0.5]
}

test "a reset ends even the longest ramp, and forgets the shares before it" {
  var faders = faders_at([1.0, 0.0])
  start_ramp(edit faders, [1.0, 3.0], Int.max_value())
  faders[0].advance(3, channels: 1)
  faders[0].reset()
  faders[0].advance(1, channels: 1)
  expect faders[0].latest(8) == List.filled(8, F32(0.75))
}
