test "a blend of two samples gives each its share" {
  expect blend(8.0, 16.0, 0.25) == 10.0
  expect blend(0.1, 1e9, 0.0) == 0.1 and blend(1e9, 0.1, 1.0) == 0.1
  expect blend(F32.max_value(), F32.min_value(), 0.5) == 0.0
}

test "blocks that overlap by half fade in along a Hann window" {
  shares = crossfade_shares(4, 2)
  expect shares.size == 2
    and shares[0].is_near(0.146447, 1e-6)
    and shares[1].is_near(0.853553, 1e-6)
}

test "a short overlap still fades all the way across" {
  shares = crossfade_shares(1024, 16)
  expect shares.is_sorted() and 0.0 < shares[0] < 0.01 and 0.99 < shares[15] < 1.0
}
