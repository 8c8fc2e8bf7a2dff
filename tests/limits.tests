// Limits, on fixed routes. reblock.tests tries them on random ones.

import reblock { Adapter, Blocks, Route }

fn limited(id: Int, size: Int, limit: F32) -> Route<Int> { :effect(id, Blocks { size, limit }) }

test "a limit has to be finite and above 0" {
  bad = each(F32(0), -0.0, -1.0, F32.nan(), F32.infinity(), -F32.infinity())
  expect Adapter.new(limited(0, 2, bad)) fails :bad_limit(_)
  expect Adapter.new(limited(0, 2, each(F32(1e-45), 1.0, F32.max_value()))) succeeds
}
