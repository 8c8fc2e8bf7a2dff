// Facts about multiples. This is only for proofs, and none of it is compiled.

import ./timing { whole_hops }

pub spec fn is_multiple(count: Int, unit: Int) -> Bool {
  unit > 0 and count >= 0 and count % unit == 0
}

pub proof fn pass_on(count: Int, larger: Int, smaller: Int) {
  require is_multiple(count, larger), is_multiple(larger, smaller)
  claim is_multiple(count, smaller)
}

pub proof fn add_up(a: Int, b: Int, unit: Int) {
  require is_multiple(a, unit), is_multiple(b, unit)
  claim is_multiple(a + b, unit)
}

pub proof fn are_apart(a: Int, b: Int, total: Int, unit: Int) {
  require is_multiple(a, unit), is_multiple(b, unit), is_multiple(total, unit)
  claim a + b >= total or a + b + unit <= total
}

// A stage leaves less than a hop, by at least any factor that it shares with its source's grain.
pub proof fn leave_less(count: Int, grain: Int, hop: Int, common: Int) {
  require is_multiple(count, grain), is_multiple(grain, common), is_multiple(hop, common), hop > 0
  claim 0 <= count - whole_hops(count, hop) <= hop - common
  claim is_multiple(whole_hops(count, hop), hop)

  pass_on(count, grain, common)

  // Like the count, the end of the next hop is a multiple of `common`.
  pass_on(whole_hops(count, hop), hop, common)
  add_up(whole_hops(count, hop), hop, common)

  // They're different multiples, so they're at least that far apart.
  are_apart(count, 0, whole_hops(count, hop) + hop, common)
}

pub proof fn divide_apart(whole: Int, rest: Int, unit: Int) {
  require is_multiple(whole, unit), rest >= 0
  claim (whole + rest) / unit == whole / unit + rest / unit
}
