// Facts about fractions, multiplied out.
part of evidence

// If a >= top / bottom, and b >= a * part / whole, then b >= (top / bottom) * (part / whole).
proof fn scaling_chains(top: Int, a: Int, bottom: Int, b: Int, part: Int, whole: Int) {
  require part >= 0, bottom >= 0, a * bottom >= top, b * whole >= a * part

  claim b * whole * bottom >= top * part
}

proof fn lower_odds_are_allowed(
  allowed: Int,
  seen: Counts,
  baseline: Counts,
  successes: Int,
  failures: Int,
) {
  require allowed >= 0, successes >= 0, failures >= 0
  require allows_twice(allowed, seen, baseline.successes, baseline.failures + 2)
  require (baseline.failures + 2) * successes >= failures * baseline.successes

  claim allows_twice(allowed, seen, successes, failures)
}
