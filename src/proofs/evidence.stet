// Facts about fractions, multiplied out.
part of evidence

// If a >= top / bottom, and b >= a * part / whole, then b >= (top / bottom) * (part / whole).
proof fn scaling_chains(top: Int, a: Int, bottom: Int, b: Int, part: Int, whole: Int) {
  require part >= 0, bottom >= 0, a * bottom >= top, b * whole >= a * part

  claim b * whole * bottom >= top * part

  prove b * whole * bottom >= a * part * bottom
  prove a * bottom * part >= top * part
}

pub proof fn covering_is_transitive(a: Counts, b: Counts, successes: Int, failures: Int) {
  require successes >= 0,
    failures >= 0,
    covers(a, b.successes, b.failures),
    covers(b, successes, failures)

  claim covers(a, successes, failures)

  if failures > 0 {
    prove (a.failures + 2) * ((b.failures + 2) * successes)
      >= (a.failures + 2) * ((failures + 2) * b.successes)
    prove (failures + 2) * ((a.failures + 2) * b.successes)
      >= (failures + 2) * ((b.failures + 2) * a.successes)
    prove (b.failures + 2) * ((a.failures + 2) * successes - (failures + 2) * a.successes) >= 0
  }
}

pub proof fn lower_odds_are_allowed(
  allowed: Int,
  seen: Counts,
  baseline: Counts,
  successes: Int,
  failures: Int,
) {
  require allowed >= 0, successes >= 0, failures >= 0
  require allows_twice(allowed, seen, baseline.successes, baseline.failures + 2)
  require (baseline.failures + 2) * successes >= failures * baseline.successes

  claim allows_twice(allowed, seen, successes, failures)

  rest = 1_000_000 * (seen.successes + seen.failures) - allowed
  prove allowed * ((baseline.failures + 2) * successes) >= allowed * (failures * baseline.successes)
  prove failures * (allowed * baseline.successes) >= failures * (2 * (baseline.failures + 2) * rest)
  prove (baseline.failures + 2) * (allowed * successes - 2 * failures * rest) >= 0
}
