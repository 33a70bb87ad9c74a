// Measures how many more requests failed than should have, and judges whether a group is to blame.
//
// Each cell is compared only with itself in the normal period, and a group's evidence is the sum of
// its cells'. So moving traffic from one cell to another adds nothing.
import ./counts { Periods }

// Extra failures are fractions, and are kept in millionths so that they add up exactly.
pub const one_failure = 1_000_000

pub data Evidence {
  extra: Int = 0,  // Failures beyond those expected, in millionths. It may be negative.

  // For telling the extra failures from chance: how far the failures are above what chance would
  // give on average, and how much that varies.
  surplus: F64 = 0,
  variance: F64 = 0,
}

pub fn Evidence.plus(self, other: Evidence) -> Evidence {
  Evidence {
    extra: @extra + other.extra,
    surplus: @surplus + other.surplus,
    variance: @variance + other.variance,
  }
}

// By Bernstein's inequality, chance passes this test with a probability under e^-bar. Unlike a
// z-score, that holds for a handful of failures too.
pub fn Evidence.is_clear(self, bar: F64) -> Bool {
  @extra > 0 and @surplus > 0 and @surplus * @surplus >= 2 * bar * (@variance + @surplus / 3)
}

// Whether a larger share of the requests failed in the troubled period.
pub spec fn rate_rose(counts: Periods) -> Bool {
  counts.troubled.failures * (counts.normal.successes + counts.normal.failures)
    > counts.normal.failures * (counts.troubled.successes + counts.troubled.failures)
}

// Compares traffic with its own normal period.
pub fn compare(counts: Periods) -> Evidence {
  claim if result.extra > 0 { rate_rose(counts) }

  Periods { normal, troubled } = counts
  if normal.requests() == 0 or troubled.requests() == 0 { return Evidence {} }

  // This rounds up, so that rounding never makes an extra failure.
  scaled = i128(troubled.requests()) * normal.failures * one_failure
  expected = Int((scaled + normal.requests() - 1) / normal.requests())

  // These are the cell's terms in the Cochran-Mantel-Haenszel test.
  both = normal.plus(troubled)
  requests = F64(both.requests())
  rate = F64(both.failures) / requests
  Evidence {
    extra: troubled.failures * one_failure - expected,
    surplus: F64(troubled.failures) - F64(troubled.requests()) * rate,
    variance: F64(troubled.requests()) * F64(normal.requests()) * rate * (1 - rate)
      / (requests - 1),
  }
}

// All that's known about a cell, or a group of them.
pub data Tally { counts: Periods = Periods {}, compared: Evidence = Evidence {} }

pub fn Tally.plus(self, other: Tally) -> Tally {
  Tally { counts: @counts.plus(other.counts), compared: @compared.plus(other.compared) }
}

// A group's size is its requests in the troubled period.
pub fn Tally.size(self) -> Int { @counts.troubled.requests() }

pub fn Tally.extra(self) -> Int { @compared.extra }

// What it takes to be blamed.
pub data Standard { min_size: Size, bar: F64 }

pub type Verdict =
  | too_small    // The group is below the minimum size.
  | worse        // The same kinds of request fail more than they did.
  | mix          // Its failure rate rose, but mostly because its traffic changed.
  | no_evidence  // Any rise could be chance.

pub fn Standard.judge(self, tally: Tally) -> Verdict {
  spec size = tally.counts.troubled.successes + tally.counts.troubled.failures

  claim (result is :too_small) == (size < @min_size)
  claim if result is :worse { tally.compared.extra > 0 }

  if tally.size() < @min_size { return :too_small }
  if tally.compared.is_clear(@bar) { return :worse }

  apparent = compare(tally.counts)
  if apparent.is_clear(@bar) and tally.extra() < apparent.extra / 2 { :mix } else { :no_evidence }
}
