// Exact counts of requests.

pub data Counts { successes: Size = 0, failures: Size = 0 }

pub fn Counts.requests(self) -> Int { @successes + @failures }

pub fn Counts.failure_rate(self) -> F64 { F64(@failures) / F64(@requests()) }

// Fewer requests than this say little about a failure rate.
pub fn Counts.is_enough(self) -> Bool { @requests() >= 100 }

pub fn Counts.plus(self, other: Counts) -> Counts {
  Counts { successes: @successes + other.successes, failures: @failures + other.failures }
}

pub fn Counts.minus(self, share: Counts) -> Counts {
  Counts { successes: @successes - share.successes, failures: @failures - share.failures }
}

// Whether the failure rate is higher than the other's. It's false if either has no requests.
pub fn Counts.fails_more_than(self, other: Counts) -> Bool {
  i128(@failures) * other.requests() > i128(other.failures) * @requests()
}

// The same traffic, before the incident and during it.
pub data Periods { normal: Counts = Counts {}, troubled: Counts = Counts {} }

pub fn Periods.plus(self, other: Periods) -> Periods {
  Periods { normal: @normal.plus(other.normal), troubled: @troubled.plus(other.troubled) }
}

pub fn Periods.minus(self, share: Periods) -> Periods {
  Periods { normal: @normal.minus(share.normal), troubled: @troubled.minus(share.troubled) }
}

// Names one of the four exact counts, so that a claim can be about them all.
pub type Measure = normal_successes | normal_failures | troubled_successes | troubled_failures

pub spec fn Measure.of(self, normal: Counts, troubled: Counts) -> Int {
  match self {
    :normal_successes => normal.successes
    :normal_failures => normal.failures
    :troubled_successes => troubled.successes
    :troubled_failures => troubled.failures
  }
}

pub spec fn Periods.count(self, measure: Measure) -> Int { measure.of(@normal, @troubled) }
