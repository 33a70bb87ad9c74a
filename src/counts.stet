// Exact counts of requests.

pub data Counts { successes: Size = 0, failures: Size = 0 }

pub fn Counts.requests(self) -> Int { @successes + @failures }

pub fn Counts.plus(self, other: Counts) -> Counts {
  Counts { successes: @successes + other.successes, failures: @failures + other.failures }
}

// The same traffic, before the incident and during it.
pub data Periods { normal: Counts = Counts {}, troubled: Counts = Counts {} }

pub fn Periods.plus(self, other: Periods) -> Periods {
  Periods { normal: @normal.plus(other.normal), troubled: @troubled.plus(other.troubled) }
}
