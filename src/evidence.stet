// Measures how many more requests failed than should have, and judges whether a group is to blame.
//
// Each cell is compared with itself in the normal period, and a group's evidence is the sum of its
// cells'. So moving traffic from one cell to another adds nothing. A thin cell is also compared
// with its peers, but that alone never shows that it got worse: it may always have differed from
// them.
part proofs/evidence

import ./counts { Counts, Periods }

// Evidence has fractions of a failure, which are kept in millionths so that they add up exactly.
// Only what's called `extra_failures` is in whole ones, as they're shown.
pub const one_failure = 1_000_000

// The most often that chance alone may get any group of an incident blamed.
const false_alarm_rate = 0.05

// How unlikely something is. Chance gives a surprise of s with a probability of e^-s.
pub type Surprise = F64

// The more groups there are to try, the more a group has to stand out.
pub fn surprise_needed(groups: F64) -> Surprise { (groups / false_alarm_rate).ln() }

// The surprise that blame needs, rounded up to whole millionths so that claims can be about it. The
// least is ln 20, for a test that's made just once.
pub type Bar = Int where it >= single_test_bar
const single_test_bar = 2_995_732

pub fn bar_for(groups: F64) -> Bar {
  (1e6 * surprise_needed(groups)).ceil().to_int() else panic("a bar is a number")
}

// Whether some requests failed too often to be like these peers, by Chernoff's bound. The peers get
// one more failure, in case they had none.
pub fn stands_out(own: Counts, peers: Counts, needed: Surprise) -> Bool {
  failures = F64(own.failures)
  expected = F64(own.requests()) * F64(peers.failures + 1) / F64(peers.requests())
  failures > expected and failures * (failures / expected).ln() - failures + expected >= needed
}

pub data Evidence {
  extra: Int = 0,  // Failures beyond those expected, in millionths. It may be negative.

  // For telling the extra failures from chance: how far the failures are above what chance would
  // give on average, and how much that varies.
  surplus: Int = 0,
  variance: Variance = 0,
}

pub type Variance = Int where it >= 0

pub fn Evidence.plus(self, other: Evidence) -> Evidence {
  Evidence {
    extra: @extra + other.extra,
    surplus: @surplus + other.surplus,
    variance: @variance + other.variance,
  }
}

fn Evidence.minus(self, share: Evidence) -> Evidence {
  Evidence {
    extra: @extra - share.extra,
    surplus: @surplus - share.surplus,
    variance: @variance - share.variance,
  }
}

// Says that chance would give this surplus with a probability under e^-bar, and under one time in
// twenty whatever the bar. That takes about two failures, and over 2.4 standard deviations. 5.99 is
// twice ln 20.
pub spec fn is_beyond_chance(surplus: Int, variance: Int, bar: Int) -> Bool {
  surplus > 0
    and 3 * surplus * surplus >= 5_990_000 * (3 * variance + surplus)
    and 3 * surplus * surplus >= 2 * bar * (3 * variance + surplus)
}

// By Bernstein's inequality, chance passes this test with a probability under e^-bar. Unlike a
// z-score, that holds for a handful of failures too.
pub fn Evidence.is_clear(self, bar: Bar) -> Bool {
  claim if result { @extra > 0 and is_beyond_chance(@surplus, @variance, bar) }

  surplus = i128(@surplus)
  @extra > 0
    and surplus > 0
    and 3 * surplus * surplus >= 2 * i128(bar) * (3 * i128(@variance) + surplus)
}

// Whether a larger share of the requests failed in the troubled period.
pub spec fn rate_rose(counts: Periods) -> Bool {
  counts.troubled.failures * (counts.normal.successes + counts.normal.failures)
    > counts.normal.failures * (counts.troubled.successes + counts.troubled.failures)
}

// Returns how many more requests failed than would have at the baseline's rate, in millionths.
fn extra_at_baseline(troubled: Counts, baseline: Counts) -> Int {
  require baseline.requests() > 0

  troubled.failures * one_failure - expected_at_baseline(troubled, baseline)
}

fn expected_at_baseline(seen: Counts, baseline: Counts) -> Int {
  scale(seen.requests() * one_failure, baseline.failures, baseline.requests())
}

// Returns `amount` times `part` over `whole`. It rounds up, so that rounding never adds to the
// blame.
fn scale(amount: Int, part: Int, whole: Int) -> Int {
  require amount >= 0, part >= 0, whole > 0
  claim 0 <= result and amount * part <= result * whole < amount * part + whole

  Int((i128(amount) * part + whole - 1) / whole)
}

// The same, at an estimated rate. A rate that's far out of range means nothing, and is cut short so
// that sums fit.
pub fn extra_at_rate(troubled: Counts, rate: F64) -> Int {
  expected = F64(troubled.requests() * one_failure) * rate.clamp(-1, 2)
  troubled.failures * one_failure - (expected.round().to_int() else panic("a rate is a number"))
}

// If a cell's rate didn't change, its failures fall into the two periods at random, whatever their
// volumes. This says that `found` overstates neither how far the troubled period is above its share
// of them, nor how sure that is. The formulas are the hypergeometric mean and variance.
pub spec fn is_from_own_past(found: Evidence, counts: Periods) -> Bool {
  normal = counts.normal.successes + counts.normal.failures
  troubled = counts.troubled.successes + counts.troubled.failures
  failures = counts.normal.failures + counts.troubled.failures
  all = normal + troubled

  found.surplus * all <= 1_000_000 * (counts.troubled.failures * all - troubled * failures)
    and found.variance * all * all * (all - 1)
      >= 1_000_000 * troubled * failures * (all - failures) * normal
    and if normal == 0 or troubled == 0 { found == Evidence {} }
}

// Compares traffic with its own normal period.
pub fn compare(counts: Periods) -> Evidence {
  claim if result.extra > 0 { rate_rose(counts) }
  claim is_from_own_past(result, counts)

  Periods { normal, troubled } = counts
  if normal.requests() == 0 or troubled.requests() == 0 { return Evidence {} }

  // These are the cell's terms in the Cochran-Mantel-Haenszel test.
  both = normal.plus(troubled)
  expected = expected_at_baseline(troubled, both)
  binomial = scale(expected, both.successes, both.requests())
  variance = scale(binomial, normal.requests(), both.requests() - 1)
  spec all = both.requests()
  spec start = troubled.requests() * one_failure * both.failures
  proof scaling_chains(start, expected, all, binomial, both.successes, all)
  proof scaling_chains(
    start * both.successes,
    binomial,
    all * all,
    variance,
    normal.requests(),
    all - 1,
  )
  Evidence {
    extra: extra_at_baseline(troubled, normal),
    surplus: troubled.failures * one_failure - expected,
    variance,
  }
}

// A borrowed baseline is rough. So only failures beyond twice its odds are surprising, and it's
// given two more failures in case it was lucky. Twice its rate could leave no room for an outage.
pub fn generous(baseline: Counts) -> Counts {
  Counts { ..baseline, failures: 2 * (baseline.failures + 2) }
}

// Says that a baseline is well known, and is given at least the room that this other group would
// be.
pub spec fn covers(baseline: Counts, successes: Int, failures: Int) -> Bool {
  baseline.successes + baseline.failures >= 100
    and (failures == 0
      or baseline.failures > 0
        and (baseline.failures + 2) * successes >= (failures + 2) * baseline.successes)
}

// Says that `allowed`, in millionths, is at least what these requests would fail at twice the odds
// of `failures` to `successes`.
pub spec fn allows_twice(allowed: Int, seen: Counts, successes: Int, failures: Int) -> Bool {
  allowed * (successes + 2 * failures)
    >= 1_000_000 * (seen.successes + seen.failures) * 2 * failures
}

// Compares a thin cell with its peers, or with the little that was seen of it if that failed more.
pub fn compare_with_peers(counts: Periods, peers: Counts) -> Evidence {
  require peers.requests() > 0
  claim if result.extra > 0 { counts.normal == Counts {} or rate_rose(counts) }
  claim result.surplus == 1_000_000 * counts.troubled.failures - result.allowance()
  claim if not counts.normal.is_enough() and peers.is_enough() {
    allows_twice(result.allowance(), counts.troubled, peers.successes, peers.failures + 2)
  }

  Periods { normal, troubled } = counts
  if not normal.fails_more_than(peers) { return compare_with_rate(troubled, peers) }

  found = compare_with_rate(troubled, normal)
  prove if not normal.is_enough() and peers.is_enough() {
    allows_twice(found.allowance(), troubled, peers.successes, peers.failures + 2)
  } by {
    lower_odds_are_allowed(found.allowance(), troubled, normal, peers.successes, peers.failures + 2)
  }

  found
}

// The failures that a comparison with peers allowed for, in millionths. Its variance is that same
// number, for the reason given below.
pub spec fn Evidence.allowance(self) -> Int { @variance }

// Compares some requests with a borrowed baseline. If they fail no more often than is allowed, the
// variance of their failures is at most the number allowed, so the test of chance uses that.
fn compare_with_rate(seen: Counts, baseline: Counts) -> Evidence {
  require baseline.requests() > 0
  claim allows_twice(result.allowance(), seen, baseline.successes, baseline.failures + 2)

  allowed = expected_at_baseline(seen, generous(baseline))
  Evidence {
    extra: extra_at_baseline(seen, baseline),
    surplus: seen.failures * one_failure - allowed,
    variance: allowed,
  }
}

// The extra failures that are reported and ranked, in millionths. Those in a thin cell's Evidence
// won't do, since they lean low on purpose.
pub data Estimate {
  in_known_traffic: Int = 0,
  in_new_traffic: Int = 0,
  new_traffic: Counts = Counts {},  // The troubled requests that are new.
}

fn Estimate.plus(self, other: Estimate) -> Estimate {
  Estimate {
    in_known_traffic: @in_known_traffic + other.in_known_traffic,
    in_new_traffic: @in_new_traffic + other.in_new_traffic,
    new_traffic: @new_traffic.plus(other.new_traffic),
  }
}

fn Estimate.minus(self, share: Estimate) -> Estimate {
  Estimate {
    in_known_traffic: @in_known_traffic - share.in_known_traffic,
    in_new_traffic: @in_new_traffic - share.in_new_traffic,
    new_traffic: @new_traffic.minus(share.new_traffic),
  }
}

// All that's known about a cell, or a group of them.
pub data Tally {
  counts: Periods = Periods {},
  against_past: Evidence = Evidence {},   // From every cell that isn't new traffic.
  against_peers: Evidence = Evidence {},  // From every thin cell, whether it's new traffic or not.
  estimate: Estimate = Estimate {},
}

// A search spends much of its time here, and adding in place is faster than making a new Tally.
pub fn Tally.add(edit self, other: Tally) {
  @counts = @counts.plus(other.counts)
  @against_past = @against_past.plus(other.against_past)
  @against_peers = @against_peers.plus(other.against_peers)
  @estimate = @estimate.plus(other.estimate)
}

// Takes out a tally that was added.
pub fn Tally.subtract(edit self, share: Tally) {
  @counts = @counts.minus(share.counts)
  @against_past = @against_past.minus(share.against_past)
  @against_peers = @against_peers.minus(share.against_peers)
  @estimate = @estimate.minus(share.estimate)
}

// A group's size is its requests in the troubled period.
pub fn Tally.size(self) -> Int { @counts.troubled.requests() }

pub fn Tally.extra(self) -> Int { @estimate.in_known_traffic + @estimate.in_new_traffic }

// The same in whole failures, as they're shown.
pub fn Tally.extra_failures(self) -> Int { whole_failures(@extra(), @counts.troubled) }

// A small group's estimate can be more than is possible. It's limited only here, since limiting
// each cell's would make their sum lean.
pub fn whole_failures(millionths: Int, among: Counts) -> Int {
  (millionths + one_failure / 2).floor_div(one_failure).clamp(-among.successes, among.failures)
}

// Peers can miss what made traffic fragile, so a group's own past overrules them.
fn Tally.peers_show_a_rise(self, bar: Bar) -> Bool {
  @against_peers.is_clear(bar) and not fails_as_before(@counts, bar)
}

// Whether enough normal requests already failed about as often: any rise could be luck, and is to
// no more than twice the odds.
fn fails_as_before(counts: Periods, bar: Bar) -> Bool {
  Periods { normal, troubled } = counts
  normal.is_enough()
    and i128(troubled.failures) * normal.successes <= 2 * i128(normal.failures) * troubled.successes
    and not compare(counts).is_clear(bar)
}

fn Tally.shows_a_rise(self, bar: Bar) -> Bool {
  @against_past.is_clear(bar) or @peers_show_a_rise(bar)
}

// Whether it would be blamed at this bar, if its size didn't matter. A rise in some of its cells
// isn't enough, if the others make up for it.
pub fn Tally.deserves_blame(self, bar: Bar) -> Bool { @shows_a_rise(bar) and @extra_failures() > 0 }

// Whether it shows a rise even by the easiest test, for a group that's the only one tried.
pub fn Tally.hints_at_a_rise(self) -> Bool { @shows_a_rise(single_test_bar) }

// What it takes to be blamed.
pub data Standard { min_size: Size, bar: Bar }

pub type Verdict =
  | too_small    // The group is below the minimum size.
  | worse        // The same kinds of request fail more than they did.
  | new          // Its thin cells fail far more than similar traffic did.
  | mix          // Its failure rate rose, but mostly because its traffic changed.
  | no_evidence  // Any rise could be chance.

pub fn Verdict.blames(self) -> Bool { self is :worse | :new }

pub fn Standard.judge(self, tally: Tally) -> Verdict {
  spec size = tally.counts.troubled.successes + tally.counts.troubled.failures

  claim (result is :too_small) == (size < @min_size)
  claim if result.blames() { tally.extra_failures() > 0 }
  claim if result is :worse { tally.against_past.extra > 0 }
  claim if result is :new { tally.against_peers.extra > 0 }
  claim if result is :worse {
    is_beyond_chance(tally.against_past.surplus, tally.against_past.variance, @bar)
  }

  claim if result is :new {
    is_beyond_chance(tally.against_peers.surplus, tally.against_peers.variance, @bar)
  }

  // **Its own past.** A group that the normal period knew isn't new unless its own rate rose.
  claim if result is :new and tally.counts.normal.is_enough() { rate_rose(tally.counts) }

  // That past is no excuse if it's short, or if the odds more than doubled.
  spec before = tally.counts.normal
  spec now = tally.counts.troubled
  claim if size >= @min_size and tally.against_peers.is_clear(@bar) and not result.blames() {
    tally.extra_failures() <= 0
      or (before.successes + before.failures >= 100
        and now.failures * before.successes <= 2 * before.failures * now.successes)
  }

  if tally.size() < @min_size { return :too_small }
  if tally.deserves_blame(@bar) {
    return if tally.against_past.is_clear(@bar) { :worse } else { :new }
  }

  apparent = compare(tally.counts)
  if apparent.is_clear(@bar) and tally.extra() < apparent.extra / 2 { :mix } else { :no_evidence }
}
