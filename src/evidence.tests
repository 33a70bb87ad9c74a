import ./counts { Counts }
import ./samples

fn cell(periods: Str) -> Tally {
  counts = samples.parse_periods(periods)
  against_past = compare(counts)
  Tally { counts, against_past, estimate: Estimate { in_known_traffic: against_past.extra } }
}

fn Tally.plus(self, other: Tally) -> Tally {
  var sum = self
  sum.add(other)
  sum
}

const standard = Standard { min_size: 100, bar: 5_000_000 }

expect bar_for(1) == single_test_bar + 1 and bar_for(1_000) == 9_903_488

// Of 30 requests, 6 failed. Chance would put 4 of those in the troubled 20, with a variance of
// 32/29.
expect cell("9/1 -> 15/5").against_past
  == Evidence { extra: 3_000_000, surplus: 1_000_000, variance: 1_103_449 }

test "the largest counts don't overflow" {
  half = 500_000_000_000
  expect standard.judge(cell("{half}/0 -> 0/{half}")) == :worse
  expect standard.judge(cell("{half / 2}/{half / 2} -> {half / 2}/{half / 2}")) == :no_evidence

  counts = Periods { troubled: Counts { failures: 2 * half - 1 } }
  against_peers = compare_with_peers(counts, Counts { successes: 1 })
  estimate = Estimate { in_new_traffic: against_peers.extra }
  expect standard.judge(Tally { counts, against_peers, estimate }) == :new
}

expect cell("990/10 -> 1930/70").extra() == 50 * one_failure
expect cell("2/1 -> 0/1").extra() == 666_666
expect cell("1/0 -> 0/999999999999").extra() == 999_999_999_999 * one_failure

expect standard.judge(cell("99/1 -> 80/20")) == :worse
expect standard.judge(cell("99/1 -> 0/99")) == :too_small
expect standard.judge(cell("990/10 -> 985/15")) == :no_evidence
expect standard.judge(cell("500/500 -> 990/10")) == :no_evidence

test "one failure isn't evidence, however long the normal period went without any" {
  expect standard.judge(cell("1000000000/0 -> 99/1")) == :no_evidence
}

test "a shift toward fragile traffic is a change of mix" {
  group = cell("8910/90 -> 990/10").plus(cell("800/200 -> 7200/1800"))
  expect group.extra() == 0 and standard.judge(group) == :mix
}

test "a shift toward sturdy traffic doesn't hide that everything got worse" {
  group = cell("990/10 -> 8550/450").plus(cell("7200/1800 -> 600/400"))
  expect group.counts.troubled.failures < group.counts.normal.failures
  expect standard.judge(group) == :worse
}

test "a rise that its peers show is new, unless the group's own past is proof enough alone" {
  own = cell("{each(98, 99)}/1 -> 9000/1000")
  expect standard.judge(own) == :no_evidence

  against_peers = compare_with_peers(own.counts, Counts { successes: 9_900, failures: 100 })
  expect standard.judge(Tally { ..own, against_peers }) == :new
  expect standard.judge(Tally { ..cell("198/2 -> 9000/1000"), against_peers }) == :worse
}

// Judges a group with these counts, whose thin cells fail far more than their peers did.
fn judge_thin(periods: Str) -> Verdict {
  thin = Periods { troubled: Counts { failures: 50 } }
  against_peers = compare_with_peers(thin, Counts { successes: 9_900, failures: 100 })
  estimate = Estimate { in_new_traffic: against_peers.extra }
  standard.judge(Tally { counts: samples.parse_periods(periods), against_peers, estimate })
}

test "a group's own past excuses it from a hundred normal requests on" {
  expect judge_thin("70/30 -> {each("940/60", "700/300")}") == :no_evidence
  expect judge_thin("69/30 -> 700/300") == :new
  expect judge_thin("0/100 -> 0/1000") == :no_evidence
}

test "a group's own past excuses a rise that could be luck, up to twice the odds" {
  expect judge_thin("100/10 -> 1000/200") == :no_evidence
  expect judge_thin("100/10 -> 999/201") == :new
  expect judge_thin("100/0 -> 999950/50") == :new
}

test "a group's own past doesn't excuse a rise that's beyond luck, even under twice the odds" {
  expect judge_thin("99000/1000 -> 98900/1100") == :no_evidence
  expect judge_thin("99000/1000 -> 98500/1500") == :new
}

test "a group is blamed only if its extra failures round to at least one" {
  (extra, verdict) = each((500_000, Verdict.worse), (499_999, :mix), (-one_failure, :mix))
  broken = cell("990/10 -> 500/500")
  expect standard.judge(Tally { ..broken, estimate: Estimate { in_known_traffic: extra } })
    == verdict
}
