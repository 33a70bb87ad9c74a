import ./counts { Counts }

// Each pair is a number of failures, and the number of requests that they're among.
fn cell(normal: (Int, Int), troubled: (Int, Int)) -> Tally {
  counts = Periods {
    normal: Counts { successes: normal.1 - normal.0, failures: normal.0 },
    troubled: Counts { successes: troubled.1 - troubled.0, failures: troubled.0 },
  }

  compared = compare(counts)
  Tally { counts, compared, estimate: Estimate { known: compared.extra } }
}

fn Tally.plus(self, other: Tally) -> Tally {
  var sum = self
  sum.add(other)
  sum
}

const standard = Standard { min_size: 100, bar: 5_000_000 }

expect bar_for(1) == single_test_bar + 1 and bar_for(1_000) == 9_903_488

// Of 30 requests, 6 failed. Chance would put 4 of those in the troubled 20, with a variance of
// 32/29.
expect cell((1, 10), (5, 20)).compared
  == Evidence { extra: 3_000_000, surplus: 1_000_000, variance: 1_103_449 }

test "the largest counts don't overflow" {
  half = 500_000_000_000
  expect standard.judge(cell((0, half), (half, half))) == :worse
  expect standard.judge(cell((half / 2, half), (half / 2, half))) == :no_evidence

  counts = Periods { troubled: Counts { failures: 2 * half - 1 } }
  new = compare_with_peers(counts, Counts { successes: 1 })
  expect standard.judge(Tally { counts, new, estimate: Estimate { new: new.extra } }) == :new
}

expect cell((10, 1_000), (70, 2_000)).extra() == 50 * one_failure
expect cell((1, 3), (1, 1)).extra() == 666_666
expect cell((0, 1), (999_999_999_999, 999_999_999_999)).extra() == 999_999_999_999 * one_failure

expect standard.judge(cell((1, 100), (20, 100))) == :worse
expect standard.judge(cell((1, 100), (99, 99))) == :too_small
expect standard.judge(cell((10, 1_000), (15, 1_000))) == :no_evidence
expect standard.judge(cell((500, 1_000), (10, 1_000))) == :no_evidence

test "one failure isn't evidence, however long the normal period went without any" {
  expect standard.judge(cell((0, 1_000_000_000), (1, 100))) == :no_evidence
}

test "a shift toward fragile traffic is a change of mix" {
  group = cell((90, 9_000), (10, 1_000)).plus(cell((200, 1_000), (1_800, 9_000)))
  expect group.extra() == 0 and standard.judge(group) == :mix
}

test "a shift toward sturdy traffic doesn't hide that everything got worse" {
  group = cell((10, 1_000), (450, 9_000)).plus(cell((1_800, 9_000), (400, 1_000)))
  expect group.counts.troubled.failures < group.counts.normal.failures
  expect standard.judge(group) == :worse
}

test "a rise that its peers show is new, unless the group's own past is proof enough alone" {
  own = cell((1, each(99, 100)), (1_000, 10_000))
  expect standard.judge(own) == :no_evidence

  new = compare_with_peers(own.counts, Counts { successes: 9_900, failures: 100 })
  expect standard.judge(Tally { ..own, new }) == :new
  expect standard.judge(Tally { ..cell((2, 200), (1_000, 10_000)), new }) == :worse
}

// Judges a group with these counts, whose thin cells fail far more than their peers did.
fn judge_thin(normal: (Int, Int), troubled: (Int, Int)) -> Verdict {
  thin = Periods { troubled: Counts { failures: 50 } }
  new = compare_with_peers(thin, Counts { successes: 9_900, failures: 100 })
  estimate = Estimate { new: new.extra }
  standard.judge(Tally { counts: cell(normal, troubled).counts, new, estimate })
}

test "a group's own past excuses it from a hundred normal requests on" {
  expect judge_thin((30, 100), (each(60, 300), 1_000)) == :no_evidence
  expect judge_thin((30, 99), (300, 1_000)) == :new
  expect judge_thin((100, 100), (1_000, 1_000)) == :no_evidence
}

test "it excuses a rise that could be luck, up to twice the odds" {
  expect judge_thin((10, 110), (200, 1_200)) == :no_evidence
  expect judge_thin((10, 110), (201, 1_200)) == :new
  expect judge_thin((0, 100), (50, 1_000_000)) == :new
}

test "it doesn't excuse a smaller rise that's beyond luck" {
  expect judge_thin((1_000, 100_000), (1_100, 100_000)) == :no_evidence
  expect judge_thin((1_000, 100_000), (1_500, 100_000)) == :new
}

test "a group is blamed only if its extra failures round to at least one" {
  (extra, verdict) = each((500_000, Verdict.worse), (499_999, :mix), (-one_failure, :mix))
  broken = cell((10, 1_000), (500, 1_000))
  expect standard.judge(Tally { ..broken, estimate: Estimate { known: extra } }) == verdict
}
