import ./samples

const eu = Label { attribute: 0, value: 0 }
const second = Label { attribute: 1, value: 1 }

fn two_causes() -> Ledger {
  Ledger(samples.from_rows("region,version", [
    "eu,1 990/10 -> 700/300",
    "eu,2 990/10 -> 600/400",
    "us,1 990/10 -> 990/10",
    "us,2 990/10 -> 800/200",
  ]))
}

test "where two findings overlap, the first gets the credit" {
  var ledger = two_causes()
  expect ledger.blame([eu])?.credited.counts.troubled.failures == 700

  found = ledger.blame([second]) else panic("version 2 failed outside the EU too")
  expect found.matched.counts.troubled.failures == 600
  expect found.credited.counts.troubled.failures == 200
  expect ledger.total(:finding).counts.troubled.failures == 900
  expect ledger.open_tally([]).counts.troubled.failures == 10
}

test "a group that restates earlier findings isn't blamed" {
  var ledger = two_causes()
  expect ledger.blame([eu]) is not none and ledger.blame([second]) is not none
  expect ledger.blame(each([eu], [eu, second], [])) is none
}

test "an exclusion takes only what's open, and leaves nothing to blame" {
  var ledger = two_causes()
  _ = ledger.blame([eu])
  expect ledger.exclude([second]).counts.troubled.failures == 200
  expect ledger.blame([second]) is none
}

test "a small group that's set aside isn't credited to the larger one around it" {
  var ledger =
    Ledger(samples.from_rows("region,version", ["eu,1 990/10 -> 700/300", "eu,2 98/1 -> 9/90"]))

  _ = ledger.set_aside(Slices { within: [], attribute: 1, values: Set.of([second.value]) })
  expect ledger.total(:too_small).counts.troubled.failures == 90
  expect ledger.blame([eu])?.credited.counts.troubled.failures == 300
}

test "slices that are set aside together each take only their own open cells" {
  var ledger = Ledger(samples.from_rows("region,customer,device", [
    "eu,a,tv 60/0 -> 0/60",
    "eu,a,phone 70/0 -> 0/70",
    "eu,b,phone 80/0 -> 0/80",
    "eu,c,phone 10/0 -> 9/1",
    "us,b,phone 500/0 -> 495/5",
  ]))

  _ = ledger.exclude(ledger.about.parse_labels(["device=tv"]))
  taken = ledger.set_aside(Slices { within: [eu], attribute: 1, values: Set.of([u32(1), 0]) })
  expect taken.map(cell => cell.tally.size()) == [70, 80]
  expect ledger.entries.map(entry => entry.tally.size()) == [60, 80, 70]
  expect ledger.open_tally([]).size() == 510
}

test "a finding with a list is credited with the open cells of each value" {
  var ledger = two_causes()
  _ = ledger.exclude(ledger.about.parse_labels(["region=us", "version=1"]))
  regions = ledger.about.parse_labels(["region=eu", "region=us"])
  found = ledger.blame(regions) else panic("both regions broke")
  expect found.matched.counts.troubled.failures == 910
  expect found.credited.counts.troubled.failures == 900
  expect found.cells.map(cell => cell.tally.counts.troubled.failures) == [300, 400, 200]
}

test "a member that wasn't hit is caught, though each of its values was hit elsewhere" {
  about = two_causes().about
  expect blames_each_member(about.standard, about.cells, [each(eu, second)])
  expect not blames_each_member(about.standard, about.cells, [eu, second])
}
