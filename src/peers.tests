import ./evidence { Verdict, one_failure }
import ./incident { Incident }
import ./samples

fn judge(sample: Incident, words: [Text]) -> (Verdict, Int) {
  tally = incident.tally_of(sample.cells, sample.parse_labels(words))
  (sample.standard.judge(tally), tally.extra() / one_failure)
}

test "a broken new version is new and not worse, even if a few requests had tried it" {
  canary = each("0/0", "0/5")
  sample = samples.from_rows("version", ["1 100/10000 50/5000", "2 {canary} 1000/5000"])
  expect judge(sample, ["version=2"]) == (:new, 950)
  expect judge(sample, ["version=1"]) == (:no_evidence, 0)
}

test "a new version isn't blamed for a device that always failed in one region" {
  sample = samples.from_rows("region,device,version", [
    "eu,tv,1 200/1000 0/0",
    "us,tv,1 100/10000 100/10000",
    "eu,phone,1 100/10000 100/10000",
    "eu,tv,2 0/0 2000/10000",
  ])
  expect judge(sample, ["version=2"]) == (:no_evidence, 0)
  expect judge(sample, []) == (:mix, 0)
}

test "traffic with no close peers is compared with its most fragile label, or with everything" {
  sample = samples.from_rows("region,device,version", [
    "eu,tv,1 100/1000 0/0",
    "us,phone,1 100/9000 0/0",
    "ap,tv,2 0/0 500/1000",
    "sa,watch,3 0/0 500/1000",
  ])
  expect judge(sample, ["region=ap"]) == (:new, 400)
  expect judge(sample, ["region=sa"]) == (:new, 480)
}

test "rare traffic that grows, and fails as it always did, is a change of mix" {
  sample = samples.from_rows("device", ["phone 100/10000 100/10000", "tv 2/10 2000/10000"])
  expect judge(sample, []) == (:mix, 0)
}

test "a hundred peers without a failure don't make 1% alarming" {
  sample = samples.from_rows("version", ["1 0/100 0/0", "2 0/0 10000/1000000"])
  expect judge(sample, ["version=2"]).0 == :no_evidence
}
