import ./evidence { Verdict, one_failure }
import ./incident { Incident }
import ./samples
import ./tallies { tally_of }

fn judge(sample: Incident, words: [Text]) -> (Verdict, Int) {
  tally = tally_of(sample.cells, sample.parse_labels(words))
  (sample.standard.judge(tally), tally.extra() / one_failure)
}

test "a broken new version is new and not worse, even if a few requests had tried it" {
  canary = each("0/0", "5/0", "99/0")
  sample = samples.from_rows("version", ["1 9900/100 -> 4950/50", "2 {canary} -> 4000/1000"])
  expect judge(sample, ["version=2"]) == (:new, 950)
  expect judge(sample, ["version=1"]) == (:no_evidence, 0)
}

test "a new version isn't blamed for a device that always failed in one region" {
  sample = samples.from_rows("region,device,version", [
    "eu,tv,1 800/200 -> 0/0",
    "us,tv,1 9900/100 -> 9900/100",
    "eu,phone,1 9900/100 -> 9900/100",
    "eu,tv,2 0/0 -> 8000/2000",
  ])
  expect judge(sample, ["version=2"]) == (:no_evidence, 0)
  expect judge(sample, []) == (:mix, 0)
}

test "traffic with no close peers is compared with its most fragile label, or with everything" {
  sample = samples.from_rows("region,device,version", [
    "eu,tv,1 900/100 -> 0/0",
    "us,phone,1 8900/100 -> 0/0",
    "ap,tv,2 0/0 -> 500/500",
    "sa,watch,3 0/0 -> 500/500",
  ])
  expect judge(sample, ["region=ap"]) == (:new, 400)
  expect judge(sample, ["region=sa"]) == (:new, 480)
}

test "rare traffic that grows, and fails as it always did, is a change of mix" {
  sample = samples.from_rows("device", ["phone 9900/100 -> 9900/100", "tv 8/2 -> 8000/2000"])
  expect judge(sample, []) == (:mix, 0)
}

test "a hundred peers without a failure don't make 1% alarming" {
  sample = samples.from_rows("version", ["1 100/0 -> 0/0", "2 0/0 -> 990000/10000"])
  expect judge(sample, ["version=2"]).0 == :no_evidence
}

test "a device's usual rate goes with it to another host, in either order of the columns" {
  is_host_first = each(true, false)
  rows = [
    ("h1", "kiosk", "160/40 -> 160/40"),
    ("h1", "phone", "198/2 -> 198/2"),
    ("h2", "phone", "9900/100 -> 9900/100"),
    (each("h2", "h3"), "kiosk", "0/0 -> 8000/2000"),
  ].map(((host, device, counts)) => {
    if is_host_first { "{host},{device} {counts}" } else { "{device},{host} {counts}" }
  })

  (verdict, extra) = judge(samples.from_rows("first,second", rows), [])
  expect verdict == :mix and extra.abs() <= 20
}

test "a new version isn't blamed for traffic that took three labels to be fragile" {
  var rows: List<Text> = ["0,0,0,2 0/0 -> 8000/2000"]
  for cell in 0..27 {
    both = if cell == 0 { "800/200" } else { "990/10" }
    rows.push("{cell % 3},{cell / 3 % 3},{cell / 9},1 {both} -> {both}")
  }

  sample = samples.from_rows("a,b,c,version", rows)
  (verdict, extra) = judge(sample, ["version=2"])
  expect verdict == :no_evidence and extra.abs() <= 20
}

test "a rare cell that may always have been fragile never makes a group worse" {
  sample = samples.from_rows("region,device", [
    "eu,phone 9900/100 -> 9900/100",
    "eu,tv {each(0, 5)}/0 -> 4000/1000",
    "us,phone 9900/100 -> 9900/100",
    "us,tv 9900/100 -> 99000/1000",
  ])
  expect judge(sample, ["region=eu", "device=tv"]).0 == :new
  expect judge(sample, ["region=eu"]).0 == :new
}

test "a small group that was lucky isn't passed over for a large one that failed a little more" {
  sample = samples.from_rows("device,host", [
    "phone,h1 99000/1000 -> 99000/1000",
    "kiosk,h1 55/0 -> 97000/3000",
    "kiosk,h2 54/1 -> 0/0",
  ])
  expect not judge(sample, ["device=kiosk"]).0.blames()
}

test "a small group that never failed is no excuse for its thin cells" {
  sample = samples.from_rows("device,version", [
    "phone,1 99900/100 -> 0/0",
    "tv,1 100/0 -> 0/0",
    "tv,2 0/0 -> 97000/3000",
    "phone,2 0/0 -> 97000/3000",
  ])
  expect judge(sample, ["version=2"]).0 == :new
}
