import ./evidence { Verdict, one_failure }
import ./incident { Incident }
import ./samples

fn judge(sample: Incident, words: [Text]) -> (Verdict, Int) {
  tally = incident.tally_of(sample.cells, sample.parse_labels(words))
  (sample.standard.judge(tally), tally.extra() / one_failure)
}

test "a broken new version is new and not worse, even if a few requests had tried it" {
  canary = each("0/0", "0/5", "0/99")
  sample = samples.from_rows("version", ["1 100/10000 50/5000", "2 {canary} 1000/5000"])
  expect judge(sample, ["version=2"]) == (:new, 950)
  expect judge(sample, ["version=1"]) == (:no_evidence, 0)
}

test "a new version isn't blamed for a device that always failed in one region" {
  sample = samples.from_rows("region,device,version", [
    "eu,tv,1 200/1000 0/0",
    "us,tv,1 100/10000 100/10000",
    "eu,phone,1 100/10000 100/10000",
    "eu,tv,2 0/0 2000/10000",
  ])
  expect judge(sample, ["version=2"]) == (:no_evidence, 0)
  expect judge(sample, []) == (:mix, 0)
}

test "traffic with no close peers is compared with its most fragile label, or with everything" {
  sample = samples.from_rows("region,device,version", [
    "eu,tv,1 100/1000 0/0",
    "us,phone,1 100/9000 0/0",
    "ap,tv,2 0/0 500/1000",
    "sa,watch,3 0/0 500/1000",
  ])
  expect judge(sample, ["region=ap"]) == (:new, 400)
  expect judge(sample, ["region=sa"]) == (:new, 480)
}

test "rare traffic that grows, and fails as it always did, is a change of mix" {
  sample = samples.from_rows("device", ["phone 100/10000 100/10000", "tv 2/10 2000/10000"])
  expect judge(sample, []) == (:mix, 0)
}

test "a hundred peers without a failure don't make 1% alarming" {
  sample = samples.from_rows("version", ["1 0/100 0/0", "2 0/0 10000/1000000"])
  expect judge(sample, ["version=2"]).0 == :no_evidence
}

test "a device's usual rate goes with it to another host, in either order of the columns" {
  is_host_first = each(true, false)
  rows = [
    ("h1", "kiosk", "40/200 40/200"),
    ("h1", "phone", "2/200 2/200"),
    ("h2", "phone", "100/10000 100/10000"),
    (each("h2", "h3"), "kiosk", "0/0 2000/10000"),
  ].map(((host, device, shares)) => {
    if is_host_first { "{host},{device} {shares}" } else { "{device},{host} {shares}" }
  })

  (verdict, extra) = judge(samples.from_rows("first,second", rows.map(row => row[..])), [])
  expect verdict == :mix and extra.abs() <= 20
}

test "a new version isn't blamed for traffic that took three labels to be fragile" {
  var rows: List<Text> = ["0,0,0,2 0/0 2000/10000"]
  for cell in 0..27 {
    share = if cell == 0 { "200/1000" } else { "10/1000" }
    rows.push("{cell % 3},{cell / 3 % 3},{cell / 9},1 {share} {share}")
  }

  sample = samples.from_rows("a,b,c,version", rows.map(row => row[..]))
  (verdict, extra) = judge(sample, ["version=2"])
  expect verdict == :no_evidence and extra.abs() <= 20
}

test "a rare cell that may always have been fragile never makes a group worse" {
  sample = samples.from_rows("region,device", [
    "eu,phone 100/10000 100/10000",
    "eu,tv 0/{each(0, 5)} 1000/5000",
    "us,phone 100/10000 100/10000",
    "us,tv 100/10000 1000/100000",
  ])
  expect judge(sample, ["region=eu", "device=tv"]).0 == :new
  expect judge(sample, ["region=eu"]).0 == :new
}

test "a small group that was lucky isn't passed over for a large one that failed a little more" {
  sample = samples.from_rows("device,host", [
    "phone,h1 1000/100000 1000/100000",
    "kiosk,h1 0/55 3000/100000",
    "kiosk,h2 1/55 0/0",
  ])
  expect not judge(sample, ["device=kiosk"]).0.blames()
}

test "but a small group that never failed is no excuse" {
  sample = samples.from_rows("device,version", [
    "phone,1 100/100000 0/0",
    "tv,1 0/100 0/0",
    "tv,2 0/0 3000/100000",
    "phone,2 0/0 3000/100000",
  ])
  expect judge(sample, ["version=2"]).0 == :new
}
