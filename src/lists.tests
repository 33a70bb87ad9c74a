// Which values a search lists. widening.tests checks drawn outages against all the rules.
import random
import ./drawn/outages
import ./samples { failing }
import ./search { explain, findings_in }

test "a member may be hit just half or twice as hard, and no further off" {
  // The first host has 200 extra failures for each 1,000 requests.
  (failures, expected) = each((109, "a"), (110, "a|b"), (410, "a|b"), (411, "a"))
  rows: List<Text> = [
    "a 9900/100 -> 7900/2100",
    "b 990/10 -> {failing(failures, among: 1_000)}",
    "c 89100/900 -> 89100/900",
  ]
  expect explain("host", rows, values: 10)[0] == "worse {expected}"
}

test "a list stops at its limit, and the rest are later findings" {
  rows =
    List.filled_by(20, host => "{host} 990/10 -> {if host < 5 { "490/510" } else { "990/10" }}")
  expect explain("host", rows, values: 2) == ["worse 0|1", "worse 2|3", "worse 4"]
}

test "a member with no troubled requests is no obstacle, but is no reason to list a value" {
  expect explain(
    "region,host",
    [
      "eu,1 1980/20 -> 1400/600",
      "eu,2 990/10 -> 700/300",
      "eu,3 990/10 -> 0/0",
      "eu,4 990/10 -> 0/0",
      "ap,2 990/10 -> 0/0",
      "ap,3 990/10 -> 700/300",
      "ap,1 990/10 -> 700/300",
      "eu,5 4950/50 -> 4950/50",
      "ap,5 4950/50 -> 4950/50",
      "us,1 4950/50 -> 4950/50",
      "us,2 4950/50 -> 4950/50",
      "us,3 4950/50 -> 4950/50",
    ],
    values: 10,
  ) == ["worse ap|eu,1|2|3"]
}

test "hosts that each serve one region are listed across regions" {
  rows = List.filled_by(16, host => {
    troubled = if host < 8 and host % 4 < 3 { "700/300" } else { "990/10" }
    "{["eu", "ap", "us", "sa"][host / 4]},{host} 990/10 -> {troubled}"
  })

  expect explain("region,host", rows, values: 10) == ["worse ap|eu,0|1|2|4|5|6"]
}

test "a host isn't listed if its extra failures are those of a small customer" {
  expect explain(
    "host,customer",
    [
      "a,large 9900/100 -> 8900/1100",
      "b,large 990/10 -> 990/10",
      "b,small 99/0 -> 0/99",
      "c,large 89100/900 -> 89100/900",
    ],
    depth: each(1, 3),
    values: 10,
  ) == ["worse a"]
}

test "a value waits until the whole would still be blamed with it" {
  // Version 2 used to fail as often in `ap`. That past would excuse the whole finding, unless it
  // also has the better past of version 3.
  (has_third, expected) = each((false, "new ap|eu,1"), (true, "new ap|eu,1|2|3"))
  var rows: List<Text> = [
    "eu,1 0/0 -> 7000/3000",
    "ap,1 0/0 -> 700/300",
    "eu,2 0/0 -> 700/300",
    "ap,2 700/300 -> 0/0",
    "eu,0 999000/1000 -> 999000/1000",
    "ap,0 999000/1000 -> 999000/1000",
    "us,1 99900/100 -> 99900/100",
    "us,2 99900/100 -> 99900/100",
    "us,3 99900/100 -> 99900/100",
  ]

  if has_third { rows.append(["eu,3 0/0 -> 700/300", "ap,3 5000/0 -> 0/0"]) }
  expect explain("region,version", rows, values: 10)[0] == expected
}

test "a member isn't listed if its requests are all on a device that broke" {
  rows: List<Text> = [
    "eu,2,phone 9900/100 -> 7000/3000",
    "ap,2,tv 990/10 -> 700/300",
    "ap,2,phone 990/10 -> 0/0",
    "us,1,tv 990/10 -> 700/300",
    "eu,1,phone 9900/100 -> 9900/100",
    "ap,1,phone 9900/100 -> 9900/100",
    "us,2,phone 9900/100 -> 9900/100",
  ]
  expect explain("region,version,device", rows, values: 10) == ["worse eu,2", "worse tv"]
}

test "a mild rise everywhere doesn't keep a host that was hit hard off a list" {
  rows: List<Text> = [
    "a 9900/100 -> 5000/5000",
    "b 990/10 -> 500/500",
    "c 297000/3000 -> 288000/12000",
  ]
  expect explain("host", rows, values: 10) == ["worse a|b", "worse "]
}

test "a wider group that only looks hit because of the picked one keeps no host off a list" {
  rows: List<Text> = ["a 99000/1000 -> 70000/30000", "b 990/10 -> 700/300", "c 4950/50 -> 4950/50"]
  expect explain("host", rows, values: 10) == ["worse a|b"]
}

test "a wider group that a search would pass over for a member doesn't keep it off a list" {
  rows: List<Text> = [
    "eu,2 19800/200 -> 14000/6000",
    "ap,2 9900/100 -> 7000/3000",
    "ap,1 495/5 -> 495/5",
    "eu,1 89100/900 -> 89100/900",
    "us,2 89100/900 -> 89100/900",
  ]
  expect explain("region,version", rows, values: 10) == ["worse ap|eu,2"]
}

test "with lists, an outage is still all credited, and one of some values is one finding" {
  set_time_limit(120s)
  var rng = random.new(each(0..4))
  pattern = each(outages.Pattern.all)
  outage = outages.draw(edit rng, pattern)
  findings = findings_in(outage.about, values: 100)
  for found in findings {
    spared = found.cells.filter(cell => not outage.hits(cell))
    expect 10 * spared.sum(cell => cell.tally.size()) < found.credited.size()
  }

  for cell in outage.about.cells {
    expect not outage.hits(cell) or findings.any(found => cell.has(found.labels))
  }

  expect findings.size <= if pattern is :some_values | :few_of_many { 1 } else { outage.causes }
}
