// How wide a search's findings are.
import random
import ./drawn/customers
import ./drawn/outages
import ./search { explain, findings_in }

test "regions that were spared aren't swept into one wide finding" {
  expect explain("region", ["eu 990/10 -> 690/310", "us 990/10 -> 700/300", "ap 990/10 -> 990/10"])
    == ["worse eu", "worse us"]
}

test "a combination that two causes both missed isn't swept into one wide finding" {
  expect explain("region,version", [
    "eu,1 990/10 -> 690/310",
    "eu,2 990/10 -> 690/310",
    "us,1 990/10 -> 990/10",
    "us,2 990/10 -> 700/300",
  ]) == ["worse eu", "worse 2"]
}

test "eleven broken hosts in a hundred are named, just as ten are" {
  broken = each(10, 11)
  rows = List.filled_by(
    100,
    host => "{host} 990/10 -> {if host < broken { "490/510" } else { "990/10" }}",
  )
  expect explain("host", rows) == List.filled_by(broken, it => "worse {it}")
}

test "the pairs of versions that can't talk to each other are named" {
  expect explain("client,server", [
    "1,1 990/10 -> 990/10",
    "1,2 990/10 -> 490/510",
    "2,1 990/10 -> 490/510",
    "2,2 990/10 -> 990/10",
  ]) == ["worse 1,2", "worse 2,1"]
}

test "an outage that hit everything is one finding, even if it varies or misses a sliver" {
  expect explain("region", [
    "eu 9900/100 -> 7000/3000",
    "us 9900/100 -> 8000/2000",
    "ap 9900/100 -> 7500/2500",
    "aq 495/5 -> 495/5",
  ]) == ["worse "]
}

test "a region that grew isn't taken to be spared, if its normal period may just have been unlucky" {
  expect explain("region", [
    "eu 80000/20000 -> 75000/25000",
    "us 80000/20000 -> 75000/25000",
    "ap 150/50 -> 37500/12500",
  ]) == ["worse "]
}

test "traffic that only got busier isn't credited to the outage beside it" {
  // The kiosks always fail 1%, but happened not to in their hundred normal requests.
  expect explain("device", [
    "tv 990/10 -> 890/110",
    "kiosk 100/0 -> 990000/10000",
    "phone 9900/100 -> 9900/100",
  ]) == ["worse tv"]
}

test "an outage of many causes is all credited, in few findings that were each nine tenths hit" {
  set_time_limit(120s)
  var rng = random.new(each(0..12))
  outage = outages.draw(edit rng, each(outages.Pattern.all))
  findings = findings_in(outage.about)
  var open = copy outage.about.cells
  for found in findings {
    spared = open.filter(cell => cell.has(found.labels) and not outage.hits(cell))
    expect 10 * spared.sum(cell => cell.tally.size()) < found.credited.size()
    open.retain(cell => not cell.has(found.labels))
  }

  expect not open.any(cell => outage.hits(cell))
  expect findings.size <= outage.causes
}

test "a version that has wholly replaced another is named" {
  expect explain("region,version", [
    "eu,1 990/10 -> 0/0",
    "eu,2 0/0 -> 700/300",
    "us,1 990/10 -> 0/0",
    "us,2 0/0 -> 700/300",
  ]) == ["new 2"]
}

test "a thousand small customers that broke at random are one wide finding, and no lucky group" {
  set_time_limit(120s)
  var rng = random.new(each(0..3))
  about = customers.draw_scattered(edit rng, each(1_000, 1_500, 2_500)).about
  expect findings_in(about).map(found => found.labels.size) == [0]
}

test "the hosts of many broken small customers are named, if other hosts had none" {
  // Each host has a hundred customers. Sixty break on each of the first twenty hosts.
  rows = List.filled_by(3_000, at => {
    "{at / 100},c{at} 60/0 -> {if at < 2_000 and at % 100 < 60 { "0/60" } else { "60/0" }}"
  })

  expect explain("host,customer", rows) == List.filled_by(20, host => "worse {host}")
}
