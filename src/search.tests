import random
import ./drawn/customers
import ./drawn/deploys
import ./drawn/mixes { Stream }
import ./drawn/outages
import ./samples { Load, Traffic, draw_counts, failing, plain_counts, spelled }
import ./drawn/surges

fn run(edit search: Search) -> List<Finding> {
  var findings = List<Finding>()
  loop {
    match search.step(1) {
      :working => {}
      :found(found) => findings.push(found)
      :finished => return findings
    }
  }
}

fn findings_in(about: Frozen<Incident>, depth: Size = 3, values: Size = 1) -> List<Finding> {
  var search = Search(about, depth, values)
  run(edit search)
}

// Describes each finding by its verdict and its values.
fn explain(attributes: Str, rows: [Text], depth: Size = 3, values: Size = 1) -> List<Text> {
  about = samples.from_rows(attributes, rows)
  findings_in(about, depth, values).map(found => {
    "{found.verdict.name} {spelled(about, found.labels).join(",")}"
  })
}

test "two causes that overlap are two findings, and their overlap isn't a third" {
  expect explain("region,version", [
    "eu,1 1980/20 -> 1380/620",
    "eu,2 990/10 -> 490/510",
    "us,1 3960/40 -> 3960/40",
    "us,2 1980/20 -> 1580/420",
  ]) == ["worse eu", "worse 2"]
}

test "regions that were spared aren't swept into one wide finding" {
  expect explain("region", ["eu 990/10 -> 690/310", "us 990/10 -> 700/300", "ap 990/10 -> 990/10"])
    == ["worse eu", "worse us"]
}

test "nor is a combination that two causes both missed" {
  expect explain("region,version", [
    "eu,1 990/10 -> 690/310",
    "eu,2 990/10 -> 690/310",
    "us,1 990/10 -> 990/10",
    "us,2 990/10 -> 700/300",
  ]) == ["worse eu", "worse 2"]
}

test "eleven broken hosts in a hundred are named, just as ten are" {
  broken = each(10, 11)
  rows = List.filled_by(
    100,
    host => "{host} 990/10 -> {if host < broken { "490/510" } else { "990/10" }}",
  )
  expect explain("host", rows) == List.filled_by(broken, it => "worse {it}")
}

test "so are the pairs of versions that can't talk to each other" {
  expect explain("client,server", [
    "1,1 990/10 -> 990/10",
    "1,2 990/10 -> 490/510",
    "2,1 990/10 -> 490/510",
    "2,2 990/10 -> 990/10",
  ]) == ["worse 1,2", "worse 2,1"]
}

test "an outage that hit everything is one finding, even if it varies or misses a sliver" {
  expect explain("region", [
    "eu 9900/100 -> 7000/3000",
    "us 9900/100 -> 8000/2000",
    "ap 9900/100 -> 7500/2500",
    "aq 495/5 -> 495/5",
  ]) == ["worse "]
}

test "a region that grew isn't taken to be spared, if its normal period may just have been unlucky" {
  expect explain("region", [
    "eu 80000/20000 -> 75000/25000",
    "us 80000/20000 -> 75000/25000",
    "ap 150/50 -> 37500/12500",
  ]) == ["worse "]
}

test "traffic that only got busier isn't credited to the outage beside it" {
  // The kiosks always fail 1%, but happened not to in their hundred normal requests.
  expect explain("device", [
    "tv 990/10 -> 890/110",
    "kiosk 100/0 -> 990000/10000",
    "phone 9900/100 -> 9900/100",
  ]) == ["worse tv"]
}

test "an outage of many causes is all credited, in few findings that were each nine tenths hit" {
  set_time_limit(120s)
  var rng = random.new(each(0..12))
  outage = outages.draw(edit rng, each(outages.Pattern.all))
  findings = findings_in(outage.about)
  var open = copy outage.about.cells
  for found in findings {
    spared = open.filter(cell => cell.has(found.labels) and not outage.hits(cell))
    expect 10 * spared.sum(cell => cell.tally.size()) < found.credited.size()
    open.retain(cell => not cell.has(found.labels))
  }

  expect not open.any(cell => outage.hits(cell))
  expect findings.size <= outage.causes
}

test "a version that has wholly replaced another is named" {
  expect explain("region,version", [
    "eu,1 990/10 -> 0/0",
    "eu,2 0/0 -> 700/300",
    "us,1 990/10 -> 0/0",
    "us,2 0/0 -> 700/300",
  ]) == ["new 2"]
}

test "a spike in a group that's too small is pinned on nobody" {
  about = samples.from_rows("region,device", [
    "eu,fridge 99/0 -> 0/99",
    "eu,phone 990/10 -> 990/10",
    "us,phone 990/10 -> 990/10",
  ])

  var search = Search(about, 3)
  expect run(edit search).is_empty()
  expect search.book.total(:too_small).counts.troubled.failures == 99
}

test "small groups that were hit together are blamed together" {
  expect explain("region,device", [
    "eu,fridge 99/0 -> 0/99",
    "eu,watch 10/0 -> 0/10",
    "us,phone 990/10 -> 990/10",
  ]) == ["worse eu"]
}

test "they're named however many such groups there are, and scattered ones are set aside" {
  // Each rack has two hosts of 60 requests. One more host is broken beside each large one.
  (broken_racks, scattered) = (each(2, 30), each(0, 40))
  var rows = List<Text>()
  for host in 0..1_200 {
    rows.push("{host / 2},h{host} 60/0 -> {if host / 2 < broken_racks { "0/60" } else { "60/0" }}")
  }

  for rack in 0..scattered {
    rows.append(["x{rack},large{rack} 999/1 -> 999/1", "x{rack},small{rack} 60/0 -> 0/60"])
  }

  about = samples.from_rows("rack,host", rows)
  var search = Search(about, each(1, 3))
  expect run(edit search).map(found => spelled(about, found.labels))
    == List.filled_by(broken_racks, rack => List.filled(1, "{rack}"))
  expect search.book.total(:too_small).size() == 60 * scattered
}

test "a few small customers get no group blamed, and only they are set aside" {
  set_time_limit(120s)
  var rng = random.new(each(0..10))
  outage = customers.draw(edit rng, each(2, 5, 40), is_noisy: false)
  var search = Search(outage.about, each(1, 3))
  expect run(edit search).is_empty()
  for at, cell in outage.about.cells { expect search.book.is_open[at] or outage.hits(cell) }
}

test "among noisy customers, a group is blamed only if luck gave it a fifth of its extra failures" {
  set_time_limit(120s)
  var blamed = Set<Int>()
  for seed in 0..40 {
    var rng = random.new(seed)
    outage = customers.draw(edit rng, 5, is_noisy: true)
    var search = Search(outage.about, 3), open = copy outage.about.cells
    _ = run(edit search)
    for entry in search.book.entries {
      hit = incident.tally_of(open.filter(cell => outage.hits(cell)), entry.labels)
      open.retain(cell => not cell.has(entry.labels))
      if entry.reason is :too_small {
        expect entry.tally == hit
      } else {
        expect 5 * hit.extra() < 4 * entry.tally.extra()
        blamed.add(seed)
      }
    }
  }

  expect blamed.size <= 4
}

// How many steps of the same small size a search takes.
fn steps_for(seed: Int, broken: Int, depth: Size) -> Int {
  var rng = random.new(seed)
  var search = Search(customers.draw_scattered(edit rng, broken).about, depth), steps = 0
  while search.step(200) is not :finished { steps += 1 }
  steps
}

test "a few broken small customers, or a great many, make at most five times the work" {
  set_time_limit(120s)
  (seed, depth) = each((0, 3), (1, 3), (2, 4))
  usual = steps_for(seed, 0, depth)
  for broken in [1, 3, 10, 20, 40, 100, 300, 1_000] {
    expect steps_for(seed, broken, depth) <= 5 * usual
  }
}

test "a thousand that broke at random are one wide finding, and no lucky group is named" {
  set_time_limit(120s)
  var rng = random.new(each(0..3))
  about = customers.draw_scattered(edit rng, each(1_000, 1_500, 2_500)).about
  expect findings_in(about).map(found => found.labels.size) == [0]
}

test "but their hosts are named, if only some hosts had any that broke" {
  // Each host has a hundred customers. Sixty break on each of the first twenty hosts.
  rows = List.filled_by(3_000, at => {
    "{at / 100},c{at} 60/0 -> {if at < 2_000 and at % 100 < 60 { "0/60" } else { "60/0" }}"
  })

  expect explain("host,customer", rows) == List.filled_by(20, host => "worse {host}")
}

test "findings match the uploaded rows, share none, and are large enough" (
  traffic: List<Traffic>,
  min_size: u8,
) {
  about = samples.from_traffic(traffic, Int(min_size) * 10)
  rows = [samples.quiet] + traffic
  var left = copy rows, search = Search(about, 3)
  var findings = run(edit search)
  for entry in search.book.entries {
    labels = about.spell(entry.labels)
    taken = plain_counts(left.filter(row => row.has(labels)))
    left.retain(row => not row.has(labels))
    expect (entry.reason is :too_small) == (taken.troubled.requests() < Int(min_size) * 10)
    if entry.reason is :too_small { continue }

    found = findings.remove(0)
    expect found.labels == entry.labels and found.labels.size <= 3
    expect found.matched.counts == plain_counts(rows.filter(row => row.has(labels)))
    expect found.credited.counts == taken
  }

  expect findings.is_empty() and search.book.open_tally([]).counts == plain_counts(left)
}

// Every cell fails at rates of its own, and up to half have just one period.
fn any_rates(edit rng: random.Rng) -> Frozen<Incident> {
  var rows: List<Text> = ["0,0,0 99/1 -> 99/1"]
  one_sided = 0.5 * rng.float()
  for _ in 0..rng.between(3, 15) {
    counts = List.filled_by(2, _ => {
      requests = if rng.chance(one_sided) { 0 } else { [5, 60, 300, 9_000][rng.below(4)] }
      failing(requests * rng.below(100) / 100, among: requests)
    })

    rows.push("{rng.below(3)},{rng.below(3)},{rng.below(3)} {counts.join(" -> ")}")
  }

  samples.from_rows("a,b,c", rows)
}

test "a search leaves no group within its depth that could still be blamed" {
  set_time_limit(120s)
  (depth, values) = (each(1, 2, 3), each(1, 5))
  for seed in 0..300 {
    var rng = random.new(seed)
    original = any_rates(edit rng)
    for about in [original, Frozen.of(original.without(["c"]))] {
      var search = Search(about, depth, values)
      _ = run(edit search)
      for labels in samples.all_combinations(about).filter(it => it.size <= depth) {
        expect not about.standard.judge(search.book.open_tally(labels)).blames()
      }
    }
  }
}

test "an exclusion at any step is as good as one just after the last finding" (
  traffic: List<Traffic>,
  steps: u8,
) {
  about = samples.from_traffic(traffic, 100)
  cause = about.parse_labels(["1=a"])
  var interrupted = Search(about, 3), patient = Search(about, 3)
  for _ in 0..Int(steps) % 40 {
    if interrupted.step(1) is :found(_) { patient = copy interrupted }
  }

  expect interrupted.exclude(cause) == patient.exclude(cause)
  later = run(edit interrupted)
  expect later == run(edit patient)

  outside = traffic.filter(row => row.values[1] != :a)
  expect later.sum(found => found.credited.size()) <= outside.sum(row => row.troubled.requests())
}

test "no change of mix gives a finding, even in a copy" (traffic: List<Traffic>) {
  // Each kind of request keeps one failure rate, and has at least some normal traffic.
  var shifted = List<Traffic>(), seen = Set.of([samples.quiet.values.map(it => it.name).join("")])
  for row in traffic {
    if not seen.add(row.values.map(it => it.name).join("")) { continue }
    normal = Load { ..row.normal, hundreds: max(row.normal.hundreds, 1) }
    shifted.push(Traffic {
      ..row,
      normal,
      troubled: Load { ..normal, hundreds: row.troubled.hundreds },
    })
  }

  var about = samples.from_traffic(shifted, 0)
  expect findings_in(about, 4).is_empty()
  for name in ["2", "0", "3", "1"] {
    about = Frozen.of(about.without([name]))
    expect findings_in(about, 4).is_empty()
  }
}

fn draw(edit rng: random.Rng, rate: F64, most_requests: Int) -> Text {
  requests = rng.below(most_requests)
  draw_counts(edit rng, rate, requests)
}

test "a change of mix is never called worse, with failures drawn at random" {
  var rng = random.new(each(0..100)), rows = List<Text>()
  for cell in 0..125 {
    rate = 0.2 * rng.float().powi(4)
    values = "{cell % 5},{cell / 5 % 5},{cell / 25}"
    rows.push("{values} {draw(edit rng, rate, 400)} -> {draw(edit rng, rate, 400)}")
  }

  // A fragile cell that the normal period barely saw can't be told from broken new traffic.
  about = samples.from_rows("a,b,c", rows)
  for found in findings_in(about) {
    expect found.verdict == :new and found.credited.new.extra > 0
  }
}

test "a surge of well-known traffic is blamed no more than one time in twenty" {
  set_time_limit(120s)
  var blamed = List<Int>()
  for seed in 0..60 {
    var rng = random.new(seed)
    surge = surges.draw(edit rng)
    guess = surge.about.standard.judge(incident.tally_of(surge.about.cells, surge.group))
    if guess.blames() or not findings_in(surge.about, 4).is_empty() { blamed.push(seed) }
  }

  expect blamed.size <= 3
}

test "an outage in a surge of well-known traffic is one finding, with just its labels" {
  set_time_limit(120s)
  var rng = random.new(each(0..60))
  surge = surges.draw(edit rng, outage: 0.65)
  findings = findings_in(surge.about)
  expect findings.map(found => found.labels) == [surge.group]

  // It takes some of the same cells in both periods to show that it got worse.
  matched = surge.about.cells.filter(cell => cell.has(surge.group) and cell.tally.size() > 0)
  if incident.tally_of(matched, []).counts.normal.requests() >= 130 {
    expect findings[0].verdict == :worse
  }
}

fn guess(about: Incident, labels: [Label]) -> evidence.Verdict {
  about.standard.judge(incident.tally_of(about.cells, labels))
}

test "any change of mix among well-known traffic is blamed no more than one time in twenty" {
  set_time_limit(120s)
  changes = mixes.each_kind()
  var blamed = List<Int>()
  for seed in 0..20 {
    var rng = random.new(seed)
    mix = mixes.well_known(edit rng, changes)
    about = mix.draw(edit rng)
    is_guessed = mix.fragile.any(group => guess(about, group.labels(about)).blames())
    if is_guessed or not findings_in(about, 4).is_empty() { blamed.push(seed) }
  }

  expect blamed.size <= 1
}

test "nor more often in a copy that leaves out a label of each such group" {
  set_time_limit(120s)
  changes = mixes.each_kind()
  var blamed = List<Int>()
  for seed in 0..20 {
    var rng = random.new(seed)
    mix = mixes.well_known(edit rng, changes)
    left_out = mix.fragile.map(group => "{group.marks.keys()[0]}")
    about = Frozen.of(mix.draw(edit rng).without(left_out))
    if not findings_in(about, 4).is_empty() { blamed.push(seed) }
  }

  expect blamed.size <= 1
}

test "an outage is one finding, whatever the mix does" {
  set_time_limit(120s)
  var rng = random.new(each(0..10))
  var mix = mixes.well_known(edit rng, mixes.each_kind())
  for edit group in mix.fragile { group.rate = min(group.rate, 0.25) }
  edit broken = mix.fragile[0]
  broken.troubled = max(broken.troubled, 300)  // Fewer, in thin cells, may not stand out.
  outage = Stream { ..broken, rate: 0.9 }
  about = mix.draw(edit rng, [outage])
  labels = outage.labels(about)
  expect guess(about, labels).blames()

  // A finding may leave out a label, if the outage missed under a tenth of the wider group.
  findings = findings_in(about)
  expect findings.size == 1 and findings[0].labels.all(label => labels.has(label))
  expect 10 * incident.tally_of(about.cells, labels).size() > 9 * findings[0].credited.size()
}

test "traffic that took three labels to be fragile isn't blamed, if only its volume changed" {
  set_time_limit(120s)
  var rng = random.new(each(0..20))
  mix = each(
    mixes.hidden(count: 9, spread: [24, 24], normal: 600, growth: 30),
    mixes.hidden(count: 1, spread: [12, 20], normal: 900, growth: 30),
    mixes.hidden(count: 1, spread: [40, 50], normal: 900, growth: 1),
  )
  expect findings_in(mix.draw(edit rng), 3).is_empty()
}

test "nor is it in an upload of four attributes" {
  set_time_limit(120s)
  var rng = random.new(each(0..10))
  mix = mixes.hidden(count: 1, spread: [240], normal: 900, growth: each(1, 30))
  expect findings_in(mix.draw(edit rng), 4).is_empty()
}

// No rate changes, but about thirty fragile cells get their first requests in the troubled period.
fn with_unseen_cells(edit rng: random.Rng) -> Frozen<Incident> {
  var rows = List<Text>()
  for cell in 0..4_096 {
    counts = if rng.below(4_096) < 30 {
      "0/0 -> {draw_counts(edit rng, 0.6, 1_000)}"
    } else {
      "{draw_counts(edit rng, 0.1, 200)} -> {draw_counts(edit rng, 0.1, 200)}"
    }

    rows.push("{cell % 8},{cell / 8 % 8},{cell / 64 % 8},{cell / 512} {counts}")
  }

  samples.from_rows("a,b,c,d", rows)
}

test "fragile traffic that turns up gets its neighbors called worse no more than one time in twenty" {
  set_time_limit(120s)
  var blamed = List<Int>()
  for seed in 0..60 {
    var rng = random.new(seed)
    findings = findings_in(with_unseen_cells(edit rng))
    expect not findings.is_empty()
    if findings.any(found => found.verdict is :worse) { blamed.push(seed) }
  }

  expect blamed.size <= 3
}

// One cell of nine breaks, and another gets much busier at an unchanged rate.
fn outage_beside_a_surge(edit rng: random.Rng, surging: Int) -> Frozen<Incident> {
  var rows = List<Text>()
  for cell in 0..9 {
    counts = if cell == surging {
      (rate, normal) = (0.01 + 0.1 * rng.float(), rng.between(100, 1_000))
      troubled = rng.between(100_000, 300_000)
      "{draw_counts(edit rng, rate, normal)} -> {draw_counts(edit rng, rate, troubled)}"
    } else {
      rate = if cell == 0 { 0.1 } else { 0.01 }
      "{draw_counts(edit rng, 0.01, 2_000)} -> {draw_counts(edit rng, rate, 2_000)}"
    }

    rows.push("{cell / 3},{cell % 3} {counts}")
  }

  samples.from_rows("a,b", rows)
}

test "an outage is named, and a surge beside it gets credit no more than one time in twenty" {
  set_time_limit(120s)
  surging = each(1, 4)  // The first counts a label with the outage.
  var wrong = List<Int>()
  for seed in 0..100 {
    var rng = random.new(seed)
    about = outage_beside_a_surge(edit rng, surging)
    findings = findings_in(about)
    is_named = findings.any(found => spelled(about, found.labels) == ["0", "0"])
    if not is_named or findings.any(found => about.cells[surging].has(found.labels)) {
      wrong.push(seed)
    }
  }

  expect wrong.size <= 5
}

test "any change of mix among groups of three labels is blamed no more than one time in twenty" {
  set_time_limit(120s)
  var blamed = List<Int>()
  for seed in 0..60 {
    var rng = random.new(seed)
    mix = mixes.any_hidden(edit rng)
    about = mix.draw(edit rng)
    is_guessed = mix.fragile.any(group => guess(about, group.labels(about)).blames())
    if is_guessed or not findings_in(about).is_empty() { blamed.push(seed) }
  }

  expect blamed.size <= 3
}

test "traffic that no peer shows to be fragile is blamed no more than one time in twenty" {
  set_time_limit(120s)
  var blamed = List<Int>()
  for seed in 0..20 {
    var rng = random.new(seed)
    mix = mixes.past_all_peers(edit rng)
    about = mix.draw(edit rng)
    is_guessed = guess(about, mix.fragile[0].labels(about)).blames()
    if is_guessed or not findings_in(about, 4).is_empty() { blamed.push(seed) }
  }

  expect blamed.size <= 1
}

test "nor is such traffic credited to an outage beside it" {
  // Only the first cell's rate changes. The fragile cells are on other hosts in each period.
  var rows: List<Text> = ["x,x,x,x,x,x 20000/0 -> 19800/200"]
  for cell in 0..1_600 {
    (kind, e, h) = (cell / 100, cell / 10 % 10, cell % 10)
    counts = if kind > 0 {
      "20/0 -> 20/0"
    } else if (e + h) % 2 == 0 {
      "1/9 -> 0/0"
    } else {
      "0/0 -> 1/9"
    }

    rows.push("{kind / 8},{kind / 4 % 2},{kind / 2 % 2},{kind % 2},{e},{h} {counts}")
  }

  about = samples.from_rows("a,b,c,d,e,h", rows)
  expect findings_in(about, each(1, 4)).map(found => found.credited.size()) == [20_000]
}

test "a member may be hit just half or twice as hard, and no further off" {
  // The first host has 200 extra failures for each 1,000 requests.
  (failures, expected) = each((109, "a"), (110, "a|b"), (410, "a|b"), (411, "a"))
  rows: List<Text> = [
    "a 9900/100 -> 7900/2100",
    "b 990/10 -> {failing(failures, among: 1_000)}",
    "c 89100/900 -> 89100/900",
  ]
  expect explain("host", rows, values: 10)[0] == "worse {expected}"
}

test "a list stops at its limit, and the rest are later findings" {
  rows =
    List.filled_by(20, host => "{host} 990/10 -> {if host < 5 { "490/510" } else { "990/10" }}")
  expect explain("host", rows, values: 2) == ["worse 0|1", "worse 2|3", "worse 4"]
}

test "a member with no troubled requests is no obstacle, but is no reason to list a value" {
  expect explain(
    "region,host",
    [
      "eu,1 1980/20 -> 1400/600",
      "eu,2 990/10 -> 700/300",
      "eu,3 990/10 -> 0/0",
      "eu,4 990/10 -> 0/0",
      "ap,2 990/10 -> 0/0",
      "ap,3 990/10 -> 700/300",
      "ap,1 990/10 -> 700/300",
      "eu,5 4950/50 -> 4950/50",
      "ap,5 4950/50 -> 4950/50",
      "us,1 4950/50 -> 4950/50",
      "us,2 4950/50 -> 4950/50",
      "us,3 4950/50 -> 4950/50",
    ],
    values: 10,
  ) == ["worse ap|eu,1|2|3"]
}

test "hosts that each serve one region are listed across regions" {
  rows = List.filled_by(16, host => {
    troubled = if host < 8 and host % 4 < 3 { "700/300" } else { "990/10" }
    "{["eu", "ap", "us", "sa"][host / 4]},{host} 990/10 -> {troubled}"
  })

  expect explain("region,host", rows, values: 10) == ["worse ap|eu,0|1|2|4|5|6"]
}

test "a host isn't listed if its extra failures are those of a small customer" {
  expect explain(
    "host,customer",
    [
      "a,large 9900/100 -> 8900/1100",
      "b,large 990/10 -> 990/10",
      "b,small 99/0 -> 0/99",
      "c,large 89100/900 -> 89100/900",
    ],
    depth: each(1, 3),
    values: 10,
  ) == ["worse a"]
}

test "a value waits until the whole would still be blamed with it" {
  // Version 2 used to fail as often in `ap`. That past would excuse the whole finding, unless it
  // also has the better past of version 3.
  (has_third, expected) = each((false, "new ap|eu,1"), (true, "new ap|eu,1|2|3"))
  var rows: List<Text> = [
    "eu,1 0/0 -> 7000/3000",
    "ap,1 0/0 -> 700/300",
    "eu,2 0/0 -> 700/300",
    "ap,2 700/300 -> 0/0",
    "eu,0 999000/1000 -> 999000/1000",
    "ap,0 999000/1000 -> 999000/1000",
    "us,1 99900/100 -> 99900/100",
    "us,2 99900/100 -> 99900/100",
    "us,3 99900/100 -> 99900/100",
  ]

  if has_third { rows.append(["eu,3 0/0 -> 700/300", "ap,3 5000/0 -> 0/0"]) }
  expect explain("region,version", rows, values: 10)[0] == expected
}

test "a member isn't listed if its requests are all on a device that broke" {
  rows: List<Text> = [
    "eu,2,phone 9900/100 -> 7000/3000",
    "ap,2,tv 990/10 -> 700/300",
    "ap,2,phone 990/10 -> 0/0",
    "us,1,tv 990/10 -> 700/300",
    "eu,1,phone 9900/100 -> 9900/100",
    "ap,1,phone 9900/100 -> 9900/100",
    "us,2,phone 9900/100 -> 9900/100",
  ]
  expect explain("region,version,device", rows, values: 10) == ["worse eu,2", "worse tv"]
}

test "a mild rise everywhere doesn't keep a host that was hit hard off a list" {
  rows: List<Text> = [
    "a 9900/100 -> 5000/5000",
    "b 990/10 -> 500/500",
    "c 297000/3000 -> 288000/12000",
  ]
  expect explain("host", rows, values: 10) == ["worse a|b", "worse "]
}

test "nor does a wider group that only looks hit because of the one that was picked" {
  rows: List<Text> = ["a 99000/1000 -> 70000/30000", "b 990/10 -> 700/300", "c 4950/50 -> 4950/50"]
  expect explain("host", rows, values: 10) == ["worse a|b"]
}

test "nor one that a search would pass over for the member" {
  rows: List<Text> = [
    "eu,2 19800/200 -> 14000/6000",
    "ap,2 9900/100 -> 7000/3000",
    "ap,1 495/5 -> 495/5",
    "eu,1 89100/900 -> 89100/900",
    "us,2 89100/900 -> 89100/900",
  ]
  expect explain("region,version", rows, values: 10) == ["worse ap|eu,2"]
}

test "an exclusion while a list is built is as good as one just before" {
  var rng = random.new(each(0..20))
  about = deploys.draw(edit rng)
  cause = about.parse_labels(["b=x", "b={about.attributes[1].values[1]}"])
  var patient = Search(about, 3, 10), busy = Search(about, 3, 10)
  removed = patient.exclude(cause)
  expected = run(edit patient)
  while busy.step(50) is :working and busy.book.entries.is_empty() {
    var interrupted = copy busy
    expect interrupted.exclude(cause) == removed and run(edit interrupted) == expected
  }
}

test "with lists, an outage is still all credited, and one of some values is one finding" {
  set_time_limit(120s)
  var rng = random.new(each(0..4))
  pattern = each(outages.Pattern.all)
  outage = outages.draw(edit rng, pattern)
  findings = findings_in(outage.about, values: 100)
  for found in findings {
    spared = found.cells.filter(cell => not outage.hits(cell))
    expect 10 * spared.sum(cell => cell.tally.size()) < found.credited.size()
  }

  for cell in outage.about.cells {
    expect not outage.hits(cell) or findings.any(found => cell.has(found.labels))
  }

  expect findings.size <= if pattern is :some_values | :few_of_many { 1 } else { outage.causes }
}

test "a long list is built in short steps, so that calls are answered in between" {
  rows = List.filled_by(
    2_000,
    host => "{host} 990/10 -> {if host % 2 == 0 { "700/300" } else { "990/10" }}",
  )
  var search = Search(samples.from_rows("host", rows), 3, 1_000), steps = 0
  while search.step(1_000) is :working {
    if search.stage is :widening(_) { steps += 1 }
  }

  expect steps >= 100 and search.book.entries.map(entry => entry.labels.size) == [1_000]
}
