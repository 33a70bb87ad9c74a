// A search doesn't blame a change of mix, and still finds an outage beside one.
import random
import ./drawn/mixes { Stream }
import ./drawn/seeds { expect_seldom }
import ./drawn/surges
import ./evidence { Verdict }
import ./incident { Incident }
import ./labels { Label }
import ./samples { Load, Traffic, draw_counts, spelled }
import ./search { findings_in }
import ./tallies { tally_of }

fn guess(about: Incident, labels: [Label]) -> Verdict {
  about.standard.judge(tally_of(about.cells, labels))
}

test "no change of mix gives a finding, even in a copy" (traffic: List<Traffic>) {
  // Each kind of request keeps one failure rate, and has at least some normal traffic.
  var shifted = List<Traffic>(), seen = Set.of([samples.quiet.values.map(it => it.name).join("")])
  for row in traffic {
    if not seen.add(row.values.map(it => it.name).join("")) { continue }
    normal = Load { ..row.normal, hundreds: max(row.normal.hundreds, 1) }
    shifted.push(Traffic {
      ..row,
      normal,
      troubled: Load { ..normal, hundreds: row.troubled.hundreds },
    })
  }

  var about = samples.from_traffic(shifted, 0)
  expect findings_in(about, 4).is_empty()
  for name in ["2", "0", "3", "1"] {
    about = Frozen.of(about.without([name]))
    expect findings_in(about, 4).is_empty()
  }
}

fn draw(edit rng: random.Rng, rate: F64, most_requests: Int) -> Text {
  requests = rng.below(most_requests)
  draw_counts(edit rng, rate, requests)
}

test "a change of mix is never called worse, with failures drawn at random" {
  var rng = random.new(each(0..100)), rows = List<Text>()
  for cell in 0..125 {
    rate = 0.2 * rng.float().powi(4)
    values = "{cell % 5},{cell / 5 % 5},{cell / 25}"
    rows.push("{values} {draw(edit rng, rate, 400)} -> {draw(edit rng, rate, 400)}")
  }

  // A fragile cell that the normal period barely saw can't be told from broken new traffic.
  about = samples.from_rows("a,b,c", rows)
  for found in findings_in(about) {
    expect found.verdict == :new and found.credited.against_peers.extra > 0
  }
}

test "a surge of well-known traffic is blamed no more than one time in twenty" {
  set_time_limit(120s)
  expect_seldom(60, rng => {
    surge = surges.draw(edit rng)
    guess(surge.about, surge.group).blames() or not findings_in(surge.about, 4).is_empty()
  })
}

test "an outage in a surge of well-known traffic is one finding, with just its labels" {
  set_time_limit(120s)
  var rng = random.new(each(0..60))
  surge = surges.draw(edit rng, outage: 0.65)
  findings = findings_in(surge.about)
  expect findings.map(found => found.labels) == [surge.group]

  // It takes some of the same cells in both periods to show that it got worse.
  matched = surge.about.cells.filter(cell => cell.has(surge.group) and cell.tally.size() > 0)
  if tally_of(matched, []).counts.normal.requests() >= 130 { expect findings[0].verdict == :worse }
}

test "any change of mix among well-known traffic is blamed no more than one time in twenty" {
  set_time_limit(120s)
  changes = mixes.each_kind()
  expect_seldom(20, rng => {
    mix = mixes.well_known(edit rng, changes)
    about = mix.draw(edit rng)
    is_guessed = mix.fragile.any(group => guess(about, group.labels(about)).blames())
    is_guessed or not findings_in(about, 4).is_empty()
  })
}

test "a change of mix is blamed no more than one time in twenty in a copy without its labels" {
  set_time_limit(120s)
  changes = mixes.each_kind()
  expect_seldom(20, rng => {
    mix = mixes.well_known(edit rng, changes)
    left_out = mix.fragile.map(group => "{group.marks.keys()[0]}")
    about = Frozen.of(mix.draw(edit rng).without(left_out))
    not findings_in(about, 4).is_empty()
  })
}

test "an outage is one finding, whatever the mix does" {
  set_time_limit(120s)
  var rng = random.new(each(0..10))
  var mix = mixes.well_known(edit rng, mixes.each_kind())
  for edit group in mix.fragile { group.rate = min(group.rate, 0.25) }
  edit broken = mix.fragile[0]
  broken.troubled = max(broken.troubled, 300)  // Fewer, in thin cells, may not stand out.
  outage = Stream { ..broken, rate: 0.9 }
  about = mix.draw(edit rng, [outage])
  labels = outage.labels(about)
  expect guess(about, labels).blames()

  // A finding may leave out a label, if the outage missed under a tenth of the wider group.
  findings = findings_in(about)
  expect findings.size == 1 and findings[0].labels.all(label => labels.has(label))
  expect 10 * tally_of(about.cells, labels).size() > 9 * findings[0].credited.size()
}

test "traffic that took three labels to be fragile isn't blamed, if only its volume changed" {
  set_time_limit(120s)
  var rng = random.new(each(0..20))
  mix = each(
    mixes.hidden(count: 9, spread: [24, 24], normal: 600, growth: 30),
    mixes.hidden(count: 1, spread: [12, 20], normal: 900, growth: 30),
    mixes.hidden(count: 1, spread: [40, 50], normal: 900, growth: 1),
  )
  expect findings_in(mix.draw(edit rng), 3).is_empty()
}

test "traffic that took three labels of four to be fragile isn't blamed for its volume" {
  set_time_limit(120s)
  var rng = random.new(each(0..10))
  mix = mixes.hidden(count: 1, spread: [240], normal: 900, growth: each(1, 30))
  expect findings_in(mix.draw(edit rng), 4).is_empty()
}

// No rate changes, but about thirty fragile cells get their first requests in the troubled period.
fn with_unseen_cells(edit rng: random.Rng) -> Frozen<Incident> {
  var rows = List<Text>()
  for cell in 0..4_096 {
    counts = if rng.below(4_096) < 30 {
      "0/0 -> {draw_counts(edit rng, 0.6, 1_000)}"
    } else {
      "{draw_counts(edit rng, 0.1, 200)} -> {draw_counts(edit rng, 0.1, 200)}"
    }

    rows.push("{cell % 8},{cell / 8 % 8},{cell / 64 % 8},{cell / 512} {counts}")
  }

  samples.from_rows("a,b,c,d", rows)
}

test "fragile traffic that turns up gets its neighbors called worse no more than one time in twenty" {
  set_time_limit(120s)
  expect_seldom(60, rng => {
    findings = findings_in(with_unseen_cells(edit rng))
    expect not findings.is_empty()
    findings.any(found => found.verdict is :worse)
  })
}

// One cell of nine breaks, and another gets much busier at an unchanged rate.
fn outage_beside_a_surge(edit rng: random.Rng, surging: Int) -> Frozen<Incident> {
  var rows = List<Text>()
  for cell in 0..9 {
    counts = if cell == surging {
      (rate, normal) = (0.01 + 0.1 * rng.float(), rng.between(100, 1_000))
      troubled = rng.between(100_000, 300_000)
      "{draw_counts(edit rng, rate, normal)} -> {draw_counts(edit rng, rate, troubled)}"
    } else {
      rate = if cell == 0 { 0.1 } else { 0.01 }
      "{draw_counts(edit rng, 0.01, 2_000)} -> {draw_counts(edit rng, rate, 2_000)}"
    }

    rows.push("{cell / 3},{cell % 3} {counts}")
  }

  samples.from_rows("a,b", rows)
}

test "an outage is named, and a surge beside it gets credit no more than one time in twenty" {
  set_time_limit(120s)
  surging = each(1, 4)  // The first counts a label with the outage.
  expect_seldom(100, rng => {
    about = outage_beside_a_surge(edit rng, surging)
    findings = findings_in(about)
    is_named = findings.any(found => spelled(about, found.labels) == ["0", "0"])
    not is_named or findings.any(found => about.cells[surging].has(found.labels))
  })
}

test "any change of mix among groups of three labels is blamed no more than one time in twenty" {
  set_time_limit(120s)
  expect_seldom(60, rng => {
    mix = mixes.any_hidden(edit rng)
    about = mix.draw(edit rng)
    is_guessed = mix.fragile.any(group => guess(about, group.labels(about)).blames())
    is_guessed or not findings_in(about).is_empty()
  })
}

test "traffic that no peer shows to be fragile is blamed no more than one time in twenty" {
  set_time_limit(120s)
  expect_seldom(20, rng => {
    mix = mixes.past_all_peers(edit rng)
    about = mix.draw(edit rng)
    is_guessed = guess(about, mix.fragile[0].labels(about)).blames()
    is_guessed or not findings_in(about, 4).is_empty()
  })
}

test "traffic that no peer shows to be fragile isn't credited to an outage beside it" {
  // Only the first cell's rate changes. The fragile cells are on other hosts in each period.
  var rows: List<Text> = ["x,x,x,x,x,x 20000/0 -> 19800/200"]
  for cell in 0..1_600 {
    (kind, e, h) = (cell / 100, cell / 10 % 10, cell % 10)
    counts = if kind > 0 {
      "20/0 -> 20/0"
    } else if (e + h) % 2 == 0 {
      "1/9 -> 0/0"
    } else {
      "0/0 -> 1/9"
    }

    rows.push("{kind / 8},{kind / 4 % 2},{kind / 2 % 2},{kind % 2},{e},{h} {counts}")
  }

  about = samples.from_rows("a,b,c,d,e,h", rows)
  expect findings_in(about, each(1, 4)).map(found => found.credited.size()) == [20_000]
}
