import random
import ./drawn/customers
import ./drawn/deploys
import ./samples { Traffic, failing, plain_counts, spelled }

pub fn run(edit search: Search) -> List<Finding> {
  var findings = List<Finding>()
  loop {
    match search.step(1) {
      :working => {}
      :found(found) => findings.push(found)
      :finished => return findings
    }
  }
}

pub fn findings_in(about: Frozen<Incident>, depth: Size = 3, values: Size = 1) -> List<Finding> {
  var search = Search(about, depth, values)
  run(edit search)
}

// Describes each finding by its verdict and its values.
pub fn explain(attributes: Str, rows: [Text], depth: Size = 3, values: Size = 1) -> List<Text> {
  about = samples.from_rows(attributes, rows)
  findings_in(about, depth, values).map(found => {
    "{found.verdict.name} {spelled(about, found.labels).join(",")}"
  })
}

test "two causes that overlap are two findings, and their overlap isn't a third" {
  expect explain("region,version", [
    "eu,1 1980/20 -> 1380/620",
    "eu,2 990/10 -> 490/510",
    "us,1 3960/40 -> 3960/40",
    "us,2 1980/20 -> 1580/420",
  ]) == ["worse eu", "worse 2"]
}

test "findings match the uploaded rows, share none, and are large enough" (
  traffic: List<Traffic>,
  min_size: u8,
) {
  about = samples.from_traffic(traffic, Int(min_size) * 10)
  rows = [samples.quiet] + traffic
  var left = copy rows, search = Search(about, 3)
  var findings = run(edit search)
  for entry in search.book.entries {
    labels = about.spell(entry.labels)
    taken = plain_counts(left.filter(row => row.has(labels)))
    left.retain(row => not row.has(labels))
    expect (entry.reason is :too_small) == (taken.troubled.requests() < Int(min_size) * 10)
    if entry.reason is :too_small { continue }

    found = findings.remove(0)
    expect found.labels == entry.labels and found.labels.size <= 3
    expect found.matched.counts == plain_counts(rows.filter(row => row.has(labels)))
    expect found.credited.counts == taken
  }

  expect findings.is_empty() and search.book.open_tally([]).counts == plain_counts(left)
}

// Every cell fails at rates of its own, and up to half have just one period.
fn any_rates(edit rng: random.Rng) -> Frozen<Incident> {
  var rows: List<Text> = ["0,0,0 99/1 -> 99/1"]
  one_sided = 0.5 * rng.float()
  for _ in 0..rng.between(3, 15) {
    counts = List.filled_by(2, _ => {
      requests = if rng.chance(one_sided) { 0 } else { [5, 60, 300, 9_000][rng.below(4)] }
      failing(requests * rng.below(100) / 100, among: requests)
    })

    rows.push("{rng.below(3)},{rng.below(3)},{rng.below(3)} {counts.join(" -> ")}")
  }

  samples.from_rows("a,b,c", rows)
}

test "a search leaves no group within its depth that could still be blamed" {
  set_time_limit(120s)
  (depth, values) = (each(1, 2, 3), each(1, 5))
  for seed in 0..300 {
    var rng = random.new(seed)
    original = any_rates(edit rng)
    for about in [original, Frozen.of(original.without(["c"]))] {
      var search = Search(about, depth, values)
      _ = run(edit search)
      for labels in samples.all_combinations(about).filter(it => it.size <= depth) {
        expect not about.standard.judge(search.book.open_tally(labels)).blames()
      }
    }
  }
}

test "an exclusion at any step is as good as one just after the last finding" (
  traffic: List<Traffic>,
  steps: u8,
) {
  about = samples.from_traffic(traffic, 100)
  cause = about.parse_labels(["1=a"])
  var interrupted = Search(about, 3), patient = Search(about, 3)
  for _ in 0..Int(steps) % 40 {
    if interrupted.step(1) is :found(_) { patient = copy interrupted }
  }

  expect interrupted.exclude(cause) == patient.exclude(cause)
  later = run(edit interrupted)
  expect later == run(edit patient)

  outside = traffic.filter(row => row.values[1] != :a)
  expect later.sum(found => found.credited.size()) <= outside.sum(row => row.troubled.requests())
}

test "an exclusion while a list is built is as good as one just before" {
  var rng = random.new(each(0..20))
  about = deploys.draw(edit rng)
  cause = about.parse_labels(["b=x", "b={about.attributes[1].values[1]}"])
  var patient = Search(about, 3, 10), busy = Search(about, 3, 10)
  removed = patient.exclude(cause)
  expected = run(edit patient)
  while busy.step(50) is :working and busy.book.entries.is_empty() {
    var interrupted = copy busy
    expect interrupted.exclude(cause) == removed and run(edit interrupted) == expected
  }
}

// How many steps of the same small size a search takes.
fn steps_for(seed: Int, broken: Int, depth: Size) -> Int {
  var rng = random.new(seed)
  var search = Search(customers.draw_scattered(edit rng, broken).about, depth), steps = 0
  while search.step(200) is not :finished { steps += 1 }
  steps
}

test "a few broken small customers, or a great many, make at most five times the work" {
  set_time_limit(120s)
  (seed, depth) = each((0, 3), (1, 3), (2, 4))
  usual = steps_for(seed, 0, depth)
  for broken in [1, 3, 10, 20, 40, 100, 300, 1_000] {
    expect steps_for(seed, broken, depth) <= 5 * usual
  }
}

test "a long list is built in short steps, so that calls are answered in between" {
  rows = List.filled_by(
    2_000,
    host => "{host} 990/10 -> {if host % 2 == 0 { "700/300" } else { "990/10" }}",
  )
  var search = Search(samples.from_rows("host", rows), 3, 1_000), steps = 0
  while search.step(1_000) is :working {
    if search.stage is :widening(_) { steps += 1 }
  }

  expect steps >= 100 and search.book.entries.map(entry => entry.labels.size) == [1_000]
}
