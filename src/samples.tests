// Incidents for tests.
//
// All tests write counts as successes/failures, and as normal -> troubled. A row has a cell's
// values before those, as in "eu,phone 990/10 -> 700/300". A period that's `none` has no line in
// the CSV.
import random
import ./choice { Choice, Names }
import ./counts { Counts, Periods }
import ./incident { Incident }
import ./labels { Label }
import ./upload

// Reads counts such as "990/10".
pub fn parse_counts(text: Str) -> Counts {
  [successes, failures] = text.split('/').filter_map(it => it.to_int()) else panic("bad {text}")
  Counts { successes, failures }
}

// Reads the counts for both periods, such as "990/10 -> 700/300".
pub fn parse_periods(text: Str) -> Periods {
  (normal, some(troubled)) = text.cut_text(" -> ") else panic("no arrow in {text}")
  Periods { normal: parse_counts(normal), troubled: parse_counts(troubled) }
}

// Spells the counts for some requests.
pub fn failing(failures: Int, among: Int) -> Text { "{among - failures}/{failures}" }

// Spells the counts for requests that each fail by chance.
pub fn draw_counts(edit rng: random.Rng, rate: F64, requests: Int) -> Text {
  var failures = 0
  for _ in 0..requests {
    if rng.chance(rate) { failures += 1 }
  }

  failing(failures, among: requests)
}

pub fn from_rows(attributes: Str, rows: [Text], min_size: Size = 100) -> Frozen<Incident> {
  Frozen.of(Incident(upload.parse(csv_of(attributes, rows)), min_size))
}

pub fn csv_of(attributes: Str, rows: [Text]) -> Text {
  var text = "period,{attributes},successes,failures\n"
  for row in rows {
    (start, some(troubled)) = row.cut_text(" -> ") else panic("no arrow in {row}")
    (values, some(normal)) = start.cut_last(' ') else panic("no values in {row}")
    for (period, counts) in [("normal", normal), ("troubled", troubled)] {
      if counts != "none" { text.add("{period},{values},{counts.replace("/", ",")}\n") }
    }
  }

  text
}

// A cell of a small generated incident, in which few values make for many overlaps.
pub data Traffic { values: [Value; 4], normal: Load, troubled: Load }
pub type Value = a | b | c
pub data Load { hundreds: Amount, percent_failing: Percent }
pub type Amount = Int where 0 <= it <= 30
pub type Percent = Int where 0 <= it <= 100

pub fn Load.failures(self) -> Int { @hundreds * @percent_failing }
pub fn Load.requests(self) -> Int { @hundreds * 100 }
fn Load.counts(self) -> Text { failing(@failures(), among: @requests()) }

// This is added to each generated incident, so that neither period is empty.
pub const quiet = Traffic {
  values: [:a, :a, :a, :a],
  normal: Load { hundreds: 1, percent_failing: 0 },
  troubled: Load { hundreds: 1, percent_failing: 0 },
}

pub fn from_traffic(traffic: [Traffic], min_size: Size) -> Frozen<Incident> {
  Frozen.of(Incident(upload.parse(csv_of_traffic([quiet] + traffic)), min_size))
}

// The attributes are called 0 to 3.
pub fn csv_of_traffic(traffic: [Traffic]) -> Text {
  rows = traffic.map(it => {
    "{it.values.map(value => value.name).join(",")} {it.normal.counts()} -> {it.troubled.counts()}"
  })

  csv_of("0,1,2,3", rows)
}

pub fn Traffic.has(self, labels: Names) -> Bool {
  labels.all((name, choice) => {
    values_of(choice).has(@values[name.to_int() else panic("a number")].name)
  })
}

pub fn values_of(choice: Choice) -> List<Text> {
  match choice {
    :one(value) => [value]
    :several(values) => values
  }
}

// Returns the values for each attribute, with a bar between those of a list.
pub fn spelled(about: Incident, labels: [Label]) -> List<Text> {
  about.spell(labels).values().map(choice => values_of(choice).join("|"))
}

// Every combination of labels, including those that match nothing.
pub fn all_combinations(about: Incident) -> List<List<Label>> {
  var combinations: List<List<Label>> = [[]]
  for attribute, column in about.attributes {
    for labels in copy combinations {
      for value in 0..column.values.size {
        combinations.push(labels + [Label { attribute, value: u32(value) }])
      }
    }
  }

  combinations
}

pub fn plain_counts(traffic: [Traffic]) -> Periods {
  Periods {
    normal: add_loads(traffic.map(it => it.normal)),
    troubled: add_loads(traffic.map(it => it.troubled)),
  }
}

fn add_loads(loads: [Load]) -> Counts {
  failures = loads.sum(load => load.failures())
  Counts { successes: loads.sum(load => load.requests()) - failures, failures }
}
