// What the server sends. Each event is one line of JSON, and names the call that it belongs to.
part proofs/events

import format { Flat }
import json { Json }
import ./blame { bear_out }
import ./cell { Cell }
import ./choice { Names, has_list }
import ./counts { Counts, Measure }
import ./evidence { Estimate, Standard, Tally, Verdict, whole_failures }
import ./incident { Incident }
import ./labels { AttributeNumber, Filter, Label, has_labels }
import ./ledger {
  Entry, Finding, Ledger, a_share_is_its_rows, count_rows, records, share, taken_as,
}
import ./refusal { Refusal }
import ./tallies { adds_up, count_in, tallies_by, tally_of }
import ./upload { Attribute, max_attributes }

pub type Event =
  | incident(Summary)
  | incidents(Listing)
  | guess(Guess)
  | started
  | working
  | finding(Found)
  | excluded(Exclusion)
  | paused
  | done(Account)
  | canceled(Account)
  | ok
  | error(Refusal)

Event is Json { tag = :member("event") }

pub data Summary { name: Text, min_size: Size, total: Figures }
pub data Listing { names: List<Text> }
pub data Guess { labels: Names, verdict: Verdict, matched: Figures, parts: List<Part>? }

pub data Found {
  rank: Size,
  labels: Names,
  verdict: Verdict,
  matched: Figures,
  credited: Figures,
  parts: List<Part>?,
}

// The requests that have one value of a list.
pub data Part { attribute: Text, value: Text, figures: Figures, verdict: Verdict }

// `removed` leaves out what earlier findings and exclusions took.
pub data Exclusion { labels: Names, removed: Figures }

// Where all of an incident's requests ended up.
pub data Account {
  findings: Size,
  explained: Figures,
  excluded: Figures,
  too_small: Figures,
  unexplained: Figures,
}

// The counts are exact, and the extra failures are an estimate.
pub data Figures { normal: Counts, troubled: Counts, extra_failures: Int, new_traffic: NewTraffic? }

// The part of a group's troubled requests and extra failures that comes from new traffic.
pub data NewTraffic { requests: Int, extra_failures: Int }

pub spec fn Figures.count(self, measure: Measure) -> Int { measure.of(@normal, @troubled) }

pub spec fn shows(shown: Figures, tally: Tally) -> Bool {
  shown.normal == tally.counts.normal and shown.troubled == tally.counts.troubled
}

// **Exact counts.** Says that these are the totals of the uploaded rows that have the labels shown,
// leaving out those that the `earlier` entries took.
pub spec fn matches_rows(shown: Figures, about: Incident, labels: Names, earlier: [Entry]) -> Bool {
  every measure: Measure {
    shown.count(measure) == count_rows(about, labels, earlier, measure)
  }
}

// **No blame without extra failures.** Says that a verdict only blames figures that show some.
spec fn Figures.allow(self, verdict: Verdict) -> Bool {
  if verdict is :worse | :new { @extra_failures > 0 }
}

fn figures(tally: Tally) -> Figures {
  claim shows(result, tally) and result.extra_failures == tally.extra_failures()
  claim -result.troubled.successes <= result.extra_failures <= result.troubled.failures

  Estimate { in_new_traffic, new_traffic, .. } = tally.estimate
  new = NewTraffic {
    requests: new_traffic.requests(),
    extra_failures: whole_failures(in_new_traffic, new_traffic),
  }

  Figures {
    normal: tally.counts.normal,
    troubled: tally.counts.troubled,
    extra_failures: tally.extra_failures(),
    new_traffic: if new.requests > 0 { new } else { none },
  }
}

// The cells that have this value for the attribute at this position.
spec fn having(cells: [Cell], attribute: Attribute, at: AttributeNumber, value: Text) -> [Cell] {
  cells.filter(cell => attribute.numbers.get(value) == cell.values[at])
}

// Says that a part has the counts of its own cells, and a verdict that those bear out.
spec fn Part.is_true_to(self, own: [Cell], standard: Standard) -> Bool {
  size = @figures.troubled.successes + @figures.troubled.failures

  (every measure: Measure { @figures.count(measure) == count_in(own, measure) })
    and (@verdict is not :worse | :new or size >= standard.min_size)
    and @figures.allow(@verdict)
    and bear_out(own, @verdict, standard.bar)
}

spec fn are_parts_of(parts: [Part], cells: [Cell], about: Incident) -> Bool {
  every share in parts {
    any at, attribute in about.attributes {
      at < max_attributes
        and attribute.name == share.attribute
        and share.is_true_to(having(cells, attribute, at, share.value), about.standard)
    }
  }
}

spec fn total_for(parts: [Part], name: Text, measure: Measure) -> Int {
  parts.sum(it => if it.attribute == name { it.figures.count(measure) } else { 0 })
}

// **The parts add up.** Says that the parts for each list divide `whole`, which counts these cells.
pub spec fn divides(
  shown: List<Part>?,
  whole: Figures,
  about: Incident,
  names: Names,
  cells: [Cell],
) -> Bool {
  parts = shown else return not has_list(names)

  has_list(names) and are_parts_of(parts, cells, about) and every name, choice in names {
    if choice is :several(_) {
      every measure: Measure { total_for(parts, name, measure) == whole.count(measure) }
    }
  }
}

// Divides `cells` among the values of each list.
fn parts_of(
  about: Incident,
  names: Names,
  cells: [Cell],
  labels: ProofOnly<[Label]>,
) -> List<Part> {
  proved require about.spells(names, labels)
  proved require every cell in cells { has_labels(cell.values, labels) }

  claim are_parts_of(result, cells, about)
  claim every name, choice in names {
    if choice is :several(_) {
      every measure: Measure { total_for(result, name, measure) == count_in(cells, measure) }
    }
  }

  var parts = List<Part>()
  for at, attribute in about.attributes {
    invariant every other_at, other in about.attributes {
      is_done = other_at < at and names.get(other.name) is some(:several(_))
      every measure: Measure {
        total_for(parts, other.name, measure) == if is_done { count_in(cells, measure) } else { 0 }
      }
    }

    if names.get(attribute.name) is some(:several(values)) {
      proof a_list_covers_its_cells(about, names, labels, cells, at, values)
      parts.append(parts_of_list(about, at, values, cells))
    }
  }

  parts
}

fn parts_of_list(
  about: Incident,
  at: AttributeNumber,
  values: [Text],
  cells: [Cell],
) -> List<Part> {
  proved require at < about.attributes.size
  proved require values.all_distinct(value => value)
    and cover(values, cells, about.attributes[at], at)

  claim are_parts_of(result, cells, about)
  claim every name: Text {
    every measure: Measure {
      total_for(result, name, measure)
        == if name == about.attributes[at].name { count_in(cells, measure) } else { 0 }
    }
  } by {
    values_divide_cells(values, cells, about.attributes[at], at, measure)
  }

  attribute = about.attributes[at]
  tallies = tallies_by(cells, cell => cell.values[at])
  var parts = List<Part>()
  for done, value in values {
    invariant are_parts_of(parts, cells, about)
    invariant every name: Text {
      every measure: Measure {
        total_for(parts, name, measure)
          == if name == attribute.name {
            values[..done].sum(it => count_in(having(cells, attribute, at, it), measure))
          } else {
            0
          }
      }
    }

    tally = tallies.get(attribute.numbers[value]) else Tally {}
    prove adds_up(tally, having(cells, attribute, at, value))
    parts.push(part_for(attribute.name, value, tally, about.standard))
  }

  parts
}

fn part_for(attribute: Str, value: Str, tally: Tally, standard: Standard) -> Part {
  claim result.attribute == attribute and result.value == value
  claim every own: List<Cell> {
    if adds_up(tally, own) { result.is_true_to(own, standard) }
  }

  Part { attribute, value, figures: figures(tally), verdict: standard.judge(tally) }
}

pub fn summary(name: Str, about: Incident) -> Event {
  claim result is :incident(shown) and every measure: Measure {
    shown.total.count(measure) == about.rows.sum(row => row.count(measure))
  }

  proof incident.cells_hold_every_row(about)
  total = figures(tally_of(about.cells, []))
  :incident(Summary { name, min_size: about.standard.min_size, total })
}

// Says that `shown` is true to a guess at these labels. It's held to the same rules as a finding.
pub spec fn answers(shown: Guess, about: Incident, labels: [Label]) -> Bool {
  matched = about.cells.filter(cell => cell.has(labels))
  size = shown.matched.troubled.successes + shown.matched.troubled.failures

  about.spells(shown.labels, labels)
    and matches_rows(shown.matched, about, shown.labels, [])
    and (shown.verdict is not :worse | :new or size >= about.standard.min_size)
    and shown.matched.allow(shown.verdict)
    and bear_out(matched, shown.verdict, about.standard.bar)
    and divides(shown.parts, shown.matched, about, shown.labels, matched)
    and if shown.verdict is :worse {
      any cell in about.cells { cell.has(labels) and about.origin.has_a_rise_in(cell) }
    }
}

pub fn guess(about: Incident, labels: [Label]) -> Event {
  claim result is :guess(shown) and answers(shown, about, labels)

  tally = tally_of(about.cells, labels)
  verdict = about.standard.judge(tally)
  names = about.spell(labels)
  proof a_share_is_its_rows(about, names, [], labels)
  filter = Filter(labels)
  parts = if has_list(names) {
    matched = about.cells.filter(cell => filter.accepts(cell.values))
    parts_of(about, names, matched, proof_only(labels))
  } else {
    none
  }

  // These steps make the proof much quicker.
  prove if verdict is :worse {
    any cell in about.cells { cell.has(labels) and about.origin.has_a_rise_in(cell) }
  }

  prove identical(
    about.cells.filter(cell => filter.accepts(cell.values)),
    about.cells.filter(cell => cell.has(labels)),
  )
  prove every measure: Measure {
    tally.counts.count(measure) == count_rows(about, names, [], measure)
  }

  :guess(Guess { labels: names, verdict, matched: figures(tally), parts })
}

// Says that `shown` is true to a finding that came after the entries in `before`.
pub spec fn reports(shown: Found, found: Finding, before: Ledger) -> Bool {
  before.about.spells(shown.labels, found.labels)
    and shown.rank == before.entries.count(entry => entry.reason is :finding) + 1
    and shown.verdict == found.verdict
    and shows(shown.credited, found.credited)
    and shown.credited.allow(shown.verdict)
    and matches_rows(shown.matched, before.about, shown.labels, [])
    and matches_rows(shown.credited, before.about, shown.labels, before.entries)
    and divides(shown.parts, shown.credited, before.about, shown.labels, found.cells)
}

// `found` is the ledger's latest finding.
pub fn finding(book: Ledger, found: Finding, before: ProofOnly<Ledger>) -> Event {
  proved require records(book, before, found)

  claim result is :finding(shown) and reports(shown, found, before)

  names = book.about.spell(found.labels)
  spec about = before.about
  proof a_share_is_its_rows(about, names, [], found.labels)
  proof a_share_is_its_rows(about, names, before.entries, found.labels)
  prove identical(
    share(about.cells, [], found.labels),
    about.cells.filter(cell => cell.has(found.labels)),
  )
  prove every measure: Measure {
    found.matched.counts.count(measure) == count_rows(about, names, [], measure)
  }

  prove every measure: Measure {
    found.credited.counts.count(measure) == count_rows(about, names, before.entries, measure)
  }

  parts = if has_list(names) {
    parts_of(book.about, names, found.cells, proof_only(found.labels))
  } else {
    none
  }

  :finding(Found {
    rank: book.finding_count(),
    labels: names,
    verdict: found.verdict,
    matched: figures(found.matched),
    credited: figures(found.credited),
    parts,
  })
}

pub fn exclusion(about: Incident, labels: [Label], removed: Tally) -> Event {
  claim result is :excluded(shown)
    and about.spells(shown.labels, labels)
    and shows(shown.removed, removed)

  :excluded(Exclusion { labels: about.spell(labels), removed: figures(removed) })
}

pub spec fn accounts_for(shown: Account, book: Ledger) -> Bool {
  shown.findings == book.entries.count(entry => entry.reason is :finding)
    and every measure: Measure {
      explained = shown.explained.count(measure)
      excluded = shown.excluded.count(measure)
      too_small = shown.too_small.count(measure)
      unexplained = shown.unexplained.count(measure)

      explained == taken_as(book.entries, :finding, measure)
        and excluded == taken_as(book.entries, :excluded, measure)
        and too_small == taken_as(book.entries, :too_small, measure)
        and unexplained == count_in(share(book.about.cells, book.entries, []), measure)
        // **No request is lost or counted twice.**
        and explained + excluded + too_small + unexplained
          == book.about.rows.sum(row => row.count(measure))
    }
}

pub fn account(book: Ledger) -> Account {
  claim accounts_for(result, book)

  proof incident.cells_hold_every_row(book.about)
  Account {
    findings: book.finding_count(),
    explained: figures(book.total(:finding)),
    excluded: figures(book.total(:excluded)),
    too_small: figures(book.total(:too_small)),
    unexplained: figures(book.open_tally([])),
  }
}

data Line is Json { call: Text?, event: Flat<Event> }

// An error about the whole connection has no call.
pub fn encode(call: Str?, event: Event) -> Text {
  json.encode(Line { call, event: Flat(event) }) + "\n"
}
