// What the server sends. Each event is one line of JSON, and names the call that it belongs to.
import format { Flat }
import json { Json }
import ./counts { Counts, Measure }
import ./evidence { Estimate, Tally, Verdict, one_failure, rate_rose }
import ./incident { Incident, Label, count_in }
import ./ledger { Finding, Ledger, share, taken_as }
import ./refusal { Refusal }

pub type Event =
  | incident(Summary)
  | incidents(Listing)
  | guess(Guess)
  | started
  | working
  | finding(Found)
  | excluded(Exclusion)
  | paused
  | done(Account)
  | canceled(Account)
  | ok
  | error(Refusal)

Event is Json { tag = :member("event") }

pub data Summary { name: Text, min_size: Size, total: Figures }
pub data Listing { names: List<Text> }
pub data Guess { labels: Map<Text, Text>, verdict: Verdict, matched: Figures }

pub data Found {
  rank: Size,
  labels: Map<Text, Text>,
  verdict: Verdict,
  matched: Figures,
  credited: Figures,
}

// `removed` leaves out what earlier findings and exclusions took.
pub data Exclusion { labels: Map<Text, Text>, removed: Figures }

// Where all of an incident's requests ended up.
pub data Account {
  findings: Size,
  explained: Figures,
  excluded: Figures,
  too_small: Figures,
  unexplained: Figures,
}

// The counts are exact, and the extra failures are an estimate.
pub data Figures { normal: Counts, troubled: Counts, extra_failures: Int, new_traffic: NewTraffic? }

// The part of a group's troubled requests and extra failures that comes from new traffic.
pub data NewTraffic { requests: Int, extra_failures: Int }

pub spec fn Figures.count(self, measure: Measure) -> Int { measure.of(@normal, @troubled) }

pub spec fn shows(shown: Figures, tally: Tally) -> Bool {
  shown.normal == tally.counts.normal and shown.troubled == tally.counts.troubled
}

fn figures(tally: Tally) -> Figures {
  claim shows(result, tally)
  claim -result.troubled.successes <= result.extra_failures <= result.troubled.failures

  Estimate { new: new_extra, new_traffic, .. } = tally.estimate
  new = NewTraffic {
    requests: new_traffic.requests(),
    extra_failures: whole_failures(new_extra, new_traffic),
  }

  Figures {
    normal: tally.counts.normal,
    troubled: tally.counts.troubled,
    extra_failures: whole_failures(tally.extra(), tally.counts.troubled),
    new_traffic: if new.requests > 0 { new } else { none },
  }
}

// A small group's estimate can be more than is possible. It's limited only here, since limiting
// each cell's would make their sum lean.
fn whole_failures(millionths: Int, among: Counts) -> Int {
  (millionths + one_failure / 2).floor_div(one_failure).clamp(-among.successes, among.failures)
}

pub fn summary(name: Str, about: Incident) -> Event {
  claim result is :incident(shown) and every measure: Measure {
    shown.total.count(measure) == about.rows.sum(row => row.count(measure))
  }

  prove every measure: Measure {
    count_in(about.cells, measure) == about.rows.sum(row => row.count(measure))
  } by {
    incident.counts_are_the_rows(about.cells, about.rows, _ => true, measure)
  }

  total = figures(incident.tally_of(about.cells, []))
  :incident(Summary { name, min_size: about.standard.min_size, total })
}

pub fn guess(about: Incident, labels: [Label]) -> Event {
  spec members = about.cells.filter(cell => cell.has(labels))

  // A guess is held to the same rules as a finding.
  claim result is :guess(shown)
    and every measure: Measure { shown.matched.count(measure) == count_in(members, measure) }
  claim if result is :guess(shown) and shown.verdict is :worse | :new {
    shown.matched.troubled.successes + shown.matched.troubled.failures >= about.standard.min_size
  }

  claim if result is :guess(shown) and shown.verdict is :worse {
    any cell in about.cells { cell.has(labels) and rate_rose(cell.tally.counts) }
  }

  tally = incident.tally_of(about.cells, labels)
  verdict = about.standard.judge(tally)
  :guess(Guess { labels: about.spell(labels), verdict, matched: figures(tally) })
}

pub spec fn reports(shown: Found, found: Finding) -> Bool {
  shown.verdict == found.verdict
    and shows(shown.matched, found.matched)
    and shows(shown.credited, found.credited)
}

// `found` is the ledger's latest finding.
pub fn finding(book: Ledger, found: Finding) -> Event {
  claim result is :finding(shown) and reports(shown, found)

  :finding(Found {
    rank: book.finding_count(),
    labels: book.about.spell(found.labels),
    verdict: found.verdict,
    matched: figures(found.matched),
    credited: figures(found.credited),
  })
}

pub fn exclusion(about: Incident, labels: [Label], removed: Tally) -> Event {
  :excluded(Exclusion { labels: about.spell(labels), removed: figures(removed) })
}

pub spec fn accounts_for(shown: Account, book: Ledger) -> Bool {
  shown.findings == book.entries.count(entry => entry.reason is :finding)
    and every measure: Measure {
      explained = shown.explained.count(measure)
      excluded = shown.excluded.count(measure)
      too_small = shown.too_small.count(measure)
      unexplained = shown.unexplained.count(measure)

      explained == taken_as(book.entries, :finding, measure)
        and excluded == taken_as(book.entries, :excluded, measure)
        and too_small == taken_as(book.entries, :too_small, measure)
        and unexplained == count_in(share(book.about.cells, book.entries, []), measure)
        // **No request is lost or counted twice.**
        and explained + excluded + too_small + unexplained == count_in(book.about.cells, measure)
    }
}

pub fn account(book: Ledger) -> Account {
  claim accounts_for(result, book)

  Account {
    findings: book.finding_count(),
    explained: figures(book.total(:finding)),
    excluded: figures(book.total(:excluded)),
    too_small: figures(book.total(:too_small)),
    unexplained: figures(book.open_tally([])),
  }
}

data Line is Json { call: Text?, event: Flat<Event> }

// An error about the whole connection has no call.
pub fn encode(call: Str?, event: Event) -> Text {
  json.encode(Line { call, event: Flat(event) }) + "\n"
}
