// What the server sends. Each event is one line of JSON, and names the call that it belongs to.
import format { Flat }
import json { Json }
import ./counts { Counts }
import ./evidence { Tally, Verdict, one_failure }
import ./incident { Incident, Label }
import ./refusal { Refusal }

pub type Event = incident(Summary) | incidents(Listing) | guess(Guess) | ok | error(Refusal)
Event is Json { tag = :member("event") }

pub data Summary { name: Text, min_size: Size, total: Figures }
pub data Listing { names: List<Text> }
pub data Guess { labels: Map<Text, Text>, verdict: Verdict, matched: Figures }

// The counts are exact, and the extra failures are an estimate.
pub data Figures { normal: Counts, troubled: Counts, extra_failures: Int, new_traffic: NewTraffic? }

// The part of a group's troubled requests and extra failures that comes from new traffic.
pub data NewTraffic { requests: Int, extra_failures: Int }

fn figures(tally: Tally) -> Figures {
  claim result.normal == tally.counts.normal and result.troubled == tally.counts.troubled

  new = NewTraffic { requests: tally.new.requests, extra_failures: whole_failures(tally.new.extra) }
  Figures {
    normal: tally.counts.normal,
    troubled: tally.counts.troubled,
    extra_failures: whole_failures(tally.extra()),
    new_traffic: if new.requests > 0 { new } else { none },
  }
}

fn whole_failures(millionths: Int) -> Int { (millionths + one_failure / 2).floor_div(one_failure) }

pub fn summary(name: Str, about: Incident) -> Event {
  total = figures(incident.tally_of(about.cells, []))
  :incident(Summary { name, min_size: about.standard.min_size, total })
}

pub fn guess(about: Incident, labels: [Label]) -> Event {
  tally = incident.tally_of(about.cells, labels)
  verdict = about.standard.judge(tally)
  :guess(Guess { labels: about.spell(labels), verdict, matched: figures(tally) })
}

data Line is Json { call: Text?, event: Flat<Event> }

// An error about the whole connection has no call.
pub fn encode(call: Str?, event: Event) -> Text {
  json.encode(Line { call, event: Flat(event) }) + "\n"
}
