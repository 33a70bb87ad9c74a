// What the server sends. Each event is one line of JSON, and names the call that it belongs to.
import format { Flat }
import json { Json }
import ./counts { Periods }
import ./refusal { Refusal }

pub type Event = incident(Summary) | error(Refusal)
Event is Json { tag = :member("event") }

pub data Summary { name: Text, total: Periods }

data Line is Json { call: Text?, event: Flat<Event> }

// An error about the whole connection has no call.
pub fn encode(call: Str?, event: Event) -> Text {
  json.encode(Line { call, event: Flat(event) }) + "\n"
}
