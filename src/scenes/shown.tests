// Reads the events that the server sends. It shares none of their types, so that a change to those
// shows up here.
import json { Json }
import ../choice { Names }
import ../samples

// One line from the server.
pub data Event { line: Text }

pub fn events_in(bytes: [u8]) -> List<Event> {
  bytes.utf8_lossy().lines().map(line => Event { line })
}

// Returns a field's JSON.
pub fn Event.field(self, name: Str) -> Text {
  (json.parse(@line) catch _ { panic("not JSON: {@line}") }).at(name).json()
}

// Returns a field that's a string, if the event has it.
pub fn Event.word(self, name: Str) -> Text? { json.try_decode<Text>(@field(name)) }

pub fn Event.labels(self) -> Names {
  labels = json.try_decode<Names>(@field("labels")) else panic("no labels in {@line}")
  expect not labels.any((_, choice) => choice is :several(values) and values.size < 2)
  labels
}

// Returns just the call, the kind, and any code, verdict and labels, as in
// "s finding worse region=eu host=h1|h2".
pub fn Event.gist(self) -> Text {
  var words = ["call", "event", "code", "verdict"].filter_map(name => @word(name))
  if @word("event") is some(kind) and kind is "guess" | "finding" | "excluded" {
    for name, choice in @labels() { words.push("{name}={samples.values_of(choice).join("|")}") }
  }

  words.join(" ")
}

pub data Counts is Json { successes: Int, failures: Int }
pub data NewTraffic is Json { requests: Int, extra_failures: Int }

pub data Figures is Json {
  normal: Counts,
  troubled: Counts,
  extra_failures: Int,
  new_traffic: NewTraffic?,
}

pub fn Event.figures(self, name: Str) -> Figures {
  figures = json.try_decode<Figures>(@field(name)) else panic("no {name} in {@line}")
  expect json.encode(figures) == @field(name)
  figures
}

// Returns the exact counts, as in "990/10 -> 700/300".
pub fn Figures.counts(self) -> Text {
  "{@normal.successes}/{@normal.failures} -> {@troubled.successes}/{@troubled.failures}"
}

// Returns all of the figures, as in "990/10 -> 700/300, 290 extra".
pub fn Figures.text(self) -> Text {
  new = @new_traffic.map(it => ", of which {it.extra_failures} in {it.requests} new requests")
  "{@counts()}, {@extra_failures} extra{new else ""}"
}

pub data Part is Json { attribute: Text, value: Text, figures: Figures, verdict: Text }

// Also checks that the event has parts just if it has a list.
pub fn Event.parts(self) -> List<Part> {
  if not @labels().any((_, choice) => choice is :several(_)) {
    expect not @line.contains(`"parts"`)
    return []
  }

  parts = json.try_decode<List<Part>>(@field("parts")) else panic("no parts in {@line}")
  expect json.encode(parts) == @field("parts")
  parts
}

// As in "worse host=h1".
pub fn Part.gist(self) -> Text { "{@verdict} {@attribute}={@value}" }

pub fn Part.text(self) -> Text { "{@gist()} {@figures.text()}" }
