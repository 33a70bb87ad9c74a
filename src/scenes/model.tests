// Checks every reply to generated calls against a plain list of the rows. That covers what the
// proofs leave out: the CSV, the words of a request, the JSON and the order of calls.
import server/scenarios
import ../choice { Choice, Names }
import ../counts { Periods }
import ../main { with_server }
import ../samples { Traffic, Value }
import ./client { ask, send }
import ./shown { Event }

with scenarios

type Which = s | t
type Column = Int where 0 <= it < 4
data Word { column: Column, value: Value }
type Words = List<Word> where 1 <= it.size <= 5
type Call = guess(Words) | exclude(Which, Words) | more(Which) | cancel(Which)
type Calls = List<Call> where it.size <= 12

fn Call.line(self) -> Text {
  match self {
    :guess(words) => "guess x {line_of(words)}"
    :exclude(which, words) => "exclude {which.name} {line_of(words)}"
    :more(which) => "more {which.name} pause=1"
    :cancel(which) => "cancel {which.name}"
  }
}

fn line_of(words: [Word]) -> Text { words.map(it => "{it.column}={it.value.name}").join(" ") }

fn names_of(words: [Word]) -> Names {
  Map.of(words, word => {
    values = Value.all.filter(value => words.has(Word { ..word, value })).map(it => Text(it.name))
    ("{word.column}", if values.size == 1 { Choice.one(values[0]) } else { :several(values) })
  })
}

fn counts_of(rows: [Traffic]) -> Text {
  Periods { normal, troubled } = samples.plain_counts(rows)
  "{normal.successes}/{normal.failures} -> {troubled.successes}/{troubled.failures}"
}

fn expect_counts(event: Event, name: Str, rows: [Traffic]) {
  expect event.figures(name).counts() == counts_of(rows)
}

fn expect_parts(event: Event, rows: [Traffic]) {
  var expected = List<(Text, Text, Text)>()
  for attribute, choice in event.labels() {
    :several(values) = choice else continue
    for value in values {
      own = rows.filter(row => row.has(Map.of_pairs([(attribute, Choice.one(value))])))
      expected.push((attribute, value, counts_of(own)))
    }
  }

  expect event.parts().map(it => (it.attribute, it.value, it.figures.counts())) == expected
}

// Where the rows stand in one search.
data Model { open: List<Traffic>, explained: List<Traffic> = [], excluded: List<Traffic> = [] }

fn Model.remove(edit self, labels: Names) -> List<Traffic> {
  removed = @open.filter(row => row.has(labels))
  @open.retain(row => not row.has(labels))
  removed
}

// Every generated group has 100 troubled requests or none, so nothing is set aside as too small.
fn Model.expect_account(self, event: Event) {
  expect_counts(event, "explained", @explained)
  expect_counts(event, "excluded", @excluded)
  expect_counts(event, "too_small", [])
  expect_counts(event, "unexplained", @open)
}

fn expect_reply(event: Event, call: Call, rows: [Traffic], edit models: Map<Text, Model>) {
  kind = event.word("event")
  match call {
    :guess(words) => {
      labels = names_of(words)
      expect kind == "guess" and event.labels() == labels
      expect_counts(event, "matched", rows.filter(row => row.has(labels)))
      expect_parts(event, rows.filter(row => row.has(labels)))
    }
    :exclude(which, _) | :more(which) | :cancel(which) if not models.has(which.name) => {
      expect event.word("code") == "unknown"
    }
    :exclude(which, words) => {
      labels = names_of(words)
      expect kind == "excluded" and event.labels() == labels
      removed = models[which.name].remove(labels)
      expect_counts(event, "removed", removed)
      models[which.name].excluded.append(removed)
    }
    :more(_) => expect kind == "ok"
    :cancel(which) => {
      expect kind == "canceled"
      models[which.name].expect_account(event)
      _ = models.swap_remove(which.name)
    }
  }
}

fn expect_progress(event: Event, search: Str, rows: [Traffic], edit models: Map<Text, Model>) {
  expect models.has(search)
  match event.word("event") else "" {
    "finding" => {
      labels = event.labels()
      credited = models[search].remove(labels)
      expect_counts(event, "matched", rows.filter(row => row.has(labels)))
      expect_counts(event, "credited", credited)
      expect_parts(event, credited)
      expect samples.plain_counts(credited).troubled.requests() >= 100
      models[search].explained.append(credited)
    }
    "done" => {
      models[search].expect_account(event)
      _ = models.swap_remove(search)
    }
    else => expect event.word("event") is some("started" | "paused")
  }
}

// Makes `x` from an upload whose first attribute divides the rows further, and is then left out.
fn upload_as_copy(csv: Str) {
  lines = csv.lines()
  finer = List.filled_by(lines.size, at => {
    if at == 0 { "shard,{lines[at]}\n" } else { "{(at - 1) / 2 % 3},{lines[at]}\n" }
  })

  expect ask("a", "u upload finer\n{finer.join("")}.\nc copy finer x without=shard")
    == ["u incident", "c incident"]
}

test "two searches, steered by any calls, agree with a plain list of the rows" (
  traffic: List<Traffic>,
  calls: Calls,
  is_pipelined: Bool,
  is_copy: Bool,
) {
  // These give every label a row, and the searches something to find.
  rows = traffic + Value.all.map(value => Traffic {
    ..samples.quiet,
    values: [value; 4],
    troubled: samples.Load { hundreds: 2, percent_failing: 40 * Int(value) },
  })

  var requests: List<Text> = ["s search x pause=0", "t search x values=3 pause=1"]
  for at, call in calls { requests.push("{at} {call.line()}") }
  with_server(() => {
    csv = samples.csv_of_traffic(rows)
    if is_copy {
      upload_as_copy(csv)
    } else {
      expect ask("a", "u upload x\n{csv}.") == ["u incident"]
    }

    events = if is_pipelined {
      send("a", requests.join("\n"))
    } else {
      requests.flat_map(request => send("a", request))
    }

    var models = Map.of(Which.all, which => (Text(which.name), Model { open: rows })), answered = 0
    for event in events {
      id = event.word("call") else panic("no call in {event.line}")
      if id == "{answered}" {
        expect_reply(event, calls[answered], rows, edit models)
        answered += 1
      } else {
        expect_progress(event, id, rows, edit models)
      }
    }

    // Each search that's left runs to its end.
    for search in models.keys() {
      for event in send("a", "m more {search}")[1..] {
        expect_progress(event, search, rows, edit models)
      }
    }

    expect answered == calls.size and models.is_empty()
  })
}
