// These tests run the real main on a simulated network and clock.
import json { Json }
import tasks
import server/scenarios { checkpoint, send_sigterm, wait, write_bytes }
import ./choice { Choice, Names }
import ./counts { Periods }
import ./samples { Traffic, Value }

with scenarios

// Version 2 breaks in the EU, and so, less badly, does every TV.
const checkout = """
  period,region,version,device,successes,failures
  normal,eu,1,phone,9900,100
  normal,eu,2,phone,9900,100
  normal,us,1,phone,9900,100
  normal,us,2,phone,9900,100
  normal,eu,2,Smart TV,990,10
  normal,us,1,Smart TV,1980,20
  normal,eu,1,Smart TV,1980,20
  troubled,eu,1,phone,9900,100
  troubled,eu,2,phone,7000,3000
  troubled,us,1,phone,9900,100
  troubled,us,2,phone,9900,100
  troubled,eu,2,Smart TV,650,350
  troubled,us,1,Smart TV,1800,200
  troubled,eu,1,Smart TV,1800,200
  """

pub fn with_server(scenario: fn()) {
  scenarios.run(main, settings: ["--listen", "127.0.0.1:8090"], scenario)
}

// Sends lines on the named connection, which stays open, and returns the lines that come back.
fn send(connection: Str, text: Str) -> List<Text> {
  write_bytes(connection, "{text}\n", 1s).bytes().utf8_lossy().lines().map(line => Text(line))
}

// Like `send`, but gives just each event's call, its kind, and any code, verdict and labels.
fn ask(connection: Str, text: Str) -> List<Text> { send(connection, text).map(line => gist(line)) }

fn gist(line: Str) -> Text {
  event = json.parse(line) catch _ { panic("not JSON: {line}") }
  var words = List<Text>()
  for field in ["call", "event", "code", "verdict"] {
    if event.at(field).as_text() is some(word) { words.push(word) }
  }

  labels = json.try_decode<Names>(event.at("labels").json()) else Map()
  for name in ["customer", "region", "version", "device", "plan", "endpoint", "host"] {
    if labels.get(name) is some(choice) {
      words.push("{name}={samples.values_of(choice).join("|")}")
    }
  }

  words.join(" ")
}

fn upload_request(name: Str) -> Text { "u upload {name}\n{checkout}\n." }

// Runs `scenario` on a server that has the incident `checkout`.
fn with_checkout(scenario: fn()) {
  with_server(() => {
    expect ask("uploader", upload_request("checkout")) == ["u incident"]
    scenario()
  })
}

test "a shutdown doesn't wait for an idle client" {
  with_server(() => {
    expect ask("a", upload_request("x")) == ["u incident"]
    since = checkpoint()
    send_sigterm()
    expect since.exit_codes() == [0]
    expect checkpoint().at - since.at < 1000
  })
}

// Uploads the incident `x`, and returns the reply.
fn upload_rows(attributes: Str, rows: Str, options: Str = "") -> Text {
  send("a", "u upload x {options}\nperiod,{attributes},successes,failures\n{rows}.")[0]
}

fn extra_failures_in(text: Str) -> Int {
  after = text.cut_text(`"extra_failures":`).1 else panic("no figures in {text}")
  after.split_in(ascii_set(",}")).first()?.to_int() else panic("no number in {text}")
}

// `normal` and `troubled` are successes and failures.
fn both_periods(labels: Str, normal: Str, troubled: Str) -> Text {
  "normal,{labels},{normal}\ntroubled,{labels},{troubled}\n"
}

// Uploads four hosts in each of three regions. `broken` has cells such as "eu,h1".
fn upload_hosts(broken: [Str] = ["ap,h1", "ap,h2", "eu,h1", "eu,h2"], options: Str = "") {
  var rows = ""
  for region in ["us", "eu", "ap"] {
    for host in reverse 1..=4 {
      cell = "{region},h{host}"
      rows.add(both_periods(cell, "990,10", if broken.has(cell) { "700,300" } else { "990,10" }))
    }
  }

  expect gist(upload_rows("region,host", rows, options)) == "u incident"
}

// The JSON for some figures, from successes/failures in each period.
fn figures(normal: Str, troubled: Str, extra: Int) -> Text {
  `{"normal":{"successes":NORMAL},"troubled":{"successes":TROUBLED},"extra_failures":EXTRA}`
    .replace("NORMAL", normal.replace("/", `,"failures":`))
    .replace("TROUBLED", troubled.replace("/", `,"failures":`))
    .replace("EXTRA", "{extra}")
}

fn field(line: Str, name: Str) -> Text {
  (json.parse(line) catch _ { panic("not JSON: {line}") }).at(name).json()
}

fn parts_in(line: Str) -> List<Text> {
  parts = json.try_decode<List<ShownPart>>(field(line, "parts")) else panic("no parts in {line}")
  parts.map(it => "{it.attribute}={it.value} {it.verdict}")
}

// Searches `x`, checks the verdicts and labels of its findings, and returns them.
fn search_finds(expected: [Str], options: Str = "values=10") -> List<Text> {
  lines = send("a", "s search x {options}")
  expect lines.map(line => gist(line)).join("; ")
    == "s started; {expected.map(it => "s finding {it}; ").join("")}s done"
  copy lines[1..lines.size - 1]
}

// Uploads `x` with two hosts broken in the EU, and copies it to `wide` without them.
fn upload_and_copy_hosts() -> Text {
  upload_hosts(["eu,h1", "eu,h2"])
  send("a", "c copy x wide without=host")[0]
}

// Searches an incident, checks that it has just one finding, with these figures, and returns it.
fn only_finding(arguments: Str, labels: Str, shown: Str) -> Text {
  lines = send("a", "s search {arguments}")
  expect lines.map(line => field(line, "event")) == [`"started"`, `"finding"`, `"done"`]
  expect field(lines[1], "labels") == labels and field(lines[1], "verdict") == `"worse"`
  expect field(lines[1], "matched") == shown and field(lines[1], "credited") == shown
  lines[1]
}

fn expect_listed(names: Str) { expect field(send("a", "l list")[0], "names") == names }

test "a copy reports an outage by the attributes that remain, and the original is as it was" {
  with_server(() => {
    total = figures("11880/120", "11300/700", 580)
    expect upload_and_copy_hosts()
      == `{"event":"incident","call":"c","name":"wide","min_size":100,"total":` + total + "}"
    expect_listed(`["wide","x"]`)
    _ = only_finding("wide", `{"region":"eu"}`, figures("3960/40", "3380/620", 580))
    _ = search_finds(["worse region=eu host=h2", "worse region=eu host=h1"], "")
  })
}

test "a copy outlasts its original, and what it left out can't be named" {
  with_server(() => {
    _ = upload_and_copy_hosts()
    expect ask("a", "d drop x") == ["d ok"]

    eu = figures("3960/40", "3380/620", 580)
    reply = send("a", "g guess wide region=eu")[0]
    expect gist(reply) == "g guess worse region=eu" and field(reply, "matched") == eu
    expect ask("a", "g guess wide host=h1") == ["g error unknown"]
    expect ask("a", "s search wide pause=0") == ["s started", "s paused"]
    expect ask("a", "x exclude s host=h1") == ["x error unknown"]
    expect field(send("a", "x exclude s region=eu")[0], "removed") == eu
    expect ask("a", "m more s") == ["m ok", "s done"]
    expect ask("a", "d drop wide\ng guess wide") == ["d ok", "g error unknown"]
  })
}

test "a copy's findings can have lists" {
  with_server(() => {
    upload_hosts()
    (left_out, labels, shown) = each(
      ("host", `{"region":["ap","eu"]}`, figures("7920/80", "6760/1240", 1160)),
      ("region", `{"host":["h1","h2"]}`, figures("5940/60", "4780/1220", 1160)),
    )
    expect ask("a", "c copy x y without={left_out}") == ["c incident"]
    parts = field(only_finding("y values=10", labels, shown), "parts")
    expect parts.count(`"attribute"`) == 2 and parts.count(`"extra_failures":580}`) == 2
  })
}

test "a copy keeps the minimum size" {
  with_server(() => {
    upload_hosts(["eu,h1", "eu,h2"], "min=5000")
    expect field(send("a", "c copy x wide without=host")[0], "min_size") == "5000"
    expect ask("a", "g guess wide region=eu") == ["g guess too_small region=eu"]
  })
}

test "a copy can be copied, and a repeated attribute counts once" {
  with_server(() => {
    var rows = ""
    for cell in 0..24 {
      (region, host, version) = (["ap", "eu", "us"][cell / 8], 1 + cell / 2 % 4, 1 + cell % 2)
      troubled = if region == "eu" and version == 2 { "700,300" } else { "990,10" }
      rows.add(both_periods("{region},h{host},{version}", "990,10", troubled))
    }

    _ = upload_rows("region,host,version", rows)
    expect ask("a", "c copy x a without=host without=host") == ["c incident"]
    _ = only_finding("a", `{"region":"eu","version":"2"}`, figures("3960/40", "2800/1200", 1160))
    expect ask("a", "c copy a b without=region") == ["c incident"]
    _ = only_finding("b", `{"version":"2"}`, figures("11880/120", "10720/1280", 1160))
    expect ask("a", "c copy a c without=host") == ["c error unknown"]
  })
}

test "a copy can leave out every attribute" {
  with_server(() => {
    upload_hosts(["eu,h1", "eu,h2"])
    expect ask("a", "c copy x bare without=region without=host") == ["c incident"]
    _ = only_finding("bare {each("", "values=10")}", `{}`, figures("11880/120", "11300/700", 580))
  })
}

test "a refused copy makes nothing" {
  with_server(() => {
    upload_hosts(["eu,h1", "eu,h2"])
    for (words, code) in [
      ("", "bad_request"),
      ("x", "bad_request"),
      ("x other", "bad_request"),
      ("x without=host", "bad_request"),
      ("x without=host without=region", "bad_request"),
      ("x other without", "bad_request"),
      ("x other without=host min=5", "bad_request"),
      ("x a/b without=host", "bad_request"),
      ("a/b other without=host", "bad_request"),
      ("none other without=host", "unknown"),
      ("x other without=rack", "unknown"),
      ("x other without=host without=rack", "unknown"),
      ("x other without=period", "unknown"),
      ("x other without=", "unknown"),
      ("x x without=host", "exists"),
    ] {
      expect ask("a", "c copy {words}") == ["c error {code}"]
    }

    expect_listed(`["x"]`)
    expect ask("a", "g guess x host=h1") == ["g guess worse host=h1"]
  })
}

test "a change of mix in what a copy left out isn't called worse, and hides no outage" {
  with_server(() => {
    rows = both_periods("ap,phone", "1980,20", "1980,20")
      + both_periods("ap,kiosk", "160,40", "3200,800")
      + both_periods("eu,phone", "1980,20", "1800,200")
      + both_periods("eu,kiosk", "3200,800", "160,40")
    _ = upload_rows("region,device", rows)
    expect ask("a", "c copy x y without=device") == ["c incident"]
    expect ask("a", "g guess y region=ap") == ["g guess mix region=ap"]
    _ = only_finding("y", `{"region":"eu"}`, figures("5180/820", "1960/240", 180))
  })
}

test "a new host that fails makes its region new in a copy, and not worse" {
  with_server(() => {
    rows = both_periods("eu,h1", "990,10", "990,10")
      + both_periods("eu,h2", "0,0", "700,300")
      + both_periods("us,h3", "990,10", "990,10")
    _ = upload_rows("region,host", rows)
    expect ask("a", "c copy x y without=host\ns search y")
      == ["c incident", "s started", "s finding new region=eu", "s done"]
  })
}

test "a finding in a copy isn't narrowed for hosts that it can't name" {
  with_server(() => {
    rows = both_periods("eu,h1", "990,10", "500,500")
      + both_periods("us,h1", "990,10", "700,300")
      + both_periods("eu,h2", "990,10", "990,10")
      + both_periods("us,h2", "990,10", "990,10")
    _ = upload_rows("region,host", rows)
    expect ask("a", "c copy x y without=host") == ["c incident"]
    _ = only_finding("y", `{}`, figures("3960/40", "3180/820", 780))
  })
}

test "making and dropping copies changes no other answer, even from a search in progress" {
  with_checkout(() => {
    expect ask("b", "c copy checkout wide without=version") == ["c incident"]
    name = each("checkout", "wide")
    start = "g guess {name} region=eu\ns search {name} pause=1"
    finish = "g guess {name} 'device=Smart TV'\nm more s"
    expected = send("a", start) + send("a", finish)

    begun = send("a", start)
    expect ask("a", "1 copy {name} y without=device\n2 drop y") == ["1 incident", "2 ok"]
    expect ask("b", "3 copy {name} y without=region") == ["3 incident"]
    expect begun + send("a", finish) == expected
  })
}

test "when clients copy and upload under one name at once, only one succeeds" {
  with_checkout(() => {
    requests = [
      "u copy checkout x without=region",
      "u copy checkout x without=device",
      upload_request("x"),
    ]

    replies = simulate(only: [], () => tasks.map_index(3, i => ask("{i}", requests[i])[0]))
    expect replies.sorted() == ["u error exists", "u error exists", "u incident"]
  })
}

test "a copy is made whole or not at all, if its original is dropped at the same time" {
  with_checkout(() => {
    expected = send("a", "g guess checkout region=eu")
    requests: List<Text> = ["c copy checkout x without=device", "d drop checkout"]
    replies = simulate(only: [], () => tasks.map_index(2, i => ask("{i}", requests[i])[0]))
    if replies == ["c incident", "d ok"] {
      expect send("a", "g guess x region=eu") == expected
    } else {
      expect replies == ["c error unknown", "d ok"]
      expect_listed("[]")
    }
  })
}

test "copies count toward the limit of 1,000 incidents" {
  with_checkout(() => {
    copies = List.filled_by(999, at => "c copy checkout {at} without=device")
    expect ask("a", copies.join("\n")) == List.filled(999, Text("c incident"))
    expect ask("a", "c copy checkout x without=device\n{upload_request("x")}")
      == ["c error full", "u error full"]
    expect ask("a", "d drop 0\nc copy checkout x without=device") == ["d ok", "c incident"]
  })
}

// Version 1 broke in two regions, where most traffic has moved to version 2. `fixed` is its
// successes and failures. The copy `y` has no versions.
fn upload_and_copy_rollout(fixed: Str) {
  var rows = both_periods("us,1", "99000,1000", "99000,1000")
  for region in ["ap", "eu"] {
    rows.add(both_periods("{region},1", "9000,1000", "500,500") + "troubled,{region},2,{fixed}\n")
  }

  _ = upload_rows("region,version", rows)
  expect ask("a", "c copy x y without=version") == ["c incident"]
}

test "a group with negative extra failures isn't blamed, though a narrower one can be" {
  with_server(() => {
    upload_and_copy_rollout("8910,90")
    expect ask("a", "s search y values=5") == ["s started", "s done"]
    for name in ["x", "y"] {
      guess = send("a", "g guess {name} region=ap")[0]
      expect gist(guess) == "g guess no_evidence region=ap" and extra_failures_in(guess) == -410
      expect parts_in(send("a", "g guess {name} region=ap region=eu")[0])
        == ["region=ap no_evidence", "region=eu no_evidence"]
    }

    found = search_finds(["worse region=ap|eu version=1"], "values=5")[0]
    expect field(found, "credited") == figures("18000/2000", "1000/1000", 800)
  })
}

test "it is if its new traffic doesn't make up for the rest" {
  with_server(() => {
    upload_and_copy_rollout("8100,900")
    lines = send("a", "s search y values=5")
    expect lines.map(line => gist(line)) == ["s started", "s finding worse region=ap|eu", "s done"]
    expect field(lines[1], "credited").starts_with(
      `{"normal":{"successes":18000,"failures":2000},"troubled":{"successes":17200,"failures":2800},"extra_failures":800,`
    )
  })
}

// The rest of this file checks every reply to generated calls against a plain list of the rows. It
// covers what the proofs leave out: the CSV, the words of a request, the JSON and the order of
// calls.

type Which = s | t
type Column = Int where 0 <= it < 4
data Word { column: Column, value: Value }
type Words = List<Word> where 1 <= it.size <= 5
type Call = guess(Words) | exclude(Which, Words) | more(Which) | cancel(Which)
type Calls = List<Call> where it.size <= 12

fn Call.line(self) -> Text {
  match self {
    :guess(words) => "guess x {line_of(words)}"
    :exclude(which, words) => "exclude {which.name} {line_of(words)}"
    :more(which) => "more {which.name} pause=1"
    :cancel(which) => "cancel {which.name}"
  }
}

fn line_of(words: [Word]) -> Text { words.map(it => "{it.column}={it.value.name}").join(" ") }

fn names_of(words: [Word]) -> Names {
  Map.of(words, word => {
    values = Value.all.filter(value => words.has(Word { ..word, value })).map(it => Text(it.name))
    ("{word.column}", if values.size == 1 { Choice.one(values[0]) } else { :several(values) })
  })
}

data Outcomes is Json { successes: Int, failures: Int }
data Shown is Json { normal: Outcomes, troubled: Outcomes }

data ShownPart is Json { attribute: Text, value: Text, figures: Shown, verdict: Text }

fn counts_of(rows: [Traffic]) -> Shown {
  Periods { normal, troubled } = samples.plain_counts(rows)
  Shown {
    normal: Outcomes { successes: normal.successes, failures: normal.failures },
    troubled: Outcomes { successes: troubled.successes, failures: troubled.failures },
  }
}

fn expect_counts(event: json.Doc, name: Str, rows: [Traffic]) {
  expect json.decode<Shown>(event.at(name).json()) == counts_of(rows)
}

fn expect_parts(event: json.Doc, rows: [Traffic]) {
  var expected = List<(Text, Text, Shown)>()
  for attribute, choice in labels_in(event) {
    :several(values) = choice else continue
    for value in values {
      own = rows.filter(row => row.has(Map.of_pairs([(attribute, Choice.one(value))])))
      expected.push((attribute, value, counts_of(own)))
    }
  }

  parts = json.try_decode<List<ShownPart>>(event.at("parts").json())
  expect (parts is none) == expected.is_empty()
  expect (parts else []).map(it => (it.attribute, it.value, it.figures)) == expected
}

fn labels_in(event: json.Doc) -> Names { json.decode<Names>(event.at("labels").json()) }

// Where the rows stand in one search.
data Model { open: List<Traffic>, explained: List<Traffic> = [], excluded: List<Traffic> = [] }

fn Model.remove(edit self, labels: Names) -> List<Traffic> {
  removed = @open.filter(row => row.has(labels))
  @open.retain(row => not row.has(labels))
  removed
}

// Every generated group has 100 troubled requests or none, so nothing is set aside as too small.
fn Model.expect_account(self, event: json.Doc) {
  expect_counts(event, "explained", @explained)
  expect_counts(event, "excluded", @excluded)
  expect_counts(event, "too_small", [])
  expect_counts(event, "unexplained", @open)
}

fn expect_reply(event: json.Doc, call: Call, rows: [Traffic], edit models: Map<Text, Model>) {
  kind = event.at("event").as_text()
  match call {
    :guess(words) => {
      labels = names_of(words)
      expect kind == "guess" and labels_in(event) == labels
      expect_counts(event, "matched", rows.filter(row => row.has(labels)))
      expect_parts(event, rows.filter(row => row.has(labels)))
    }
    :exclude(which, _) | :more(which) | :cancel(which) if not models.has(which.name) => {
      expect event.at("code").as_text() == "unknown"
    }
    :exclude(which, words) => {
      labels = names_of(words)
      expect kind == "excluded" and labels_in(event) == labels
      removed = models[which.name].remove(labels)
      expect_counts(event, "removed", removed)
      models[which.name].excluded.append(removed)
    }
    :more(_) => expect kind == "ok"
    :cancel(which) => {
      expect kind == "canceled"
      models[which.name].expect_account(event)
      _ = models.swap_remove(which.name)
    }
  }
}

fn expect_progress(event: json.Doc, search: Str, rows: [Traffic], edit models: Map<Text, Model>) {
  expect models.has(search)
  match event.at("event").as_text() else "" {
    "finding" => {
      labels = labels_in(event)
      credited = models[search].remove(labels)
      expect_counts(event, "matched", rows.filter(row => row.has(labels)))
      expect_counts(event, "credited", credited)
      expect_parts(event, credited)
      expect samples.plain_counts(credited).troubled.requests() >= 100
      models[search].explained.append(credited)
    }
    "done" => {
      models[search].expect_account(event)
      _ = models.swap_remove(search)
    }
    else => expect event.at("event").as_text() is some("started" | "paused")
  }
}

// Makes `x` from an upload whose first attribute divides the rows further, and is then left out.
fn upload_as_copy(csv: Str) {
  lines = csv.lines()
  finer = List.filled_by(lines.size, at => {
    if at == 0 { "shard,{lines[at]}\n" } else { "{(at - 1) / 2 % 3},{lines[at]}\n" }
  })

  expect ask("a", "u upload finer\n{finer.join("")}.\nc copy finer x without=shard")
    == ["u incident", "c incident"]
}

test "two searches, steered by any calls, agree with a plain list of the rows" (
  traffic: List<Traffic>,
  calls: Calls,
  is_pipelined: Bool,
  is_copy: Bool,
) {
  // These give every label a row, and the searches something to find.
  rows = traffic + Value.all.map(value => Traffic {
    ..samples.quiet,
    values: [value; 4],
    troubled: samples.Load { hundreds: 2, percent_failing: 40 * Int(value) },
  })

  var requests: List<Text> = ["s search x pause=0", "t search x values=3 pause=1"]
  for at, call in calls { requests.push("{at} {call.line()}") }
  with_server(() => {
    csv = samples.csv_of_traffic(rows)
    if is_copy {
      upload_as_copy(csv)
    } else {
      expect ask("a", "u upload x\n{csv}.") == ["u incident"]
    }

    lines = if is_pipelined {
      send("a", requests.join("\n"))
    } else {
      requests.flat_map(request => send("a", request))
    }

    var models = Map.of(Which.all, which => (Text(which.name), Model { open: rows })), answered = 0
    for line in lines {
      event = json.parse(line)
      id = event.at("call").as_text() else panic("no call in {line}")
      if id == "{answered}" {
        expect_reply(event, calls[answered], rows, edit models)
        answered += 1
      } else {
        expect_progress(event, id, rows, edit models)
      }
    }

    // Each search that's left runs to its end.
    for search in models.keys() {
      for line in send("a", "m more {search}")[1..] {
        expect_progress(json.parse(line), search, rows, edit models)
      }
    }

    expect answered == calls.size and models.is_empty()
  })
}
