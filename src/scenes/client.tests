// What a client does in the tests of this folder, which run the real main on a simulated network
// and clock. Where a helper takes no connection, it uses the one called "a".
import server/scenarios { write_bytes }
import ../main { with_server }
import ../samples
import ./shown { Event, Figures, events_in }

with scenarios

// Sends lines on the named connection, which stays open, and returns the events that come back.
pub fn send(connection: Str, text: Str) -> List<Event> {
  events_in(write_bytes(connection, "{text}\n", 1s).bytes())
}

// Like `send`, but returns just the gist of each.
pub fn ask(connection: Str, text: Str) -> List<Text> { send(connection, text).map(it => it.gist()) }

// Makes a call that gets just one event.
pub fn reply_to(request: Str) -> Event {
  events = send("a", request)
  expect events.size == 1
  events[0]
}

pub fn expect_listed(names: Str) { expect reply_to("l list").field("names") == names }

// Uploads these rows as the incident `x`, and returns its total.
pub fn upload(attributes: Str, rows: [Text], options: Str = "") -> Figures {
  reply = reply_to(upload_request("x {options}", samples.csv_of(attributes, rows)))
  expect reply.gist() == "u incident"
  reply.figures("total")
}

// The events of a whole search.
pub data Results { findings: List<Event>, done: Event }

// Checks that a search has just these findings, such as "worse region=eu".
pub fn expect_search(arguments: Str, expected: [Text]) -> Results {
  expect_results("s search {arguments}", "s started", expected)
}

// The same, for the rest of a search called `s` that has paused.
pub fn expect_more(expected: [Text]) -> Results { expect_results("m more s", "m ok", expected) }

fn expect_results(request: Str, reply: Str, expected: [Text]) -> Results {
  events = send("a", request)
  gists = expected.map(it => "s finding {it}")
  expect events.map(it => it.gist()) == [Text(reply)] + gists + ["s done"]

  findings = copy events[1..events.size - 1]
  for found in findings { _ = found.parts() }
  Results { findings, done: events[events.size - 1] }
}

pub fn Results.credited(self) -> List<Figures> { @findings.map(it => it.figures("credited")) }

// Checks that the first finding is credited with all that it matches, and returns those figures.
pub fn Results.all_of_first(self) -> Text {
  expect @findings[0].figures("matched") == @credited()[0]
  @credited()[0].text()
}

// Uploads four hosts in each of three regions as `x`. `broken` has cells such as "eu,h1".
pub fn upload_hosts(broken: [Text] = ["ap,h1", "ap,h2", "eu,h1", "eu,h2"], options: Str = "") {
  var rows = List<Text>()
  for region in ["us", "eu", "ap"] {
    for host in reverse 1..=4 {
      cell = "{region},h{host}"
      rows.push("{cell} 990/10 -> {if broken.has(cell) { "700/300" } else { "990/10" }}")
    }
  }

  _ = upload("region,host", rows, options)
}

// Version 2 breaks in the EU, and so, less badly, does every TV.
pub const checkout: Text = samples.csv_of("region,version,device", [
  "eu,1,phone 9900/100 -> 9900/100",
  "eu,2,phone 9900/100 -> 7000/3000",
  "us,1,phone 9900/100 -> 9900/100",
  "us,2,phone 9900/100 -> 9900/100",
  "eu,2,Smart TV 990/10 -> 650/350",
  "us,1,Smart TV 1980/20 -> 1800/200",
  "eu,1,Smart TV 1980/20 -> 1800/200",
])

pub fn upload_request(arguments: Str, csv: Str = checkout) -> Text {
  "u upload {arguments}\n{csv}."
}

// Runs `scenario` on a server that has the incident `checkout`.
pub fn with_checkout(scenario: fn()) {
  with_server(() => {
    expect ask("uploader", upload_request("checkout")) == ["u incident"]
    scenario()
  })
}
