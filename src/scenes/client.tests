// What a client does in the tests of this folder, which run the real main on a simulated network
// and clock. Where a helper takes no connection, it uses the one called "a".
import server/scenarios { write_bytes }
import ../main { with_server }
import ../samples
import ./shown { Event, events_in }

with scenarios

// Sends lines on the named connection, which stays open, and returns the events that come back.
pub fn send(connection: Str, text: Str) -> List<Event> {
  events_in(write_bytes(connection, "{text}\n", 1s).bytes())
}

// Like `send`, but returns just the gist of each.
pub fn ask(connection: Str, text: Str) -> List<Text> { send(connection, text).map(it => it.gist()) }

// Makes a call that gets just one event.
pub fn reply_to(request: Str) -> Event {
  events = send("a", request)
  expect events.size == 1
  events[0]
}

pub fn expect_listed(names: Str) { expect reply_to("l list").field("names") == names }

// Version 2 breaks in the EU, and so, less badly, does every TV.
pub const checkout: Text = samples.csv_of("region,version,device", [
  "eu,1,phone 9900/100 -> 9900/100",
  "eu,2,phone 9900/100 -> 7000/3000",
  "us,1,phone 9900/100 -> 9900/100",
  "us,2,phone 9900/100 -> 9900/100",
  "eu,2,Smart TV 990/10 -> 650/350",
  "us,1,Smart TV 1980/20 -> 1800/200",
  "eu,1,Smart TV 1980/20 -> 1800/200",
])

pub fn upload_request(arguments: Str, csv: Str = checkout) -> Text {
  "u upload {arguments}\n{csv}."
}

// Runs `scenario` on a server that has the incident `checkout`.
pub fn with_checkout(scenario: fn()) {
  with_server(() => {
    expect ask("uploader", upload_request("checkout")) == ["u incident"]
    scenario()
  })
}
