// The limits on a request, and which mistakes end a connection.
import server/scenarios { write_bytes }
import ../main { with_server }
import ../samples
import ./client { ask, checkout, reply_to, upload_request, with_checkout }
import ./shown { events_in }

with scenarios

test "a mistake in a call is refused, and the connection stays open" {
  with_checkout(() => {
    for (words, code) in [
      ("list all", "bad_request"),
      ("drop checkout now", "bad_request"),
      ("search cart", "unknown"),
      ("search checkout depth=0", "bad_request"),
      ("search checkout depth=5", "bad_request"),
      ("search checkout values=0", "bad_request"),
      ("more nothing", "unknown"),
      ("cancel nothing", "unknown"),
      ("guess", "bad_request"),
      ("guess cart", "unknown"),
      ("guess checkout region", "bad_request"),
      ("guess checkout area=eu", "unknown"),
      ("guess checkout region=EU", "unknown"),
      ("guess checkout region=eu region=mars", "unknown"),
      ("upload x min=-1\n{checkout}.", "bad_request"),
      ("upload x min=1 min=2\n{checkout}.", "bad_request"),
      ("upload x max=1\n{checkout}.", "bad_request"),
    ] {
      expect ask("a", "c {words}") == ["c error {code}"]
    }
  })
}

test "nothing runs after a line that isn't a request, or a quoted line break" {
  with_server(() => {
    (start, error) = each(
      ("HELO there", "error bad_request"),
      ("u upload y\nperiod,\"a\n.", "u error bad_data"),
      ("u upload {"y".repeat(9_000)}", "error too_large"),
    )

    reply = write_bytes("a", "{start}\n{upload_request("x")}\n", 1s)
    expect events_in(reply.bytes()).map(it => it.gist()) == [error] and reply.is_closed()
    expect ask("b", upload_request("x")) == ["u incident"]
  })
}

test "a name or a call id may have 64 letters, and a value 200 letters or an equals sign" {
  with_server(() => {
    (name, id, long) = ("n".repeat(64), "c".repeat(64), "v".repeat(200))
    csv = samples.csv_of("query", ["a=b 990/10 -> 700/300", "{long} 990/10 -> 990/10"])
    expect ask("a", upload_request(name, csv)) == ["u incident"]

    guess = reply_to("g guess {name} query=a=b")
    expect guess.word("verdict") == "worse" and guess.field("labels") == `{"query":"a=b"}`
    expect ask("a", "{id} guess {name} query={long}") == ["{id} guess no_evidence query={long}"]
  })
}

test "a name of 65 letters is refused, and a call id of 65 also ends the connection" {
  with_server(() => {
    long = "n".repeat(65)
    expect ask("a", "{upload_request(long)}\ng guess {long}\nl list")
      == ["u error bad_request", "g error bad_request", "l incidents"]

    reply = write_bytes("a", "{long} list\n", 1s)
    expect events_in(reply.bytes()).map(it => it.gist()) == ["error bad_request"]
    expect reply.is_closed()
  })
}
