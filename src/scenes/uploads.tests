// Uploading, listing and dropping incidents.
import tasks
import server/scenarios { write_bytes }
import ../main { with_server }
import ./client {
  ask, checkout, expect_listed, expect_search, reply_to, upload, upload_request, with_checkout,
}
import ./shown { events_in }

with scenarios

test "an upload is confirmed with its totals, in this JSON" {
  with_server(() => {
    expect reply_to(upload_request("checkout")).line
      == `{"event":"incident","call":"u","name":"checkout","min_size":100,"total":{"normal":{"successes":44550,"failures":450},"troubled":{"successes":40950,"failures":4050},"extra_failures":3600}}`
  })
}

test "incidents can be listed and dropped" {
  with_checkout(() => {
    expect ask("a", upload_request("cart")) == ["u incident"]
    expect reply_to("l list").line == `{"event":"incidents","call":"l","names":["cart","checkout"]}`
    expect ask("b", "1 drop cart\n2 drop cart") == ["1 ok", "2 error unknown"]
    expect ask("a", "g guess cart\n{upload_request("cart")}") == ["g error unknown", "u incident"]
  })
}

test "an upload needs no attributes" {
  with_server(() => {
    csv = "period,successes,failures\nnormal,990,10\ntroubled,700,300\n"
    expect ask("a", upload_request("x", csv)) == ["u incident"]
    expect expect_search("x", ["worse"]).all_of_first() == "990/10 -> 700/300, 290 extra"
    expect ask("a", "g guess x region=eu") == ["g error unknown"]
  })
}

test "a column that records the outcome hides an outage, even from a copy without it" {
  with_server(() => {
    _ = upload("region,status", [
      "eu,200 9900/0 -> 5000/0",
      "eu,500 0/100 -> 0/5000",
      "us,200 9900/0 -> 9900/0",
      "us,500 0/100 -> 0/100",
    ])
    expect ask("a", "c copy x y without=status") == ["c incident"]
    for name in ["x", "y"] {
      _ = expect_search(name, [])
      guess = reply_to("g guess {name} region=eu")
      expect guess.gist() == "g guess mix region=eu"
        and guess.figures("matched").extra_failures == 0
    }

    expect ask("a", "d drop x") == ["d ok"]
    _ = upload("region", ["eu 9900/100 -> 5000/5000", "us 9900/100 -> 9900/100"])
    expect expect_search("x", ["worse region=eu"]).credited()[0].extra_failures == 4_900
  })
}

test "when clients upload under one name at once, only one succeeds" {
  with_server(() => {
    replies = simulate(only: [], () => tasks.map_index(3, i => ask("{i}", upload_request("x"))[0]))
    expect replies.sorted() == ["u error exists", "u error exists", "u incident"]
  })
}

test "a refused upload is read to its end, and keeps nothing" {
  with_server(() => {
    expect ask("a", upload_request("x", "{checkout}later,eu,1,phone,1,1\n")) == ["u error bad_data"]
    expect ask("a", upload_request("a/b")) == ["u error bad_request"]
    expect ask("a", upload_request("x")) == ["u incident"]
  })
}

// Sends the start of an upload and then nothing, and checks that it's refused after a minute.
fn expect_refusal_after_silence(csv: Str) {
  expect write_bytes("a", "u upload x\n{csv}", 59s).bytes().is_empty()
  reply = write_bytes("a", "", 2s)
  expect events_in(reply.bytes()).map(it => it.gist()) == ["u error bad_data"] and reply.is_closed()
  expect_listed("[]")
}

test "an upload whose final period is joined to its last row gets an error" {
  with_server(() => {
    expect_refusal_after_silence(
      "region,period,successes,failures\neu,normal,990,10\neu,troubled,700,300.\n"
    )
  })
}

test "an upload that stops at any point gets an error" {
  csv = "region,period,successes,failures\r\n\"eu\",normal,990,10\n\neu,troubled,700,300\n."
  with_server(() => expect_refusal_after_silence(csv[..each(0..=csv.size)]))
}

test "an upload that trickles in for over ten minutes gets an error" {
  with_server(() => {
    var reply = write_bytes("a", "u upload x\n", 50s)
    for _ in 0..12 {
      if reply.bytes().is_empty() { reply = write_bytes("a", "\n", 50s) }
    }

    expect events_in(reply.bytes()).map(it => it.gist()) == ["u error bad_data"]
    expect reply.is_closed()
  })
}
