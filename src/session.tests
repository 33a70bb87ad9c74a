import tasks
import ./samples

fn start(edit session: Session, line: Str) {
  about = samples.from_rows("region", ["eu 99/1 -> 50/50", "us 99/1 -> 99/1"])
  _ = session.start(request.parse(line) else panic("a request"), about, Clock.monotonic())
}

test "a search that has been quiet for a second says that it's working" {
  var session = Session()
  start(edit session, "s search x")
  expect session.step(Clock.monotonic() + 1s) == ("s", :working)
}

test "a connection's searches are limited" {
  var session = Session()
  for call in 0..max_searches { start(edit session, "{call} search x") }
  expect start(edit session, "0 search x") fails refusal.Refusal { code: :exists, .. }
  expect start(edit session, "s search x") fails refusal.Refusal { code: :full, .. }

  while session.has_work() { _ = session.step(Clock.monotonic()) }
  start(edit session, "0 search x")
}

test "a step takes no memory for what its search already holds" {
  rows = List.filled_by(100_000, host => "{host} 99/1 -> 99/1")
  about = samples.from_rows("host", rows)
  asked = request.parse("s search x pause=0") else panic("a request")

  // A new search holds a byte for each cell, so there's room for it just once.
  event = tasks.isolated(limits: tasks.Limits { memory: 180_000 }, () => {
    var session = Session()
    _ = session.start(asked, about, Clock.monotonic())
    session.step(Clock.monotonic())
  })

  expect event == ("s", :paused)
}
