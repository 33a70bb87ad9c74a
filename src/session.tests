import ./samples

fn start(edit session: Session, line: Str) {
  about = samples.from_rows("region", ["eu 1/100 50/100", "us 1/100 1/100"])
  _ = session.start(request.parse(line) else panic("a request"), about, Clock.monotonic())
}

test "a search that has been quiet for a second says that it's working" {
  var session = Session()
  start(edit session, "s search x")
  expect session.step(Clock.monotonic() + 1s) == ("s", :working)
}

test "a connection's searches are limited" {
  var session = Session()
  for call in 0..max_searches { start(edit session, "{call} search x") }
  expect start(edit session, "0 search x") fails refusal.Refusal { code: :exists, .. }
  expect start(edit session, "s search x") fails refusal.Refusal { code: :full, .. }

  while session.has_work() { _ = session.step(Clock.monotonic()) }
  start(edit session, "0 search x")
}
