// The tests in src/scenes use this file to run the real main.
import server/scenarios { checkpoint, send_sigterm }
import ./scenes/client { ask, upload_request }

with scenarios

pub fn with_server(scenario: fn()) {
  scenarios.run(main, settings: ["--listen", "127.0.0.1:8090"], scenario)
}

test "a shutdown doesn't wait for an idle client" {
  with_server(() => {
    expect ask("a", upload_request("x")) == ["u incident"]
    since = checkpoint()
    send_sigterm()
    expect since.exit_codes() == [0]
    expect checkpoint().at - since.at < 1000
  })
}
