// Guesses with one value for each attribute.
import server/scenarios
import ../main { with_server }
import ./client { ask, checkout, reply_to, upload_request, with_checkout }

with scenarios

test "a guess gets its group's counts and a verdict, in this JSON" {
  with_checkout(() => {
    expect reply_to(`g guess checkout "device=Smart TV" region=us`).line
      == `{"event":"guess","call":"g","labels":{"region":"us","device":"Smart TV"},"verdict":"worse","matched":{"normal":{"successes":1980,"failures":20},"troubled":{"successes":1800,"failures":200},"extra_failures":180}}`
    expect ask("a", "1 guess checkout region=us version=2\n2 guess checkout")
      == ["1 guess no_evidence region=us version=2", "2 guess worse"]
  })
}

test "a guess shows new traffic apart, in this JSON" {
  with_server(() => {
    expect ask("a", upload_request("x", "{checkout}troubled,us,3,phone,500,500\n"))
      == ["u incident"]
    expect ask("a", "g guess x version=3") == ["g guess new version=3"]
    expect reply_to("g guess x region=us").line
      .ends_with(`"extra_failures":670,"new_traffic":{"requests":1000,"extra_failures":490}}}`)
  })
}

test "the upload sets the minimum size, and a group of just that size can be blamed" {
  with_server(() => {
    (min_size, verdict) = each((5_000, "worse"), (5_001, "too_small"))
    expect ask("a", upload_request("x min={min_size}")) == ["u incident"]
    expect ask("a", "g guess x 'device=Smart TV'") == ["g guess {verdict} device=Smart TV"]
  })
}
