// Starting, steering and ending a search.
import server/scenarios { wait, write_bytes }
import ../main { with_server }
import ./client { ask, expect_more, expect_search, reply_to, send, upload, with_checkout }

with scenarios

test "a search streams its findings, and then accounts for every request, in this JSON" {
  with_checkout(() => {
    expect send("a", "s search checkout").map(it => it.line) == [
      `{"event":"started","call":"s"}`,
      `{"event":"finding","call":"s","rank":1,"labels":{"region":"eu","version":"2"},"verdict":"worse","matched":{"normal":{"successes":10890,"failures":110},"troubled":{"successes":7650,"failures":3350},"extra_failures":3240},"credited":{"normal":{"successes":10890,"failures":110},"troubled":{"successes":7650,"failures":3350},"extra_failures":3240}}`,
      `{"event":"finding","call":"s","rank":2,"labels":{"device":"Smart TV"},"verdict":"worse","matched":{"normal":{"successes":4950,"failures":50},"troubled":{"successes":4250,"failures":750},"extra_failures":700},"credited":{"normal":{"successes":3960,"failures":40},"troubled":{"successes":3600,"failures":400},"extra_failures":360}}`,
      `{"event":"done","call":"s","findings":2,"explained":{"normal":{"successes":14850,"failures":150},"troubled":{"successes":11250,"failures":3750},"extra_failures":3600},"excluded":{"normal":{"successes":0,"failures":0},"troubled":{"successes":0,"failures":0},"extra_failures":0},"too_small":{"normal":{"successes":0,"failures":0},"troubled":{"successes":0,"failures":0},"extra_failures":0},"unexplained":{"normal":{"successes":29700,"failures":300},"troubled":{"successes":29700,"failures":300},"extra_failures":0}}`,
    ]
  })
}

test "searches take turns, and neither holds up a guess or minds a drop" {
  with_checkout(() => {
    requests = "s search checkout\nt search checkout\ng guess checkout\nd drop checkout"
    expect ask("a", requests) == [
      "s started",
      "t started",
      "g guess worse",
      "d ok",
      "s finding worse region=eu version=2",
      "t finding worse region=eu version=2",
      "s finding worse device=Smart TV",
      "t finding worse device=Smart TV",
      "s done",
      "t done",
    ]
  })
}

test "half a request doesn't hold up a search" {
  with_checkout(() => {
    expect write_bytes("a", "s search checkout\ng gue", 1s).bytes().contains(`"done"`)
    expect ask("a", "ss checkout") == ["g guess worse"]
  })
}

test "a search can pause after some findings, and go on" {
  with_checkout(() => {
    expect ask("a", "s search checkout pause=0") == ["s started", "s paused"]
    expect ask("a", "m more s pause=1")
      == ["m ok", "s finding worse region=eu version=2", "s paused"]
    wait(30m)
    expect ask("b", "m more s") == ["m error unknown"]
    expect ask("a", "m more s") == ["m ok", "s finding worse device=Smart TV", "s done"]
    expect ask("a", "m more s") == ["m error unknown"]
  })
}

test "an exclusion applies to the rest of its own search" {
  with_checkout(() => {
    lines = ask("a", "s search checkout\nx exclude s region=eu\nt search checkout pause=1")
    expect lines[..3] == ["s started", "x excluded region=eu", "t started"]
    expect lines[3..].sorted_by(line => line[0]) == [
      "s finding worse device=Smart TV",
      "s done",
      "t finding worse region=eu version=2",
      "t paused",
    ]

    // The first finding keeps the TVs that it was credited with.
    expect reply_to("x exclude t 'device=Smart TV'").line
      == `{"event":"excluded","call":"x","labels":{"device":"Smart TV"},"removed":{"normal":{"successes":3960,"failures":40},"troubled":{"successes":3600,"failures":400},"extra_failures":360}}`
    expect ask("a", "x exclude t\ny exclude t region=mars\nm more t")
      == ["x error bad_request", "y error unknown", "m ok", "t done"]
  })
}

test "a canceled search sends nothing more" {
  with_checkout(() => {
    expect ask("a", "s search checkout\nc cancel s") == ["s started", "c canceled"]
    expect ask("a", "s search checkout pause=1").size == 3
    expect reply_to("c cancel s").line.starts_with(`{"event":"canceled","call":"c","findings":1,`)
  })
}

const broken_eu: List<Text> = ["eu 990/10 -> 700/300", "us 990/10 -> 990/10"]

test "a search keeps its incident, though another is uploaded under that name" {
  with_server(() => {
    _ = upload("region", broken_eu)
    expect ask("a", "s search x pause=0") == ["s started", "s paused"]
    expect ask("a", "d drop x") == ["d ok"]
    _ = upload("region", ["eu 990/10 -> 990/10", "ap 990/10 -> 500/500"])

    expect ask("a", "g guess x region=eu") == ["g guess no_evidence region=eu"]
    expect ask("a", "x exclude s region=ap") == ["x error unknown"]
    expect expect_more(["worse region=eu"]).credited()[0].counts() == "990/10 -> 700/300"
  })
}

test "an exclusion removes only what's open, and a cancel accounts for it and frees the id" {
  with_server(() => {
    _ = upload("region", broken_eu)
    expect ask("a", "s search x pause=1") == ["s started", "s finding worse region=eu", "s paused"]
    (eu, us, nothing) = ("990/10 -> 700/300", "990/10 -> 990/10", "0/0 -> 0/0")
    for (region, removed) in [("eu", nothing), ("us", us), ("us", nothing)] {
      expect reply_to("x exclude s region={region}").figures("removed").counts() == removed
    }

    canceled = reply_to("c cancel s")
    expect canceled.gist() == "c canceled" and canceled.field("findings") == "1"
    expect ["explained", "excluded", "unexplained"].map(name => canceled.figures(name).counts())
      == [eu, us, nothing]
    _ = expect_search("x", ["worse region=eu"])
  })
}
