// Guesses, exclusions and findings that give an attribute several values.
import server/scenarios
import ../main { with_server }
import ./client { ask, expect_more, expect_search, reply_to, send, upload, upload_hosts }

with scenarios

fn upload_unlike_hosts() {
  _ = upload("host", [
    "a 9900/100 -> 7000/3000",
    "b 9900/100 -> 7500/2500",
    "dead 9900/100 -> 500/9500",
    "busy 700/300 -> 7000/3000",
    "tiny 60/0 -> 42/18",
    "fresh 0/0 -> 700/300",
    "fine 99000/1000 -> 99000/1000",
  ])
}

test "a guess can give an attribute several values, in any order and with repeats" {
  with_server(() => {
    upload_hosts()
    guess = reply_to("g guess x host=h3 region=eu host=h1 host=h1")
    expect guess.gist() == "g guess worse region=eu host=h1|h3"
    expect guess.figures("matched").text() == "1980/20 -> 1690/310, 290 extra"
    expect reply_to("g guess x host=h1 host=h1") == reply_to("g guess x host=h1")
  })
}

test "each value of a list has its own figures and verdict" {
  with_server(() => {
    upload_hosts()
    expect reply_to("g guess x host=h3 region=eu host=h1").parts().map(it => it.text()) == [
      "worse host=h1 990/10 -> 700/300, 290 extra",
      "no_evidence host=h3 990/10 -> 990/10, 0 extra",
    ]
  })
}

test "a part isn't blamed for the others, if it only got busier or is too small" {
  with_server(() => {
    upload_unlike_hosts()
    guess = reply_to("g guess x host=a host=busy host=tiny")
    expect guess.gist() == "g guess worse host=a|busy|tiny"
    expect guess.parts().map(it => it.gist())
      == ["worse host=a", "no_evidence host=busy", "too_small host=tiny"]
  })
}

test "a list is in byte order" {
  with_server(() => {
    hosts = ["é", "h9", "h10", "Z", ""]
    _ = upload("host", hosts.map(host => "{host} 99/1 -> 99/1"))
    guess = reply_to("g guess x {hosts.map(host => "host={host}").join(" ")}")
    expect guess.field("labels") == `{"host":["","Z","h10","h9","é"]}`
  })
}

test "an exclusion can have a list, and is refused whole if a value is unknown" {
  with_server(() => {
    upload_hosts()
    expect ask("a", "s search x values=10 pause=0") == ["s started", "s paused"]
    expect ask("a", "x exclude s host=h2 host=h9") == ["x error unknown"]

    reply = reply_to("x exclude s host=h3 host=h1")
    expect reply.gist() == "x excluded host=h1|h3"
    expect reply.figures("removed").text() == "5940/60 -> 5360/640, 580 extra"
    expect expect_more(["worse region=ap|eu host=h2"]).credited()[0].text()
      == "1980/20 -> 1400/600, 580 extra"
  })
}

test "two hosts that broke in two regions are one finding, with a part for each value" {
  with_server(() => {
    upload_hosts()
    results = expect_search("x values=10 {each("", "depth=2")}", ["worse region=ap|eu host=h1|h2"])
    expect results.all_of_first() == "3960/40 -> 2800/1200, 1160 extra"

    labels = ["region=ap", "region=eu", "host=h1", "host=h2"]
    expect results.findings[0].parts().map(it => it.text())
      == labels.map(label => "worse {label} 1980/20 -> 1400/600, 580 extra")
  })
}

test "two hosts in two regions are four findings, unless the search asks for more values" {
  with_server(() => {
    upload_hosts()
    results = expect_search("x {each("", "values=1")}", [
      "worse region=eu host=h2",
      "worse region=eu host=h1",
      "worse region=ap host=h2",
      "worse region=ap host=h1",
    ])
    expect not (results.findings + [results.done]).any(it => it.line.contains("parts"))
  })
}

test "a finding with lists counts once" {
  with_server(() => {
    upload_hosts()
    results = expect_search("x values=10 pause=2", ["worse region=ap|eu host=h1|h2"])
    expect results.findings[0].field("rank") == "1" and results.done.field("findings") == "1"
  })
}

test "a finding doesn't cover a combination that was spared" {
  with_server(() => {
    upload_hosts(["ap,h1", "eu,h1", "eu,h2"])
    results =
      expect_search("x values=10", ["worse region=eu host=h1|h2", "worse region=ap host=h1"])
    expect results.credited().map(it => it.text())
      == ["1980/20 -> 1400/600, 580 extra", "990/10 -> 700/300, 290 extra"]
  })
}

test "a host that broke everywhere isn't listed with one that didn't" {
  with_server(() => {
    upload_hosts(["ap,h1", "eu,h1", "us,h1", "ap,h2", "eu,h2"])
    results = expect_search("x values=10", ["worse host=h1", "worse region=ap|eu host=h2"])
    expect results.credited().map(it => it.extra_failures) == [870, 580]
  })
}

test "only hosts that were hit alike are listed together" {
  with_server(() => {
    upload_unlike_hosts()
    results = expect_search("x values=10", ["worse host=dead", "worse host=a|b", "new host=fresh"])
    expect results.credited()[1].text() == "19800/200 -> 14500/5500, 5300 extra"
  })
}

test "a region that broke whole isn't listed for the version that broke elsewhere" {
  with_server(() => {
    var rows = List<Text>()
    for version in 1..=3 {
      rows.push("ap,{version} 990/10 -> 700/300")
      rows.push("us,{version} 9900/100 -> 9900/100")
      rows.push("eu,{version} 9900/100 -> {if version == 2 { "7000/3000" } else { "9900/100" }}")
    }

    _ = upload("region,version", rows)
    options = each("values=10", "")
    results = expect_search("x {options}", ["worse region=eu version=2", "worse region=ap"])
    expect results.credited().map(it => it.extra_failures) == [2_900, 870]
  })
}
