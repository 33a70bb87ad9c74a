// Copies of an incident that leave attributes out.
import tasks
import server/scenarios
import ../main { with_server }
import ./client {
  ask, expect_listed, expect_more, expect_search, reply_to, send, upload, upload_hosts,
  upload_request, with_checkout,
}

with scenarios

const two_in_eu: List<Text> = ["eu,h1", "eu,h2"]

test "a copy reports an outage by the attributes that remain, and the original is as it was" {
  with_server(() => {
    upload_hosts(two_in_eu)
    reply = reply_to("c copy x wide without=host")
    start = `{"event":"incident","call":"c","name":"wide","min_size":100,"total":`
    expect reply.line == "{start}{reply.field("total")}}"
    expect reply.figures("total").text() == "11880/120 -> 11300/700, 580 extra"
    expect_listed(`["wide","x"]`)
    expect expect_search("wide", ["worse region=eu"]).all_of_first()
      == "3960/40 -> 3380/620, 580 extra"
    _ = expect_search("x", ["worse region=eu host=h2", "worse region=eu host=h1"])
  })
}

test "a copy outlasts its original, and what it left out can't be named" {
  with_server(() => {
    upload_hosts(two_in_eu)
    expect ask("a", "c copy x wide without=host\nd drop x") == ["c incident", "d ok"]

    eu = "3960/40 -> 3380/620, 580 extra"
    guess = reply_to("g guess wide region=eu")
    expect guess.gist() == "g guess worse region=eu" and guess.figures("matched").text() == eu
    expect ask("a", "g guess wide host=h1") == ["g error unknown"]
    expect ask("a", "s search wide pause=0") == ["s started", "s paused"]
    expect ask("a", "x exclude s host=h1") == ["x error unknown"]
    expect reply_to("x exclude s region=eu").figures("removed").text() == eu
    _ = expect_more([])
    expect ask("a", "d drop wide\ng guess wide") == ["d ok", "g error unknown"]
  })
}

test "a copy's findings can have lists" {
  with_server(() => {
    upload_hosts()
    (left_out, finding, figures) = each(
      ("host", "worse region=ap|eu", "7920/80 -> 6760/1240, 1160 extra"),
      ("region", "worse host=h1|h2", "5940/60 -> 4780/1220, 1160 extra"),
    )
    expect ask("a", "c copy x y without={left_out}") == ["c incident"]
    results = expect_search("y values=10", [finding])
    expect results.all_of_first() == figures
    expect results.findings[0].parts()
        .map(it => (it.figures.extra_failures, it.figures.new_traffic))
      == [(580, none), (580, none)]
  })
}

test "a copy keeps the minimum size" {
  with_server(() => {
    upload_hosts(two_in_eu, "min=5000")
    expect reply_to("c copy x wide without=host").field("min_size") == "5000"
    expect ask("a", "g guess wide region=eu") == ["g guess too_small region=eu"]
  })
}

test "a copy can be copied, and a repeated attribute counts once" {
  with_server(() => {
    rows = List.filled_by(24, cell => {
      (region, host, version) = (["ap", "eu", "us"][cell / 8], 1 + cell / 2 % 4, 1 + cell % 2)
      troubled = if region == "eu" and version == 2 { "700/300" } else { "990/10" }
      "{region},h{host},{version} 990/10 -> {troubled}"
    })

    _ = upload("region,host,version", rows)
    expect ask("a", "c copy x a without=host without=host") == ["c incident"]
    expect expect_search("a", ["worse region=eu version=2"]).all_of_first()
      == "3960/40 -> 2800/1200, 1160 extra"
    expect ask("a", "c copy a b without=region") == ["c incident"]
    expect expect_search("b", ["worse version=2"]).all_of_first()
      == "11880/120 -> 10720/1280, 1160 extra"
    expect ask("a", "c copy a c without=host") == ["c error unknown"]
  })
}

test "a copy can leave out every attribute" {
  with_server(() => {
    upload_hosts(two_in_eu)
    expect ask("a", "c copy x bare without=region without=host") == ["c incident"]
    expect expect_search("bare {each("", "values=10")}", ["worse"]).all_of_first()
      == "11880/120 -> 11300/700, 580 extra"
  })
}

test "a refused copy makes nothing" {
  with_server(() => {
    upload_hosts(two_in_eu)
    for (words, code) in [
      ("", "bad_request"),
      ("x", "bad_request"),
      ("x other", "bad_request"),
      ("x without=host", "bad_request"),
      ("x without=host without=region", "bad_request"),
      ("x other without", "bad_request"),
      ("x other without=host min=5", "bad_request"),
      ("x a/b without=host", "bad_request"),
      ("a/b other without=host", "bad_request"),
      ("none other without=host", "unknown"),
      ("x other without=rack", "unknown"),
      ("x other without=host without=rack", "unknown"),
      ("x other without=period", "unknown"),
      ("x other without=", "unknown"),
      ("x x without=host", "exists"),
    ] {
      expect ask("a", "c copy {words}") == ["c error {code}"]
    }

    expect_listed(`["x"]`)
    expect ask("a", "g guess x host=h1") == ["g guess worse host=h1"]
  })
}

test "a change of mix in what a copy left out isn't called worse, and hides no outage" {
  with_server(() => {
    _ = upload("region,device", [
      "ap,phone 1980/20 -> 1980/20",
      "ap,kiosk 160/40 -> 3200/800",
      "eu,phone 1980/20 -> 1800/200",
      "eu,kiosk 3200/800 -> 160/40",
    ])
    expect ask("a", "c copy x y without=device") == ["c incident"]
    expect ask("a", "g guess y region=ap") == ["g guess mix region=ap"]
    expect expect_search("y", ["worse region=eu"]).all_of_first()
      == "5180/820 -> 1960/240, 180 extra"
  })
}

test "a new host that fails makes its region new in a copy, and not worse" {
  with_server(() => {
    _ = upload("region,host", [
      "eu,h1 990/10 -> 990/10",
      "eu,h2 0/0 -> 700/300",
      "us,h3 990/10 -> 990/10",
    ])
    expect ask("a", "c copy x y without=host") == ["c incident"]
    _ = expect_search("y", ["new region=eu"])
  })
}

test "a finding in a copy isn't narrowed for hosts that it can't name" {
  with_server(() => {
    _ = upload("region,host", [
      "eu,h1 990/10 -> 500/500",
      "us,h1 990/10 -> 700/300",
      "eu,h2 990/10 -> 990/10",
      "us,h2 990/10 -> 990/10",
    ])
    expect ask("a", "c copy x y without=host") == ["c incident"]
    expect expect_search("y", ["worse"]).all_of_first() == "3960/40 -> 3180/820, 780 extra"
  })
}

// Version 1 broke in two regions, where most traffic has moved to version 2. `fixed` is that
// version's counts. The copy `y` has no versions.
fn upload_and_copy_rollout(fixed: Str) {
  var rows: List<Text> = ["us,1 99000/1000 -> 99000/1000"]
  for region in ["ap", "eu"] {
    rows.append(["{region},1 9000/1000 -> 500/500", "{region},2 none -> {fixed}"])
  }

  _ = upload("region,version", rows)
  expect ask("a", "c copy x y without=version") == ["c incident"]
}

test "a group with negative extra failures isn't blamed, though a narrower one can be" {
  with_server(() => {
    upload_and_copy_rollout("8910/90")
    _ = expect_search("y values=5", [])
    for name in ["x", "y"] {
      guess = reply_to("g guess {name} region=ap")
      expect guess.gist() == "g guess no_evidence region=ap"
      expect guess.figures("matched").extra_failures == -410
      expect reply_to("g guess {name} region=ap region=eu").parts().map(it => it.gist())
        == ["no_evidence region=ap", "no_evidence region=eu"]
    }

    expect expect_search("x values=5", ["worse region=ap|eu version=1"]).credited()[0].text()
      == "18000/2000 -> 1000/1000, 800 extra"
  })
}

test "a group is blamed if its new traffic doesn't make up for the part that broke" {
  with_server(() => {
    upload_and_copy_rollout("8100/900")
    credited = expect_search("y values=5", ["worse region=ap|eu"]).credited()[0]
    expect credited.counts() == "18000/2000 -> 17200/2800" and credited.extra_failures == 800
    expect credited.new_traffic is not none
  })
}

test "making and dropping copies changes no other answer, even from a search in progress" {
  with_checkout(() => {
    expect ask("b", "c copy checkout wide without=version") == ["c incident"]
    name = each("checkout", "wide")
    start = "g guess {name} region=eu\ns search {name} pause=1"
    finish = "g guess {name} 'device=Smart TV'\nm more s"
    expected = send("a", start) + send("a", finish)

    begun = send("a", start)
    expect ask("a", "1 copy {name} y without=device\n2 drop y") == ["1 incident", "2 ok"]
    expect ask("b", "3 copy {name} y without=region") == ["3 incident"]
    expect begun + send("a", finish) == expected
  })
}

test "when clients copy and upload under one name at once, only one succeeds" {
  with_checkout(() => {
    requests = [
      "u copy checkout x without=region",
      "u copy checkout x without=device",
      upload_request("x"),
    ]

    replies = simulate(only: [], () => tasks.map_index(3, i => ask("{i}", requests[i])[0]))
    expect replies.sorted() == ["u error exists", "u error exists", "u incident"]
  })
}

test "a copy is made whole or not at all, if its original is dropped at the same time" {
  with_checkout(() => {
    expected = send("a", "g guess checkout region=eu")
    requests: List<Text> = ["c copy checkout x without=device", "d drop checkout"]
    replies = simulate(only: [], () => tasks.map_index(2, i => ask("{i}", requests[i])[0]))
    if replies == ["c incident", "d ok"] {
      expect send("a", "g guess x region=eu") == expected
    } else {
      expect replies == ["c error unknown", "d ok"]
      expect_listed("[]")
    }
  })
}

test "copies count toward the limit of 1,000 incidents" {
  with_checkout(() => {
    copies = List.filled_by(999, at => "c copy checkout {at} without=device")
    expect ask("a", copies.join("\n")) == List.filled(999, Text("c incident"))
    expect ask("a", "c copy checkout x without=device\n{upload_request("x")}")
      == ["c error full", "u error full"]
    expect ask("a", "d drop 0\nc copy checkout x without=device") == ["d ok", "c incident"]
  })
}
