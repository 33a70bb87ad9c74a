// Traffic that the normal period barely saw: when it's blamed, and what it's measured from.
import server/scenarios
import ../main { with_server }
import ./client { ask, expect_search, reply_to, upload }

with scenarios

// The attributes of a grid, without a region and with one.
const by_device = "device,endpoint,host"
const by_region = "region,device,endpoint,host"

// Returns a row for each of five endpoints on each of five hosts. `values` are those that come
// before the endpoint.
fn grid(values: Str, counts: fn(Int, Int) -> Text) -> List<Text> {
  List.filled_by(25, cell => {
    (endpoint, host) = (1 + cell / 5, 1 + cell % 5)
    "{values},e{endpoint},h{host} {counts(endpoint, host)}"
  })
}

fn steady(values: Str) -> List<Text> { grid(values, (_, _) => "990/10 -> 990/10") }

// Kiosks failed 20% of 250 normal requests, at ten to a cell, and got twenty times busier.
fn kiosks(troubled: Str = "160/40") -> List<Text> {
  grid("kiosk", (e, h) => "{10 - (e + h) % 5}/{(e + h) % 5} -> {troubled}")
}

// The same, but five of the cells have no normal row.
fn kiosks_with_gaps(values: Str = "kiosk", troubled: Str = "160/40") -> List<Text> {
  grid(values, (e, h) => "{if e == h { "none" } else { "8/2" }} -> {troubled}")
}

fn fragile_in_one_region(troubled: Str = "160/40") -> List<Text> {
  steady("ap,phone")
    + kiosks_with_gaps("ap,kiosk", troubled)
    + steady("eu,phone")
    + steady("eu,kiosk")
}

test "kiosks that only got busier aren't blamed" {
  with_server(() => {
    _ = upload(by_device, steady("phone") + each(kiosks(), kiosks_with_gaps()))
    _ = expect_search("x", [])
    expect ask("a", "1 guess x device=kiosk\n2 guess x device=kiosk endpoint=e1 host=h4") == [
      "1 guess no_evidence device=kiosk",
      "2 guess no_evidence device=kiosk endpoint=e1 host=h4",
    ]
  })
}

test "busier kiosks that were fragile in only one region aren't blamed" {
  with_server(() => {
    _ = upload(by_region, fragile_in_one_region())
    _ = expect_search("x", [])
  })
}

test "busier kiosks aren't blamed in a copy, though their cells were thin" {
  with_server(() => {
    _ = upload(by_region, fragile_in_one_region())
    left_out = each("device", "device without=host", "device without=endpoint without=host")
    expect ask("a", "c copy x y without={left_out}") == ["c incident"]
    _ = expect_search("y", [])
  })
}

test "kiosks that only got busier have no extra failures" {
  with_server(() => {
    total = upload(by_device, kiosks())
    expect total.counts() == "200/50 -> 4000/1000" and total.extra_failures.abs() <= 50
    _ = expect_search("x", [])
  })
}

test "busier kiosks have no extra failures where some of their cells lack a normal row" {
  with_server(() => {
    (attributes, rows) =
      each((by_device, steady("phone") + kiosks_with_gaps()), (by_region, fragile_in_one_region()))
    expect upload(attributes, rows).extra_failures.abs() <= 50
  })
}

test "a failing new device is blamed, and the busier kiosks beside it aren't" {
  with_server(() => {
    watches = grid("watch", (_, _) => "none -> 100/100")
    _ = upload(by_device, steady("phone") + kiosks() + watches)
    expect expect_search("x", ["new device=watch"]).credited()[0].counts() == "0/0 -> 2500/2500"
  })
}

test "a failing new host is blamed, and the busier kiosks beside it aren't" {
  with_server(() => {
    new_host = [1, 2, 3, 4, 5].map(e => "phone,e{e},h6 none -> 700/300")
    _ = upload(by_device, steady("phone") + kiosks() + new_host)
    expect expect_search("x", ["new host=h6"]).credited()[0].counts() == "0/0 -> 3500/1500"
  })
}

test "kiosks that really broke are one finding, and got worse" {
  with_server(() => {
    _ = upload(by_device, steady("phone") + kiosks(troubled: "80/120"))
    expect ask("a", "g guess x device=kiosk") == ["g guess worse device=kiosk"]

    credited = expect_search("x", ["worse device=kiosk"]).credited()[0]
    expect credited.counts() == "200/50 -> 2000/3000" and credited.new_traffic is none
    expect 1_950 <= credited.extra_failures <= 2_050
  })
}

test "broken kiosks are one finding with gaps in their past, in one region, or on one endpoint" {
  with_server(() => {
    one_endpoint = [1, 2, 3, 4, 5].map(h => "kiosk,e1,h{h} none -> 0/200")
    (attributes, rows, labels) = each(
      (by_device, steady("phone") + kiosks_with_gaps(troubled: "80/120"), "device=kiosk"),
      (by_region, fragile_in_one_region(troubled: "80/120"), "region=ap device=kiosk"),
      (by_device, steady("phone") + kiosks() + one_endpoint, "device=kiosk endpoint=e1"),
    )
    _ = upload(attributes, rows)
    _ = expect_search("x", ["worse {labels}"])
  })
}

// It takes four labels to pick out the fragile traffic, and each of its cells has just one period.
fn upload_with_hidden_traffic(troubled: Str) {
  rows = List.filled_by(1_600, cell => {
    (kind, e, h) = (cell / 100, 1 + cell / 10 % 10, 1 + cell % 10)
    hidden = if (e + h) % 2 == 0 { Text("7/3 -> none") } else { "none -> {troubled}" }
    counts = if kind == 0 { hidden } else { "199/1 -> 199/1" }
    "{1 + kind / 8},{1 + kind / 4 % 2},{1 + kind / 2 % 2},{1 + kind % 2},e{e},h{h} {counts}"
  })

  _ = upload("region,version,device,plan,endpoint,host", rows)
}

const hidden_labels = "region=1 version=1 device=1 plan=1"

test "a group of four labels isn't new if it fails as it always did" {
  with_server(() => {
    upload_with_hidden_traffic("7/3")
    _ = expect_search("x depth={each(3, 4)}", [])
    expect ask("a", "g guess x {hidden_labels}") == ["g guess no_evidence {hidden_labels}"]
  })
}

test "a group of four labels is new if it fails far more than it did" {
  with_server(() => {
    upload_with_hidden_traffic("1/9")
    results = expect_search("x depth=4", ["new {hidden_labels}"])
    expect results.credited()[0].counts() == "350/150 -> 50/450"
  })
}

test "a hundred normal requests don't excuse a tenfold rise, though it could be luck" {
  with_server(() => {
    var rows = List<Text>()
    for host in 0..10 {
      rows.push("1,h{host} 9900/100 -> 9900/100")
      rows.push("2,h{host} {if host == 0 { "9/1" } else { "10/0" }} -> 9000/1000")
    }

    _ = upload("version,host", rows)
    expect expect_search("x", ["new version=2"]).credited()[0].counts() == "99/1 -> 90000/10000"
  })
}

// Kiosks get a thousand times busier in four regions, and fail 1%. `first` is their normal counts
// in the first region.
fn upload_rare_kiosks(first: Str) {
  var rows = List<Text>()
  for region in 0..4 {
    rows.push("{region},phone 99900/100 -> 99900/100")
    rows.push("{region},kiosk {if region == 0 { first } else { "25/0" }} -> 24750/250")
  }

  _ = upload("region,device", rows)
}

test "a hundred normal requests without a failure don't excuse busier kiosks" {
  with_server(() => {
    upload_rare_kiosks("25/0")
    expect expect_search("x", ["new device=kiosk"]).credited()[0].counts() == "100/0 -> 99000/1000"
  })
}

test "a hundred normal requests with one failure excuse busier kiosks" {
  with_server(() => {
    upload_rare_kiosks("24/1")
    _ = expect_search("x", [])
    expect ask("a", "g guess x device=kiosk") == ["g guess no_evidence device=kiosk"]
  })
}

// No rate changes, but phones get much busier in the EU. `normal` is what was seen of them there.
fn busier_phones(normal: Str) -> List<Text> {
  [
    "us,kiosk 8000/2000 -> 8000/2000",
    "us,phone 99000/1000 -> 99000/1000",
    "eu,kiosk 9900/100 -> 9900/100",
    "eu,phone {normal} -> 19800/200",
  ]
}

test "busier traffic has no extra failures, if it fails as all its peers did" {
  with_server(() => {
    expect upload("region,device", busier_phones(each("98/1", "none"))).extra_failures.abs() <= 20

    guess = reply_to("g guess x region=eu device=phone")
    expect guess.gist() == "g guess no_evidence region=eu device=phone"
    expect guess.figures("matched").extra_failures.abs() <= 20
    _ = expect_search("x", [])
  })
}

test "busier traffic doesn't get its region blamed for a few broken TVs" {
  with_server(() => {
    _ = upload("region,device", busier_phones(each("98/1", "none")) + ["eu,tv 90/0 -> 0/90"])
    expect expect_search("x", []).done.figures("too_small").text() == "90/0 -> 0/90, 90 extra"
  })
}

// New traffic has three labels, each of which failed 10% by itself.
fn corner(troubled: Str) -> List<Text> {
  [
    "us,phone,paid 9900/100 -> 9900/100",
    "eu,phone,paid 9000/1000 -> 9000/1000",
    "us,kiosk,paid 9000/1000 -> 9000/1000",
    "us,phone,free 9000/1000 -> 9000/1000",
    "eu,kiosk,free none -> {troubled}",
  ]
}

test "new traffic that fails far more than all its peers is found, and measured from them" {
  with_server(() => {
    _ = upload("region,device,plan", corner("7500/2500"))
    credited = expect_search("x", ["new device=kiosk plan=free"]).credited()[0]
    expect credited.counts() == "0/0 -> 7500/2500" and 1_400 <= credited.extra_failures <= 1_600

    guess = reply_to("g guess x region=eu device=kiosk plan=free")
    expect guess.word("verdict") == "new" and guess.figures("matched") == credited
  })
}

test "new traffic that fails as all its peers did has no extra failures" {
  with_server(() => {
    expect upload("region,device,plan", corner("9000/1000")).extra_failures.abs() <= 100
    _ = expect_search("x", [])
  })
}

test "where its peers disagree, new traffic is measured from all that its labels seem to do" {
  with_server(() => {
    _ = upload("region,device,plan", [
      "us,phone,paid 9900/100 -> 9900/100",
      "eu,phone,paid 9500/500 -> 9500/500",
      "us,kiosk,paid 9000/1000 -> 9000/1000",
      "us,phone,free 8500/1500 -> 8500/1500",
      "eu,kiosk,free none -> 7500/2500",
    ])
    _ = expect_search("x", [])

    guess = reply_to("g guess x region=eu device=kiosk plan=free")
    expect guess.word("verdict") == "no_evidence"
      and guess.figures("matched").extra_failures == -294
  })
}
