// Groups that are below the minimum size, such as small customers who broke.
import server/scenarios
import ../main { with_server }
import ./client { ask, expect_search, upload }

with scenarios

// Two large customers are fine, and two small ones in this region fail every request.
fn two_small_customers(region: Str = "eu") -> List<Text> {
  [
    "big1,eu 99900/100 -> 99900/100",
    "big2,us 99900/100 -> 99900/100",
    "s1,{region} 60/0 -> 0/60",
    "s2,{region} 60/0 -> 0/60",
  ]
}

test "two small customers are set aside, and their region isn't blamed" {
  with_server(() => {
    _ = upload("customer,region", two_small_customers())
    expect expect_search("x", []).done.figures("too_small").text() == "120/0 -> 0/120, 120 extra"
    expect ask("a", "g guess x region=eu") == ["g guess worse region=eu"]
  })
}

test "a lower minimum size names small customers" {
  with_server(() => {
    _ = upload("customer,region", two_small_customers(), "min=50")
    _ = expect_search("x", ["worse customer=s1", "worse customer=s2"])
  })
}

test "a larger customer that broke beside small ones is the only finding" {
  with_server(() => {
    _ = upload("customer,region", two_small_customers() + ["mid,eu 999/1 -> 500/500"])
    results = expect_search("x", ["worse customer=mid"])
    expect results.credited()[0].text() == "999/1 -> 500/500, 499 extra"
    expect results.done.figures("too_small").text() == "120/0 -> 0/120, 120 extra"
  })
}

test "a region that has only broken small customers is blamed" {
  with_server(() => {
    _ = upload("customer,region", two_small_customers("ap"))
    expect expect_search("x", ["worse region=ap"]).credited()[0].counts() == "120/0 -> 0/120"
  })
}

test "small customers aren't set aside in a copy without them, so their region is blamed" {
  with_server(() => {
    _ = upload("customer,region", two_small_customers())
    expect ask("a", "c copy x y without=customer") == ["c incident"]
    expect expect_search("y", ["worse region=eu"]).all_of_first()
      == "100020/100 -> 99900/220, 120 extra"
  })
}

// `large` is the counts of the one large customer, in each period.
fn many_small_customers(large: Str) -> List<Text> {
  ["large {large} -> {large}"] + List.filled_by(2_000, at => "c{at} 60/0 -> 0/60")
}

test "thousands of small customers are set aside, if they're a sliver of the traffic" {
  with_server(() => {
    _ = upload("customer", many_small_customers("9990000/10000"))
    expect expect_search("x", []).done.figures("too_small").text()
      == "120000/0 -> 0/120000, 120000 extra"
  })
}

test "everything is blamed if small customers are much of the traffic, or none stands out" {
  with_server(() => {
    mild = List.filled_by(2_000, at => "c{at} 10/0 -> {if at % 20 == 0 { "9/1" } else { "10/0" }}")
    (rows, credited) = each(
      (many_small_customers("99900/100"), "219900/100 -> 99900/120100"),
      (mild, "20000/0 -> 19900/100"),
    )
    _ = upload("customer", rows)
    expect expect_search("x", ["worse"]).credited()[0].counts() == credited
  })
}

test "a group with no troubled requests is too small, unless the minimum size is 0" {
  with_server(() => {
    (min_size, verdict) = each((0, "no_evidence"), (1, "too_small"))
    rows: List<Text> = ["old 990/10 -> none", "tiny 20/0 -> 0/20", "big 990/10 -> 990/10"]
    _ = upload("host", rows, "min={min_size}")
    expect ask("a", "g guess x host=old") == ["g guess {verdict} host=old"]
    expect expect_search("x", ["worse host=tiny"]).credited()[0].extra_failures == 20
  })
}
