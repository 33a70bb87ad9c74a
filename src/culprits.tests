// Which small slices a search sets aside.
import random
import ./drawn/customers
import ./drawn/seeds { expect_seldom }
import ./samples { spelled }
import ./search { Search, explain, run }
import ./tallies { tally_of }

test "a spike in a group that's too small is pinned on nobody" {
  about = samples.from_rows("region,device", [
    "eu,fridge 99/0 -> 0/99",
    "eu,phone 990/10 -> 990/10",
    "us,phone 990/10 -> 990/10",
  ])

  var search = Search(about, 3)
  expect run(edit search).is_empty()
  expect search.book.total(:too_small).counts.troubled.failures == 99
}

test "small groups that were hit together are blamed together" {
  expect explain("region,device", [
    "eu,fridge 99/0 -> 0/99",
    "eu,watch 10/0 -> 0/10",
    "us,phone 990/10 -> 990/10",
  ]) == ["worse eu"]
}

test "racks of small hosts are named however many broke, and scattered hosts are set aside" {
  // Each rack has two hosts of 60 requests. One more host is broken beside each large one.
  (broken_racks, scattered) = (each(2, 30), each(0, 40))
  var rows = List<Text>()
  for host in 0..1_200 {
    rows.push("{host / 2},h{host} 60/0 -> {if host / 2 < broken_racks { "0/60" } else { "60/0" }}")
  }

  for rack in 0..scattered {
    rows.append(["x{rack},large{rack} 999/1 -> 999/1", "x{rack},small{rack} 60/0 -> 0/60"])
  }

  about = samples.from_rows("rack,host", rows)
  var search = Search(about, each(1, 3))
  expect run(edit search).map(found => spelled(about, found.labels))
    == List.filled_by(broken_racks, rack => List.filled(1, "{rack}"))
  expect search.book.total(:too_small).size() == 60 * scattered
}

test "a few small customers get no group blamed, and only they are set aside" {
  set_time_limit(120s)
  var rng = random.new(each(0..10))
  outage = customers.draw(edit rng, each(2, 5, 40), is_noisy: false)
  var search = Search(outage.about, each(1, 3))
  expect run(edit search).is_empty()
  for at, cell in outage.about.cells { expect search.book.is_open[at] or outage.hits(cell) }
}

test "among noisy customers, a group is blamed only if luck gave it a fifth of its extra failures" {
  set_time_limit(120s)
  expect_seldom(40, one_in: 10, rng => {
    outage = customers.draw(edit rng, 5, is_noisy: true)
    var search = Search(outage.about, 3), open = copy outage.about.cells
    findings = run(edit search)
    for entry in search.book.entries {
      hit = tally_of(open.filter(cell => outage.hits(cell)), entry.labels)
      open.retain(cell => not cell.has(entry.labels))
      if entry.reason is :too_small {
        expect entry.tally == hit
      } else {
        expect 5 * hit.extra() < 4 * entry.tally.extra()
      }
    }

    not findings.is_empty()
  })
}
