import ./samples
import ./tallies { tally_of }

test "a copy merges the cells that differ only in what it leaves out" {
  sample = samples.from_rows("region,host,version", [
    "eu,a,1 99/1 -> 198/2",
    "us,a,2 495/5 -> 594/6",
    "eu,b,1 297/3 -> 360/40",
  ])

  wide = sample.without(["host"])
  expect wide.attributes.map(it => it.name) == ["region", "version"]
  expect wide.cells.map(cell => cell.tally.size()) == [600, 600]
  expect tally_of(wide.cells, wide.parse_labels(["version=1"])).extra() == 36 * evidence.one_failure

  // Its test of chance allows for just the groups that can still be tried.
  narrow = samples.from_rows("region,version", ["eu,1 396/4 -> 558/42", "us,2 495/5 -> 594/6"])
  expect wide.standard == narrow.standard and wide.standard.bar < sample.standard.bar
}

test "a group has the same counts and evidence in a copy, or a copy of that, as in the original" (
  traffic: List<samples.Traffic>,
  is_left_out: [Bool; 4],
) {
  original = samples.from_traffic(traffic, 100)
  names = original.attributes.map(it => it.name)
  left_out = names.filter(name => is_left_out[name.to_int() else panic("a number")])
  at_once = original.without(left_out)
  var in_turn = original.without([])
  for name in reverse left_out { in_turn = in_turn.without([name]) }

  for row in [samples.quiet] + traffic {
    words = [0, 1, 2, 3].filter(at => not is_left_out[at]).map(at => "{at}={row.values[at].name}")
    expected = tally_of(original.cells, original.parse_labels(words))
    expect tally_of(at_once.cells, at_once.parse_labels(words)) == expected
    expect tally_of(in_turn.cells, in_turn.parse_labels(words)) == expected
  }
}
