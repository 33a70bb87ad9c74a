import ./samples

test "a group's tally has the cells with all of its labels" {
  sample = samples.from_rows("region,version", [
    "eu,1 1/100 2/200",
    "eu,2 3/300 40/400",
    "us,2 5/500 6/600",
  ])

  (eu, second) = (Label { attribute: 0, value: 0 }, Label { attribute: 1, value: 1 })
  expect tally_of(sample.cells, []).size() == 1_200
  expect tally_of(sample.cells, [second]).counts.normal.failures == 8
  expect tally_of(sample.cells, [eu, second]).extra() == 36 * evidence.one_failure

  // There's everything, two groups for each attribute, and one for each cell.
  expect most_groups(sample.attributes, sample.cells.size) == 8
}
