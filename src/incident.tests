import ./samples
import ./tallies { tally_of }

test "a group's tally has the cells with all of its labels" {
  sample = samples.from_rows("region,version", [
    "eu,1 99/1 -> 198/2",
    "eu,2 297/3 -> 360/40",
    "us,2 495/5 -> 594/6",
  ])

  (eu, second) = (Label { attribute: 0, value: 0 }, Label { attribute: 1, value: 1 })
  expect tally_of(sample.cells, []).size() == 1_200
  expect tally_of(sample.cells, [second]).counts.normal.failures == 8
  expect tally_of(sample.cells, [eu, second]).extra() == 36 * evidence.one_failure

  // There's everything, two groups for each attribute, and one for each cell.
  expect most_groups(sample.attributes, sample.cells.size) == 8
}
