// Shows that a share of the cells is a share of the rows, and that an entry loses none of them.
part of ledger

pub proof fn a_share_is_its_rows(
  about: Incident,
  shown: Map<Text, Text>,
  entries: [Entry],
  labels: [Label],
) {
  require about.spells(shown, labels)

  claim every measure: Measure {
    count_in(share(about.cells, entries, labels), measure)
      == count_rows(about, shown, entries, measure)
  } by {
    prove every row in about.rows { row.has(shown) == has_labels(row.values, labels) } by {
      incident.names_pick_the_same_rows(about, shown, labels, row)
    }

    incident.counts_are_the_rows(
      about.cells,
      about.rows,
      values => has_labels(values, labels)
        and not any entry in entries { has_labels(values, entry.labels) },
      measure,
    )
  }
}

proof fn taking_splits_what_is_open(
  cells: [Cell],
  entries: [Entry],
  entry: Entry,
  measure: Measure,
) {
  claim count_in(share(cells, entries, []), measure)
    == count_in(share(cells, entries, entry.labels), measure)
      + count_in(share(cells, entries + [entry], []), measure)

  if cells.last() is some(last) {
    taking_splits_what_is_open(cells[..cells.size - 1], entries, entry, measure)
    prove is_taken(last, entries + [entry]) == (is_taken(last, entries) or last.has(entry.labels))
  }
}
