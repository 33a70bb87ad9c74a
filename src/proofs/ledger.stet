// Shows that a share of the cells is a share of the rows, and that an entry loses none of them.
part of ledger

pub proof fn a_share_is_its_rows(about: Incident, shown: Names, entries: [Entry], labels: [Label]) {
  require about.spells(shown, labels)

  claim every measure: Measure {
    count_in(share(about.cells, entries, labels), measure)
      == count_rows(about, shown, entries, measure)
  } by {
    prove every row in about.rows { row.has(shown) == has_labels(row.values, labels) } by {
      incident.names_pick_the_same_rows(about, shown, labels, row)
    }

    incident.counts_are_the_rows(
      about.cells,
      about.rows,
      values => has_labels(values, labels)
        and not any entry in entries { has_labels(values, entry.labels) },
      measure,
    )
  }
}

proof fn taking_splits_what_is_open(
  cells: [Cell],
  entries: [Entry],
  entry: Entry,
  measure: Measure,
) {
  claim count_in(share(cells, entries, []), measure)
    == count_in(share(cells, entries, entry.labels), measure)
      + count_in(share(cells, entries + [entry], []), measure)

  if cells.last() is some(last) {
    taking_splits_what_is_open(cells[..cells.size - 1], entries, entry, measure)
    prove is_taken(last, entries + [entry]) == (is_taken(last, entries) or last.has(entry.labels))
  }
}

// A cell has the labels of just the slice that has its value.
proof fn a_cell_is_in_its_slice(slices: Slices, added: [Entry], cell: Cell) {
  require slices.are_named_in(added)

  claim every at, entry in added { cell.has(entry.labels) == (slices.position_of(cell) == at) }
}

proof fn a_share_grows_by_a_cell(cells: [Cell], at: Int, entries: [Entry], labels: [Label]) {
  require 0 <= at < cells.size

  spec cell = cells[at]

  claim every measure: Measure {
    count_in(share(cells[..at + 1], entries, labels), measure)
      == count_in(share(cells[..at], entries, labels), measure)
        + if cell.has(labels) and not is_taken(cell, entries) {
          cell.tally.counts.count(measure)
        } else {
          0
        }
  }
}

proof fn shares_are_equal(
  cells: [Cell],
  one: [Entry],
  other: [Entry],
  labels: [Label],
  measure: Measure,
) {
  require every cell in cells {
    if cell.has(labels) { is_taken(cell, one) == is_taken(cell, other) }
  }

  claim count_in(share(cells, one, labels), measure)
    == count_in(share(cells, other, labels), measure)

  if cells.size > 0 {
    shares_are_equal(cells[..cells.size - 1], one, other, labels, measure)
  }
}

// Slices don't overlap, so taking them all at once is like taking each in turn.
proof fn slices_split_what_is_open(
  cells: [Cell],
  entries: [Entry],
  slices: Slices,
  added: [Entry],
  done: Int,
  measure: Measure,
) {
  require slices.are_counted_in(added, cells, entries), 0 <= done <= added.size
  require is_balanced(cells, entries, measure)
  decreases done

  claim is_balanced(cells, entries + added[..done], measure)

  if done > 0 {
    earlier = entries + added[..done - 1]
    entry = added[done - 1]
    slices_split_what_is_open(cells, entries, slices, added, done - 1, measure)
    prove every cell in cells {
      if cell.has(entry.labels) { is_taken(cell, earlier) == is_taken(cell, entries) }
    } by {
      a_cell_is_in_its_slice(slices, added, cell)
    }

    shares_are_equal(cells, earlier, entries, entry.labels, measure)
    taking_splits_what_is_open(cells, earlier, entry, measure)
  }
}

proof fn a_member_has_one_key(
  cells: [Cell],
  cell: Cell,
  labels: [Label],
  attributes: List<AttributeNumber>,
) {
  require every attribute: AttributeNumber {
    attributes.has(attribute) == any label in labels { label.attribute == attribute }
  }

  claim identical(
    cells.filter(other => is_same_member(other, cell, labels)),
    cells.filter(other => values_for(other, attributes) == values_for(cell, attributes)),
  )

  prove every other in cells {
    is_same_member(other, cell, labels)
      == (values_for(other, attributes) == values_for(cell, attributes))
  }
}
