// Shows that cells hold the rows, that names pick the same rows as numbers, and that thin cells
// are allowed for their groups.
part of incident

spec fn Cell.is_judged_by(self, peers: Counts) -> Bool {
  if peers.successes + peers.failures >= 100 {
    allows_twice(@tally.new.variance, @tally.counts.troubled, peers.successes, peers.failures + 2)
  }
}

spec fn are_made_from(cells: [Cell], entries: [MapEntry<Values, Periods>]) -> Bool {
  cells.size == entries.size and every at, cell in cells {
    cell.values == entries[at].key and cell.tally.counts == entries[at].value
  }
}

proof fn groups_are_kept(
  cells: [Cell],
  entries: [MapEntry<Values, Periods>],
  cell: Cell,
  common: [Int],
  measure: Measure,
) {
  require are_made_from(cells, entries)

  claim count_in(around(cells, cell, common), measure)
    == division.count_around(entries, cell.values, common, measure)
  claim count_in(around(cells, cell, common), measure) >= 0

  if cells.size > 0 {
    groups_are_kept(cells[..cells.size - 1], entries[..cells.size - 1], cell, common, measure)
  }
}

proof fn baselines_allow_for_groups(
  cells: [Cell],
  entries: [MapEntry<Values, Periods>],
  cell: Cell,
  baseline: Counts,
  common: [Int],
) {
  spec successes = division.count_around(entries, cell.values, common, :normal_successes)
  spec failures = division.count_around(entries, cell.values, common, :normal_failures)

  require are_made_from(cells, entries), cell.is_judged_by(baseline)
  require successes + failures < 100 or evidence.covers(baseline, successes, failures)

  claim is_allowed_for(cell, around(cells, cell, common))

  groups_are_kept(cells, entries, cell, common, :normal_successes)
  groups_are_kept(cells, entries, cell, common, :normal_failures)
}

pub proof fn names_pick_the_same_rows(about: Incident, shown: Names, labels: [Label], row: Row) {
  require about.spells(shown, labels), row.is_numbered_by(about.attributes)

  claim row.has(shown) == has_labels(row.values, labels)

  prove if has_labels(row.values, labels) {
    every name, choice in shown { row.field(name) is some(value) and choice.has(value) }
  } by {
    prove every name, choice in shown { row.field(name) is some(value) and choice.has(value) } by {
      some_value = match choice {
        :one(only) => only
        :several(values) => values[0]
      }

      prove choice.has(some_value)
    }
  }
}

// So any choice of cells has the same counts as the rows that were added to them.
pub proof fn counts_are_the_rows(
  cells: [Cell],
  rows: [Row],
  is_chosen: fn(Values) -> Bool,
  measure: Measure,
) {
  require holds_rows(cells, rows)

  claim count_in(cells.filter(cell => is_chosen(cell.values)), measure)
    == rows.sum(row => if is_chosen(row.values) { row.count(measure) } else { 0 })

  regroup(cells, rows, is_chosen, measure)
}

pub proof fn cells_hold_every_row(about: Incident) {
  claim every measure: Measure {
    count_in(about.cells, measure) == about.rows.sum(row => row.count(measure))
  } by {
    counts_are_the_rows(about.cells, about.rows, _ => true, measure)
  }
}

proof fn regroup(cells: [Cell], rows: [Row], is_chosen: fn(Values) -> Bool, measure: Measure) {
  require cells.all_distinct(cell => cell.values)
  require every row in rows {
    any cell in cells { cell.values == row.values }
  }

  claim cells.sum(cell => if is_chosen(cell.values) {
    count_for(rows, cell.values, measure)
  } else {
    0
  }) == rows.sum(row => if is_chosen(row.values) { row.count(measure) } else { 0 })

  if rows.last() is some(row) and cells.find_where(cell => cell.values == row.values) is some(at) {
    earlier = rows[..rows.size - 1]
    regroup(cells, earlier, is_chosen, measure)
    sum_differs_at(
      cells,
      at,
      cell => if is_chosen(cell.values) { count_for(rows, cell.values, measure) } else { 0 },
      cell => if is_chosen(cell.values) { count_for(earlier, cell.values, measure) } else { 0 },
    )
  }
}

proof fn has_no_surplus(cell: Cell, group: [Cell]) {
  require has_thin_past(cell.tally.counts), is_allowed_for(cell, group), fails_like(cell, group)

  claim cell.tally.new.surplus <= 0
}

proof fn one_more_adds_up(before: Tally, after: Tally, cells: [Cell], cell: Cell) {
  require adds_up(before, cells)
  require after.counts == before.counts.plus(cell.tally.counts)
  require after.compared == before.compared.plus(cell.tally.compared)
  require after.new == before.new.plus(cell.tally.new)

  claim adds_up(after, cells + [cell])
}
