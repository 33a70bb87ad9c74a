// Shows that cells hold the rows, that names pick the same rows as numbers, and that thin cells
// are allowed for their groups.
part of incident

spec fn are_made_from(cells: [Cell], entries: [MapEntry<Values, Periods>]) -> Bool {
  cells.size == entries.size and every at, cell in cells {
    cell.values == entries[at].key and cell.tally.counts == entries[at].value
  }
}

proof fn groups_are_kept(
  cells: [Cell],
  entries: [MapEntry<Values, Periods>],
  cell: Cell,
  common: [Int],
  measure: Measure,
) {
  require are_made_from(cells, entries)

  claim count_in(around(cells, cell, common), measure)
    == division.count_around(entries, cell.values, common, measure)
  claim count_in(around(cells, cell, common), measure) >= 0

  if cells.size > 0 {
    groups_are_kept(cells[..cells.size - 1], entries[..cells.size - 1], cell, common, measure)
  }
}

proof fn baselines_allow_for_groups(
  cells: [Cell],
  entries: [MapEntry<Values, Periods>],
  cell: Cell,
  baseline: Counts,
  common: [Int],
) {
  spec successes = division.count_around(entries, cell.values, common, :normal_successes)
  spec failures = division.count_around(entries, cell.values, common, :normal_failures)

  require are_made_from(cells, entries), cell.is_judged_by(baseline)
  require successes + failures < 100 or evidence.covers(baseline, successes, failures)

  claim is_allowed_for(cell, around(cells, cell, common))

  groups_are_kept(cells, entries, cell, common, :normal_successes)
  groups_are_kept(cells, entries, cell, common, :normal_failures)
}

pub proof fn names_pick_the_same_rows(about: Incident, shown: Names, labels: [Label], row: Row) {
  require about.spells(shown, labels), row.is_numbered_by(about.attributes)

  claim row.has(shown) == has_labels(row.values, labels)

  prove if has_labels(row.values, labels) {
    every name, choice in shown { row.field(name) is some(value) and choice.has(value) }
  } by {
    prove every name, choice in shown { row.field(name) is some(value) and choice.has(value) } by {
      some_value = match choice {
        :one(only) => only
        :several(values) => values[0]
      }

      prove choice.has(some_value)
    }
  }
}

// So any choice of cells has the same counts as the rows that were added to them.
pub proof fn counts_are_the_rows(
  cells: [Cell],
  rows: [Row],
  is_chosen: fn(Values) -> Bool,
  measure: Measure,
) {
  require holds_rows(cells, rows)

  claim count_in(cells.filter(cell => is_chosen(cell.values)), measure)
    == rows.sum(row => if is_chosen(row.values) { row.count(measure) } else { 0 })

  regroup(cells, rows, row => row.values, is_chosen, row => row.count(measure))
}

pub proof fn cells_hold_every_row(about: Incident) {
  claim every measure: Measure {
    count_in(about.cells, measure) == about.rows.sum(row => row.count(measure))
  } by {
    counts_are_the_rows(about.cells, about.rows, _ => true, measure)
  }
}

spec fn total_at<T: Exact>(
  values: Values,
  items: [T],
  home: fn(T) -> Values,
  amount: fn(T) -> Int,
) -> Int {
  items.sum(item => if home(item) == values { amount(item) } else { 0 })
}

// Items can be added up cell by cell, if each has its `home` in one.
proof fn regroup<T: Exact>(
  cells: [Cell],
  items: [T],
  home: fn(T) -> Values,
  is_chosen: fn(Values) -> Bool,
  amount: fn(T) -> Int,
) {
  require cells.all_distinct(cell => cell.values)
  require every item in items {
    any cell in cells { cell.values == home(item) }
  }

  claim cells.sum(cell => if is_chosen(cell.values) {
    total_at(cell.values, items, home, amount)
  } else {
    0
  }) == items.sum(item => if is_chosen(home(item)) { amount(item) } else { 0 })

  if items.last() is some(last)
      and cells.find_where(cell => cell.values == home(last)) is some(at) {
    earlier = items[..items.size - 1]
    regroup(cells, earlier, home, is_chosen, amount)
    sum_differs_at(
      cells,
      at,
      cell => if is_chosen(cell.values) { total_at(cell.values, items, home, amount) } else { 0 },
      cell => if is_chosen(cell.values) { total_at(cell.values, earlier, home, amount) } else { 0 },
    )
  }
}
