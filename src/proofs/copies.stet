// Shows that merging cells loses none of the rows, and none of the uploaded cells' evidence.
part of incident

spec fn is_merged(merged: [Cell], cells: [Cell], kept: [AttributeNumber]) -> Bool {
  merged.all_distinct(cell => cell.values)
    and (every cell in cells {
      any whole in merged { whole.values == only(cell.values, kept) }
    })
    and every whole in merged {
      adds_up(whole.tally, cells.filter(cell => only(cell.values, kept) == whole.values))
    }
}

spec fn renumbered(rows: [Row], kept: [AttributeNumber]) -> [Row] {
  rows.map(row => Row { ..row, values: only(row.values, kept) })
}

proof fn renumbering_keeps_counts(
  rows: [Row],
  kept: [AttributeNumber],
  values: Values,
  measure: Measure,
) {
  claim count_for(renumbered(rows, kept), values, measure)
    == rows.sum(row => if only(row.values, kept) == values { row.count(measure) } else { 0 })

  if rows.last() is some(row) {
    earlier = rows[..rows.size - 1]
    renumbering_keeps_counts(earlier, kept, values, measure)
    moved = Row { ..row, values: only(row.values, kept) }
    prove moved.count(measure) == row.count(measure)
  }
}

proof fn merging_keeps_rows(cells: [Cell], rows: [Row], kept: [AttributeNumber], merged: [Cell]) {
  require holds_rows(cells, rows), is_merged(merged, cells, kept)

  claim holds_rows(merged, renumbered(rows, kept))

  prove every whole in merged {
    every measure: Measure {
      whole.tally.counts.count(measure) == count_for(renumbered(rows, kept), whole.values, measure)
    }
  } by {
    counts_are_the_rows(cells, rows, values => only(values, kept) == whole.values, measure)
    renumbering_keeps_counts(rows, kept, whole.values, measure)
  }
}

proof fn uploaded_cells_are_their_own_sources(origin: Origin) {
  require origin.copies.is_empty(), origin.cells.all_distinct(cell => cell.values)

  claim origin.is_divided_into(origin.cells)

  prove every at, cell in origin.cells { identical(origin.sources_of(cell), [cell]) } by {
    a_distinct_cell_is_alone(origin.cells, at)
  }
}

proof fn a_distinct_cell_is_alone(cells: [Cell], at: Int) {
  require 0 <= at < cells.size, cells.all_distinct(cell => cell.values)

  claim identical(cells.filter(cell => cell.values == cells[at].values), [cells[at]])

  if at < cells.size - 1 { a_distinct_cell_is_alone(cells[..cells.size - 1], at) }
}

proof fn extra_failures_need_a_rise(origin: Origin, cells: [Cell]) {
  require origin.is_judged_fairly(), origin.is_divided_into(cells)

  claim every cell in cells {
    if cell.tally.against_past.extra > 0 { origin.has_a_rise_in(cell) }
  }
}

proof fn merging_keeps_sources(
  before: Origin,
  after: Origin,
  cells: [Cell],
  kept: List<AttributeNumber>,
  merged: [Cell],
) {
  require before.is_divided_into(cells), cells.all_distinct(cell => cell.values)
  require identical(after.cells, before.cells), identical(after.copies, before.copies + [kept])
  require is_merged(merged, cells, kept)

  claim after.is_divided_into(merged)

  prove every whole in merged { adds_up(whole.tally, after.sources_of(whole)) } by {
    filter_same(
      before.cells,
      source => after_copies(source.values, after.copies) == whole.values,
      source => only(after_copies(source.values, before.copies), kept) == whole.values,
    )
    a_tally_is_its_sources(before, cells, values => only(values, kept) == whole.values, whole.tally)
  }
}

// So any choice of cells has the same counts and evidence as the uploaded cells that are in them.
proof fn a_tally_is_its_sources(
  origin: Origin,
  cells: [Cell],
  is_chosen: fn(Values) -> Bool,
  tally: Tally,
) {
  require origin.is_divided_into(cells), cells.all_distinct(cell => cell.values)
  require adds_up(tally, cells.filter(cell => is_chosen(cell.values)))

  spec sources =
    origin.cells.filter(source => is_chosen(after_copies(source.values, origin.copies)))

  claim adds_up(tally, sources)

  prove every measure: Measure { tally.counts.count(measure) == count_in(sources, measure) } by {
    sums_agree(origin, cells, is_chosen, cell => cell.tally.counts.count(measure))
  }

  sums_agree(origin, cells, is_chosen, cell => cell.tally.against_past.extra)
  sums_agree(origin, cells, is_chosen, cell => cell.tally.against_past.surplus)
  sums_agree(origin, cells, is_chosen, cell => cell.tally.against_past.variance)
  sums_agree(origin, cells, is_chosen, cell => cell.tally.against_peers.extra)
  sums_agree(origin, cells, is_chosen, cell => cell.tally.against_peers.surplus)
  sums_agree(origin, cells, is_chosen, cell => cell.tally.against_peers.variance)
}

proof fn sums_agree(
  origin: Origin,
  cells: [Cell],
  is_chosen: fn(Values) -> Bool,
  amount: fn(Cell) -> Int,
) {
  require origin.is_divided_into(cells), cells.all_distinct(cell => cell.values)
  require every cell in cells { amount(cell) == origin.sources_of(cell).sum(amount) }

  claim cells.filter(cell => is_chosen(cell.values)).sum(amount)
    == origin.cells.filter(it => is_chosen(after_copies(it.values, origin.copies))).sum(amount)

  prove every cell in cells {
    amount(cell)
      == total_at(cell.values, origin.cells, it => after_copies(it.values, origin.copies), amount)
  }

  filter_sum(cells, cell => is_chosen(cell.values), amount)
  filter_sum(origin.cells, it => is_chosen(after_copies(it.values, origin.copies)), amount)
  sum_same(
    cells,
    cell => if is_chosen(cell.values) { amount(cell) } else { 0 },
    cell => if is_chosen(cell.values) {
      total_at(cell.values, origin.cells, it => after_copies(it.values, origin.copies), amount)
    } else {
      0
    },
  )
  regroup(cells, origin.cells, it => after_copies(it.values, origin.copies), is_chosen, amount)
}
