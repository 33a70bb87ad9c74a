// Shows that thin cells that fail like well-known traffic add nothing to the blame.
part of blame

proof fn has_no_surplus(cell: Cell, group: [Cell]) {
  require is_for_one_cell(cell.tally), has_thin_past(cell.tally.counts)
  require is_allowed_for(cell, group), fails_like(cell, group)

  claim cell.tally.against_peers.surplus <= 0
}

proof fn known_cells_have_no_surplus(origin: Origin, group: [Cell]) {
  require origin.is_judged_fairly()
  require every cell in group { origin.cells.has(cell) and is_known(cell, origin) }

  claim group.sum(cell => cell.tally.against_peers.surplus) <= 0

  prove every cell in group {
    every common: List<Int> {
      if has_thin_past(cell.tally.counts)
          and is_one_or_two(common, origin.attribute_count)
          and fails_like(cell, around(origin.cells, cell, common)) {
        cell.tally.against_peers.surplus <= 0
      }
    }
  } by {
    has_no_surplus(cell, around(origin.cells, cell, common))
  }
}
