// Shows that a tally still adds up after one more cell.
part of tallies

proof fn one_more_adds_up(before: Tally, after: Tally, cells: [Cell], cell: Cell) {
  require adds_up(before, cells)
  require after.counts == before.counts.plus(cell.tally.counts)
  require after.against_past == before.against_past.plus(cell.tally.against_past)
  require after.against_peers == before.against_peers.plus(cell.tally.against_peers)

  claim adds_up(after, cells + [cell])
}
