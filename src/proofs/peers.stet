// Shows that a cell's most fragile peers cover each group that it was offered.
part of peers

spec fn Peers.cover(self, successes: Int, failures: Int) -> Bool {
  successes + failures < 100 or @most_fragile is some(best) and covers(best, successes, failures)
}

spec fn Peers.improve_on(self, before: Peers) -> Bool {
  if before.most_fragile is some(was) { @cover(was.successes, was.failures) }
}

// Says that each thin cell's peers take in its group for these attributes.
spec fn have_met(peers: [Peers], cells: [MapEntry<Values, Periods>], attributes: [Int]) -> Bool {
  peers.size == cells.size and every at, cell in cells {
    if has_thin_past(cell.value) {
      peers[at].cover(
        count_around(cells, cell.key, attributes, :normal_successes),
        count_around(cells, cell.key, attributes, :normal_failures),
      )
    }
  }
}

spec fn all_improve(peers: [Peers], before: [Peers]) -> Bool {
  peers.size == before.size and every at, was in before { peers[at].improve_on(was) }
}

proof fn meetings_are_kept(
  peers: [Peers],
  before: [Peers],
  cells: [MapEntry<Values, Periods>],
  attributes: [Int],
) {
  require all_improve(peers, before), have_met(before, cells, attributes)

  claim have_met(peers, cells, attributes)
}
