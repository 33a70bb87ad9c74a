// Adds up cells.
part proofs/tallies

import ./cell { Cell }
import ./counts { Measure }
import ./evidence { Tally }
import ./labels { Filter, Label }

pub spec fn count_in(cells: [Cell], measure: Measure) -> Int {
  cells.sum(cell => cell.tally.counts.count(measure))
}

// Says that `tally` has exactly the totals of these cells.
pub spec fn adds_up(tally: Tally, cells: [Cell]) -> Bool {
  (every measure: Measure { tally.counts.count(measure) == count_in(cells, measure) })
    and tally.against_past.extra == cells.sum(cell => cell.tally.against_past.extra)
    and tally.against_past.surplus == cells.sum(cell => cell.tally.against_past.surplus)
    and tally.against_past.variance == cells.sum(cell => cell.tally.against_past.variance)
    and tally.against_peers.extra == cells.sum(cell => cell.tally.against_peers.extra)
    and tally.against_peers.surplus == cells.sum(cell => cell.tally.against_peers.surplus)
    and tally.against_peers.variance == cells.sum(cell => cell.tally.against_peers.variance)
}

// Adds up the cells that have these labels.
pub fn tally_of(cells: [Cell], labels: [Label]) -> Tally {
  claim adds_up(result, cells.filter(cell => cell.has(labels)))
  claim if result.against_past.extra > 0 {
    any cell in cells { cell.has(labels) and cell.tally.against_past.extra > 0 }
  }

  filter = Filter(labels)
  var tally = Tally {}
  for at, cell in cells {
    invariant adds_up(tally, cells[..at].filter(it => it.has(labels)))

    spec before = tally
    if filter.accepts(cell.values) { tally.add(cell.tally) }
    prove adds_up(tally, cells[..at + 1].filter(it => it.has(labels))) by {
      done = cells[..at].filter(it => it.has(labels))
      if cell.has(labels) {
        prove identical(cells[..at + 1].filter(it => it.has(labels)), done + [cell])
        one_more_adds_up(before, tally, done, cell)
      }
    }
  }

  tally
}

// Adds up the cells that have each key. A key that none has is left out.
pub fn tallies_by<K: Key + Copy>(cells: [Cell], key: fn(Cell) -> K) -> Map<K, Tally> {
  claim every wanted: K {
    adds_up(result.get(wanted) else Tally {}, cells.filter(cell => key(cell) == wanted))
  }

  claim every cell in cells { result.has(key(cell)) }

  var tallies = Map<K, Tally>()
  for at, cell in cells {
    invariant every done in cells[..at] { tallies.has(key(done)) }
    invariant every wanted: K {
      adds_up(tallies.get(wanted) else Tally {}, cells[..at].filter(it => key(it) == wanted))
    }

    spec before = tallies
    tallies.get_or_insert(key(cell), Tally {}).add(cell.tally)
    prove every wanted: K {
      adds_up(tallies.get(wanted) else Tally {}, cells[..at + 1].filter(it => key(it) == wanted))
    } by {
      done = cells[..at].filter(it => key(it) == wanted)
      prove adds_up(before.get(wanted) else Tally {}, done)
      if key(cell) == wanted {
        prove identical(cells[..at + 1].filter(it => key(it) == wanted), done + [cell])
        one_more_adds_up(before.get(wanted) else Tally {}, tallies[wanted], done, cell)
      } else {
        prove identical(cells[..at + 1].filter(it => key(it) == wanted), done)
        prove tallies.get(wanted) == before.get(wanted)
      }
    }
  }

  tallies
}
