// What a group's cells have to show before it's blamed. Only claims use this module, and they hold
// the code in evidence.stet to it.
part proofs/blame

import ./cell { Cell, is_for_one_cell }
import ./evidence { Verdict, is_beyond_chance }
import ./incident { Incident }
import ./origin { Origin, around, is_allowed_for }
import ./peers { has_thin_past, is_one_or_two }
import ./tallies { count_in }

// **Not the mix.** Says that these cells, taken together, give the evidence that a verdict needs.
pub spec fn bear_out(cells: [Cell], verdict: Verdict, bar: Int) -> Bool {
  match verdict {
    :worse => is_beyond_chance(
      cells.sum(cell => cell.tally.against_past.surplus),
      cells.sum(cell => cell.tally.against_past.variance),
      bar,
    )
    :new => is_beyond_chance(
      cells.sum(cell => cell.tally.against_peers.surplus),
      cells.sum(cell => cell.tally.against_peers.variance),
      bar,
    ) and not held_steady(cells)
    :too_small | :mix | :no_evidence => true
  }
}

// Says that these cells had 100 normal requests in all, and that their failure rate didn't rise.
spec fn held_steady(cells: [Cell]) -> Bool {
  normal = count_in(cells, :normal_successes) + count_in(cells, :normal_failures)
  troubled = count_in(cells, :troubled_successes) + count_in(cells, :troubled_failures)
  normal >= 100
    and count_in(cells, :troubled_failures) * normal <= count_in(cells, :normal_failures) * troubled
}

// Says that a cell fails at no more than twice the odds that this well-known group always did.
pub spec fn fails_like(cell: Cell, group: [Cell]) -> Bool {
  successes = count_in(group, :normal_successes)
  failures = count_in(group, :normal_failures)
  now = cell.tally.counts.troubled
  successes + failures >= 100 and now.failures * successes <= 2 * failures * now.successes
}

// **Busier traffic isn't new,** however much busier it got, if its thin cells each fail like a
// well-known group. A cell that fails more than that by luck is left to the test of chance.
pub proof fn well_known_traffic_is_never_new(about: Incident, group: [Cell]) {
  spec origin = about.origin

  require every cell in group { about.cells.has(cell) }
  require every cell in group {
    every source in origin.sources_of(cell) { is_known(source, origin) }
  }

  claim not bear_out(group, :new, about.standard.bar)

  prove every cell in group { cell.tally.against_peers.surplus <= 0 } by {
    known_cells_have_no_surplus(origin, origin.sources_of(cell))
  }
}

// Says that an uploaded cell isn't thin, or fails like a well-known group around it.
spec fn is_known(cell: Cell, origin: Origin) -> Bool {
  not has_thin_past(cell.tally.counts) or any common: List<Int> {
    is_one_or_two(common, origin.attribute_count)
      and fails_like(cell, around(origin.cells, cell, common))
  }
}
