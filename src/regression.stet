// Estimates each cell's failure rate from the groups around it, by least squares. A rate is the
// overall one, plus a correction for each well-known group that the cell is in.
//
// Only counts of requests decide which groups take part, so luck in the failures can't make the
// estimates lean. For the same reason, a rate may stray a little below 0 or above 1.
import ./counts { Periods }
import ./division { Division }

// Groups overlap, so correcting one disturbs the others, by less in each round.
const rounds = 8

// Corrects `rates`, until they give each well-known group about the normal failures that it had.
pub fn fit(edit rates: [F64], cells: [Periods], take divisions: List<Division>) {
  // If two attributes explain a difference equally well, it goes to the first. That should be the
  // one that can carry it over to the most troubled traffic, as a device can to a new host.
  divisions.sort_by_int(groups => -well_known_traffic(groups.totals(cells)))
  for _ in 0..rounds {
    for groups in divisions { correct(edit rates, cells, groups) }
  }
}

fn well_known_traffic(groups: [Periods]) -> Int {
  groups.sum(group => if group.normal.is_enough() { group.troubled.requests() } else { 0 })
}

fn correct(edit rates: [F64], cells: [Periods], groups: Division) {
  totals = groups.totals(cells)
  var gaps = totals.map(total => F64(total.normal.failures))
  for at, counts in cells {
    gaps[Int(groups.group_of[at])] -= rates[at] * F64(counts.normal.requests())
  }

  for at, number in groups.group_of {
    group = totals[Int(number)].normal
    if group.is_enough() { rates[at] += gaps[Int(number)] / F64(group.requests()) }
  }
}
