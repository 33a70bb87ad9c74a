// Estimates each cell's usual failure rate from the groups around it, by least squares. A rate is
// the overall one, plus a correction for each well-known group that the cell is in.
//
// Only counts of requests decide which groups take part, so luck in the failures can't make the
// estimates lean. For the same reason, a rate may stray a little below 0 or above 1.
//
// But corrections needn't add up. Three labels that each failed 10%, where other traffic failed 1%,
// would give 28%. So peers that agree overrule the fit.
import ./counts { Counts, Periods }
import ./division { Division }

// Groups overlap, so correcting one disturbs the others, by less in each round.
const rounds = 8

// Corrects `rates`, until they give each well-known group about the normal failures that it had.
pub fn fit(edit rates: [F64], cells: [Periods], take divisions: List<Division>) {
  // If two attributes explain a difference equally well, it goes to the first. That should be the
  // one that can carry it over to the most troubled traffic, as a device can to a new host.
  divisions.sort_by_int(groups => -well_known_traffic(groups.totals(cells)))
  for _ in 0..rounds {
    for groups in divisions { correct(edit rates, cells, groups) }
  }
}

fn well_known_traffic(groups: [Periods]) -> Int {
  groups.sum(group => if group.normal.is_enough() { group.troubled.requests() } else { 0 })
}

fn correct(edit rates: [F64], cells: [Periods], groups: Division) {
  totals = groups.totals(cells)
  var gaps = totals.map(total => F64(total.normal.failures))
  for at, counts in cells {
    gaps[Int(groups.group_of[at])] -= rates[at] * F64(counts.normal.requests())
  }

  for at, number in groups.group_of {
    group = totals[Int(number)].normal
    if group.is_enough() { rates[at] += gaps[Int(number)] / F64(group.requests()) }
  }
}

// The normal failure rates of one cell's peers.
pub type PeerRates {
  lowest: F64 = 1,
  highest: F64 = 0,
  pooled: Counts = Counts {},
  variance: F64 = 0,  // The sum of theirs, since the luck of each goes into the fit.
  coarsest: F64 = 0,  // The most that one failure adds to any of them.
}

pub fn PeerRates.new() -> PeerRates { PeerRates {} }

pub fn PeerRates.add(edit self, peer: Counts) {
  requests = F64(peer.requests())
  @lowest = min(@lowest, peer.failure_rate())
  @highest = max(@highest, peer.failure_rate())
  @pooled = @pooled.plus(peer)
  @variance += F64(peer.failures + 1) * F64(peer.successes + 1) / requests.powi(3)
  @coarsest = max(@coarsest, 1 / requests)
}

// Returns the peers' rate if they agree on one and the fit is far from it, and otherwise the fit.
pub fn PeerRates.overrule(self, fitted: F64) -> F64 {
  if @pooled.requests() == 0 { return fitted }

  // A fit that's off by luck has to stay, as luck in other cells makes up for it. Replacing it
  // would make their sum lean. But luck seldom leaves peers ten times nearer to each other than to
  // the fit.
  gap = @highest - @lowest
  luck = min(3 * @variance.sqrt(), 10 * gap + 2 * @coarsest)
  they_agree = gap <= max(@highest / 4, luck)
  is_near = @lowest - gap - luck <= fitted <= @highest + gap + luck
  if they_agree and not is_near { @pooled.failure_rate() } else { fitted }
}
