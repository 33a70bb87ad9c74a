// Decides a thin cell's usual failure rate, which its extra failures are measured from.
import ./counts { Counts }
import ./evidence { Surprise, stands_out }

// Peers agree if their rates differ by no more than this share of the highest, or by luck.
const agreeing_share = 0.25

// Luck may move a rate by this many standard deviations.
const lucky_deviations = 3

// But it seldom leaves the peers this many times nearer to each other than to an estimate.
const max_gaps = 10

// Peers that have just the same rate could still have been this many failures apart.
const spare_failures = 2

// `fitted` is the cell's rate from regression.stet. The first of these that applies is the answer:
// 1. Its own rate, if that stands out even from its most fragile peers'.
// 2. Its peers' rate, if they agree on one and the estimate below is far from it. The corrections
//    in a fit needn't add up: three labels that each failed 10%, where other traffic failed 1%,
//    would give 28%.
// 3. The rate of a group of three labels that clearly failed more, which the fit doesn't see.
// 4. The fitted rate.
pub fn rate_for(
  own: Counts,
  most_fragile: Counts,
  peers: PeerRates,
  fitted: F64,
  needed: Surprise,
) -> F64 {
  if stands_out(own, most_fragile, needed) { return own.failure_rate() }

  estimate = peers.fragile_triple else fitted
  if peers.rule_out(estimate) { peers.pooled.failure_rate() } else { estimate }
}

// The normal failure rates of one cell's peers.
pub type PeerRates {
  lowest: F64 = 1,
  highest: F64 = 0,
  pooled: Counts = Counts {},
  variance: F64 = 0,            // The sum of theirs, since the luck of each goes into the fit.
  coarsest: F64 = 0,            // The most that one failure adds to any of them.
  fragile_triple: F64? = none,  // That of the last one that was marked.
}

pub fn PeerRates.new() -> PeerRates { PeerRates {} }

pub fn PeerRates.add(edit self, peer: Counts) {
  requests = F64(peer.requests())
  @lowest = min(@lowest, peer.failure_rate())
  @highest = max(@highest, peer.failure_rate())
  @pooled = @pooled.plus(peer)
  @variance += F64(peer.failures + 1) * F64(peer.successes + 1) / requests.powi(3)
  @coarsest = max(@coarsest, 1 / requests)
}

// Marks a peer that was added as one that shares three labels, and clearly failed more.
pub fn PeerRates.mark_fragile_triple(edit self, peer: Counts) {
  @fragile_triple = peer.failure_rate()
}

// Whether the peers agree on a rate, and an estimate is far from it. One that's only off by luck
// has to stay, as luck in other cells makes up for it. Replacing it would make their sum lean.
fn PeerRates.rule_out(self, estimate: F64) -> Bool {
  if @pooled.requests() == 0 { return false }

  gap = @highest - @lowest
  luck = min(lucky_deviations * @variance.sqrt(), max_gaps * gap + spare_failures * @coarsest)
  they_agree = gap <= max(agreeing_share * @highest, luck)
  is_near = @lowest - gap - luck <= estimate <= @highest + gap + luck
  they_agree and not is_near
}
