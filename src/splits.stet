// Ways to split a group that's under review, and what its slices show about where the harm is.
import ./counts { Periods }
import ./evidence { Tally }
import ./group { Group, harm, severity }
import ./incident { Incident }
import ./labels { AttributeNumber }

// Shares of a group's traffic or harm. A sizable one is worth a finding's notice.
pub const sizable = 0.1
pub const nearly_all = 0.8

// Slices that divide a group, and what it was split by.
pub data Split { cut: Cut, slices: List<Group> }
pub type Cut = one_attribute | half_of_a_pair | whole_pair

pub type Pair = (AttributeNumber, AttributeNumber)

// The pairs of attributes that a group has room for within `depth`, with the first to try last.
pub fn pairs_for(about: Incident, whole: Group, depth: Size) -> List<Pair> {
  var pairs = List<Pair>()
  if whole.labels.size + 2 > depth { return pairs }
  for first in reverse 0..about.attributes.size {
    for second in reverse first + 1..about.attributes.size { pairs.push((first, second)) }
  }

  pairs
}

// Calls between zones can all fail while each zone, taken alone, looks like the others. This gives
// no splits unless the pair sets the outage apart.
pub fn splits_by_pair(about: Incident, whole: Group, pair: Pair) -> List<Split> {
  by_first = whole.split(about.cells, pair.0)
  by_both = by_first.flat_map(slice => slice.split(about.cells, pair.1))
  if not sets_outage_apart(about, by_both, whole.tally) { return [] }

  // Where several hosts and several endpoints broke, each is a cause, and not each pair.
  [
    Split { cut: :half_of_a_pair, slices: by_first },
    Split { cut: :half_of_a_pair, slices: whole.split(about.cells, pair.1) },
    Split { cut: :whole_pair, slices: by_both },
  ]
}

// The best-scoring slice so far that can be blamed, and that was hit at least this hard.
pub type Leader { least_severity: F64, pub readonly slice: Group? = none }

pub fn Leader.new(least_severity: F64 = 0) -> Leader { Leader { least_severity } }

// Half of a pair doesn't set the outage apart by itself, so its slices have to stand out.
pub fn Leader.offer(edit self, about: Incident, whole: Tally, split: Split) {
  for slice in split.slices {
    is_better = slice.score() > (@slice?.score() else 0)
      and severity(slice.tally) >= @least_severity
      and (split.cut is not :half_of_a_pair or is_harder_hit(about, slice.tally, whole))
    if is_better and about.standard.judge(slice.tally).blames() { @slice = slice }
  }
}

pub fn is_harder_hit(about: Incident, slice: Tally, whole: Tally) -> Bool {
  severity(slice) >= (1 + sizable) * severity(whole) and about.standard.judge(slice).blames()
}

// Whether these slices show that much of the group has no part in the outage.
pub fn sets_outage_apart(about: Incident, slices: [Group], whole: Tally) -> Bool {
  var blameless = Tally {}
  for slice in slices {
    if not about.standard.judge(slice.tally).blames() { blameless.add(slice.tally) }
  }

  spares_many(slices.map(slice => slice.tally), whole)
    // Slices that are each too quiet to show that they were spared can show it together.
    or spares_many([blameless], whole)
    // A surge turns luck in its normal period into many extra failures, which are no evidence.
    or (harm(blameless) >= harm(whole) / 2 and not blameless.hints_at_a_rise())
}

pub fn spares_many(parts: [Tally], whole: Tally) -> Bool {
  spared = parts.sum(part => if was_spared(part, severity(whole)) { part.size() } else { 0 })
  F64(spared) >= sizable * F64(whole.size())
}

// Whether traffic took under a quarter of the harm that this severity would have done to it, and
// fell short by some four standard deviations.
pub fn was_spared(part: Tally, by_severity: F64) -> Bool {
  expected = by_severity * F64(part.size())
  shortfall = expected - harm(part)
  harm(part) < expected / 4 and shortfall * shortfall >= 16 * (expected + usual_variance(part))
}

// About how much the extra failures vary when nothing has changed. Luck in the normal period counts
// for more when the traffic has grown.
fn usual_variance(part: Tally) -> F64 {
  Periods { normal, troubled } = part.counts
  known = troubled.requests() - part.estimate.new_traffic.requests()
  growth: F64 = if known == 0 { 0 } else { F64(known) / F64(normal.requests()) }
  F64(troubled.failures) * (1 + growth)
}
