// A cell is all the traffic that has one exact set of values. Each uploaded cell is judged once,
// and a group's evidence is then the sum of its cells'.
import ./counts { Counts, Periods }
import ./evidence { Estimate, Evidence, Tally, allows_twice, rate_rose }
import ./labels { Label, has_labels }
import ./peers { Baseline, has_thin_past }
import ./upload { Values }

// In a copy, a cell can be the sum of several uploaded ones.
pub data Cell { values: Values, tally: Tally }

// Says that this is the tally of one uploaded cell. Every cell but a thin one is compared with its
// own past, and with nothing else.
pub spec fn is_for_one_cell(tally: Tally) -> Bool {
  Tally { counts, against_past, against_peers, .. } = tally

  (if against_past.extra > 0 { rate_rose(counts) })
    and (if against_peers.extra > 0 { counts.normal == Counts {} or rate_rose(counts) })
    and (evidence.is_from_own_past(against_past, counts)
      or (has_thin_past(counts) and against_past == Evidence {}))
    and if has_thin_past(counts) {
      against_peers.surplus == 1_000_000 * counts.troubled.failures - against_peers.allowance()
    } else {
      against_peers == Evidence {}
    }
}

// Says that a thin cell is allowed twice the odds of these peers, if they're well known.
pub spec fn Cell.is_judged_by(self, peers: Counts) -> Bool {
  allowed = @tally.against_peers.allowance()
  if peers.successes + peers.failures >= 100 {
    allows_twice(allowed, @tally.counts.troubled, peers.successes, peers.failures + 2)
  }
}

// Judges an uploaded cell. Only a thin one has a baseline.
pub fn Cell.new(values: Values, counts: Periods, baseline: Baseline?) -> Cell {
  proved require (baseline is not none) == has_thin_past(counts)
  claim result.values == values and result.tally.counts == counts and is_for_one_cell(result.tally)
  claim if baseline is some(thin) { result.is_judged_by(thin.most_fragile) }

  against_past = evidence.compare(counts)
  tally = match baseline {
    none => {
      Tally { counts, against_past, estimate: Estimate { in_known_traffic: against_past.extra } }
    }
    some(thin) => {
      against_peers = evidence.compare_with_peers(counts, thin.most_fragile)
      extra = evidence.extra_at_rate(counts.troubled, thin.usual_rate)
      if thin.is_new_traffic {
        estimate = Estimate { in_new_traffic: extra, new_traffic: counts.troubled }
        Tally { counts, against_peers, estimate }
      } else {
        estimate = Estimate { in_known_traffic: extra }
        Tally { counts, against_past, against_peers, estimate }
      }
    }
  }

  Cell { values, tally }
}

// This is for a few labels. A Filter takes any number.
pub fn Cell.has(self, labels: [Label]) -> Bool {
  claim result == has_labels(@values, labels)

  labels.all(label => labels.has(Label { ..label, value: @values[label.attribute] }))
}
