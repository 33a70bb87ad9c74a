// Finds a baseline for each thin cell, which the normal period has too little of to compare with.
//
// A cell's peers are the groups around it that the normal period knew well: those that share one of
// its labels, or two, or all but one. So is one that shares three, if it clearly failed more.
part proofs/peers

import ./counts { Counts, Measure, Periods }
import ./division { Division, count_around }
import ./evidence { covers, stands_out, surprise_needed }
import ./regression
import ./upload { Upload, Values }
import ./usual { PeerRates }

// A few normal requests still serve for a troubled period that's no more than this many times
// larger.
const max_growth = 10

// The rule as README.md gives it.
pub spec fn has_thin_past(counts: Periods) -> Bool {
  normal = counts.normal.successes + counts.normal.failures
  normal < 100 and counts.troubled.successes + counts.troubled.failures > 10 * normal
}

fn is_thin(counts: Periods) -> Bool {
  claim result == has_thin_past(counts)

  not counts.normal.is_enough()
    and counts.troubled.requests() > max_growth * counts.normal.requests()
}

pub data Baseline {
  most_fragile: Counts,  // For blame, which gives the cell the benefit of the doubt.
  usual_rate: F64,       // For the extra failures, which mustn't.

  // It had no normal requests, or it far outgrew all its peers, as a new version does after a
  // trial. Otherwise it's thin only because the traffic around it got busier.
  is_new_traffic: Bool,
}

// The extremes among a cell's peers so far.
type Peers { most_fragile: Counts? = none, most_growth: F64 = 1, rates: PeerRates = PeerRates() }
  claim if @most_fragile is some(best) { best.is_enough() }

fn Peers.add(edit self, group: Periods) {
  proved require group.normal.is_enough()

  claim @improve_on(old self) and @cover(group.normal.successes, group.normal.failures)

  growth = F64(group.troubled.requests()) / F64(group.normal.requests())
  @most_growth = max(@most_growth, growth)
  @rates.add(group.normal)
  if @most_fragile is some(best) and not is_more_fragile(group.normal, best) { return }
  @most_fragile = group.normal
}

// A small group may be more fragile than it looked, but one that never failed excuses nothing.
fn is_more_fragile(group: Counts, other: Counts) -> Bool {
  group.failures > 0
    and (other.failures == 0 or evidence.generous(group).fails_more_than(evidence.generous(other)))
}

// Returns a baseline for each cell that's thin, in the upload's order.
pub fn for_thin_cells(data: Upload) -> List<Baseline?> {
  claim result.size == data.cells.size and every at, counts in data.cells.values() {
    (result[at] is not none) == has_thin_past(counts)
  }

  // A baseline is at least as fragile as every well-known group of one or two labels around its
  // cell.
  spec entries = data.cells.entry_list()
  claim every attributes: List<Int> {
    every at, cell in entries {
      if is_one_or_two(attributes, data.attributes.size) and result[at] is some(baseline) {
        successes = count_around(entries, cell.key, attributes, :normal_successes)
        failures = count_around(entries, cell.key, attributes, :normal_failures)
        successes + failures < 100 or covers(baseline.most_fragile, successes, failures)
      }
    }
  }

  cells = data.cells.values()
  thin_count = cells.count(is_thin)
  if thin_count == 0 { return List.filled(cells.size, none) }

  var peers = List.filled(cells.size, Peers {})
  var fitted = List.filled(cells.size, data.total.normal.failure_rate())
  levels = attribute_choices(data.attributes.size)
  for done, level in levels {
    divisions = level.map(attributes => Division(data, attributes))
    for at, groups in divisions {
      invariant every earlier in 0..done {
        every attributes in levels[earlier] { have_met(peers, entries, attributes) }
      }

      invariant every earlier in 0..at { have_met(peers, entries, level[earlier]) }

      offer(edit peers, cells, groups, proof_only(entries), proof_only(level[at]))
    }

    regression.fit(edit fitted, cells, divisions)
  }

  triples = triples_of(data.attributes.size)
  for attributes in triples {
    offer_if_fragile(edit peers, cells, Division(data, attributes), triples.size)
  }

  needed = surprise_needed(F64(thin_count))
  List.filled_by(cells.size, at => {
    if not is_thin(cells[at]) { return none }
    Periods { normal: own, troubled } = cells[at]
    most_fragile = peers[at].most_fragile else data.total.normal
    usual_rate = usual.rate_for(own, most_fragile, peers[at].rates, fitted[at], needed)
    is_new_traffic =
      F64(troubled.requests()) > F64(max_growth * own.requests()) * peers[at].most_growth
    Baseline { most_fragile, usual_rate, is_new_traffic }
  })
}

pub spec fn is_one_or_two(attributes: [Int], count: Int) -> Bool {
  match attributes {
    [first] => 0 <= first < count
    [first, second] => 0 <= first < second < count
    else => false
  }
}

// The attributes that peers may share, in levels from the widest groups to the narrowest.
fn attribute_choices(count: Size) -> List<List<List<Int>>> {
  claim result.size == 3 and every attributes: List<Int> {
    if is_one_or_two(attributes, count) { result[attributes.size - 1].has(attributes) }
  }

  all = List.filled_by(count, at => at)
  var ones = List<List<Int>>(), twos = List<List<Int>>(), all_but_one = List<List<Int>>()
  for first in 0..count {
    invariant every a in 0..first {
      ones.has([a]) and every b in a + 1..count { twos.has([a, b]) }
    }

    ones.push([first])
    for second in first + 1..count {
      invariant every a in 0..first {
        every b in a + 1..count { twos.has([a, b]) }
      }

      invariant every b in first + 1..second { twos.has([first, b]) }

      twos.push([first, second])
    }

    if count > 3 { all_but_one.push(all.filter(at => at != first)) }
  }

  prove every attributes: List<Int> {
    if is_one_or_two(attributes, count) {
      if attributes.size == 1 {
        attributes == [attributes[0]] and ones.has([attributes[0]])
      } else {
        attributes == [attributes[0], attributes[1]] and twos.has([attributes[0], attributes[1]])
      }
    }
  }

  [ones, twos, all_but_one]
}

// Gives each thin cell its group in this division, if that's well known.
fn offer(
  edit peers: [Peers],
  cells: [Periods],
  groups: Division,
  entries: ProofOnly<List<MapEntry<Values, Periods>>>,
  attributes: ProofOnly<List<Int>>,
) {
  proved require groups.divides(entries, attributes) and peers.size == cells.size
  proved require cells.size == entries.size
    and every at, entry in entries { cells[at] == entry.value }

  claim have_met(peers, entries, attributes)
  claim every other: List<Int> {
    if have_met(old peers, entries, other) { have_met(peers, entries, other) }
  } by {
    meetings_are_kept(peers, old peers, entries, other)
  }

  totals = groups.totals(cells)
  for at, counts in cells {
    group = totals[Int(groups.group_of[at])]
    prove every measure: Measure {
      group.count(measure) == count_around(entries, entries[at].key, attributes, measure)
    } by {
      division.a_group_is_around_its_cells(
        groups, entries, cells, attributes, at, cells.size, measure,
      )
    }

    if is_thin(counts) and group.normal.is_enough() { peers[at].add(group) }
  }
}

// With four attributes, these would only repeat the choices of all but one.
fn triples_of(count: Size) -> List<List<Int>> {
  var triples = List<List<Int>>()
  if count <= 4 { return triples }
  for first in 0..count {
    for second in first + 1..count {
      for third in second + 1..count { triples.push([first, second, third]) }
    }
  }

  triples
}

// Gives each thin cell its group in this division, if that clearly failed more than its other
// peers. A cell is in `tries` such groups, and the unluckiest of so many would excuse a real
// outage.
fn offer_if_fragile(edit peers: [Peers], cells: [Periods], groups: Division, tries: Size) {
  claim all_improve(peers, old peers)

  needed = surprise_needed(F64(tries))
  totals = groups.totals(cells)
  for at, counts in cells {
    group = totals[Int(groups.group_of[at])]
    if not is_thin(counts) or not group.normal.is_enough() { continue }

    others = peers[at].most_fragile else panic("the wider groups around it are well known too")
    if stands_out(group.normal, others, needed) {
      peers[at].add(group)
      peers[at].rates.mark_fragile_triple(group.normal)
    }
  }
}
