// Takes a second look at the best group before it's blamed. A score rewards a group for covering
// several causes at once, so two broken regions out of three would be reported as "everything". And
// a spike in groups that are too small to blame would be pinned on whatever larger group is around
// them.
import ./counts { Periods }
import ./evidence { Tally }
import ./group { Group, harm, severity }
import ./incident { Incident }
import ./labels { AttributeNumber }
import ./ledger { Slices }

// A share of a group's traffic or harm that's worth a finding's notice.
const sizable = 0.1
const nearly_all = 0.8

// With fewer broken cells than this, it's hard to tell a real pattern among them from luck.
const a_great_many = 1_000

pub type Advice = blame | narrow_to(Group) | set_aside(Slices)

// Slices that are each below the minimum size, and together have nearly all of a group's harm.
data Culprits { slices: Slices, severity: F64 }

// The groups are slices that `best` might be narrowed to.
pub type Review {
  pub readonly best: Group,
  next_attribute: Size = 0,
  pairs: List<(AttributeNumber, AttributeNumber)>,  // Those that have yet to be tried.
  outage: Group? = none,
  harder_hit: List<Group> = [],
  newcomers: List<Group> = [],
  culprits: Culprits? = none,
}

// `depth` is the most labels that a group may have.
pub fn Review.new(about: Incident, take best: Group, depth: Size) -> Review {
  var pairs = List<(AttributeNumber, AttributeNumber)>()
  if best.labels.size + 2 <= depth {
    for first in reverse 0..about.attributes.size {
      for second in reverse first + 1..about.attributes.size { pairs.push((first, second)) }
    }
  }

  Review { best, pairs }
}

// Looks at one more attribute or pair of them, since a split can have a slice for each cell.
// Returns none until it has decided.
pub fn Review.advance(edit self, about: Incident, depth: Size) -> Advice? {
  if @next_attribute < about.attributes.size {
    attribute: AttributeNumber = @next_attribute
    slices = @best.split(about.cells, attribute)
    @next_attribute += 1
    if @culprits is none {
      if several_culprits(about, @best, attribute, slices) is some(found) {
        // They may make up groups that can be named, as hosts do racks, so look again for those.
        self = Review { ..Review(about, @best, depth), culprits: found }
        return none
      }

      if lone_culprit(about, @best, attribute, slices) is some(slice) { return :set_aside(slice) }
    }

    if @best.labels.size >= depth { return none }

    @look_at(about, slices)
    if @next_attribute < about.attributes.size { return none }
    return :narrow_to(try @narrower_by_one_label(about))
  }

  // Calls between zones can all fail while each zone, taken alone, looks like the others.
  if @pairs.pop() is some((first, second)) {
    @look_at_pair(about, first, second)
    return none
  }

  if @outage is some(slice) { return :narrow_to(slice) }
  :set_aside(@culprits?.slices else return :blame)
}

fn Review.look_at(edit self, about: Incident, slices: [Group]) {
  if @culprits is not none { return @offer(about, slices) }

  whole = @best.tally
  @newcomers.append(slices.filter(slice => is_what_is_new(about, slice.tally, whole)))
  if @differ_by_luck(about, slices) { return }

  if sets_outage_apart(about, slices, whole) { @offer(about, slices) }
  @harder_hit.append(slices.filter(slice => {
    harm(slice.tally) >= sizable * harm(whole) and is_harder_hit(about, slice.tally, whole)
  }))
}

// Where a great many small customers broke at random, luck spares some groups and hits others hard.
// Narrowing to those would name one after another, and none is a cause.
fn Review.differ_by_luck(self, about: Incident, slices: [Group]) -> Bool {
  if @culprits is not none or not @best.is_evenly_hit(slices) { return false }
  var small = Tally {}, count = 0
  for at in @best.positions {
    cell = about.cells[Int(at)].tally
    if not only_size_excuses(about, cell) { continue }
    small.add(cell)
    count += 1
  }

  count >= a_great_many and harm(small) >= nearly_all * harm(@best.tally)
}

fn only_size_excuses(about: Incident, tally: Tally) -> Bool {
  tally.size() < about.standard.min_size and tally.deserves_blame(about.standard.bar)
}

fn Review.look_at_pair(
  edit self,
  about: Incident,
  first: AttributeNumber,
  second: AttributeNumber,
) {
  by_first = @best.split(about.cells, first)
  by_both = by_first.flat_map(slice => slice.split(about.cells, second))
  if not sets_outage_apart(about, by_both, @best.tally) { return }

  // Where several hosts and several endpoints broke, each is a cause, and not each pair.
  for by_one in [by_first, @best.split(about.cells, second)] {
    if @differ_by_luck(about, by_one) { continue }
    @offer(about, by_one.filter(slice => is_harder_hit(about, slice.tally, @best.tally)))
  }

  if not @differ_by_luck(about, by_both) { @offer(about, by_both) }
}

// Keeps the best of the slices that set the outage apart. One that was hit under half as hard as
// the small culprits would only be another wide group around them.
fn Review.offer(edit self, about: Incident, slices: [Group]) {
  least_severity = (@culprits?.severity else 0) / 2
  for slice in slices {
    is_better =
      slice.score() > (@outage?.score() else 0) and severity(slice.tally) >= least_severity
    if is_better and about.standard.judge(slice.tally).blames() { @outage = slice }
  }
}

fn Review.narrower_by_one_label(self, about: Incident) -> Group? {
  // It's best to narrow by an attribute that sets the outage apart.
  if @outage is some(slice) { return slice }
  cells = @best.positions.map(at => about.cells[Int(at)].tally)
  is_uneven = not @harder_hit.is_empty() and spares_many(cells, @best.tally)
  choices = if is_uneven { @harder_hit } else { @newcomers }
  try choices.max_by(slice => slice.score())
}

// Returns a slice below the minimum size, if that took nearly all the harm and the rest was spared.
fn lone_culprit(
  about: Incident,
  whole: Group,
  attribute: AttributeNumber,
  slices: [Group],
) -> Slices? {
  suspect = try slices.find_max_by(slice => harm(slice.tally))
  small = slices[suspect].tally
  if about.standard.judge(small) is not :too_small { return none }
  if harm(small) < nearly_all * harm(whole.tally) { return none }

  var rest = Tally {}
  for at, slice in slices {
    if at != suspect { rest.add(slice.tally) }
  }

  if not was_spared(rest, severity(small)) or about.standard.judge(rest).blames() { return none }
  Slices { within: whole.labels, attribute, values: Set.of([slices[suspect].last_value()]) }
}

// Returns the slices that only their size keeps from blame, if they took nearly all the harm in a
// sliver of the traffic, and the rest can't be blamed.
fn several_culprits(
  about: Incident,
  whole: Group,
  attribute: AttributeNumber,
  slices: [Group],
) -> Culprits? {
  var values = Set<u32>(), small = Tally {}, rest = Tally {}
  for slice in slices {
    if only_size_excuses(about, slice.tally) {
      values.add(slice.last_value())
      small.add(slice.tally)
    } else {
      rest.add(slice.tally)
    }
  }

  if values.size < 2 or 10 * small.size() >= whole.tally.size() { return none }
  if harm(small) < nearly_all * harm(whole.tally) { return none }
  if about.standard.judge(rest).blames() { return none }
  Culprits { slices: Slices { within: whole.labels, attribute, values }, severity: severity(small) }
}

fn is_harder_hit(about: Incident, slice: Tally, whole: Tally) -> Bool {
  severity(slice) >= (1 + sizable) * severity(whole) and about.standard.judge(slice).blames()
}

// Whether these slices show that much of the group has no part in the outage.
fn sets_outage_apart(about: Incident, slices: [Group], whole: Tally) -> Bool {
  var blameless = Tally {}
  for slice in slices {
    if not about.standard.judge(slice.tally).blames() { blameless.add(slice.tally) }
  }

  spares_many(slices.map(slice => slice.tally), whole)
    // Slices that are each too quiet to show that they were spared can show it together.
    or spares_many([blameless], whole)
    // A surge turns luck in its normal period into many extra failures, which are no evidence.
    or (harm(blameless) >= harm(whole) / 2 and not blameless.hints_at_a_rise())
}

fn spares_many(parts: [Tally], whole: Tally) -> Bool {
  spared = parts.sum(part => if was_spared(part, severity(whole)) { part.size() } else { 0 })
  F64(spared) >= sizable * F64(whole.size())
}

// Whether traffic took under a quarter of the harm that this severity would have done to it, and
// fell short by some four standard deviations.
fn was_spared(part: Tally, by_severity: F64) -> Bool {
  expected = by_severity * F64(part.size())
  shortfall = expected - harm(part)
  harm(part) < expected / 4 and shortfall * shortfall >= 16 * (expected + usual_variance(part))
}

// About how much the extra failures vary when nothing has changed. Luck in the normal period counts
// for more when the traffic has grown.
fn usual_variance(part: Tally) -> F64 {
  Periods { normal, troubled } = part.counts
  known = troubled.requests() - part.estimate.new_traffic.requests()
  growth: F64 = if known == 0 { 0 } else { F64(known) / F64(normal.requests()) }
  F64(troubled.failures) * (1 + growth)
}

// Once a version has replaced the last one, naming it doesn't change a group's troubled requests or
// its score. But it's what is new about them.
fn is_what_is_new(about: Incident, slice: Tally, whole: Tally) -> Bool {
  slice.estimate.new_traffic.requests() > 0
    and slice.estimate.new_traffic == whole.estimate.new_traffic
    and F64(slice.counts.normal.requests()) < sizable * F64(whole.counts.normal.requests())
    and about.standard.judge(whole) is :new
    and about.standard.judge(slice) is :new
}
