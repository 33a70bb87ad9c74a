// Takes a second look at the best group before it's blamed. A score rewards a group for covering
// several causes at once, so two broken regions out of three would be reported as "everything". And
// a spike in a group that's too small to blame would be pinned on whatever larger group is around
// it.
import ./evidence { Tally }
import ./group { Group, harm, severity }
import ./incident { Incident }

// A share of a group's traffic or harm that's worth a finding's notice.
const sizable = 0.1
const nearly_all = 0.8

pub type Advice = blame | narrow_to(Group) | set_aside(Group)

// The lists hold slices that the group might be narrowed to.
pub type Review {
  pub readonly best: Group,
  next_attribute: Size = 0,
  harder_hit: List<Group> = [],
  apart_from_spared: List<Group> = [],
  newcomers: List<Group> = [],
}

pub fn Review.new(take best: Group) -> Review { Review { best } }

// Looks at one more attribute, since a split can have a slice for each cell. Returns none until it
// has decided.
pub fn Review.advance(edit self, about: Incident, depth: Size) -> Advice? {
  if @next_attribute == about.attributes.size { return @decide(about, depth) }
  slices = @best.split(about.cells, @next_attribute)
  @next_attribute += 1
  if small_culprit(about, @best, slices) is some(slice) { return :set_aside(slice) }

  whole = @best.tally
  hit = slices.filter(slice => is_harder_hit(about, slice.tally, whole))
  if spares_many(slices.map(it => it.tally), whole) { @apart_from_spared.extend(hit) }
  @harder_hit.append(hit)
  @newcomers.append(slices.filter(slice => is_what_is_new(about, slice.tally, whole)))
  none
}

fn Review.decide(self, about: Incident, depth: Size) -> Advice {
  if @best.labels.size >= depth { return :blame }

  // It's best to narrow by an attribute that sets the spared traffic apart.
  cells = @best.members.map(at => about.cells[Int(at)].tally)
  choices = if not @apart_from_spared.is_empty() {
    @apart_from_spared
  } else if not @harder_hit.is_empty() and spares_many(cells, @best.tally) {
    @harder_hit
  } else {
    @newcomers
  }

  :narrow_to(choices.max_by(slice => slice.score()) else return :blame)
}

// Returns a slice below the minimum size, if that took nearly all the harm and the rest was spared.
fn small_culprit(about: Incident, whole: Group, slices: [Group]) -> Group? {
  suspect = try slices.find_max_by(slice => harm(slice.tally))
  small = slices[suspect].tally
  if about.standard.judge(small) is not :too_small { return none }
  if harm(small) < nearly_all * harm(whole.tally) { return none }

  var rest = Tally {}
  for at, slice in slices {
    if at != suspect { rest.add(slice.tally) }
  }

  is_alone = was_spared(rest, severity(small)) and not about.standard.judge(rest).blames()
  if is_alone { slices[suspect] } else { none }
}

fn is_harder_hit(about: Incident, slice: Tally, whole: Tally) -> Bool {
  harm(slice) >= sizable * harm(whole)
    and severity(slice) >= (1 + sizable) * severity(whole)
    and about.standard.judge(slice).blames()
}

fn spares_many(parts: [Tally], whole: Tally) -> Bool {
  spared = parts.sum(part => if was_spared(part, severity(whole)) { part.size() } else { 0 })
  F64(spared) >= sizable * F64(whole.size())
}

// Whether traffic took under a quarter of the harm that this severity would have done to it, and
// fell short by some four standard deviations.
fn was_spared(part: Tally, by_severity: F64) -> Bool {
  expected = by_severity * F64(part.size())
  shortfall = expected - harm(part)
  harm(part) < expected / 4
    and shortfall * shortfall >= 16 * (expected + F64(part.counts.troubled.failures))
}

// Once a version has replaced the last one, naming it doesn't change a group's troubled requests or
// its score. But it's what is new about them.
fn is_what_is_new(about: Incident, slice: Tally, whole: Tally) -> Bool {
  slice.estimate.new_traffic.requests() > 0
    and slice.estimate.new_traffic == whole.estimate.new_traffic
    and F64(slice.counts.normal.requests()) < sizable * F64(whole.counts.normal.requests())
    and about.standard.judge(whole) is :new
    and about.standard.judge(slice) is :new
}
