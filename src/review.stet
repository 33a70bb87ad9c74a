// Takes a second look at the best group before it's blamed. A score rewards a group for covering
// several causes at once, so two broken regions out of three would be reported as "everything". And
// a spike in a group that's too small to blame would be pinned on whatever larger group is around
// it.
import ./evidence { Tally }
import ./group { Group, harm, severity }
import ./incident { Incident }

// A share of a group's traffic or harm that's worth a finding's notice.
const sizable = 0.1

pub type Advice = blame | narrow_to(Group) | set_aside(Group)

pub fn advise(about: Incident, best: Group, depth: Size) -> Advice {
  splits = List.filled_by(about.attributes.size, attribute => best.split(about.cells, attribute))
  if small_culprit(about, best, splits) is some(slice) { return :set_aside(slice) }
  if best.labels.size >= depth { return :blame }
  if without_bystanders(about, best, splits) is some(slice) { return :narrow_to(slice) }
  if naming_what_is_new(about, best, splits) is some(slice) { return :narrow_to(slice) }
  :blame
}

// Returns a slice below the minimum size, if that took nearly all the harm and the rest was spared.
fn small_culprit(about: Incident, whole: Group, splits: [List<Group>]) -> Group? {
  for slices in splits {
    suspect = slices.find_max_by(slice => harm(slice.tally)) else continue
    small = slices[suspect].tally
    if about.standard.judge(small) is not :too_small { continue }
    if harm(small) < (1 - 2 * sizable) * harm(whole.tally) { continue }

    var rest = Tally {}
    for at, slice in slices {
      if at != suspect { rest = rest.plus(slice.tally) }
    }

    if was_spared(rest, severity(small)) and not about.standard.judge(rest).blames() {
      return slices[suspect]
    }
  }

  none
}

// If a sizable part of the group was spared, returns its best slice that was hit.
fn without_bystanders(about: Incident, whole: Group, splits: [List<Group>]) -> Group? {
  // It's best to split by an attribute that sets the spared part apart.
  var choices = splits.filter(slices => spares_many(slices.map(it => it.tally), whole.tally))
  if choices.is_empty() {
    cells = whole.members.map(at => about.cells[Int(at)].tally)
    if spares_many(cells, whole.tally) { choices = copy splits }
  }

  hit = choices.flatten().filter(slice => {
    harm(slice.tally) >= sizable * harm(whole.tally)
      and severity(slice.tally) >= (1 + sizable) * severity(whole.tally)
      and about.standard.judge(slice.tally).blames()
  })

  hit.max_by(slice => slice.score())
}

fn spares_many(parts: [Tally], whole: Tally) -> Bool {
  spared = parts.sum(part => if was_spared(part, severity(whole)) { part.size() } else { 0 })
  F64(spared) >= sizable * F64(whole.size())
}

// Whether traffic took under a quarter of the harm that this severity would have done to it, and
// fell short by some four standard deviations.
fn was_spared(part: Tally, by_severity: F64) -> Bool {
  expected = by_severity * F64(part.size())
  shortfall = expected - harm(part)
  harm(part) < expected / 4
    and shortfall * shortfall >= 16 * (expected + F64(part.counts.troubled.failures))
}

// Once a version has replaced the last one, naming it doesn't change a group's troubled requests or
// its score. But it's what is new about them.
fn naming_what_is_new(about: Incident, whole: Group, splits: [List<Group>]) -> Group? {
  if about.standard.judge(whole.tally) is not :new { return none }
  for slices in splits {
    for slice in slices {
      was_rare = F64(slice.tally.counts.normal.requests())
        < sizable * F64(whole.tally.counts.normal.requests())
      has_it_all = slice.tally.new.requests == whole.tally.new.requests
      if was_rare and has_it_all and about.standard.judge(slice.tally) is :new { return slice }
    }
  }

  none
}
