// Finds the best-scoring group that can be blamed, by branch and bound. It works a little at a
// time, so that its connection can answer other calls in between.
import ./group { Group }
import ./incident { Incident }
import ./shortlist { Shortlist }

// A group that has yet to be split by the attributes from `next_attribute` on. Labels are added in
// the order of their attributes, so each combination comes up once.
data Branch { group: Group, next_attribute: Size }

pub type Scan {
  depth: Size,
  branches: List<Branch> = [],
  pub readonly best: Group? = none,
  pub shortlist: Shortlist,
}

// `depth` is the most labels that a group may have. The scan fills `shortlist` as it goes.
pub fn Scan.new(
  about: Incident,
  take everything: Group,
  depth: Size,
  take shortlist: Shortlist = Shortlist.unused(),
) -> Scan {
  var scan = Scan { depth, shortlist }
  scan.consider(about, everything, 0)
  scan
}

pub fn Scan.is_finished(self) -> Bool { @branches.is_empty() }

// Whether to begin again with a shortlist, since the best group so far is a sliver.
pub fn Scan.needs_shortlist(self, about: Incident) -> Bool {
  @shortlist.is_unused() and @best is some(best) and shortlist.is_sliver(best, about)
}

// Goes on until it has visited about `budget` cells.
pub fn Scan.advance(edit self, about: Incident, budget: Size) {
  var visited = 0
  while visited < budget {
    Branch { group, next_attribute: attribute } = @branches.pop() else return
    visited += 1
    if not @is_worth_splitting(group) { continue }

    visited += group.positions.size
    slices = group.split(about.cells, attribute)

    // A lone slice only restates the group, with one more label.
    if slices.size > 1 {
      for slice in take slices { @consider(about, slice, attribute + 1) }
    }

    // The group stays above its slices, since a good short answer prunes the long ones.
    if attribute + 1 < about.attributes.size {
      @branches.push(Branch { group, next_attribute: attribute + 1 })
    }
  }
}

fn Scan.consider(edit self, about: Incident, take group: Group, next_attribute: Size) {
  if group.tally.size() < about.standard.min_size { return }
  if @is_beaten_by(group.score()) and about.standard.judge(group.tally).blames() {
    @best = group
    @shortlist.raise_floor_for(group)
  }

  @shortlist.offer(group)

  can_split = group.labels.size < @depth
    and next_attribute < about.attributes.size
    and group.positions.size > 1
  if can_split and @is_worth_splitting(group) { @branches.push(Branch { group, next_attribute }) }
}

fn Scan.is_worth_splitting(self, group: Group) -> Bool {
  @is_beaten_by(group.ceiling()) or group.ceiling() > @shortlist.floor
}

fn Scan.is_beaten_by(self, score: F64) -> Bool { score > (@best?.score() else 0) }
