// Finds the best-scoring group that can be blamed, by branch and bound. It works a little at a
// time, so that its connection can answer other calls in between.
import ./group { Group }
import ./incident { Incident }
import ./ledger { Ledger }
import ./shortlist { Shortlist }

// A group that has yet to be split by the attributes from `next_attribute` on. Labels are added in
// the order of their attributes, so each combination comes up once.
data Branch { group: Group, next_attribute: Size }

pub type Scan {
  depth: Size,
  branches: List<Branch> = [],
  pub readonly best: Group? = none,
  shortlist: Shortlist?,
}

// Scans the ledger's open cells. `depth` is the most labels that a group may have. If the scan is
// given a shortlist, it fills that as it goes.
pub fn Scan.new(book: Ledger, depth: Size, take shortlist: Shortlist? = none) -> Scan {
  var scan = Scan { depth, shortlist }
  scan.consider(book.about, Group(book), 0)
  scan
}

pub fn Scan.is_finished(self) -> Bool { @branches.is_empty() }

pub fn Scan.is_listing(self) -> Bool { @shortlist is not none }

// Hands over the shortlist, which is only complete once the scan is.
pub fn Scan.take_shortlist(edit self) -> Shortlist? {
  require @is_finished()

  @shortlist.take()
}

// Goes on until it has visited about `budget` cells.
pub fn Scan.advance(edit self, about: Incident, budget: Size) {
  var visited = 0
  while visited < budget {
    Branch { group, next_attribute: attribute } = @branches.pop() else return
    visited += 1
    if not @is_worth_splitting(group) { continue }

    visited += group.positions.size
    slices = group.split(about.cells, attribute)

    // A lone slice only restates the group, with one more label.
    if slices.size > 1 {
      for slice in take slices { @consider(about, slice, attribute + 1) }
    }

    // The group stays above its slices, since a good short answer prunes the long ones.
    if attribute + 1 < about.attributes.size {
      @branches.push(Branch { group, next_attribute: attribute + 1 })
    }
  }
}

fn Scan.consider(edit self, about: Incident, take group: Group, next_attribute: Size) {
  if group.tally.size() < about.standard.min_size { return }
  is_best = @is_beaten_by(group.score()) and about.standard.judge(group.tally).blames()
  if is_best { @best = group }
  if edit @shortlist is some(list) {
    if is_best { list.raise_floor_for(group) }
    list.offer(group)
  }

  can_split = group.labels.size < @depth
    and next_attribute < about.attributes.size
    and group.positions.size > 1
  if can_split and @is_worth_splitting(group) { @branches.push(Branch { group, next_attribute }) }
}

fn Scan.is_worth_splitting(self, group: Group) -> Bool {
  @is_beaten_by(group.ceiling()) or (@shortlist is some(list) and list.may_want_slices_of(group))
}

fn Scan.is_beaten_by(self, score: F64) -> Bool { score > (@best?.score() else 0) }
