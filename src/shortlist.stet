// Saves a search from scanning again for each sliver of traffic that it takes, as when a hundred
// small customers broke. A scan lists every group that could ever score above a floor, whatever is
// taken from it later. So while the best of those is above the floor, a new scan would pick it too.
import ./cell { Cell }
import ./evidence { Standard, Tally }
import ./group { Group, score_of }
import ./incident { Incident }
import ./labels { Label }

// A full list takes about 50 MB.
const max_groups = 250_000

// The floor is at least the best score divided by this, so that a scan can still prune.
const reach = 64

// `tally` is that of the cells that are still open, and `potential` is as it was in the scan.
data Listed { tally: Tally, potential: F64 }

// The groups are in the order that the scan met them, which decides a tie.
pub type Shortlist { floor: F64, room: Size, groups: Map<List<Label>, Listed> = Map() }

pub fn Shortlist.new(room: Size = max_groups) -> Shortlist { Shortlist { floor: 0, room } }

// Whether any slice of this group could belong on the list.
pub fn Shortlist.may_want_slices_of(self, group: Group) -> Bool { group.ceiling() > @floor }

pub fn Shortlist.offer(edit self, group: Group) {
  if group.potential() <= @floor { return }
  @groups[group.labels] = Listed { tally: group.tally, potential: group.potential() }
  if @groups.size <= @room { return }

  // Dropping the lowest quarter makes room for a while.
  potentials = @groups.map((_, listed) => listed.potential).sorted_by(it => it)
  @floor = max(@floor, potentials[potentials.size / 4])
  @groups.retain((_, listed) => listed.potential > @floor)
}

pub fn Shortlist.raise_floor_for(edit self, best: Group) {
  @floor = max(@floor, best.score() / reach)
}

// Takes cells from `taken` out of their groups, until it has done about `budget` cells' work.
pub fn Shortlist.take_out(edit self, about: Incident, edit taken: List<Cell>, budget: Size) {
  var spent = 0
  while spent < budget {
    cell = taken.pop() else return

    // As in a scan, labels are added in the order of their attributes. A group is only listed if
    // the one without its last label is.
    var around: List<List<Label>> = [[]]
    while around.pop() is some(labels) {
      spent += 1
      edit listed = @groups.get(labels) else continue
      listed.tally.subtract(cell.tally)
      for attribute in (labels.last()?.attribute else -1) + 1..about.attributes.size {
        around.push(labels + [Label { attribute, value: cell.values[attribute] }])
      }
    }
  }
}

// Returns the labels of the best group that can be blamed, or none if it takes a scan to tell.
pub fn Shortlist.best(self, standard: Standard) -> List<Label>? {
  var best: List<Label>? = none, to_beat = @floor
  for labels, listed in @groups {
    if listed.potential <= to_beat { continue }
    score = score_of(listed.tally, labels.size)
    if score > to_beat and standard.judge(listed.tally).blames() {
      best = labels
      to_beat = score
    }
  }

  best
}
