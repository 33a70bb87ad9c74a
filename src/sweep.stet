// Keeps members out of a list if they're just pieces of a wider outage. Where a whole region broke,
// listing it for one version would suggest a pattern that isn't there, and take from its finding.
import ./group { Group, severity }
import ./incident { Incident }
import ./labels { AttributeNumber }
import ./members { Member }
import ./review { Review }

// `inside` has the positions of some members, whose troubled requests are all in the group.
data Wider { group: Group, inside: List<Size> }

// As in a scan, labels are added in the order of their attributes.
type Task =
  | weigh(Wider, next_attribute: Size)
  | split(Wider, attribute: AttributeNumber)
  | review(Review, pieces: List<Size>)

// Visits each group of fewer attributes that has a member inside it, a little at a time.
pub type Sweep { attribute_count: Size, depth: Size, members: List<Member>, tasks: List<Task> }

// `others` has the open cells outside the picked group. That group is about to be credited, so it
// can't make a wider one worth naming.
pub fn Sweep.new(
  picked: Group,
  take others: Group,
  take members: List<Member>,
  depth: Size,
) -> Sweep {
  everything = Wider { group: others, inside: List.filled_by(members.size, at => at) }
  Sweep { attribute_count: picked.labels.size, depth, members, tasks: [:weigh(everything, 0)] }
}

// Goes on until it has visited about `budget` cells. Returns the members once it has finished.
pub fn Sweep.advance(edit self, about: Incident, budget: Size) -> List<Member>? {
  var visited = 0
  while visited < budget {
    task = @tasks.pop() else return replace(edit @members, [])
    match take task {
      :weigh(wider, next_attribute) => {
        visited += wider.group.split_cost()
        @weigh(about, wider, next_attribute)
      }
      :split(wider, attribute) => {
        visited += wider.group.split_cost()
        @split(about, wider, attribute)
      }
      :review(look, pieces) => {
        visited += look.best.split_cost()
        @review(about, look, pieces)
      }
    }
  }

  none
}

fn Sweep.weigh(edit self, about: Incident, take wider: Wider, next_attribute: Size) {
  wider.inside.retain(at => @members[at].can_join)
  if wider.inside.is_empty() { return }

  pieces = wider.inside.filter(at => swallows(wider.group, @members[at].group))
  @plan_split(about, wider, next_attribute)
  if not pieces.is_empty() and about.standard.judge(wider.group.tally).blames() {
    @tasks.push(:review(Review(about, wider.group, @depth), pieces))
  }
}

// Whether a search would prefer the wider group to a member inside it, and the member doesn't stand
// out from it.
fn swallows(wider: Group, member: Group) -> Bool {
  wider.tally.size() > member.tally.size()
    and wider.score() > member.score()
    and severity(member.tally) <= 2 * severity(wider.tally)
}

fn Sweep.plan_split(edit self, about: Incident, take wider: Wider, attribute: Size) {
  if wider.group.labels.size + 1 < @attribute_count and attribute < about.attributes.size {
    @tasks.push(:split(wider, attribute))
  }
}

fn Sweep.split(edit self, about: Incident, take wider: Wider, attribute: AttributeNumber) {
  var by_value = Map<u32, List<Size>>()
  for at in wider.inside {
    Member { group, can_join } = @members[at]
    if can_join and group.only_value(about.cells, attribute) is some(value) {
      by_value.get_or_insert(value, []).push(at)
    }
  }

  slices = if by_value.is_empty() { [] } else { wider.group.split(about.cells, attribute) }
  @plan_split(about, wider, attribute + 1)

  // A lone slice only restates the group, with one more label.
  if slices.size == 1 { return }
  for slice in take slices {
    inside = by_value.swap_remove(slice.last_value()) else continue
    @tasks.push(:weigh(Wider { group: slice, inside }, attribute + 1))
  }
}

// A group is only an outage if it could be a finding as it stands.
fn Sweep.review(edit self, about: Incident, take look: Review, take pieces: List<Size>) {
  advice = look.advance(about) else return @tasks.push(:review(look, pieces))
  if advice is :blame {
    for at in pieces { @members[at].can_join = false }
  }
}
