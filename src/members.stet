// Finds the members that a finding could take in beside the group that was picked. A member is the
// open cells that have one combination of values for that group's attributes.
import ./evidence { Tally }
import ./group { Group }
import ./incident { Incident }
import ./review { Review }

pub data Member { group: Group, can_join: Bool }

// Divides the traffic into members, and tests each, a little at a time.
pub type Census {
  picked: Group,
  depth: Size,
  undivided: List<Group>,  // Each has been split by the first few of the picked group's attributes.
  review: Review? = none,  // Of the next member.
  members: List<Member> = [],
}

// `others` has the open cells outside the picked group.
pub fn Census.new(take picked: Group, take others: Group, depth: Size) -> Census {
  Census { picked, depth, undivided: [others] }
}

// Goes on until it has visited about `budget` cells. Returns none until it has every member.
pub fn Census.advance(edit self, about: Incident, budget: Size) -> List<Member>? {
  var visited = 0
  while visited < budget {
    if edit @review is some(look) {
      visited += look.best.split_cost()
      advice = look.advance(about) else continue
      @members.push(Member { group: look.best, can_join: advice is :blame })
      @review = none
    } else {
      group = @undivided.pop() else return replace(edit @members, [])
      visited += group.split_cost()
      @visit(about, group)
    }
  }

  none
}

fn Census.visit(edit self, about: Incident, take group: Group) {
  if @picked.labels.get(group.labels.size) is some(next) {
    var slices = group.split(about.cells, next.attribute)
    slices.reverse()  // So they're popped in the upload's order.
    @undivided.append(slices)
  } else if is_hit_alike(about, group.tally, @picked.tally) {
    @review = Review(about, group, @depth)
  } else {
    @members.push(Member { group, can_join: false })
  }
}

// Whether it has the same verdict, and from half to twice the extra failures for each request.
fn is_hit_alike(about: Incident, member: Tally, picked: Tally) -> Bool {
  own = i128(member.extra()) * picked.size()
  other = i128(picked.extra()) * member.size()
  about.standard.judge(member) == about.standard.judge(picked)
    and other <= 2 * own
    and own <= 2 * other
}
