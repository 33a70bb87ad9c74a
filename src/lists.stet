// Adds values to a group's labels until no more can be added. Each member that can join gets a
// turn, to add the labels that it lacks. Those also bring in every other member that lacks only
// them.
import ./evidence { Standard, Tally }
import ./group { Group }
import ./labels { Label }
import ./members { Member }
import ./upload { max_attributes }

// Filing a member, or giving it a turn, takes about as long as visiting this many cells.
const member_cost = 20

// Some members, taken together. An obstacle is one that has troubled requests and can't join.
data Batch { tally: Tally = Tally {}, has_obstacle: Bool = false }

pub type Lists {
  max_values: Size,
  listed: Set<Label>,
  sizes: [Size; max_attributes] = [1; max_attributes],  // For the attributes that are listed.
  whole: Tally,
  members: List<Member>,
  next_member: Size = 0,                    // The first that has yet to be filed.
  holders: Map<Label, List<Size>> = Map(),  // The members that have each label.

  // The members that lack just these labels. A key goes out of use once one of them is listed.
  batches: Map<List<Label>, Batch> = Map(),
  waiting: Deque<Size> = Deque(),
  too_weak: List<Size> = [],  // These would leave the whole unblamed, unless it grows first.
}

// `members` has all the others that have open cells.
pub fn Lists.new(picked: Group, take members: List<Member>, max_values: Size) -> Lists {
  Lists { max_values, listed: Set.of(picked.labels), whole: picked.tally, members }
}

// Goes on until it has done about `budget` cells' work. Returns the labels once they're final.
pub fn Lists.advance(edit self, standard: Standard, budget: Size) -> List<Label>? {
  var spent = 0
  while spent < budget {
    spent += member_cost
    if @next_member < @members.size {
      @admit(@next_member)
      @next_member += 1
    } else {
      at = @waiting.pop_front() else return @listed.keys()
      for label in @additions_for(at, standard) {
        @add(label)
        spent += member_cost * @holders[label].size
      }
    }
  }

  none
}

fn Lists.admit(edit self, at: Size) {
  for label in @members[at].group.labels { @holders.get_or_insert(label, []).push(at) }
  if @members[at].can_join { @waiting.push_back(at) }
  @file(at)
}

fn Lists.lacks(self, at: Size) -> List<Label> {
  @members[at].group.labels.filter(label => not @listed.has(label))
}

// Puts a member with those that lack the same labels, or in the whole if it lacks none.
fn Lists.file(edit self, at: Size) {
  lacking = @lacks(at)
  Member { group, can_join } = @members[at]
  if lacking.is_empty() { return @whole.add(group.tally) }

  edit batch = @batches.get_or_insert(lacking, Batch {})
  batch.tally.add(group.tally)
  if group.tally.size() > 0 and not can_join { batch.has_obstacle = true }
}

// Returns the labels that a member lacks, if they can be added. Longer lists would only bring in
// more members with them, so one that meets an obstacle needs no second turn.
fn Lists.additions_for(edit self, at: Size, standard: Standard) -> List<Label> {
  lacking = @lacks(at)
  if lacking.any(label => @sizes[label.attribute] >= @max_values) { return [] }

  var whole = copy @whole
  for labels in subsets(lacking) {
    batch = @batches.get(labels) else continue
    if batch.has_obstacle { return [] }
    whole.add(batch.tally)
  }

  if standard.judge(whole).blames() { return lacking }
  @too_weak.push(at)
  []
}

fn Lists.add(edit self, label: Label) {
  @listed.add(label)
  @sizes[label.attribute] += 1
  for at in copy @holders[label] { @file(at) }
  while @too_weak.pop() is some(at) { @waiting.push_back(at) }
}

// Each keeps the labels in their order.
fn subsets(labels: [Label]) -> List<List<Label>> {
  var all: List<List<Label>> = [[]]
  for label in labels { all.append(all.map(others => others + [label])) }
  all
}
