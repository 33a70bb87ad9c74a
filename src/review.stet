// Takes a second look at the best group before it's blamed. The first of these that applies
// decides:
// 1. For some attribute, small slices have nearly all of its harm (culprits.stet). They're set
//    aside, unless there are several and they make up a group that can be named (regrouping.stet).
// 2. One more label narrows it (narrowing.stet).
// 3. A pair of attributes narrows it.
// 4. It's blamed as it stands.
import ./culprits { lone_culprit, several_culprits }
import ./group { Group }
import ./incident { Incident }
import ./labels { AttributeNumber }
import ./ledger { Slices }
import ./narrowing { Narrowing }
import ./regrouping { Regrouping }
import ./splits { Pair, Split, pairs_for, splits_by_pair }

pub type Advice = blame | narrow_to(Group) | set_aside(Slices)

type Stage =
  | trying_attribute(AttributeNumber)
  | trying_pairs(List<Pair>)  // Those that are left.
  | regrouping(Regrouping)

pub type Review {
  pub readonly best: Group,
  depth: Size,
  stage: Stage,
  narrowing: Narrowing = Narrowing(),
}

// `depth` is the most labels that a group may have.
pub fn Review.new(about: Incident, take best: Group, depth: Size) -> Review {
  stage: Stage = if about.attributes.is_empty() { :trying_pairs([]) } else { :trying_attribute(0) }
  Review { best, depth, stage }
}

// Looks at one more attribute or pair of them, since a split can have a slice for each cell.
// Returns none until it has decided.
pub fn Review.advance(edit self, about: Incident) -> Advice? {
  match edit @stage {
    :trying_attribute(attribute) => @try_attribute(about, attribute)
    :trying_pairs(pairs) => if pairs.pop() is some(pair) {
      for split in splits_by_pair(about, @best, pair) { @narrowing.look_at(about, @best, split) }
      none
    } else {
      :narrow_to(@narrowing.by_a_pair() else return :blame)
    }
    :regrouping(regrouping) => regrouping.advance(about, @best)
  }
}

// Splitting is most of the work, so the first two decisions share each split.
fn Review.try_attribute(edit self, about: Incident, attribute: AttributeNumber) -> Advice? {
  slices = @best.split(about.cells, attribute)
  if several_culprits(about, @best, attribute, slices) is some(found) {
    @stage = :regrouping(Regrouping(about, @best, @depth, found))
    return none
  }

  if lone_culprit(about, @best, attribute, slices) is some(slice) { return :set_aside(slice) }

  if @best.labels.size < @depth {
    @narrowing.look_at(about, @best, Split { cut: :one_attribute, slices })
  }

  if attribute + 1 < about.attributes.size {
    @stage = :trying_attribute(attribute + 1)
    return none
  }

  if @narrowing.by_one_label(about, @best) is some(slice) { return :narrow_to(slice) }
  @stage = :trying_pairs(pairs_for(about, @best, @depth))
  none
}
