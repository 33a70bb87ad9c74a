// Before several small culprits are set aside, looks for a group that they make up and that can be
// named, as hosts make up racks.
import ./culprits { Culprits }
import ./group { Group }
import ./incident { Incident }
import ./labels { AttributeNumber }
import ./ledger { Slices }
import ./review { Advice }
import ./splits { Leader, Pair, Split, pairs_for, splits_by_pair }

pub type Regrouping {
  small: Slices,
  attributes: List<AttributeNumber>,  // Those that have yet to be tried, with the next one last.
  pairs: List<Pair>,                  // Likewise.
  leader: Leader,
}

pub fn Regrouping.new(
  about: Incident,
  whole: Group,
  depth: Size,
  take found: Culprits,
) -> Regrouping {
  var attributes = List<AttributeNumber>()
  if whole.labels.size < depth {
    for attribute in reverse 0..about.attributes.size { attributes.push(attribute) }
  }

  // A group that was hit under half as hard as they were would only be another wide one around
  // them.
  leader = Leader(least_severity: found.severity / 2)
  Regrouping { small: found.slices, attributes, pairs: pairs_for(about, whole, depth), leader }
}

// Tries one more attribute, or else a pair if no attribute gave a group. Returns none until it has
// decided.
pub fn Regrouping.advance(edit self, about: Incident, whole: Group) -> Advice? {
  if @attributes.pop() is some(attribute) {
    slices = whole.split(about.cells, attribute)
    @leader.offer(about, whole.tally, Split { cut: :one_attribute, slices })
    return if @attributes.is_empty() { :narrow_to(try @leader.slice) } else { none }
  }

  if @pairs.pop() is some(pair) {
    for split in splits_by_pair(about, whole, pair) { @leader.offer(about, whole.tally, split) }
    return none
  }

  if @leader.slice is some(slice) { :narrow_to(slice) } else { :set_aside(@small) }
}
