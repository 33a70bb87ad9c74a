// Finds small slices to set aside. A spike in groups that are too small to blame would otherwise be
// pinned on whatever larger group is around them.
import ./evidence { Tally }
import ./group { Group, harm, severity }
import ./incident { Incident }
import ./labels { AttributeNumber }
import ./ledger { Slices }
import ./splits { nearly_all, was_spared }

// Slices that are each below the minimum size, and together have nearly all of a group's harm.
pub data Culprits { slices: Slices, severity: F64 }

pub fn only_size_excuses(about: Incident, tally: Tally) -> Bool {
  tally.size() < about.standard.min_size and tally.deserves_blame(about.standard.bar)
}

// Returns a slice below the minimum size, if that took nearly all the harm and the rest was spared.
pub fn lone_culprit(
  about: Incident,
  whole: Group,
  attribute: AttributeNumber,
  slices: [Group],
) -> Slices? {
  suspect = try slices.find_max_by(slice => harm(slice.tally))
  small = slices[suspect].tally
  if about.standard.judge(small) is not :too_small { return none }
  if harm(small) < nearly_all * harm(whole.tally) { return none }

  var rest = Tally {}
  for at, slice in slices {
    if at != suspect { rest.add(slice.tally) }
  }

  if not was_spared(rest, severity(small)) or about.standard.judge(rest).blames() { return none }
  Slices { within: whole.labels, attribute, values: Set.of([slices[suspect].last_value()]) }
}

// Returns the slices that only their size keeps from blame, if they took nearly all the harm in a
// sliver of the traffic, and the rest can't be blamed.
pub fn several_culprits(
  about: Incident,
  whole: Group,
  attribute: AttributeNumber,
  slices: [Group],
) -> Culprits? {
  var values = Set<u32>(), small = Tally {}, rest = Tally {}
  for slice in slices {
    if only_size_excuses(about, slice.tally) {
      values.add(slice.last_value())
      small.add(slice.tally)
    } else {
      rest.add(slice.tally)
    }
  }

  if values.size < 2 or 10 * small.size() >= whole.tally.size() { return none }
  if harm(small) < nearly_all * harm(whole.tally) { return none }
  if about.standard.judge(rest).blames() { return none }
  Culprits { slices: Slices { within: whole.labels, attribute, values }, severity: severity(small) }
}
