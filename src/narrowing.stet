// Looks for a slice to blame in place of a group. A score rewards a group for covering several
// causes at once, so two broken regions out of three would be reported as "everything".
import ./culprits { only_size_excuses }
import ./evidence { Tally }
import ./group { Group, harm }
import ./incident { Incident }
import ./splits {
  Leader, Split, is_harder_hit, nearly_all, sets_outage_apart, sizable, spares_many,
}

// With fewer broken cells than this, it's hard to tell a real pattern among them from luck.
const a_great_many = 1_000

// The slices that a group might be narrowed to, from the splits so far.
pub type Narrowing {
  outage: Leader = Leader(),  // From the splits that set the outage apart.
  harder_hit: List<Group> = [],
  newcomers: List<Group> = [],
}

pub fn Narrowing.new() -> Narrowing { Narrowing {} }

pub fn Narrowing.look_at(edit self, about: Incident, whole: Group, split: Split) {
  if split.cut is :one_attribute {
    @newcomers.append(split.slices.filter(it => is_what_is_new(about, it.tally, whole.tally)))
  }

  if differ_by_luck(about, whole, split.slices) { return }
  match split.cut {
    :half_of_a_pair | :whole_pair => @outage.offer(about, whole.tally, split)
    :one_attribute => {
      if sets_outage_apart(about, split.slices, whole.tally) {
        @outage.offer(about, whole.tally, split)
      }

      @harder_hit.append(split.slices.filter(it => {
        harm(it.tally) >= sizable * harm(whole.tally)
          and is_harder_hit(about, it.tally, whole.tally)
      }))
    }
  }
}

// The choice once every attribute has been tried. It's best to set the outage apart. Next is a
// slice that was hit harder, if many of the group's cells were spared, and last is one that's new.
pub fn Narrowing.by_one_label(self, about: Incident, whole: Group) -> Group? {
  if @outage.slice is some(slice) { return slice }
  is_uneven = not @harder_hit.is_empty()
    and spares_many(whole.positions.map(at => about.cells[Int(at)].tally), whole.tally)
  choices = if is_uneven { @harder_hit } else { @newcomers }
  try choices.max_by(slice => slice.score())
}

// The choice once every pair has been tried too.
pub fn Narrowing.by_a_pair(self) -> Group? { @outage.slice }

// Where a great many small customers broke at random, luck spares some groups and hits others hard.
// Narrowing to those would name one after another, and none is a cause.
fn differ_by_luck(about: Incident, whole: Group, slices: [Group]) -> Bool {
  if not whole.is_evenly_hit(slices) { return false }
  var small = Tally {}, count = 0
  for at in whole.positions {
    cell = about.cells[Int(at)].tally
    if not only_size_excuses(about, cell) { continue }
    small.add(cell)
    count += 1
  }

  count >= a_great_many and harm(small) >= nearly_all * harm(whole.tally)
}

// Once a version has replaced the last one, naming it doesn't change a group's troubled requests or
// its score. But it's what is new about them.
fn is_what_is_new(about: Incident, slice: Tally, whole: Tally) -> Bool {
  slice.estimate.new_traffic.requests() > 0
    and slice.estimate.new_traffic == whole.estimate.new_traffic
    and F64(slice.counts.normal.requests()) < sizable * F64(whole.counts.normal.requests())
    and about.standard.judge(whole) is :new
    and about.standard.judge(slice) is :new
}
