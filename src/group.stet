// A group of open cells, as a search sees it.
import ./cell { Cell }
import ./evidence { Estimate, Tally }
import ./labels { AttributeNumber, Label }
import ./ledger { Ledger }

// Each label costs a group 1% of its score, so that a detail has to earn its place.
const label_discount = 0.99

pub type Group {
  pub readonly labels: List<Label>,
  pub readonly positions: List<u32> = [],  // Those of its cells in the incident, in order.
  pub readonly tally: Tally = Tally {},
  cell_scores: F64 = 0,
}

// The group of all open cells that have these labels.
pub fn Group.new(book: Ledger, labels: [Label] = []) -> Group {
  var group = Group { labels }
  for at, cell in book.about.cells {
    if book.is_open[at] and cell.has(labels) { group.add(u32(at), cell) }
  }

  group
}

// The group's cells that don't have these labels.
pub fn Group.without(self, cells: [Cell], labels: [Label]) -> Group {
  var rest = Group { labels: @labels }
  for at in @positions {
    if not cells[Int(at)].has(labels) { rest.add(at, cells[Int(at)]) }
  }

  rest
}

fn Group.add(edit self, at: u32, cell: Cell) {
  @positions.push(at)
  @tally.add(cell.tally)
  @cell_scores += fit(cell.tally)
}

// Divides the group into a slice for each value of an attribute.
pub fn Group.split(self, cells: [Cell], attribute: AttributeNumber) -> List<Group> {
  var slices = List<Group>(), slice_for = Map<u32, Size>()
  for at in @positions {
    cell = cells[Int(at)]
    value = cell.values[attribute]
    slice = slice_for.get_or_insert(value, slices.size)
    if slice == slices.size {
      slices.push(Group { labels: @labels + [Label { attribute, value }] })
    }

    slices[slice].add(at, cell)
  }

  slices
}

// The time that a split takes, in visits to a cell. Even the smallest has to allocate its slices.
pub fn Group.split_cost(self) -> Size { @positions.size + 20 }

// The value that a slice has for the attribute that it was split by.
pub fn Group.last_value(self) -> u32 { @labels.last()?.value else panic("a slice has a label") }

// The value that all of the group's troubled requests have for an attribute, if there is one.
pub fn Group.only_value(self, cells: [Cell], attribute: AttributeNumber) -> u32? {
  var only: u32? = none
  for at in @positions {
    cell = cells[Int(at)]
    if cell.tally.size() == 0 { continue }
    if only is some(value) and value != cell.values[attribute] { return none }
    only = cell.values[attribute]
  }

  only
}

// The extra failures, without letting new traffic and the rest cancel each other out.
pub fn harm(tally: Tally) -> F64 {
  Estimate { in_known_traffic, in_new_traffic, .. } = tally.estimate
  F64(max(in_known_traffic, 0) + max(in_new_traffic, 0)) / F64(evidence.one_failure)
}

// The extra failures for each request.
pub fn severity(tally: Tally) -> F64 {
  if tally.size() == 0 { 0 } else { harm(tally) / F64(tally.size()) }
}

// How much of the spike is explained by saying that these requests all got worse alike, in the
// sense of least squares. Leaving out requests that were hit lowers it, and so does taking in
// ones that weren't.
fn fit(tally: Tally) -> F64 { harm(tally) * severity(tally) }

pub fn score_of(tally: Tally, label_count: Size) -> F64 {
  fit(tally) * label_discount.powi(label_count)
}

pub fn Group.score(self) -> F64 { score_of(@tally, @labels.size) }

// No group with more labels can score above this. By the Cauchy-Schwarz inequality, cells never fit
// better together than they do apart.
pub fn Group.ceiling(self) -> F64 { @cell_scores * label_discount.powi(@labels.size + 1) }

// For the same reason, the group itself can't score above this, whichever of its cells are taken.
pub fn Group.potential(self) -> F64 { @cell_scores * label_discount.powi(@labels.size) }

// Whether the slices differ no more than they would if the group's cells were dealt out to them at
// random. This is an analysis of variance, with Laurent and Massart's bound for a chance of e^-10.
// It takes a hundred more cells than slices to tell.
pub fn Group.is_evenly_hit(self, slices: [Group]) -> Bool {
  by_slices = slices.sum(slice => fit(slice.tally))
  (between, within) = (by_slices - fit(@tally), @cell_scores - by_slices)
  (freedom, spare_cells) = (F64(slices.size - 1), F64(@positions.size - slices.size))
  spare_cells >= 100
    and between <= within / spare_cells * (freedom + 2 * (10 * freedom).sqrt() + 20)
}
