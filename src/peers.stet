// Finds a baseline for each thin cell, which the normal period has too little of to compare with.
//
// A cell's peers are the groups around it that the normal period knew well: those that share one of
// its labels, or two, or all but one.
import ./counts { Counts, Periods }
import ./division { Division }
import ./upload { Upload }

// A few normal requests still serve for a troubled period that's no more than this many times
// larger.
const max_growth = 10

fn is_thin(counts: Periods) -> Bool {
  not counts.normal.is_enough()
    and counts.troubled.requests() > max_growth * counts.normal.requests()
}

// Returns the normal traffic of each thin cell's most fragile peers, so that it gets the benefit of
// the doubt. One with no peers gets all of the normal traffic. The cells are in the upload's order.
pub fn for_thin_cells(data: Upload) -> List<Counts?> {
  cells = data.cells.values()
  var found = List<Counts?>.filled(cells.size, none)
  if not cells.any(is_thin) { return found }

  for level in attribute_choices(data.attributes.size) {
    for attributes in level { offer(edit found, cells, Division(data, attributes)) }
  }

  for at, counts in cells {
    if is_thin(counts) and found[at] is none { found[at] = data.total.normal }
  }

  found
}

// The attributes that peers may share, in levels from the widest groups to the narrowest.
fn attribute_choices(count: Size) -> List<List<List<Int>>> {
  all = List.filled_by(count, at => at)
  var ones = List<List<Int>>(), twos = List<List<Int>>(), all_but_one = List<List<Int>>()
  for first in all {
    ones.push([first])
    for second in first + 1..count { twos.push([first, second]) }
    if count > 3 { all_but_one.push(all.filter(at => at != first)) }
  }

  [ones, twos, all_but_one]
}

// Gives each thin cell its group in this division, if that's well known and more fragile.
fn offer(edit found: [Counts?], cells: [Periods], groups: Division) {
  totals = groups.totals(cells)
  for at, counts in cells {
    group = totals[Int(groups.group_of[at])].normal
    if not is_thin(counts) or not group.is_enough() { continue }
    if found[at] is some(best) and not group.fails_more_than(best) { continue }
    found[at] = group
  }
}
