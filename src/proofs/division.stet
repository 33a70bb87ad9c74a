// Shows that a group holds the cells that share its labels.
part of division

spec fn is_key(key: Values, values: Values, attributes: [Int]) -> Bool {
  every at in 0..max_attributes {
    key[at] == if attributes.has(at) { values[at] } else { 0 }
  }
}

proof fn keys_agree(a: Values, b: Values, one: Values, other: Values, attributes: [Int]) {
  require is_key(a, one, attributes), is_key(b, other, attributes)

  claim (a == b) == agree(one, other, attributes)
}

pub proof fn a_group_is_around_its_cells(
  groups: Division,
  cells: [MapEntry<Values, Periods>],
  counts: [Periods],
  attributes: [Int],
  at: Int,
  done: Int,
  measure: Measure,
) {
  require groups.divides(cells, attributes), 0 <= at < cells.size, 0 <= done <= cells.size
  require counts.size == cells.size, every i, cell in cells { counts[i] == cell.value }
  decreases done

  claim groups.count(counts[..done], Int(groups.group_of[at]), measure)
    == count_around(cells[..done], cells[at].key, attributes, measure)

  if done > 0 {
    a_group_is_around_its_cells(groups, cells, counts, attributes, at, done - 1, measure)
  }
}
