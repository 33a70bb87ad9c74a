// Divides an upload's cells into groups, by their values for some of the attributes.
part proofs/division

import ./counts { Measure, Periods }
import ./upload { Upload, Values, max_attributes }

// The groups are numbered, and `group_of` has a number for each cell, in the upload's order.
pub type Division { pub readonly group_of: List<u32>, pub readonly group_count: Size }

pub spec fn agree(one: Values, other: Values, attributes: [Int]) -> Bool {
  every at in attributes { one.get(at) == other.get(at) }
}

// The total of the cells that have these values for these attributes.
pub spec fn count_around(
  cells: [MapEntry<Values, Periods>],
  values: Values,
  attributes: [Int],
  measure: Measure,
) -> Int {
  cells.sum(cell => if agree(cell.key, values, attributes) { cell.value.count(measure) } else { 0 })
}

pub spec fn Division.divides(self, cells: [MapEntry<Values, Periods>], attributes: [Int]) -> Bool {
  @group_of.size == cells.size and every at, one in cells {
    every other_at, other in cells {
      (@group_of[at] == @group_of[other_at]) == agree(one.key, other.key, attributes)
    }
  }
}

// Keeps the values for these attributes, and clears the others.
fn key_of(values: Values, attributes: [Int]) -> Values {
  claim is_key(result, values, attributes)

  var key: Values = [0; max_attributes]
  for at in attributes { key[at] = values[at] }
  key
}

pub fn Division.new(data: Upload, attributes: [Int]) -> Division {
  claim result.divides(data.cells.entry_list(), attributes)

  spec cells = data.cells.entry_list()
  var numbers = Map<Values, u32>(), group_of = List<u32>()
  for values, _ in data.cells {
    invariant group_of.size + _rest.size() == cells.size
    invariant every number, entry in numbers.entry_list() { entry.value == number }
    invariant every at, number in group_of {
      number < numbers.size
        and is_key(numbers.entry_list()[Int(number)].key, cells[at].key, attributes)
    }

    group_of.push(numbers.get_or_insert(key_of(values, attributes), u32(numbers.size)))
  }

  spec keys = numbers.entry_list()
  prove every at, one in cells {
    every other_at, other in cells {
      (group_of[at] == group_of[other_at]) == agree(one.key, other.key, attributes)
    }
  } by {
    keys_agree(
      keys[Int(group_of[at])].key,
      keys[Int(group_of[other_at])].key,
      one.key,
      other.key,
      attributes,
    )
  }

  Division { group_of, group_count: numbers.size }
}

pub spec fn Division.count(self, cells: [Periods], group: Int, measure: Measure) -> Int {
  last = cells.last() else return 0
  is_member = @group_of.get(cells.size - 1) is some(number) and number == group
  @count(cells[..cells.size - 1], group, measure) + if is_member { last.count(measure) } else { 0 }
}

// Adds up the cells of each group.
pub fn Division.totals(self, cells: [Periods]) -> List<Periods> {
  claim every group, total in result {
    every measure: Measure { total.count(measure) == @count(cells, group, measure) }
  }

  var totals = List.filled(@group_count, Periods {})
  for at, counts in cells {
    edit total = totals[Int(@group_of[at])]
    total = total.plus(counts)
  }

  totals
}
