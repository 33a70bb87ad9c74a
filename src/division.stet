// Divides an upload's cells into groups, by their values for some of the attributes.
import ./counts { Periods }
import ./upload { Upload, Values, max_attributes }

// The groups are numbered, and `group_of` has a number for each cell, in the upload's order.
pub type Division { pub readonly group_of: List<u32>, pub readonly group_count: Size }

pub fn Division.new(data: Upload, attributes: [Int]) -> Division {
  var numbers = Map<Values, u32>(), group_of = List<u32>()
  for values, _ in data.cells {
    var key: Values = [0; max_attributes]
    for at in attributes { key[at] = values[at] }
    group_of.push(numbers.get_or_insert(key, u32(numbers.size)))
  }

  Division { group_of, group_count: numbers.size }
}

// Adds up the cells of each group.
pub fn Division.totals(self, cells: [Periods]) -> List<Periods> {
  var totals = List.filled(@group_count, Periods {})
  for at, counts in cells {
    edit total = totals[Int(@group_of[at])]
    total = total.plus(counts)
  }

  totals
}
