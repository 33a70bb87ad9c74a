// What an incident's cells were made from, through any number of copies. Only claims use this
// module.
import ./cell { Cell, is_for_one_cell }
import ./division { agree }
import ./evidence { allows_twice, rate_rose }
import ./labels { AttributeNumber }
import ./peers { has_thin_past, is_one_or_two }
import ./tallies { adds_up, count_in }
import ./upload { Values, max_attributes }

// The cells as they were uploaded. `copies` has the attributes that each copy since then kept.
pub spec data Origin {
  cells: List<Cell>,
  attribute_count: Int,
  copies: List<List<AttributeNumber>>,
}

pub spec fn Origin.is_judged_fairly(self) -> Bool {
  (every cell in @cells { is_for_one_cell(cell.tally) })
    // **Well-known traffic.** A thin cell is allowed twice the odds of each group of one or two
    // labels around it that had 100 normal requests.
    and every common: List<Int> {
      every cell in @cells {
        if is_one_or_two(common, @attribute_count) and has_thin_past(cell.tally.counts) {
          is_allowed_for(cell, around(@cells, cell, common))
        }
      }
    }
}

// The uploaded cells that are now in this one.
pub spec fn Origin.sources_of(self, cell: Cell) -> [Cell] {
  @cells.filter(source => after_copies(source.values, @copies) == cell.values)
}

pub spec fn after_copies(values: Values, copies: [List<AttributeNumber>]) -> Values {
  kept = copies.last() else return values
  only(after_copies(values, copies[..copies.size - 1]), kept)
}

// The values that are left in a copy that kept these attributes.
pub spec fn only(values: Values, kept: [AttributeNumber]) -> Values {
  claim every at in 0..max_attributes {
    result[at] == if at < kept.size { values[kept[at]] } else { 0 }
  }

  var left: Values = [0; max_attributes]
  for at in 0..max_attributes {
    if at < kept.size { left[at] = values[kept[at]] }
  }

  left
}

// Says that each uploaded cell is in one of these, and that each of these is just their sum.
pub spec fn Origin.is_divided_into(self, cells: [Cell]) -> Bool {
  (every source in @cells {
    any cell in cells { cell.values == after_copies(source.values, @copies) }
  }) and every cell in cells { adds_up(cell.tally, @sources_of(cell)) }
}

// Says that some exact kind of request in this cell really fails more than it did.
pub spec fn Origin.has_a_rise_in(self, cell: Cell) -> Bool {
  any source in @sources_of(cell) { rate_rose(source.tally.counts) }
}

// The cells that have the same values as this one for the `common` attributes.
pub spec fn around(cells: [Cell], cell: Cell, common: [Int]) -> [Cell] {
  cells.filter(other => agree(other.values, cell.values, common))
}

pub spec fn is_allowed_for(cell: Cell, group: [Cell]) -> Bool {
  successes = count_in(group, :normal_successes)
  failures = count_in(group, :normal_failures)
  allowed = cell.tally.against_peers.allowance()
  successes + failures < 100
    or allows_twice(allowed, cell.tally.counts.troubled, successes, failures)
}
