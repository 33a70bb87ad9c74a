// An upload that's ready for questions.
part copies, spelling, proofs/incident, proofs/copies

import ./cell { Cell, is_for_one_cell }
import ./choice { Choice, Names }
import ./counts { Counts, Measure, Periods }
import ./division
import ./evidence { Standard, Tally }
import ./labels { AttributeNumber, Label, has_labels }
import ./origin { Origin, after_copies, around, is_allowed_for, only }
import ./peers { is_one_or_two }
import ./refusal { refuse }
import ./rows { Row, count_for }
import ./tallies { adds_up, count_in, tallies_by }
import ./upload { Attribute, Upload, Values, max_attributes }

// The most attributes that a search may combine.
pub const max_depth = 4

pub type Incident {
  pub readonly attributes: List<Attribute>,
  pub readonly cells: List<Cell>,
  pub readonly standard: Standard,
  pub readonly rows: ProofOnly<List<Row>>,
  pub readonly origin: ProofOnly<Origin>,
}
  claim holds_rows(@cells, @rows)
  claim @attributes.all_distinct(attribute => attribute.name)
  claim every row in @rows { row.is_numbered_by(@attributes) }

  // **Not the mix, even in a copy.** All evidence comes from the cells that were uploaded.
  claim @origin.is_judged_fairly() and @origin.is_divided_into(@cells)
  claim every cell in @cells {
    if cell.tally.against_past.extra > 0 { @origin.has_a_rise_in(cell) }
  }

// Says that each row is in just one cell, and that each cell has the total of its rows.
pub spec fn holds_rows(cells: [Cell], rows: [Row]) -> Bool {
  cells.all_distinct(cell => cell.values)
    and (every row in rows {
      any cell in cells { cell.values == row.values }
    })
    and every cell in cells {
      every measure: Measure {
        cell.tally.counts.count(measure) == count_for(rows, cell.values, measure)
      }
    }
}

pub fn Incident.new(take data: Upload, min_size: Size) -> Incident {
  claim identical(result.rows, data.rows) and result.standard.min_size == min_size
  claim identical(result.origin.cells, result.cells)
    and result.origin.attribute_count == data.attributes.size
    and result.origin.copies.is_empty()

  baselines = peers.for_thin_cells(data)
  var cells = List<Cell>()
  spec entries = data.cells.entry_list()
  for values, counts in data.cells {
    invariant cells.size + _rest.size() == entries.size
    invariant every at, cell in cells {
      cell.values == entries[at].key
        and cell.tally.counts == entries[at].value
        and is_for_one_cell(cell.tally)
        and if baselines[at] is some(thin) { cell.is_judged_by(thin.most_fragile) }
    }

    cells.push(Cell(values, counts, baselines[cells.size]))
  }

  prove every common: List<Int> {
    every at, cell in cells {
      if is_one_or_two(common, data.attributes.size) and baselines[at] is not none {
        is_allowed_for(cell, around(cells, cell, common))
      }
    }
  } by {
    if baselines[at] is some(thin) {
      baselines_allow_for_groups(cells, entries, cell, thin.most_fragile, common)
    }
  }

  bar = evidence.bar_for(most_groups(data.attributes, cells.size))
  standard = Standard { min_size, bar }
  spec origin = Origin { cells, attribute_count: data.attributes.size, copies: [] }
  proof uploaded_cells_are_their_own_sources(origin)
  proof extra_failures_need_a_rise(origin, cells)
  Incident {
    attributes: data.attributes,
    cells,
    standard,
    rows: data.rows,
    origin: proof_only(origin),
  }
}

// An upper limit on the number of groups that a search could try.
fn most_groups(attributes: [Attribute], cell_count: Size, depth: Int = max_depth) -> F64 {
  // Choosing some attributes divides the cells into no more groups than there are cells.
  var choices: List<(Int, F64)> = [(0, 1)]
  for attribute in attributes {
    for (size, groups) in copy choices {
      if size < depth {
        choices.push((size + 1, min(groups * F64(attribute.values.size), F64(cell_count))))
      }
    }
  }

  choices.map(choice => choice.1).sum()
}
