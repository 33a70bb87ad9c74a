// An upload that's ready for questions.
part proofs/incident, proofs/copies

import ./cell { Cell, is_for_one_cell }
import ./choice { Choice, Names }
import ./counts { Counts, Measure, Periods }
import ./division { agree }
import ./evidence {
  Estimate, Evidence, Standard, Tally, Verdict, allows_twice, is_beyond_chance, rate_rose,
}
import ./labels { AttributeNumber, Label, has_labels }
import ./peers { Baseline, has_thin_past, is_one_or_two }
import ./refusal { refuse }
import ./rows { Row, count_for }
import ./tallies { adds_up, count_in, tallies_by }
import ./upload { Attribute, Upload, Values, max_attributes }

// The most attributes that a search may combine.
pub const max_depth = 4

pub type Incident {
  pub readonly attributes: List<Attribute>,
  pub readonly cells: List<Cell>,
  pub readonly standard: Standard,
  pub readonly rows: ProofOnly<List<Row>>,
  pub readonly origin: ProofOnly<Origin>,
}
  claim holds_rows(@cells, @rows)
  claim @attributes.all_distinct(attribute => attribute.name)
  claim every row in @rows { row.is_numbered_by(@attributes) }

  // **Not the mix, even in a copy.** All evidence comes from the cells that were uploaded.
  claim @origin.is_judged_fairly() and @origin.is_divided_into(@cells)
  claim every cell in @cells {
    if cell.tally.against_past.extra > 0 { @origin.has_a_rise_in(cell) }
  }

// The cells as they were uploaded. `copies` has the attributes that each copy since then kept.
pub spec data Origin {
  cells: List<Cell>,
  attribute_count: Int,
  copies: List<List<AttributeNumber>>,
}

spec fn Origin.is_judged_fairly(self) -> Bool {
  (every cell in @cells { is_for_one_cell(cell.tally) })
    // **Well-known traffic.** A thin cell is allowed twice the odds of each group of one or two
    // labels around it that had 100 normal requests.
    and every common: List<Int> {
      every cell in @cells {
        if is_one_or_two(common, @attribute_count) and has_thin_past(cell.tally.counts) {
          is_allowed_for(cell, around(@cells, cell, common))
        }
      }
    }
}

// The uploaded cells that are now in this one.
spec fn Origin.sources_of(self, cell: Cell) -> [Cell] {
  @cells.filter(source => after_copies(source.values, @copies) == cell.values)
}

spec fn after_copies(values: Values, copies: [List<AttributeNumber>]) -> Values {
  kept = copies.last() else return values
  only(after_copies(values, copies[..copies.size - 1]), kept)
}

// Says that each uploaded cell is in one of these, and that each of these is just their sum.
spec fn Origin.is_divided_into(self, cells: [Cell]) -> Bool {
  (every source in @cells {
    any cell in cells { cell.values == after_copies(source.values, @copies) }
  }) and every cell in cells { adds_up(cell.tally, @sources_of(cell)) }
}

// Says that some exact kind of request in this cell really fails more than it did.
pub spec fn Origin.has_a_rise_in(self, cell: Cell) -> Bool {
  any source in @sources_of(cell) { rate_rose(source.tally.counts) }
}

// The cells that have the same values as this one for the `common` attributes.
pub spec fn around(cells: [Cell], cell: Cell, common: [Int]) -> [Cell] {
  cells.filter(other => agree(other.values, cell.values, common))
}

spec fn is_allowed_for(cell: Cell, group: [Cell]) -> Bool {
  successes = count_in(group, :normal_successes)
  failures = count_in(group, :normal_failures)
  allowed = cell.tally.against_peers.allowance()
  successes + failures < 100
    or allows_twice(allowed, cell.tally.counts.troubled, successes, failures)
}

// Says that each row is in just one cell, and that each cell has the total of its rows.
pub spec fn holds_rows(cells: [Cell], rows: [Row]) -> Bool {
  cells.all_distinct(cell => cell.values)
    and (every row in rows {
      any cell in cells { cell.values == row.values }
    })
    and every cell in cells {
      every measure: Measure {
        cell.tally.counts.count(measure) == count_for(rows, cell.values, measure)
      }
    }
}

pub fn Incident.new(take data: Upload, min_size: Size) -> Incident {
  claim identical(result.rows, data.rows) and result.standard.min_size == min_size
  claim identical(result.origin.cells, result.cells)
    and result.origin.attribute_count == data.attributes.size
    and result.origin.copies.is_empty()

  baselines = peers.for_thin_cells(data)
  var cells = List<Cell>()
  spec entries = data.cells.entry_list()
  for values, counts in data.cells {
    invariant cells.size + _rest.size() == entries.size
    invariant every at, cell in cells {
      cell.values == entries[at].key
        and cell.tally.counts == entries[at].value
        and is_for_one_cell(cell.tally)
        and if baselines[at] is some(thin) { cell.is_judged_by(thin.most_fragile) }
    }

    cells.push(Cell(values, counts, baselines[cells.size]))
  }

  prove every common: List<Int> {
    every at, cell in cells {
      if is_one_or_two(common, data.attributes.size) and baselines[at] is not none {
        is_allowed_for(cell, around(cells, cell, common))
      }
    }
  } by {
    if baselines[at] is some(thin) {
      baselines_allow_for_groups(cells, entries, cell, thin.most_fragile, common)
    }
  }

  bar = evidence.bar_for(most_groups(data.attributes, cells.size))
  standard = Standard { min_size, bar }
  spec origin = Origin { cells, attribute_count: data.attributes.size, copies: [] }
  proof uploaded_cells_are_their_own_sources(origin)
  proof extra_failures_need_a_rise(origin, cells)
  Incident {
    attributes: data.attributes,
    cells,
    standard,
    rows: data.rows,
    origin: proof_only(origin),
  }
}

// Returns a copy that lacks these attributes. Cells that differ only in those are merged, and their
// evidence is added up. Judging a merged cell afresh would take a change of mix in it for harm.
pub fn Incident.without(self, names: [Text]) -> Incident {
  claim fails == any name in names {
    every attribute in @attributes { attribute.name != name }
  }

  claim if succeeds {
    every name: Text {
      result.has_attribute(name) == (@has_attribute(name) and not names.has(name))
    }
  }

  // **A copy has the same upload,** so all that's claimed of its rows and cells is about that.
  claim if succeeds {
    result.standard.min_size == @standard.min_size
      and identical(result.origin.cells, @origin.cells)
      and result.origin.attribute_count == @origin.attribute_count
      and result.rows.size == @rows.size
      and every at, row in result.rows {
        row.header == @rows[at].header and row.fields == @rows[at].fields
      }
  }

  for name in names { _ = @attribute_called(name) }

  kept = @attributes_besides(names)
  attributes = kept.map(at => @attributes[at])
  cells = merge(@cells, kept)
  standard = Standard { ..@standard, bar: evidence.bar_for(most_groups(attributes, cells.size)) }
  spec rows = renumbered(@rows, kept)
  spec origin = Origin { ..@origin, copies: @origin.copies + [kept] }
  proof merging_keeps_rows(@cells, @rows, kept, cells)
  proof merging_keeps_sources(@origin, origin, @cells, kept, cells)
  proof extra_failures_need_a_rise(origin, cells)
  Incident { attributes, cells, standard, rows: proof_only(rows), origin: proof_only(origin) }
}

spec fn Incident.has_attribute(self, name: Text) -> Bool {
  any attribute in @attributes { attribute.name == name }
}

fn Incident.attributes_besides(self, names: [Text]) -> List<AttributeNumber> {
  claim result.size <= max_attributes and result.all_distinct(at => at)
  claim every at in result {
    at < @attributes.size and not names.has(@attributes[at].name)
  }

  claim every at, attribute in @attributes {
    names.has(attribute.name) or any position in result { position == at }
  }

  var kept = List<AttributeNumber>()
  for at, attribute in @attributes {
    if not names.has(attribute.name) { kept.push(at) }
  }

  kept
}

// Adds up the cells that have the same values for the `kept` attributes.
fn merge(cells: [Cell], kept: [AttributeNumber]) -> List<Cell> {
  claim is_merged(result, cells, kept)

  tallies = tallies_by(cells, cell => keep_only(cell.values, kept))
  merged = tallies.map((values, tally) => Cell { values, tally })

  prove every whole in merged {
    adds_up(whole.tally, cells.filter(cell => only(cell.values, kept) == whole.values))
  } by {
    prove adds_up(whole.tally, cells.filter(cell => keep_only(cell.values, kept) == whole.values))
  }

  merged
}

// Moves the values for these attributes to the front, and clears the rest.
fn keep_only(values: Values, kept: [AttributeNumber]) -> Values {
  claim result == only(values, kept)

  var left: Values = [0; max_attributes]
  for at in 0..max_attributes {
    if kept.get(at) is some(attribute) { left[at] = values[attribute] }
  }

  left
}

// A rough upper limit, in bytes. Merging holds each cell in a map and in a list, and an attribute
// holds each value twice.
pub fn Incident.memory_to_copy(self) -> Int {
  500 * @cells.size + @attributes.sum(it => it.values.sum(value => 2 * (value.size + 64)))
}

// An upper limit on the number of groups that a search could try.
fn most_groups(attributes: [Attribute], cell_count: Size, depth: Int = max_depth) -> F64 {
  // Choosing some attributes divides the cells into no more groups than there are cells.
  var choices: List<(Int, F64)> = [(0, 1)]
  for attribute in attributes {
    for (size, groups) in copy choices {
      if size < depth {
        choices.push((size + 1, min(groups * F64(attribute.values.size), F64(cell_count))))
      }
    }
  }

  choices.map(choice => choice.1).sum()
}

// Says that a label stands for this name and value.
spec fn Incident.means(self, label: Label, name: [u8], value: [u8]) -> Bool {
  @attributes.get(label.attribute) is some(attribute)
    and attribute.name == name
    and attribute.values.get(Int(label.value)) is some(text)
    and text == value
}

// Says that `shown` has just these labels, by name.
pub spec fn Incident.spells(self, shown: Names, labels: [Label]) -> Bool {
  (every label in labels { @shows(shown, label) }) and @shows_only(shown, labels)
}

spec fn Incident.shows(self, shown: Names, label: Label) -> Bool {
  @attributes.get(label.attribute) is some(attribute)
    and attribute.values.get(Int(label.value)) is some(value)
    and shown.get(attribute.name) is some(choice)
    and choice.has(value)
}

spec fn Incident.shows_only(self, shown: Names, labels: [Label]) -> Bool {
  every name, choice in shown { @stands_for(name, choice, labels) }
}

spec fn Incident.stands_for(self, name: Text, choice: Choice, labels: [Label]) -> Bool {
  choice.is_tidy() and every value: Text {
    if choice.has(value) {
      any label in labels { @means(label, name, value) }
    }
  }
}

// Reads words such as "region=eu". A misspelled one is refused, as it would match nothing.
pub fn Incident.parse_labels(self, words: [Text]) -> List<Label> {
  claim if succeeds {
    result.size == words.size and every at, word in words {
      word.cut('=') is (name, some(value)) and @means(result[at], name, value)
    }
  }

  var labels = List<Label>()
  for word in words {
    (name, some(value)) = word.cut('=') else refuse(:bad_request, "a label is ATTRIBUTE=VALUE")
    attribute = @attribute_called(name)
    number = @attributes[attribute].numbers.get(value) else refuse(:unknown, "no row has {word}")
    labels.push(Label { attribute, value: number })
  }

  labels
}

fn Incident.attribute_called(self, name: Str) -> Size {
  @attributes.find_where(it => it.name == name)
    else refuse(:unknown, "there's no attribute called {name}")
}

// Returns each attribute and its values by name, in the order of the columns.
pub fn Incident.spell(self, labels: [Label]) -> Names {
  claim @spells(result, labels)

  if labels.any(label => label.attribute >= @attributes.size) { panic("a label has an attribute") }
  var shown = Map<Text, Choice>()
  for at, attribute in @attributes {
    invariant every label in labels {
      if label.attribute < at { @shows(shown, label) }
    }

    if @choice_for(at, labels) is some(choice) { shown[attribute.name] = choice }
  }

  shown
}

fn Incident.choice_for(self, at: AttributeNumber, labels: [Label]) -> Choice? {
  proved require at < @attributes.size

  spec name = @attributes[at].name
  claim every label in labels {
    if label.attribute == at {
      result is some(choice)
        and @attributes[at].values.get(Int(label.value)) is some(value)
        and choice.has(value)
    }
  }

  claim if result is some(choice) { @stands_for(name, choice, labels) }

  own = labels.filter(label => label.attribute == at)
  Choice.of(own.map(label => @attributes[at].values[Int(label.value)]))
}

// **Not the mix.** Says that these cells, taken together, give the evidence that a verdict needs.
pub spec fn bear_out(cells: [Cell], verdict: Verdict, bar: Int) -> Bool {
  match verdict {
    :worse => is_beyond_chance(
      cells.sum(cell => cell.tally.against_past.surplus),
      cells.sum(cell => cell.tally.against_past.variance),
      bar,
    )
    :new => is_beyond_chance(
      cells.sum(cell => cell.tally.against_peers.surplus),
      cells.sum(cell => cell.tally.against_peers.variance),
      bar,
    ) and not held_steady(cells)
    :too_small | :mix | :no_evidence => true
  }
}

// Says that these cells had 100 normal requests in all, and that their failure rate didn't rise.
spec fn held_steady(cells: [Cell]) -> Bool {
  normal = count_in(cells, :normal_successes) + count_in(cells, :normal_failures)
  troubled = count_in(cells, :troubled_successes) + count_in(cells, :troubled_failures)
  normal >= 100
    and count_in(cells, :troubled_failures) * normal <= count_in(cells, :normal_failures) * troubled
}

// Says that a cell fails at no more than twice the odds that this well-known group always did.
pub spec fn fails_like(cell: Cell, group: [Cell]) -> Bool {
  successes = count_in(group, :normal_successes)
  failures = count_in(group, :normal_failures)
  now = cell.tally.counts.troubled
  successes + failures >= 100 and now.failures * successes <= 2 * failures * now.successes
}

// **Busier traffic isn't new,** however much busier it got, if its thin cells each fail like a
// well-known group. A cell that fails more than that by luck is left to the test of chance.
pub proof fn well_known_traffic_is_never_new(about: Incident, group: [Cell]) {
  spec origin = about.origin

  require every cell in group { about.cells.has(cell) }
  require every cell in group {
    every source in origin.sources_of(cell) { origin.knows(source) }
  }

  claim not bear_out(group, :new, about.standard.bar)

  prove every cell in group { cell.tally.against_peers.surplus <= 0 } by {
    known_cells_have_no_surplus(origin, origin.sources_of(cell))
  }
}

spec fn Origin.knows(self, cell: Cell) -> Bool {
  not has_thin_past(cell.tally.counts) or any common: List<Int> {
    is_one_or_two(common, @attribute_count) and fails_like(cell, around(@cells, cell, common))
  }
}
