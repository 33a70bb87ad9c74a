// Makes a copy of an incident, without some of its attributes.
part of incident

// Returns a copy that lacks these attributes. Cells that differ only in those are merged, and their
// evidence is added up. Judging a merged cell afresh would take a change of mix in it for harm.
pub fn Incident.without(self, names: [Text]) -> Incident {
  claim fails == any name in names {
    every attribute in @attributes { attribute.name != name }
  }

  claim if succeeds {
    every name: Text {
      result.has_attribute(name) == (@has_attribute(name) and not names.has(name))
    }
  }

  // **A copy has the same upload,** so all that's claimed of its rows and cells is about that.
  claim if succeeds {
    result.standard.min_size == @standard.min_size
      and identical(result.origin.cells, @origin.cells)
      and result.origin.attribute_count == @origin.attribute_count
      and result.rows.size == @rows.size
      and every at, row in result.rows {
        row.header == @rows[at].header and row.fields == @rows[at].fields
      }
  }

  for name in names { _ = @attribute_called(name) }

  kept = @attributes_besides(names)
  attributes = kept.map(at => @attributes[at])
  cells = merge(@cells, kept)
  standard = Standard { ..@standard, bar: evidence.bar_for(most_groups(attributes, cells.size)) }
  spec rows = renumbered(@rows, kept)
  spec origin = Origin { ..@origin, copies: @origin.copies + [kept] }
  proof merging_keeps_rows(@cells, @rows, kept, cells)
  proof merging_keeps_sources(@origin, origin, @cells, kept, cells)
  proof extra_failures_need_a_rise(origin, cells)
  Incident { attributes, cells, standard, rows: proof_only(rows), origin: proof_only(origin) }
}

spec fn Incident.has_attribute(self, name: Text) -> Bool {
  any attribute in @attributes { attribute.name == name }
}

fn Incident.attributes_besides(self, names: [Text]) -> List<AttributeNumber> {
  claim result.size <= max_attributes and result.all_distinct(at => at)
  claim every at in result {
    at < @attributes.size and not names.has(@attributes[at].name)
  }

  claim every at, attribute in @attributes {
    names.has(attribute.name) or any position in result { position == at }
  }

  var kept = List<AttributeNumber>()
  for at, attribute in @attributes {
    if not names.has(attribute.name) { kept.push(at) }
  }

  kept
}

// Adds up the cells that have the same values for the `kept` attributes.
fn merge(cells: [Cell], kept: [AttributeNumber]) -> List<Cell> {
  claim is_merged(result, cells, kept)

  tallies = tallies_by(cells, cell => keep_only(cell.values, kept))
  merged = tallies.map((values, tally) => Cell { values, tally })

  prove every whole in merged {
    adds_up(whole.tally, cells.filter(cell => only(cell.values, kept) == whole.values))
  } by {
    prove adds_up(whole.tally, cells.filter(cell => keep_only(cell.values, kept) == whole.values))
  }

  merged
}

// Moves the values for these attributes to the front, and clears the rest.
fn keep_only(values: Values, kept: [AttributeNumber]) -> Values {
  claim result == only(values, kept)

  var left: Values = [0; max_attributes]
  for at in 0..max_attributes {
    if kept.get(at) is some(attribute) { left[at] = values[attribute] }
  }

  left
}

// A rough upper limit, in bytes. Merging holds each cell in a map and in a list, and an attribute
// holds each value twice.
pub fn Incident.memory_to_copy(self) -> Int {
  500 * @cells.size + @attributes.sum(it => it.values.sum(value => 2 * (value.size + 64)))
}
