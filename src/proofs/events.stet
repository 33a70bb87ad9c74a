// Shows that the values of a list divide a group's cells, and lose none of them.
part of events

// Says that each cell has one of these values.
spec fn cover(values: [Text], cells: [Cell], attribute: Attribute, at: AttributeNumber) -> Bool {
  every cell in cells {
    any value in values { attribute.numbers.get(value) == cell.values[at] }
  }
}

proof fn a_list_covers_its_cells(
  about: Incident,
  names: Names,
  labels: [Label],
  cells: [Cell],
  at: AttributeNumber,
  values: [Text],
) {
  require about.spells(names, labels), every cell in cells { has_labels(cell.values, labels) }
  require at < about.attributes.size
  require names.get(about.attributes[at].name) is some(:several(listed)) and listed == values

  claim values.all_distinct(value => value) and cover(values, cells, about.attributes[at], at)

  prove every cell in cells { labels.has(Label { attribute: at, value: cell.values[at] }) }
}

proof fn values_divide_cells(
  values: [Text],
  cells: [Cell],
  attribute: Attribute,
  at: AttributeNumber,
  measure: Measure,
) {
  require values.all_distinct(value => value), cover(values, cells, attribute, at)

  claim values.sum(value => count_in(having(cells, attribute, at, value), measure))
    == count_in(cells, measure)

  if cells.last() is some(cell)
      and values.find_where(value => attribute.numbers.get(value) == cell.values[at]) is some(own) {
    earlier = cells[..cells.size - 1]
    values_divide_cells(values, earlier, attribute, at, measure)
    sum_differs_at(
      values,
      own,
      value => count_in(having(cells, attribute, at, value), measure),
      value => count_in(having(earlier, attribute, at, value), measure),
    )
  }
}
