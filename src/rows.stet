// What the uploaded rows say, in the investigator's own words. Only claims use this module: the
// program keeps cells, and not rows.
import ./choice { Names }
import ./counts { Measure }
import ./upload { Attribute, Values, max_attributes }

// A line of the CSV, and the header above it. `values` names the cell that it was added to.
pub spec data Row { header: List<Text>, fields: List<Text>, values: Values }

pub spec fn Row.field(self, name: Str) -> Text? {
  @fields.get(try @header.find_where(it => it == name))
}

pub spec fn Row.has(self, labels: Names) -> Bool {
  every name, choice in labels { @field(name) is some(value) and choice.has(value) }
}

// Says that the numbers in `values` stand for this row's own fields.
pub spec fn Row.is_numbered_by(self, attributes: [Attribute]) -> Bool {
  attributes.size <= max_attributes and every at, attribute in attributes {
    @values[at] < attribute.values.size
      and @field(attribute.name) == attribute.values[Int(@values[at])]
  }
}

pub spec fn Row.count(self, measure: Measure) -> Int {
  match measure {
    :normal_successes => @number("normal", "successes")
    :normal_failures => @number("normal", "failures")
    :troubled_successes => @number("troubled", "successes")
    :troubled_failures => @number("troubled", "failures")
  }
}

spec fn Row.number(self, period: Str, column: Str) -> Int {
  if @field("period") != period { return 0 }
  digits = @field(column) else return 0
  digits.parse_digits(10) else 0
}

// The total of the rows that were added to one cell.
pub spec fn count_for(rows: [Row], values: Values, measure: Measure) -> Int {
  rows.sum(row => if row.values == values { row.count(measure) } else { 0 })
}
