// Reads an uploaded CSV file into cells. A cell is all the traffic that has one exact set of
// attribute values, so rows that repeat those values are added together.
import csv
import ./counts { Counts, Measure, Periods }
import ./refusal { refuse }
import ./rows { Row, count_for }

pub const max_attributes = 12
pub const max_cells = 250_000
pub const max_label_size = 200

// With this, a count still fits an Int in millionths, and a JSON reader's float exactly.
pub const max_requests = 1_000_000_000_000

// A column that labels requests. Its values are numbered in order of their first rows.
pub type Attribute {
  pub readonly name: Text,
  pub readonly values: List<Text> = [],
  pub readonly numbers: Map<Text, u32> = Map(),
}
  claim every number, value in @values { @numbers.get(value) is some(it) and it == number }
  claim every value, number in @numbers { number < @values.size and @values[Int(number)] == value }

// The number of a cell's value for each attribute. The unused places are 0.
pub type Values = [u32; max_attributes]

pub type Upload {
  columns: Columns,
  pub readonly attributes: List<Attribute>,
  pub readonly cells: Map<Values, Periods> = Map(),
  pub readonly total: Periods = Periods {},
  pub readonly rows: ProofOnly<List<Row>> = proof_only([]),
}
  claim @attributes.size == @columns.attributes.size
    and every at, column in @columns.attributes { @attributes[at].name == @columns.names[column] }
  claim @attributes.all_distinct(attribute => attribute.name)
  claim every row in @rows { row.is_numbered_by(@attributes) }

  // **Exact counts.** Each row is in a cell, and a cell has the total of its rows.
  claim every row in @rows { @cells.has(row.values) }
  claim every values: Values {
    every measure: Measure {
      count_for(@rows, values, measure)
        == if @cells.get(values) is some(cell) { cell.count(measure) } else { 0 }
    }
  }

// Where each column is in a row.
type Columns {
  names: List<Text>,
  period: Size,
  successes: Size,
  failures: Size,
  attributes: List<Size>,
}
  claim @names.find_where(it => it == "period") == @period
    and @names.find_where(it => it == "successes") == @successes
    and @names.find_where(it => it == "failures") == @failures
  claim @attributes.size <= max_attributes and @attributes.all_distinct(column => column)
  claim every column in @attributes {
    column < @names.size and @names.find_where(it => it == @names[column]) == column
  }

pub fn parse(bytes: [u8]) -> Upload {
  text = bytes.utf8() else refuse(:bad_data, "the CSV isn't UTF-8")
  read_rows(text) catch csv.ParseError(e) { refuse(:bad_data, "{e}") }
}

fn read_rows(text: Str) -> Upload {
  var reader = csv.named_reader(text, ',')
  columns = find_columns(reader.names)
  attributes = columns.attributes.map(at => Attribute { name: columns.names[at] })
  var upload = Upload { columns, attributes }
  upload.add_rows(edit reader)

  if upload.total.normal.requests() == 0 or upload.total.troubled.requests() == 0 {
    refuse(:bad_data, "both periods need some requests")
  }

  upload
}

fn find_columns(names: [Text]) -> Columns {
  var attributes = List<Size>()
  for at, name in names {
    invariant attributes.all_distinct(column => column)
    invariant every column in attributes {
      column < at and names.find_where(it => it == names[column]) == column
    }

    if name is "period" | "successes" | "failures" { continue }
    if name.is_empty() or name.has('=') or not is_label(name) {
      refuse(:bad_data, "column {at + 1} needs a name of 1 to {max_label_size} bytes, without =")
    }

    if find_column(names, name) != at { panic("the reader refuses a repeated name") }
    attributes.push(at)
  }

  if attributes.size > max_attributes {
    refuse(:too_large, "there can be at most {max_attributes} attributes")
  }

  Columns {
    names,
    period: find_column(names, "period"),
    successes: find_column(names, "successes"),
    failures: find_column(names, "failures"),
    attributes,
  }
}

fn find_column(names: [Text], wanted: Str) -> Size {
  names.find_where(name => name == wanted) else refuse(:bad_data, "there's no {wanted} column")
}

fn is_label(text: Str) -> Bool {
  text.size <= max_label_size and text.bytes.all(c => c >= ' ')
}

fn Upload.add_rows(edit self, edit reader: csv.Reader) {
  // No row is skipped or added twice. The reader's last call finds the end.
  claim if succeeds {
    @rows.size == (old @rows).size + csv.Reader.next.calls.size - 1
      and last csv.Reader.next returned false
  }

  while reader.next() {
    invariant @rows.size == (old @rows).size + csv.Reader.next.calls.size

    @add_row(reader.row, reader.line)
  }
}

fn Upload.add_row(edit self, row: [Text], line: Size) {
  claim if succeeds {
    @rows.last() is some(added)
      and added.header == @columns.names
      and added.fields == row
      and identical(@rows, old @rows + [added])
  }

  counts = Counts {
    successes: parse_count(row[@columns.successes], line),
    failures: parse_count(row[@columns.failures], line),
  }

  periods = match row[@columns.period] {
    "normal" => Periods { normal: counts }
    "troubled" => Periods { troubled: counts }
    else => refuse(:bad_data, "line {line}: the period has to be normal or troubled")
  }

  values = number_values(edit @attributes, @columns.attributes, row, line)
  edit cell = @cells.get_or_insert(values, Periods {})
  cell = cell.plus(periods)
  @total = @total.plus(periods)
  @rows = proof_only(@rows + [Row { header: @columns.names, fields: row, values }])
  if @cells.size > max_cells {
    refuse(:too_large, "line {line}: there are over {max_cells} combinations of values")
  }

  if @total.normal.requests() + @total.troubled.requests() > max_requests {
    refuse(:too_large, "line {line}: there are over {max_requests} requests")
  }
}

// Says that these are the same attributes, and that no number has changed its meaning.
spec fn extends(attributes: [Attribute], before: [Attribute]) -> Bool {
  attributes.size == before.size and every at, was in before {
    attributes[at].name == was.name and was.values.is_prefix_of(attributes[at].values)
  }
}

fn number_values(edit attributes: [Attribute], columns: [Size], row: [Text], line: Size) -> Values {
  claim extends(attributes, old attributes)
  claim if succeeds {
    every at, column in columns {
      attributes[at].values.get(Int(result[at])) == row.get(column) and column < row.size
    }
  }

  var values: Values = [0; max_attributes]
  for at, column in columns { values[at] = attributes[at].number(row[column], line) }

  values
}

fn parse_count(text: Str, line: Size) -> Size {
  if text.parse_digits(10) is some(count) and 0 <= count <= max_requests { return count }
  refuse(:bad_data, "line {line}: a count has to be a whole number from 0 to {max_requests}")
}

// Returns the value's number, and gives it one if it's new.
fn Attribute.number(edit self, value: Str, line: Size) -> u32 {
  claim @name == old @name and (old @values).is_prefix_of(@values)
  claim if succeeds { result < @values.size and @values[Int(result)] == value }

  if @numbers.get(value) is some(number) { return number }
  if not is_label(value) {
    refuse(:bad_data, "line {line}: a value is over {max_label_size} bytes, or has a control code")
  }

  number = u32(@values.size)
  @values.push(value)
  @numbers[value] = number
  number
}
