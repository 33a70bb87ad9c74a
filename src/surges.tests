// Drawn incidents, in which one fragile group gets much busier. The group has one or two labels and
// at least 100 normal requests, so the normal period knew it well, but it's spread over anything
// from a few cells to thousands.
import random
import ./counts { Counts }
import ./incident { Incident, Label }
import ./upload

pub data Surge {
  about: Frozen<Incident>,
  group: List<Label>,
  usual_rate: F64,  // The group's true failure rate in the normal period.
  other_rate: F64,  // That of all other traffic, in both periods.
}

// The group has the value 0 for each attribute in `marks`.
data Shape { value_counts: List<Int>, marks: List<Int> }

// No failure rate changes, unless `outage` gives the group another for the troubled period.
pub fn draw(seed: Int, outage: F64? = none) -> Surge {
  var rng = random.new(seed)
  attributes = List.filled_by(rng.between(3, 7), at => at)
  marks = rng.sample(attributes, rng.between(1, 2)).sorted()
  value_counts = attributes.map(at => rng.between(2, if marks.has(at) { 4 } else { 12 }))
  shape = Shape { value_counts, marks }

  usual_rate = 0.03 + 0.2 * rng.float()
  other_rate = 0.02 * rng.float()
  normal = rng.between(100, 400)
  troubled = normal * rng.between(10, 40)
  text = "period,{attributes.map(at => "{at}").join(",")},successes,failures\n"
    + shape.rows(edit rng, "normal", true, normal, usual_rate)
    + shape.rows(edit rng, "normal", false, 4_000, other_rate)
    + shape.rows(edit rng, "troubled", true, troubled, outage else usual_rate)
    + shape.rows(edit rng, "troubled", false, 4_000, other_rate)

  about = Frozen.of(Incident(upload.parse(text), 100))
  Surge { group: about.parse_labels(marks.map(at => "{at}=0")), about, usual_rate, other_rate }
}

// Draws requests one by one, from inside the group or from outside it.
fn Shape.rows(
  self,
  edit rng: random.Rng,
  period: Str,
  is_inside: Bool,
  requests: Int,
  rate: F64,
) -> Text {
  var cells = Map<List<Int>, Counts>(), drawn = 0
  while drawn < requests {
    var values = @value_counts.map(count => rng.below(count))
    if is_inside {
      for at in @marks { values[at] = 0 }
    } else if @marks.all(at => values[at] == 0) {
      continue
    }

    edit cell = cells.get_or_insert(values, Counts {})
    if rng.chance(rate) { cell.failures += 1 } else { cell.successes += 1 }
    drawn += 1
  }

  cells
    .map((values, cell) => {
      "{period},{values.map(it => "{it}").join(",")},{cell.successes},{cell.failures}\n"
    })
    .join("")
}
