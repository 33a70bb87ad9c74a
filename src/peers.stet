// Finds a baseline for new traffic, which the normal period has too little of to compare with.
import ./counts { Counts, Periods }
import ./upload { Upload, Values, max_attributes }

// Fewer normal requests than this say little about a failure rate.
const enough_requests = 100

// A thin normal period still serves for a troubled one that's no more than this many times larger.
const max_growth = 10

fn is_new(counts: Periods) -> Bool {
  normal = counts.normal.requests()
  normal < enough_requests and counts.troubled.requests() > max_growth * normal
}

// Returns the normal traffic that each new cell should be compared with. That's the nearest there's
// enough of: traffic that differs in one attribute, or that shares one, or else all of it. Among
// equals it's the most fragile, so that new traffic gets the benefit of the doubt.
pub fn for_new_cells(data: Upload) -> Map<Values, Counts> {
  var waiting = List<Values>(), found = Map<Values, Counts>()
  for values, counts in data.cells {
    if is_new(counts) { waiting.push(values) }
  }

  for at in 0..data.attributes.size { offer(edit found, data, waiting, it => without(it, at)) }

  waiting.retain(values => not found.has(values))
  for at in 0..data.attributes.size { offer(edit found, data, waiting, it => only(it, at)) }

  for values in waiting { _ = found.get_or_insert(values, data.total.normal) }
  found
}

// Pools the normal traffic by `key`, and gives each waiting cell its pool if that's more fragile.
fn offer(
  edit found: Map<Values, Counts>,
  data: Upload,
  waiting: [Values],
  key: fn(Values) -> Values,
) {
  if waiting.is_empty() { return }
  var pools = Map.of(waiting, values => (key(values), Counts {}))
  for values, counts in data.cells {
    if edit pools.get(key(values)) is some(pool) { pool = pool.plus(counts.normal) }
  }

  for values in waiting {
    pool = pools.get(key(values)) else panic("each waiting cell has a pool")
    if pool.requests() < enough_requests { continue }
    edit best = found.get_or_insert(values, pool)
    if pool.fails_more_than(best) { best = pool }
  }
}

fn without(values: Values, attribute: Int) -> Values {
  var rest = values
  rest[attribute] = 0
  rest
}

fn only(values: Values, attribute: Int) -> Values {
  var one: Values = [0; max_attributes]
  one[attribute] = values[attribute]
  one
}
