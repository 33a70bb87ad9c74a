// Drawn outages of a few small customers.
import random
import ../cell { Cell }
import ../incident { Incident }
import ../samples { draw_counts }

const customer_count = 800

// The first `broken` customers are each below the minimum size, and fail nearly every request.
pub data Customers { about: Frozen<Incident>, broken: Int, column: Size }

pub fn Customers.hits(self, cell: Cell) -> Bool { cell.values[@column] < @broken }

// Has 800 customers, each with one region and one plan. Unless `is_noisy`, those that didn't break
// have the same counts in both periods.
pub fn draw(edit rng: random.Rng, broken: Int, is_noisy: Bool) -> Customers {
  column: Size = rng.below(3)
  (regions, plans, usual_rate) = (rng.between(1, 6), rng.between(1, 3), 0.003 * rng.float())
  var rows = List<Text>()
  for customer in 0..customer_count {
    requests = if customer < broken { rng.between(40, 99) } else { rng.between(20, 600) }
    normal = draw_counts(edit rng, usual_rate, requests)
    troubled = if customer < broken {
      draw_counts(edit rng, 0.95, requests)
    } else if is_noisy {
      draw_counts(edit rng, usual_rate, requests)
    } else {
      normal
    }

    var values: List<Text> = ["r{rng.below(regions)}", "p{rng.below(plans)}"]
    values.insert(column, "c{customer}")
    rows.push("{values.join(",")} {normal} -> {troubled}")
  }

  Customers { about: samples.from_rows("a,b,c", rows), broken, column }
}

// Has 4,000 customers that are all small. They have so many labels that some group of three picks
// out each one with just a few others.
pub fn draw_scattered(edit rng: random.Rng, broken: Int) -> Customers {
  column: Size = rng.below(8)
  var rows = List<Text>()
  for customer in 0..4_000 {
    var values = [4, 5, 3, 6, 10, 20, 30].map(count => "{rng.below(count)}")
    values.insert(column, "c{customer}")
    requests = rng.between(60, 99)
    (normal, usual) = (draw_counts(edit rng, 0.01, requests), draw_counts(edit rng, 0.01, requests))
    troubled = if customer < broken { "0/{requests}" } else { usual }
    rows.push("{values.join(",")} {normal} -> {troubled}")
  }

  Customers { about: samples.from_rows("a,b,c,d,e,f,g,h", rows), broken, column }
}
