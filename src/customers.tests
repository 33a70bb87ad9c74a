// Drawn outages of a few small customers, among 800. Each customer has one region and one plan.
import random
import ./incident { Cell, Incident }
import ./samples { draw_share }

const customer_count = 800

// The first `broken` customers are each below the minimum size, and fail nearly every request.
pub data Customers { about: Frozen<Incident>, broken: Int, column: Size }

pub fn Customers.hits(self, cell: Cell) -> Bool { cell.values[@column] < @broken }

// Unless `is_noisy`, the other customers have the same counts in both periods.
pub fn draw(edit rng: random.Rng, broken: Int, is_noisy: Bool) -> Customers {
  column: Size = rng.below(3)
  (regions, plans, usual_rate) = (rng.between(1, 6), rng.between(1, 3), 0.003 * rng.float())
  var rows = List<Text>()
  for customer in 0..customer_count {
    requests = if customer < broken { rng.between(40, 99) } else { rng.between(20, 600) }
    normal = draw_share(edit rng, usual_rate, requests)
    troubled = if customer < broken {
      draw_share(edit rng, 0.95, requests)
    } else if is_noisy {
      draw_share(edit rng, usual_rate, requests)
    } else {
      normal
    }

    var values: List<Text> = ["r{rng.below(regions)}", "p{rng.below(plans)}"]
    values.insert(column, "c{customer}")
    rows.push("{values.join(",")} {normal} {troubled}")
  }

  Customers { about: samples.from_rows("a,b,c", rows.map(row => row[..])), broken, column }
}
