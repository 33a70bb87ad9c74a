// Drawn incidents with a few bad deploys, which overlap. Each breaks every combination of some
// values. Some cells are missing, small, or have just one period.
import random
import ../incident { Incident }
import ../samples { failing }

const value_counts: List<Int> = [3, 5, 4]

data Deploy { values: List<List<Int>>, percent_failing: Int }

pub fn draw(edit rng: random.Rng) -> Frozen<Incident> {
  deploys = List.filled_by(rng.between(1, 4), _ => Deploy {
    values: value_counts.map(count => {
      all = List.filled_by(count, at => at)
      if rng.chance(0.35) { all } else { rng.sample(all, rng.between(1, count - 1)) }
    }),
    percent_failing: rng.between(10, 70),
  })

  (missing, one_sided) = (0.7 * rng.float(), 0.4 * rng.float())
  var rows: List<Text> = ["x,x,x 99/1 -> 99/1"]
  for cell in 0..60 {
    if rng.chance(missing) { continue }
    values = [cell % 3, cell / 3 % 5, cell / 15]
    hits = deploys.filter(it => [0, 1, 2].all(at => it.values[at].has(values[at])))
    percent = hits.map(it => it.percent_failing).max() else 1
    (normal, troubled) = (draw_size(edit rng, one_sided), draw_size(edit rng, one_sided))
    before = failing(normal / 100, among: normal)
    during = failing(troubled * percent / 100, among: troubled)
    rows.push("{values[0]},{values[1]},{values[2]} {before} -> {during}")
  }

  samples.from_rows("a,b,c", rows)
}

fn draw_size(edit rng: random.Rng, empty: F64) -> Int {
  if rng.chance(empty) { return 0 }
  if rng.chance(0.1) { rng.between(40, 99) } else { 100 * rng.between(3, 30) }
}
