// Drawn uploads with one thin cell, whose peers all fail at one rate. The cells that share no label
// with it fail at any rates, so what a label does elsewhere says nothing about this corner.
import random
import ../incident { Incident }
import ../samples { draw_counts, failing }

const troubled = 20_000

// No rate changes. `usual_failures` is how many of the thin cell's troubled requests fail.
pub data Corner { about: Frozen<Incident>, usual_failures: Int }

// Unless `is_noisy`, each cell has just the failures that its rate gives.
pub fn draw(edit rng: random.Rng, is_noisy: Bool) -> Corner {
  attributes = List.filled_by(rng.between(2, 6), at => at)
  (percent, own) = (rng.between(1, 30), if rng.chance(0.5) { 0 } else { rng.between(1, 99) })
  own_counts = counts_for(edit rng, percent, own, is_noisy)
  thin = attributes.map(_ => "thin").join(",")
  usual_failures = troubled * percent / 100
  var rows: List<Text> = ["{thin} {own_counts} -> {failing(usual_failures, among: troubled)}"]

  // The first cell is outside all the peers, and the next few have one label each.
  for cell in 0..attributes.size + rng.between(1, 6) {
    is_mixed = cell > attributes.size and rng.chance(0.5)
    values = attributes.map(at => {
      is_shared = at == cell - 1 or (is_mixed and at > 0 and rng.chance(0.5))
      if is_shared { "thin" } else if cell <= attributes.size { "0" } else { "{rng.below(2)}" }
    })

    rate = if values.has("thin") { percent } else { rng.between(0, 60) }
    both = counts_for(edit rng, rate, 1_000 * rng.between(2, 20), is_noisy)
    rows.push("{values.join(",")} {both} -> {both}")
  }

  about = samples.from_rows(attributes.map(at => "{at}").join(","), rows)
  Corner { about, usual_failures }
}

fn counts_for(edit rng: random.Rng, percent: Int, requests: Int, is_noisy: Bool) -> Text {
  if is_noisy { return draw_counts(edit rng, F64(percent) / 100, requests) }
  failing(requests * percent / 100, among: requests)
}
