import random
import ./counts { Periods }
import ./drawn/corners
import ./drawn/mixes
import ./drawn/surges
import ./samples
import ./tallies { tally_of }

// The last peer is the most fragile, and a cell's fitted rate is 20%.
fn rate_among(own: Str, peers: [Str], is_last_a_triple: Bool = false) -> F64 {
  var rates = PeerRates()
  for peer in peers { rates.add(samples.parse_counts(peer)) }
  last = samples.parse_counts(peers[peers.size - 1])
  if is_last_a_triple { rates.mark_fragile_triple(last) }
  rate_for(samples.parse_counts(own), last, rates, 0.2, evidence.surprise_needed(1))
}

test "a usual rate is a cell's own, its peers', a fragile triple's or the fit, in that order" {
  expect rate_among("10/40", ["9000/1000", "9000/1000"]) == 0.8
  expect rate_among("10/40", ["9900/100", "7000/3000"], is_last_a_triple: true) == 0.8
  expect rate_among("45/5", ["9000/1000", "9000/1000"]) == 0.1
  expect rate_among("45/5", ["9900/100", "7000/3000"], is_last_a_triple: true) == 0.3
  expect rate_among("45/5", ["9900/100", "7000/3000"]) == 0.2
}

// How much the extra failures vary by chance, when both periods are drawn at this rate.
fn chance_variance(counts: Periods, rate: F64) -> F64 {
  troubled = F64(counts.troubled.requests())
  troubled * rate * (1 - rate) * (1 + troubled / F64(counts.normal.requests()))
}

test "a surge's extra failures lean neither high nor low, in its group or outside it" {
  set_time_limit(120s)
  is_inside = each(true, false)
  var sum: F64 = 0, sum_variance: F64 = 0
  for seed in 0..60 {
    var rng = random.new(seed)
    surge = surges.draw(edit rng)
    tally = tally_of(surge.about.cells.filter(cell => cell.has(surge.group) == is_inside), [])
    extra = F64(tally.extra()) / F64(evidence.one_failure)
    variance =
      chance_variance(tally.counts, if is_inside { surge.usual_rate } else { surge.other_rate })

    expect extra.abs() <= 5 * variance.sqrt()
    sum += extra
    sum_variance += variance
  }

  expect sum.abs() <= 3 * sum_variance.sqrt()
}

test "the extra failures of any change of mix lean neither high nor low" {
  set_time_limit(120s)
  changes = mixes.each_kind()
  var extras = List<F64>()
  for seed in 0..30 {
    var rng = random.new(seed)
    mix = mixes.well_known(edit rng, changes)
    extras.push(F64(tally_of(mix.draw(edit rng).cells, []).extra()))
  }

  expect is_level(extras)
}

// Whether the sum is within three standard deviations of 0, as measured from the draws themselves.
fn is_level(extras: [F64]) -> Bool {
  extras.sum().abs() <= 3 * extras.map(extra => extra * extra).sum().sqrt()
}

// The extra failures in a drawn corner, as a share of its usual ones.
fn error_in_corner(seed: Int, is_noisy: Bool) -> F64 {
  var rng = random.new(seed)
  corner = corners.draw(edit rng, is_noisy)
  F64(tally_of(corner.about.cells, []).extra()) / F64(corner.usual_failures * evidence.one_failure)
}

test "a thin cell is measured from its peers' rate, whatever other traffic failed" {
  expect error_in_corner(each(0..500), is_noisy: false).abs() <= 0.1
}

test "a thin cell is measured from its peers' rate if they differ by luck, and leans neither way" {
  set_time_limit(120s)
  errors = List.filled_by(300, seed => error_in_corner(seed, is_noisy: true))
  expect errors.count(error => error.abs() > 0.25) <= 15 and is_level(errors)
}

test "thin cells don't lean if their peers had so few failures that many agree by luck" {
  set_time_limit(120s)
  (phone_rate, kiosk_rate) = each((0.001, 0.001), (0.01, 0.01), (0.01, 0.015), (0.01, 0.03))
  extras = List.filled_by(100, seed => {
    var rng = random.new(seed), rows = List<Text>()
    for cell in 0..400 {
      rate = if cell % 20 < 10 { phone_rate } else { kiosk_rate }
      normal = samples.draw_counts(edit rng, rate, 5)
      failures = (rate * 1_000).round().to_int() else panic("a small number")
      rows.push("{cell / 20},{cell % 20} {normal} -> {samples.failing(failures, among: 1_000)}")
    }

    F64(tally_of(samples.from_rows("host,model", rows).cells, []).extra())
  })

  expect is_level(extras)
}
