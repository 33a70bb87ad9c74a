// For rules that only hold most of the time.
import random

// Draws with each of the first few seeds, and checks that at most one in so many goes wrong.
pub fn expect_seldom(seeds: Int, one_in: Int = 20, goes_wrong: fn(edit random.Rng) -> Bool) {
  var wrong = List<Int>()
  for seed in 0..seeds {
    var rng = random.new(seed)
    if goes_wrong(edit rng) { wrong.push(seed) }
  }

  expect wrong.size <= seeds / one_in
}
