// Drawn outages with many causes. The attributes `a` and `b` decide which requests are hit, and `c`
// only divides the traffic.
import random
import ../cell { Cell }
import ../incident { Incident }
import ../samples

pub type Pattern =
  | some_values   // Values of `a`, as with a rack of hosts.
  | few_of_many   // The same, where the spared values are each too quiet to show it alone.
  | either_value  // Values of `a`, and values of `b`.
  | same_values   // Where `a` and `b` are equal.
  | other_values  // Where they differ, as with calls between zones.
  | any_pairs

// `causes` is the number of groups that were broken.
pub data Outage { about: Frozen<Incident>, hit: Set<(Int, Int)>, causes: Int }

pub fn Outage.hits(self, cell: Cell) -> Bool {
  @hit.has((Int(cell.values[0]), Int(cell.values[1])))
}

pub fn draw(edit rng: random.Rng, pattern: Pattern) -> Outage {
  side = rng.between(2, 9)
  (a_count, b_count, requests) = match pattern {
    :some_values => (rng.between(30, 100), 2, 600)
    :few_of_many => (600, 1, 180)
    :either_value => (20, 20, 600)
    :same_values | :other_values | :any_pairs => (side, side, 1_200)
  }

  some_count = if pattern is :some_values { rng.between(2, a_count * 4 / 5) } else { 30 }
  var hit = Set<(Int, Int)>()
  for a in 0..a_count {
    for b in 0..b_count {
      is_hit = match pattern {
        :some_values | :few_of_many => a < some_count
        :either_value => a < side or b < side
        :same_values => a == b
        :other_values => a != b
        :any_pairs => rng.chance(0.4)
      }

      if is_hit { hit.add((a, b)) }
    }
  }

  // The values come in order, so each is its own number in the incident.
  c_count = rng.choice([1, 3, 20]) else panic("there are three")
  var rows = List<Text>()
  for a in 0..a_count {
    for b in 0..b_count {
      for c in 0..c_count {
        rate = if hit.has((a, b)) { 0.6 } else { 0.01 }
        normal = samples.draw_counts(edit rng, 0.01, requests / c_count)
        troubled = samples.draw_counts(edit rng, rate, requests / c_count)
        rows.push("{a},{b},{c} {normal} -> {troubled}")
      }
    }
  }

  causes = match pattern {
    :some_values | :few_of_many => some_count
    :either_value => 2 * side
    :same_values | :other_values | :any_pairs => hit.size
  }

  Outage { about: samples.from_rows("a,b,c", rows), hit, causes }
}
