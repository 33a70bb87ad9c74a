// Drawn changes of mix, in which one fragile group gets much busier. The group has one or two
// labels and at least 100 normal requests, so the normal period knew it well, but it's spread over
// anything from a few cells to thousands.
import random
import ../incident { Incident }
import ./mixes { Mix, Stream }
import ../labels { Label }

pub data Surge {
  about: Frozen<Incident>,
  group: List<Label>,
  usual_rate: F64,  // The group's true failure rate in the normal period.
  other_rate: F64,  // That of all other traffic, in both periods.
}

// No failure rate changes, unless `outage` gives the group a higher one for the troubled period.
pub fn draw(edit rng: random.Rng, outage: F64? = none) -> Surge {
  attributes = List.filled_by(rng.between(3, 7), at => at)
  marks = Map.of(rng.sample(attributes, rng.between(1, 2)), at => (at, 0))
  value_counts = attributes.map(at => rng.between(2, if marks.has(at) { 4 } else { 12 }))

  (usual_rate, other_rate) = (0.03 + 0.2 * rng.float(), 0.02 * rng.float())
  normal = rng.between(100, 400)
  group = Stream { marks, rate: usual_rate, normal, troubled: normal * rng.between(10, 40) }

  // The background loses the requests that fall in the group, and this leaves it about 4,000.
  var combinations = 1
  for at, _ in marks { combinations *= value_counts[at] }
  others = 4_000 * combinations / (combinations - 1)
  background = Stream { marks: Map(), rate: other_rate, normal: others, troubled: others }

  mix = Mix { value_counts, background, fragile: [group] }
  about = mix.draw(edit rng, if outage is some(rate) { [Stream { ..group, rate }] } else { [] })
  Surge { group: group.labels(about), about, usual_rate, other_rate }
}
