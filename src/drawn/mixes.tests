// Drawn changes of mix. Each cell has one failure rate for both periods, and only the volumes of
// some fragile groups change. Those can be several, can overlap, and can shrink.
import random
import ../counts { Counts }
import ../incident { Incident }
import ../labels { Label }
import ../upload

// `marks` has the group's value for some of the attributes. `normal` and `troubled` are requests.
pub data Stream { marks: Map<Int, Int>, rate: F64, normal: Int, troubled: Int }

// `background` has no marks, and keeps out of the fragile groups. A cell fails at the highest rate
// of the streams that it's in.
pub data Mix { value_counts: List<Int>, background: Stream, fragile: List<Stream> }

// How many times busier a group gets.
pub table Change | least: F64 | most: F64 {
  fall           | 0.05       | 1
  rise           | 1          | 10
  surge          | 10         | 40
}

// One, two and three fragile groups, whose volumes fall, rise a little or surge.
pub fn each_kind() -> List<Change> {
  each(
    [Change.fall],
    [Change.rise],
    [Change.fall, :rise],
    [Change.rise, :rise],
    [Change.surge, :fall],
    [Change.surge, :surge],
    [Change.rise, :surge, :fall],
  )
}

// Has a fragile group for each change. The normal period knew each well: it has one or two labels,
// and at least 100 normal requests.
pub fn well_known(edit rng: random.Rng, changes: [Change]) -> Mix {
  value_counts = List.filled_by(rng.between(3, 7), _ => rng.between(2, 12))
  attributes = List.filled_by(value_counts.size, at => at)
  var fragile = List<Stream>()
  for change in changes {
    marked = rng.sample(attributes, rng.between(1, 2))
    marks = Map.of(marked, at => (at, rng.below(value_counts[at])))
    normal = rng.between(100, if rng.chance(0.5) { 150 } else { 1_000 })
    growth = change.least + (change.most - change.least) * rng.float()
    troubled = (F64(normal) * growth).to_int() else panic("a small number")
    fragile.push(Stream { marks, rate: 0.03 + 0.5 * rng.float(), normal, troubled })
  }

  troubled = rng.between(400, 8_000)
  background = Stream { marks: Map(), rate: 0.02 * rng.float(), normal: 4_000, troubled }
  Mix { value_counts, background, fragile }
}

// Has up to nine groups that take three labels to be fragile, so that no group of one or two labels
// shows how often they fail. `spread` has the number of values for each of the other attributes.
pub fn hidden(count: Int, spread: [Int], normal: Int, growth: Int) -> Mix {
  fragile = List.filled_by(count, at => {
    marks = Map.of_pairs([(0, at % 3), (1, at / 3), (2, (at + at / 3) % 3)])
    Stream { marks, rate: 0.3, normal, troubled: normal * growth }
  })

  background = Stream { marks: Map(), rate: 0.01, normal: 60_000, troubled: 60_000 }
  Mix { value_counts: [3, 3, 3] + spread, background, fragile }
}

// Has up to three such groups, of any size from 100 normal requests, and with any change.
pub fn any_hidden(edit rng: random.Rng) -> Mix {
  value_counts = [2, 2, 3] + List.filled_by(rng.between(2, 4), _ => rng.between(2, 12))
  var fragile = List<Stream>()
  for _ in 0..rng.between(1, 3) {
    marks = Map.of(rng.sample([0, 1, 2, 3], 3), at => (at, rng.below(value_counts[at])))
    normal = rng.between(100, if rng.chance(0.5) { 150 } else { 1_000 })
    troubled = rng.between(normal / 20, normal * if rng.chance(0.5) { 2 } else { 40 })
    fragile.push(Stream { marks, rate: 0.03 + 0.5 * rng.float(), normal, troubled })
  }

  background = Stream { marks: Map(), rate: 0.02 * rng.float(), normal: 30_000, troubled: 10_000 }
  Mix { value_counts, background, fragile }
}

// Has one group that takes four or five labels to be fragile, so that it's none of its cells'
// peers. Its volume doesn't grow, and few of its cells have requests in both periods.
pub fn past_all_peers(edit rng: random.Rng) -> Mix {
  marks = Map.of_pairs(List.filled_by(rng.between(4, 5), at => (at, 0)))
  normal = rng.between(300, 1_000)
  troubled = rng.between(normal / 2, normal)
  Mix {
    value_counts: List.filled(marks.size, 2) + [rng.between(20, 40), rng.between(20, 40)],
    background: Stream { marks: Map(), rate: 0.005, normal: 40_000, troubled: 40_000 },
    fragile: [Stream { marks, rate: 0.3 + 0.5 * rng.float(), normal, troubled }],
  }
}

// Draws the requests one by one. `outage` raises some rates, in the troubled period alone.
pub fn Mix.draw(self, edit rng: random.Rng, outage: [Stream] = []) -> Frozen<Incident> {
  names = List.filled_by(@value_counts.size, at => "{at}").join(",")
  streams = [@background] + @fragile
  text = "period,{names},successes,failures\n"
    + rows(edit rng, "normal", @spread(edit rng, it => it.normal), streams)
    + rows(edit rng, "troubled", @spread(edit rng, it => it.troubled), streams + outage)
  Frozen.of(Incident(upload.parse(text), 100))
}

// Returns how many requests each cell got.
fn Mix.spread(self, edit rng: random.Rng, volume: fn(Stream) -> Int) -> Map<List<Int>, Int> {
  var cells = Map<List<Int>, Int>()
  for stream in [@background] + @fragile {
    for _ in 0..volume(stream) {
      var values = @value_counts.map(count => rng.below(count))
      for at, value in stream.marks { values[at] = value }
      is_stray = stream.marks.is_empty() and @fragile.any(group => group.has(values))
      if not is_stray { cells.increment(values) }
    }
  }

  cells
}

fn rows(edit rng: random.Rng, period: Str, cells: Map<List<Int>, Int>, streams: [Stream]) -> Text {
  var text = ""
  for values, requests in cells {
    var rate: F64 = 0, drawn = Counts {}
    for stream in streams {
      if stream.has(values) { rate = max(rate, stream.rate) }
    }

    for _ in 0..requests {
      if rng.chance(rate) { drawn.failures += 1 } else { drawn.successes += 1 }
    }

    text.add("{period},{values.map(it => "{it}").join(",")},{drawn.successes},{drawn.failures}\n")
  }

  text
}

fn Stream.has(self, values: [Int]) -> Bool { @marks.all((at, value) => values[at] == value) }

pub fn Stream.labels(self, about: Incident) -> List<Label> {
  about.parse_labels(@marks.map((at, value) => "{at}={value}").sorted())
}
