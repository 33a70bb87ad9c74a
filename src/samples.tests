// Incidents for tests.
import ./incident { Incident }
import ./upload

// Each row is a cell's values, and then its normal and troubled periods as failures/requests.
pub fn from_rows(attributes: Str, rows: [Str], min_size: Size = 100) -> Frozen<Incident> {
  var text = "period,{attributes},successes,failures\n"
  for row in rows {
    [values, normal, troubled] = row.words().list() else panic("a row has three words")
    for (period, share) in [("normal", normal), ("troubled", troubled)] {
      [failures, requests] = share.split('/').filter_map(it => it.to_int()) else panic("bad share")
      text.add("{period},{values},{requests - failures},{failures}\n")
    }
  }

  Frozen.of(Incident(upload.parse(text), min_size))
}

// A cell of a small generated incident, in which few values make for many overlaps.
pub data Traffic { values: [Value; 4], normal: Load, troubled: Load }
pub type Value = a | b | c
pub data Load { hundreds: Amount, percent_failing: Percent }
pub type Amount = Int where 0 <= it <= 30
pub type Percent = Int where 0 <= it <= 100

pub fn Load.failures(self) -> Int { @hundreds * @percent_failing }
pub fn Load.requests(self) -> Int { @hundreds * 100 }
fn Load.share(self) -> Text { "{@failures()}/{@requests()}" }

// This is added to each generated incident, so that neither period is empty.
pub const quiet = Traffic {
  values: [:a, :a, :a, :a],
  normal: Load { hundreds: 1, percent_failing: 0 },
  troubled: Load { hundreds: 1, percent_failing: 0 },
}

// The attributes are called 0 to 3.
pub fn from_traffic(traffic: [Traffic], min_size: Size) -> Frozen<Incident> {
  rows = ([quiet] + traffic).map(it => {
    "{it.values.map(value => value.name).join(",")} {it.normal.share()} {it.troubled.share()}"
  })

  from_rows("0,1,2,3", rows.map(row => row[..]), min_size)
}
