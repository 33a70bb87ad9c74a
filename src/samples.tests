// Incidents for tests.
import ./incident { Incident }
import ./upload

// Each row is a cell's values, and then its normal and troubled periods as failures/requests.
pub fn from_rows(attributes: Str, rows: [Str], min_size: Size = 100) -> Frozen<Incident> {
  var text = "period,{attributes},successes,failures\n"
  for row in rows {
    [values, normal, troubled] = row.words().list() else panic("a row has three words")
    for (period, share) in [("normal", normal), ("troubled", troubled)] {
      [failures, requests] = share.split('/').filter_map(it => it.to_int()) else panic("bad share")
      text.add("{period},{values},{requests - failures},{failures}\n")
    }
  }

  Frozen.of(Incident(upload.parse(text), min_size))
}
