import ./evidence { Tally }
import ./samples { Traffic, all_combinations }
import ./tallies { tally_of }

fn best_group(about: Frozen<Incident>, depth: Size, budget: Size = 1) -> Group? {
  var scan = Scan(Ledger(about), depth)
  while not scan.is_finished() { scan.advance(about, budget) }
  scan.best
}

fn best_labels(rows: [Text], depth: Size = 2) -> List<Text>? {
  about = samples.from_rows("region,version", rows)
  samples.spelled(about, (try best_group(about, depth)).labels)
}

test "the best group is as wide as the outage, and no wider" {
  one_cell: List<Text> = ["eu,1 99/1 -> 50/50", "eu,2 99/1 -> 99/1", "us,1 198/2 -> 198/2"]
  expect best_labels(one_cell) == ["eu", "1"]
  expect best_labels(one_cell, depth: 1) == ["eu"]
  expect best_labels(["eu,1 99/1 -> 50/50", "eu,2 99/1 -> 55/45", "us,1 99/1 -> 99/1"]) == ["eu"]
  expect best_labels(["eu,1 99/1 -> 50/50", "eu,2 99/1 -> 55/45", "us,1 99/1 -> 45/55"]) == []
  expect best_labels(["eu,1 99/1 -> 98/2", "us,1 99/1 -> 99/1"]) is none
}

fn plain_score(tally: Tally, label_count: Int) -> F64 {
  extra = F64(max(tally.estimate.in_known_traffic, 0) + max(tally.estimate.in_new_traffic, 0)) / 1e6
  extra * extra / F64(tally.size()) * (0.99).powi(label_count)
}

type Depth = Int where 1 <= it <= 4

test "pruning never loses the best group" (traffic: List<Traffic>, depth: Depth, min_size: u8) {
  about = samples.from_traffic(traffic, Int(min_size) * 10)
  var best: F64 = 0
  for labels in all_combinations(about) {
    tally = tally_of(about.cells, labels)
    if labels.size <= depth and about.standard.judge(tally).blames() {
      best = max(best, plain_score(tally, labels.size))
    }
  }

  found = best_group(about, depth)
  expect ((found?.score() else 0) - best).abs() <= best * 1e-12
  expect (found?.labels.size else 0) <= depth
}

test "an incident's bar allows for every group that a scan could try" (traffic: List<Traffic>) {
  about = samples.from_traffic(traffic, 0)
  groups = all_combinations(about).count(labels => about.cells.any(cell => cell.has(labels)))
  expect F64(groups) * (-F64(about.standard.bar) / 1e6).exp() <= 0.05
}
