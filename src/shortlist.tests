import random
import ./drawn/customers
import ./drawn/deploys
import ./ledger { Ledger }
import ./scan { Scan }

fn scanned(book: Ledger, depth: Size, take shortlist: Shortlist? = none) -> Scan {
  var scan = Scan(book, depth, shortlist)
  while not scan.is_finished() { scan.advance(book.about, 1_000) }
  scan
}

// Takes the best group or any other cell, again and again, and returns how often the list had an
// answer.
fn check_against_scans(
  edit rng: random.Rng,
  about: Frozen<Incident>,
  depth: Size,
  room: Size,
) -> Int {
  var book = Ledger(about), answers = 0
  var first = scanned(book, depth, Shortlist(room))
  var list = first.take_shortlist() else panic("it was given one")
  expect list.groups.size <= room
  for _ in 0..12 {
    expected = scanned(book, depth).best
    expect scanned(book, depth, Shortlist(room)).best == expected
    if list.best(about.standard) is some(labels) {
      found = Group(book, labels)
      expect found.score() == expected?.score() and found.tally == list.groups[labels].tally
      answers += 1
    } else {
      expect (expected?.score() else 0) <= list.floor
    }

    values = about.cells[rng.below(about.cells.size)].values
    any_cell =
      List.filled_by(about.attributes.size, at => Label { attribute: at, value: values[at] })
    labels = if rng.chance(0.5) and expected is some(best) { best.labels } else { any_cell }
    var taken = Group(book, labels).positions.map(at => about.cells[Int(at)])
    _ = book.exclude(labels)
    while not taken.is_empty() { list.take_out(about, edit taken, 10) }
  }

  answers
}

test "a shortlist's best group is as good as a new scan's, whatever was taken since" {
  set_time_limit(120s)
  (depth, room) = (each(1, 2, 3), each(10, 40, max_groups))
  var answers = 0
  for seed in 0..40 {
    var rng = random.new(seed)
    about = deploys.draw(edit rng)
    answers += check_against_scans(edit rng, about, depth, room)
  }

  expect answers >= 20
}

test "a shortlist always has the best group among small customers" {
  set_time_limit(120s)
  var rng = random.new(0)
  about = customers.draw_scattered(edit rng, 20).about
  expect check_against_scans(edit rng, about, 3, each(2_000, max_groups)) == 12
}
