// Records what each of a search's cells has been put down to. A search can propose any group, but
// only this module can make a Finding of it, and it counts the cells for itself.
part proofs/ledger

import ./blame { bear_out }
import ./cell { Cell }
import ./choice { Names }
import ./counts { Measure }
import ./evidence { Standard, Tally, Verdict }
import ./incident { Incident }
import ./labels { AttributeNumber, Filter, Label, has_labels }
import ./tallies { adds_up, count_in, tallies_by, tally_of }

pub type Finding {
  pub readonly labels: List<Label>,
  pub readonly verdict: Verdict,
  pub readonly matched: Tally,     // Everything that has the labels.
  pub readonly credited: Tally,    // The part of that which no earlier entry took.
  pub readonly cells: List<Cell>,  // Those that it's credited with.
}

pub type Reason = finding | excluded | too_small

// An entry takes the cells that have its labels and are still open.
pub data Entry { reason: Reason, labels: List<Label>, tally: Tally }

// Parts of the group that has the labels `within`, one for each of these values of an attribute.
pub data Slices { within: List<Label>, attribute: AttributeNumber, values: Set<u32> }
  where within.all(label => label.attribute != attribute)

fn Slices.position_of(self, cell: Cell) -> Int? {
  if cell.has(@within) { @values.position(cell.values[@attribute]) } else { none }
}

pub spec fn is_taken(cell: Cell, entries: [Entry]) -> Bool {
  any entry in entries { cell.has(entry.labels) }
}

// The cells that a new entry with these labels would take.
pub spec fn share(cells: [Cell], entries: [Entry], labels: [Label]) -> [Cell] {
  cells.filter(cell => cell.has(labels) and not is_taken(cell, entries))
}

// The total of the uploaded rows that have these labels, by name, and that no entry took.
pub spec fn count_rows(about: Incident, shown: Names, entries: [Entry], measure: Measure) -> Int {
  about.rows.sum(row => {
    if row.has(shown) and not any entry in entries { has_labels(row.values, entry.labels) } {
      row.count(measure)
    } else {
      0
    }
  })
}

// What the entries with this reason took.
pub spec fn taken_as(entries: [Entry], reason: Reason, measure: Measure) -> Int {
  entries.sum(entry => if entry.reason == reason { entry.tally.counts.count(measure) } else { 0 })
}

spec fn is_balanced(cells: [Cell], entries: [Entry], measure: Measure) -> Bool {
  taken_as(entries, :finding, measure)
      + taken_as(entries, :excluded, measure)
      + taken_as(entries, :too_small, measure)
      + count_in(share(cells, entries, []), measure)
    == count_in(cells, measure)
}

pub type Ledger {
  pub readonly about: Frozen<Incident>,
  pub readonly entries: List<Entry>,
  pub readonly is_open: List<Bool>,  // For each cell.
}
  claim @is_open.size == @about.cells.size
    and every at, cell in @about.cells { @is_open[at] == not is_taken(cell, @entries) }

  // **No double credit.** Each request is in one entry, or is still open.
  claim every measure: Measure { is_balanced(@about.cells, @entries, measure) }

  // **Only small groups are set aside,** however many there are together.
  claim every entry in @entries {
    troubled = entry.tally.counts.troubled
    if entry.reason is :too_small {
      troubled.successes + troubled.failures < @about.standard.min_size
    }
  }

// Says that this is `before`, with perhaps some more entries.
pub spec fn Ledger.follows(self, before: Ledger) -> Bool {
  identical(@about, before.about)
    and @entries.size >= before.entries.size
    and identical(@entries[..before.entries.size], before.entries[..])
}

// Says that nothing was found or excluded since `before`.
pub spec fn only_sets_aside(book: Ledger, before: Ledger) -> Bool {
  book.follows(before)
    and every at in before.entries.size..book.entries.size { book.entries[at].reason is :too_small }
}

pub fn Ledger.new(take about: Frozen<Incident>) -> Ledger {
  claim result.entries.is_empty() and identical(result.about, about)

  Ledger { is_open: List.filled(about.cells.size, true), about, entries: [] }
}

// Adds up the open cells that have these labels.
pub fn Ledger.open_tally(self, labels: [Label]) -> Tally {
  claim adds_up(result, share(@about.cells, @entries, labels))
  claim if result.against_past.extra > 0 {
    any cell in @about.cells {
      cell.has(labels) and not is_taken(cell, @entries) and @about.origin.has_a_rise_in(cell)
    }
  }

  filter = Filter(labels)
  var tally = Tally {}
  for at, cell in @about.cells {
    invariant adds_up(tally, share(@about.cells[..at], @entries, labels))

    // This step makes the proof much quicker.
    spec done = share(@about.cells[..at], @entries, labels)
    prove identical(
      share(@about.cells[..at + 1], @entries, labels),
      if @is_open[at] and cell.has(labels) { done + [cell] } else { done },
    )
    if @is_open[at] and filter.accepts(cell.values) { tally.add(cell.tally) }
  }

  tally
}

fn Ledger.open_cells(self, labels: [Label]) -> List<Cell> {
  claim identical(result[..], share(@about.cells, @entries, labels))

  filter = Filter(labels)
  var cells = List<Cell>()
  for at, cell in @about.cells {
    if @is_open[at] and filter.accepts(cell.values) { cells.push(cell) }
  }

  cells
}

// Takes a group's open cells, and returns their tally.
fn Ledger.enter(edit self, reason: Reason, labels: [Label]) -> Tally {
  proved require reason is not :too_small

  claim identical(result, (old self).open_tally(labels))
  claim identical(@entries, old @entries + [Entry { reason, labels, tally: result }])
  claim identical(@about, old @about)

  tally = @open_tally(labels)
  spec entry = Entry { reason, labels, tally }
  prove every measure: Measure { is_balanced(@about.cells, @entries + [entry], measure) } by {
    taking_splits_what_is_open(@about.cells, @entries, entry, measure)
  }

  filter = Filter(labels)
  for at, cell in @about.cells {
    if filter.accepts(cell.values) { @is_open[at] = false }
  }

  @entries.push(Entry { reason, labels, tally })
  tally
}

// **Only values that were hit.** Says that each member of these cells that has troubled requests is
// large enough to blame, and gives the evidence for it by itself.
pub spec fn every_member_was_hit(cells: [Cell], labels: [Label], standard: Standard) -> Bool {
  every cell in cells {
    is_idle_or_hit(cells.filter(other => is_same_member(other, cell, labels)), standard)
  }
}

spec fn is_idle_or_hit(member: [Cell], standard: Standard) -> Bool {
  size = count_in(member, :troubled_successes) + count_in(member, :troubled_failures)
  has_evidence = bear_out(member, :worse, standard.bar) or bear_out(member, :new, standard.bar)
  size == 0 or (size >= standard.min_size and has_evidence)
}

spec fn is_same_member(one: Cell, other: Cell, labels: [Label]) -> Bool {
  every label in labels { one.values[label.attribute] == other.values[label.attribute] }
}

// Says that `found` is the one new entry, and that it keeps the rules.
pub spec fn records(book: Ledger, before: Ledger, found: Finding) -> Bool {
  entry = Entry { reason: :finding, labels: found.labels, tally: found.credited }
  cells = before.about.cells
  credited = share(cells, before.entries, found.labels)

  identical(book.about, before.about)
    and identical(book.entries, before.entries + [entry])
    // **Exact counts,** which leave out whatever was found or excluded before.
    and adds_up(found.matched, cells.filter(cell => cell.has(found.labels)))
    and adds_up(found.credited, credited)
    and identical(found.cells[..], credited)
    and every_member_was_hit(credited, found.labels, before.about.standard)
    // **Minimum size.**
    and count_in(credited, :troubled_successes) + count_in(credited, :troubled_failures)
      >= before.about.standard.min_size
    and found.verdict is :worse | :new
    and found.credited.extra_failures() > 0
    and bear_out(credited, found.verdict, before.about.standard.bar)
    // **Not the mix.** Some exact kind of request in the group really fails more than it did.
    and if found.verdict is :worse {
      any cell in cells {
        cell.has(found.labels)
          and not is_taken(cell, before.entries)
          and before.about.origin.has_a_rise_in(cell)
      }
    }
}

// Credits a group with its open cells. Returns none if they don't deserve the blame, as when the
// group only restates an earlier finding.
pub fn Ledger.blame(edit self, labels: [Label]) -> Finding? {
  claim (result is not none) == (old @about).standard.judge((old self).open_tally(labels)).blames()
  claim if result is none { identical(self, old self) }
  claim if result is some(found) { found.labels == labels and records(self, old self, found) }

  verdict = @about.standard.judge(@open_tally(labels))
  if not verdict.blames() { return none }

  cells = @open_cells(labels)
  if not blames_each_member(@about.standard, cells, labels) {
    panic("a finding only lists values that were hit")
  }

  matched = tally_of(@about.cells, labels)
  Finding { labels, verdict, matched, credited: @enter(:finding, labels), cells }
}

// A member is the cells that have one combination of values for these labels' attributes.
fn blames_each_member(standard: Standard, cells: [Cell], labels: [Label]) -> Bool {
  claim if result { every_member_was_hit(cells, labels, standard) }

  attributes = Filter(labels).attributes
  members = tallies_by(cells, cell => values_for(cell, attributes))
  prove every cell in cells {
    member = members.get(values_for(cell, attributes)) else Tally {}
    adds_up(member, cells.filter(other => is_same_member(other, cell, labels)))
  } by {
    a_member_has_one_key(cells, cell, labels, attributes)
  }

  prove every cell in cells {
    member = members.get(values_for(cell, attributes)) else Tally {}
    if member.size() == 0 or standard.judge(member).blames() {
      is_idle_or_hit(cells.filter(other => is_same_member(other, cell, labels)), standard)
    }
  }

  members.all((_, member) => member.size() == 0 or standard.judge(member).blames())
}

fn values_for(cell: Cell, attributes: [AttributeNumber]) -> List<u32> {
  attributes.map(at => cell.values[at])
}

// Keeps a known cause's cells from all later findings, and returns the tally of those still open.
pub fn Ledger.exclude(edit self, labels: [Label]) -> Tally {
  claim adds_up(result, share(old @about.cells, old @entries, labels))
  claim identical(@entries, old @entries + [Entry { reason: :excluded, labels, tally: result }])
  claim identical(@about, old @about)

  @enter(:excluded, labels)
}

// Says that `added` has an entry for each slice.
spec fn Slices.are_named_in(self, added: [Entry]) -> Bool {
  added.size == @values.size and every at, entry in added {
    entry.reason is :too_small
      and entry.labels == @within + [Label { attribute: @attribute, value: @values.key_at(at) }]
  }
}

// Says too that each has the counts of its cells, without those that `entries` took.
spec fn Slices.are_counted_in(self, added: [Entry], cells: [Cell], entries: [Entry]) -> Bool {
  @are_named_in(added) and every entry in added {
    every measure: Measure {
      entry.tally.counts.count(measure) == count_in(share(cells, entries, entry.labels), measure)
    }
  }
}

// Keeps small groups' failures from being credited to a larger one. There can be a slice for each
// cell, so they're all taken at once. Returns the cells that it took.
pub fn Ledger.set_aside(edit self, slices: Slices) -> List<Cell> {
  claim only_sets_aside(self, old self)
  claim slices.are_counted_in(@entries[(old @entries).size..], @about.cells, old @entries)

  added = @entries_for(slices)
  if added.any(entry => entry.tally.size() >= @about.standard.min_size) {
    panic("only a group below the minimum size is set aside")
  }

  prove every measure: Measure { is_balanced(@about.cells, @entries + added, measure) } by {
    slices_split_what_is_open(@about.cells, @entries, slices, added, added.size, measure)
  }

  prove every cell in @about.cells {
    is_taken(cell, added) == (slices.position_of(cell) is not none)
  } by {
    a_cell_is_in_its_slice(slices, added, cell)
  }

  var taken = List<Cell>()
  for at, cell in @about.cells {
    if @is_open[at] and slices.position_of(cell) is not none {
      @is_open[at] = false
      taken.push(cell)
    }
  }

  @entries.append(added)
  taken
}

fn Ledger.entries_for(self, slices: Slices) -> List<Entry> {
  claim slices.are_counted_in(result, @about.cells, @entries)

  var added = List.filled_by(slices.values.size, at => {
    label = Label { attribute: slices.attribute, value: slices.values.key_at(at) }
    Entry { reason: :too_small, labels: slices.within + [label], tally: Tally {} }
  })

  for at, cell in @about.cells {
    // Each entry has the counts of its cells so far.
    invariant slices.are_counted_in(added, @about.cells[..at], @entries)

    spec before = added
    proof a_cell_is_in_its_slice(slices, added, cell)
    if @is_open[at] and slices.position_of(cell) is some(slice) {
      added[slice].tally.add(cell.tally)
    }

    prove every i, entry in added {
      every measure: Measure {
        entry.tally.counts.count(measure)
          == count_in(share(@about.cells[..at + 1], @entries, entry.labels), measure)
      }
    } by {
      prove entry.labels == before[i].labels
      a_share_grows_by_a_cell(@about.cells, at, @entries, before[i].labels)
    }
  }

  added
}

pub fn Ledger.total(self, reason: Reason) -> Tally {
  claim every measure: Measure {
    result.counts.count(measure) == taken_as(@entries, reason, measure)
  }

  var tally = Tally {}
  for entry in @entries {
    if entry.reason == reason { tally.add(entry.tally) }
  }

  tally
}

pub fn Ledger.finding_count(self) -> Size { @entries.count(entry => entry.reason is :finding) }
