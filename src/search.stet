// One search. It picks the best group, reviews it, adds values to it, and credits it with its
// failures. Then it picks again from what's left, until nothing there can be blamed.
import ./cell { Cell }
import ./evidence { Tally }
import ./group { Group }
import ./incident { Incident }
import ./labels { Label }
import ./ledger { Entry, Finding, Ledger, records, share }
import ./picker { Picker }
import ./review { Review }
import ./tallies { adds_up }
import ./widening { Widening }

type Stage = picking | reviewing(Review) | widening(Widening)

pub type Search {
  pub readonly book: Ledger,
  depth: Size,
  max_values: Size,
  picker: Picker,
  stage: Stage = :picking,
}
  // A search never forgets a finding or an exclusion.
  claim every method { @book.follows(old @book) }

pub type Progress = working | found(Finding) | finished

// A finding has at most `depth` attributes, and gives each at most `max_values` values.
pub fn Search.new(take about: Frozen<Incident>, depth: Size, max_values: Size = 1) -> Search {
  claim result.book.entries.is_empty() and identical(result.book.about, about)

  Search { book: Ledger(about), depth, max_values, picker: Picker(depth) }
}

// Does a little more. `budget` is roughly the number of cells to visit.
pub fn Search.step(edit self, budget: Size) -> Progress {
  claim if result is :finished { identical(@book, old @book) }

  // The findings that are returned are exactly those that the ledger has.
  claim if result is :found(found) {
    records(@book, old @book, found)
  } else {
    ledger.only_sets_aside(@book, old @book)
  }

  match edit @stage {
    :picking => match @picker.advance(@book, budget) {
      :working => {}
      :best(group) => @stage = :reviewing(Review(@book.about, group, @depth))
      :nothing_left => return :finished
    }
    :reviewing(look) => match (look.advance(@book.about) else return :working) {
      :narrow_to(slice) => @stage = :reviewing(Review(@book.about, slice, @depth))
      :set_aside(slices) => {
        taken = @book.set_aside(slices)
        @go_on_without(taken)
      }
      :blame if @max_values == 1 => return :found(@blame(look.best.labels))
      :blame => @stage = :widening(Widening(@book, look.best, @depth, @max_values))
    }
    :widening(wider) => {
      if wider.advance(@book.about, budget) is some(labels) { return :found(@blame(labels)) }
    }
  }

  :working
}

fn Search.blame(edit self, labels: [Label]) -> Finding {
  claim records(@book, old @book, result)

  found = @book.blame(labels) else panic("the ledger judges a group as the search does")
  @go_on_without(found.cells)
  found
}

fn Search.go_on_without(edit self, taken: [Cell]) {
  @picker.go_on_without(@book.about, taken)
  @stage = :picking
}

// Keeps a known cause out of all later findings, and returns what that took from the search.
pub fn Search.exclude(edit self, labels: [Label]) -> Tally {
  claim identical(
    @book.entries,
    old @book.entries + [Entry { reason: :excluded, labels, tally: result }],
  )
  claim adds_up(result, share(@book.about.cells, old @book.entries, labels))

  // The work so far counted the cells that are being excluded.
  @picker.start_over()
  @stage = :picking
  @book.exclude(labels)
}
