// One search. It scans for the best group, reviews it, adds values to it, credits it with its
// failures, and scans what's left, until nothing there can be blamed. Where the groups are slivers,
// a shortlist stands in for most of those scans.
import ./cell { Cell }
import ./evidence { Tally }
import ./group { Group }
import ./incident { Incident }
import ./labels { Label }
import ./ledger { Entry, Finding, Ledger, records, share }
import ./review { Review }
import ./scan { Scan }
import ./shortlist { Shortlist, are_few }
import ./tallies { adds_up }
import ./widening { Widening }

type Stage =
  | starting
  | scanning(Scan)
  | reviewing(Review)
  | widening(Widening)
  | updating(List<Cell>)  // These were just taken, and the shortlist still counts them.

pub type Search {
  pub readonly book: Ledger,
  depth: Size,
  max_values: Size,
  stage: Stage = :starting,
  shortlist: Shortlist = Shortlist.unused(),  // From the last scan.
}
  // A search never forgets a finding or an exclusion.
  claim every method { @book.follows(old @book) }

pub type Progress = working | found(Finding) | finished

// A finding has at most `depth` attributes, and gives each at most `max_values` values.
pub fn Search.new(take about: Frozen<Incident>, depth: Size, max_values: Size = 1) -> Search {
  claim result.book.entries.is_empty() and identical(result.book.about, about)

  Search { book: Ledger(about), depth, max_values }
}

// Does a little more. `budget` is roughly the number of cells to visit.
pub fn Search.step(edit self, budget: Size) -> Progress {
  claim if result is :finished { identical(@book, old @book) }

  // The findings that are returned are exactly those that the ledger has.
  claim if result is :found(found) {
    records(@book, old @book, found)
  } else {
    ledger.only_sets_aside(@book, old @book)
  }

  match edit @stage {
    :starting => @stage = :scanning(Scan(@book.about, Group(@book), @depth))
    :scanning(scan) => {
      scan.advance(@book.about, budget)
      if scan.needs_shortlist(@book.about) {
        @stage = :scanning(Scan(@book.about, Group(@book), @depth, Shortlist()))
      } else if scan.is_finished() {
        swap(edit @shortlist, edit scan.shortlist)
        @stage = :reviewing(Review(@book.about, scan.best else return :finished, @depth))
      }
    }
    :reviewing(look) => match (look.advance(@book.about) else return :working) {
      :narrow_to(slice) => @stage = :reviewing(Review(@book.about, slice, @depth))
      :set_aside(slices) => {
        @book.set_aside(slices)
        taken = look.best.positions.filter(at => not @book.is_open[Int(at)])
        @go_on_without(taken.map(at => @book.about.cells[Int(at)]))
      }
      :blame if @max_values == 1 => return :found(@blame(look.best.labels))
      :blame => @stage = :widening(Widening(@book, look.best, @depth, @max_values))
    }
    :widening(wider) => {
      if wider.advance(@book.about, budget) is some(labels) { return :found(@blame(labels)) }
    }
    :updating(taken) if not taken.is_empty() => @shortlist.take_out(@book.about, edit taken, budget)
    :updating(_) => if @shortlist.best(@book.about.standard) is some(labels) {
      @stage = :reviewing(Review(@book.about, Group(@book, labels), @depth))
    } else {
      @start_over()
    }
  }

  :working
}

fn Search.blame(edit self, labels: [Label]) -> Finding {
  claim records(@book, old @book, result)

  found = @book.blame(labels) else panic("the ledger judges a group as the search does")
  @go_on_without(found.cells)
  found
}

fn Search.go_on_without(edit self, taken: [Cell]) {
  if are_few(taken.size, @book.about) { @stage = :updating(taken) } else { @start_over() }
}

fn Search.start_over(edit self) {
  @stage = :starting
  @shortlist = Shortlist.unused()
}

// Keeps a known cause out of all later findings, and returns what that took from the search.
pub fn Search.exclude(edit self, labels: [Label]) -> Tally {
  claim identical(
    @book.entries,
    old @book.entries + [Entry { reason: :excluded, labels, tally: result }],
  )
  claim adds_up(result, share(@book.about.cells, old @book.entries, labels))

  @start_over()  // The work so far counted the cells that are being excluded.
  @book.exclude(labels)
}
