// One search. It scans for the best group, reviews it, credits it with its failures, and scans
// what's left, until nothing there can be blamed.
import ./evidence { Tally }
import ./group { Group }
import ./incident { Incident, Label }
import ./ledger { Finding, Ledger }
import ./review { Review }
import ./scan { Scan }

type Stage = starting | scanning(Scan) | reviewing(Review)

pub type Search { pub readonly book: Ledger, depth: Size, stage: Stage = :starting }
  // A search never forgets a finding or an exclusion.
  claim every method {
    identical(@book.about, old @book.about)
      and @book.entries.size >= (old @book.entries).size
      and identical(@book.entries[..(old @book.entries).size], old @book.entries[..])
  }

pub type Progress = working | found(Finding) | finished

pub fn Search.new(take about: Frozen<Incident>, depth: Size) -> Search {
  Search { book: Ledger(about), depth }
}

// Does a little more. `budget` is roughly the number of cells to visit.
pub fn Search.step(edit self, budget: Size) -> Progress {
  match edit @stage {
    :starting => @stage = :scanning(Scan(@book.about, Group(@book), @depth))
    :scanning(scan) => {
      scan.advance(@book.about, budget)
      if scan.is_finished() { @stage = :reviewing(Review(scan.best else return :finished)) }
    }
    :reviewing(look) => match (look.advance(@book.about, @depth) else return :working) {
      :narrow_to(slice) => @stage = :reviewing(Review(slice))
      :set_aside(slice) => {
        @book.set_aside(slice.labels)
        @stage = :starting
      }
      :blame => {
        found =
          @book.blame(look.best.labels) else panic("the ledger judges a group as the scan does")
        @stage = :starting
        return :found(found)
      }
    }
  }

  :working
}

// Keeps a known cause out of all later findings, and returns what that took from the search.
pub fn Search.exclude(edit self, labels: [Label]) -> Tally {
  claim @book.entries.last() is some(entry) and entry.labels == labels

  @stage = :starting  // The work so far counted the cells that are being excluded.
  @book.exclude(labels)
}
