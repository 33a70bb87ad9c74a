// One search. It scans for the best group, credits that with its failures, and scans what's left,
// until nothing there can be blamed.
import ./group { Group }
import ./incident { Incident }
import ./ledger { Finding, Ledger }
import ./scan { Scan }

type Stage = starting | scanning(Scan)

pub type Search { pub readonly book: Ledger, depth: Size, stage: Stage = :starting }

pub type Progress = working | found(Finding) | finished

pub fn Search.new(take about: Frozen<Incident>, depth: Size) -> Search {
  Search { book: Ledger(about), depth }
}

// Does a little more. `budget` is roughly the number of cells to visit.
pub fn Search.step(edit self, budget: Size) -> Progress {
  match edit @stage {
    :starting => @stage = :scanning(Scan(@book.about, Group(@book), @depth))
    :scanning(scan) => {
      scan.advance(@book.about, budget)
      if not scan.is_finished() { return :working }
      best = scan.best else return :finished
      found = @book.blame(best.labels) else panic("the ledger judges a group as the scan does")
      @stage = :starting
      return :found(found)
    }
  }

  :working
}
