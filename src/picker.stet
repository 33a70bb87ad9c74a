// Picks the best group that can be blamed among a search's open cells, again and again. That
// usually takes a scan each time. Where the groups are slivers, one scan makes a shortlist, which
// stands in for the next ones for as long as it can.
import ./cell { Cell }
import ./group { Group, harm }
import ./incident { Incident }
import ./ledger { Ledger }
import ./scan { Scan }
import ./shortlist { Shortlist }

type Stage =
  | starting
  | scanning(Scan)
  | shortlisted(Shortlist, taken: List<Cell>)  // The shortlist still counts these cells.

pub type Picker { depth: Size, stage: Stage = :starting }

pub type Pick = working | best(Group) | nothing_left

// `depth` is the most labels that a group may have.
pub fn Picker.new(depth: Size) -> Picker { Picker { depth } }

// Does about `budget` cells' work. Once a group has been picked, call `go_on_without` before this.
pub fn Picker.advance(edit self, book: Ledger, budget: Size) -> Pick {
  match edit @stage {
    :starting => @stage = :scanning(Scan(book, @depth))
    :scanning(scan) => {
      scan.advance(book.about, budget)
      if not scan.is_listing() and scan.best is some(best) and is_sliver(best, book.about) {
        @stage = :scanning(Scan(book, @depth, Shortlist()))
      } else if scan.is_finished() {
        best = scan.best else return :nothing_left
        @stage = if scan.take_shortlist() is some(list) {
          :shortlisted(list, [])
        } else {
          :starting
        }

        return :best(best)
      }
    }
    :shortlisted(list, taken) if not taken.is_empty() =>
      list.take_out(book.about, edit taken, budget)
    :shortlisted(list, _) => {
      if list.best(book.about.standard) is some(labels) { return :best(Group(book, labels)) }
      @stage = :starting
    }
  }

  :working
}

// Notes the cells that were taken after the last pick.
pub fn Picker.go_on_without(edit self, about: Incident, cells: [Cell]) {
  if are_few(cells.size, about) and edit @stage is :shortlisted(_, taken) {
    taken.extend(cells)
  } else {
    @start_over()
  }
}

pub fn Picker.start_over(edit self) { @stage = :starting }

// A shortlist makes a scan prune less, so it's only worth having if the best group is a sliver.
// Twenty times the minimum size allows for a few small customers that share some labels by luck.
fn is_sliver(group: Group, about: Incident) -> Bool {
  are_few(group.positions.size, about) and harm(group.tally) <= 20 * F64(about.standard.min_size)
}

// Whether taking this many cells out of a shortlist is much quicker than another scan.
fn are_few(cell_count: Size, about: Incident) -> Bool { 100 * cell_count <= about.cells.size }
