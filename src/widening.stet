// Adds further values to the group that a search has picked, before it's reported. Like a scan, it
// works a little at a time.
import ./group { Group }
import ./incident { Incident }
import ./labels { Label }
import ./ledger { Ledger }
import ./lists { Lists }
import ./members { Census }
import ./sweep { Sweep }

type Stage = counting(Census) | sweeping(Sweep) | listing(Lists)

pub type Widening { picked: Group, others: Group, depth: Size, max_values: Size, stage: Stage }

pub fn Widening.new(book: Ledger, take picked: Group, depth: Size, max_values: Size) -> Widening {
  others = Group(book).without(book.about.cells, picked.labels)
  Widening { stage: :counting(Census(picked, others, depth)), picked, others, depth, max_values }
}

// Goes on until it has visited about `budget` cells. Returns the labels once they're final.
pub fn Widening.advance(edit self, about: Incident, budget: Size) -> List<Label>? {
  match edit @stage {
    :counting(census) => {
      @stage = :sweeping(Sweep(@picked, @others, try census.advance(about, budget), @depth))
    }
    :sweeping(sweep) => {
      @stage = :listing(Lists(@picked, try sweep.advance(about, budget), @max_values))
    }
    :listing(lists) => return lists.advance(about.standard, budget)
  }

  none
}
