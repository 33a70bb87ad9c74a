// Adds further values to the group that a search has picked, before it's reported. Like a scan, it
// works a little at a time.
import ./group { Group }
import ./incident { Incident, Label }
import ./ledger { Ledger }
import ./lists { Lists }
import ./members { Census }

type Stage = counting(Census) | listing(Lists)

pub type Widening { picked: Group, max_values: Size, stage: Stage }

pub fn Widening.new(book: Ledger, take picked: Group, depth: Size, max_values: Size) -> Widening {
  others = Group(book).without(book.about.cells, picked.labels)
  Widening { stage: :counting(Census(picked, others, depth)), picked, max_values }
}

// Goes on until it has visited about `budget` cells. Returns the labels once they're final.
pub fn Widening.advance(edit self, about: Incident, budget: Size) -> List<Label>? {
  match edit @stage {
    :counting(census) => {
      @stage = :listing(Lists(@picked, try census.advance(about, budget), @max_values))
      none
    }
    :listing(lists) => lists.advance(about.standard, budget)
  }
}
