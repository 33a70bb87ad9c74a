// The uploaded incidents, which all connections share. An incident never changes.
import shared_state { SharedState, Table, Visitor }
import ./refusal { refuse }
import ./upload { Upload }

const max_incidents = 1_000

pub shared port Shared = SharedState<State>

pub type State { incidents: Table<Text, Frozen<Upload>> = Table() }

fn State.visit_tables(edit self, edit visitor: Visitor) { @incidents.visit(edit visitor) }

pub fn new() -> SharedState<State> { shared_state.new(State {}, State.visit_tables) }

pub fn State.add(edit self, name: Str, take incident: Frozen<Upload>) {
  if @incidents.has(name) { refuse(:exists, "there's already an incident called {name}") }
  if @incidents.size() >= max_incidents { refuse(:full, "there are too many incidents") }
  @incidents.put(name, incident)
}
