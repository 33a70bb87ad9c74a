// The uploaded incidents, which all connections share. An incident never changes.
import shared_state { SharedState, Table, Visitor }
import ./incident { Incident }
import ./refusal { refuse }

const max_incidents = 1_000

pub shared port Shared = SharedState<State>

pub type State { incidents: Table<Text, Frozen<Incident>> = Table() }

fn State.visit_tables(edit self, edit visitor: Visitor) { @incidents.visit(edit visitor) }

pub fn new() -> SharedState<State> { shared_state.new(State {}, State.visit_tables) }

pub fn State.add(edit self, name: Str, take added: Frozen<Incident>) {
  if @incidents.has(name) { refuse(:exists, "there's already an incident called {name}") }
  if @incidents.size() >= max_incidents { refuse(:full, "there are too many incidents") }
  @incidents.put(name, added)
}

pub fn State.get(self, name: Str) -> Frozen<Incident> {
  @incidents.get(name) else refuse(:unknown, "there's no incident called {name}")
}

pub fn State.remove(edit self, name: Str) {
  _ = @get(name)
  @incidents.remove(name)
}

pub fn State.names(self) -> List<Text> { @incidents.keys().sorted() }
