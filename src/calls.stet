// The calls about incidents, each of which has one reply.
import cores
import shared_state
import server/config
import ./events { Event, Listing }
import ./incident { Incident }
import ./refusal { Refusal, refuse }
import ./request { Request }
import ./state { Shared }
import ./upload

const default_min_size = 100

pub fn add_incident(asked: Request, bytes: [u8]) -> Event {
  name = asked.name()
  min_size: Size = asked.options(["min"]).get("min") else default_min_size
  make_incident(name, 4 * bytes.size, () => Incident(upload.parse(bytes), min_size))
}

pub fn copy_incident(asked: Request) -> Event {
  (name, left_out) = asked.new_name_without()
  original = find_incident(asked.name())
  make_incident(name, original.memory_to_copy(), () => original.without(left_out))
}

// Other connections are served while `make` runs. `memory` is about how many bytes it needs.
fn make_incident(name: Str, memory: Int, make: pure fn() -> Incident fails Refusal) -> Event {
  if not config.has_memory_for_growth(memory) { refuse(:full, "memory is short") }
  added =
    cores.compute(() => Frozen.of(make())) else refuse(:full, "the server is busy or stopping")
  shared_state.change(Shared, (state, _) => state.add(name, added))
  events.summary(name, added)
}

pub fn list_incidents(asked: Request) -> Event {
  if not asked.arguments.is_empty() { refuse(:bad_request, "list takes no arguments") }
  :incidents(Listing { names: shared_state.read(Shared, state => state.names()) })
}

pub fn drop_incident(asked: Request) -> Event {
  name = asked.only_name()
  shared_state.change(Shared, (state, _) => state.remove(name))
  :ok
}

pub fn find_incident(name: Str) -> Frozen<Incident> {
  shared_state.read(Shared, state => state.get(name))
}

pub fn guess(asked: Request) -> Event {
  claim if succeeds {
    any find_incident(name) returned about {
      name == asked.name()
        and result is :guess(shown)
        and events.answers(shown, about, about.parse_labels(asked.rest()))
    }
  }

  about = find_incident(asked.name())
  events.guess(about, about.parse_labels(asked.rest()))
}
