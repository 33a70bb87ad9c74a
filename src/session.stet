// One connection's searches. They take turns, a short step at a time, and calls are answered
// between steps. So a call never meets a search that's partway through a change.
import ./events { Event }
import ./incident { Incident, max_depth }
import ./refusal { refuse }
import ./request { Request }
import ./search { Search }

const max_searches = 16
const default_depth = 3

// A step visits about this many cells, which takes a millisecond or two.
const step_budget = 50_000

// A busy search says so this often. That write is also how a client that has gone is noticed.
const heartbeat = 1s

data Running { call: Text, search: Search, last_event: MonotonicTime }

// The search whose turn is next comes first.
pub type Session { searches: List<Running> = [] }

pub fn Session.new() -> Session { Session {} }

pub fn Session.start(
  edit self,
  asked: Request,
  take about: Frozen<Incident>,
  now: MonotonicTime,
) -> Event {
  options = asked.options(["depth"])
  depth: Size = options.get("depth") else default_depth
  if not 1 <= depth <= max_depth {
    refuse(:bad_request, "depth has to be from 1 to {max_depth}")
  }

  if @find(asked.call) is not none { refuse(:exists, "search {asked.call} hasn't ended") }
  if @searches.size >= max_searches {
    refuse(:full, "a connection can have at most {max_searches} searches")
  }

  @searches.push(Running { call: asked.call, search: Search(about, depth), last_event: now })
  :started
}

fn Session.find(self, call: Str) -> Size? { @searches.find_where(it => it.call == call) }

pub fn Session.has_work(self) -> Bool { not @searches.is_empty() }

// Gives the next search its turn, and returns its call and its event if it has one.
pub fn Session.step(edit self, now: MonotonicTime) -> (Text, Event)? {
  if @searches.is_empty() { return none }
  var running = @searches.remove(0)
  event = running.step(now)
  call = running.call
  if event is not some(:done(_)) { @searches.push(running) }
  (call, try event)
}

fn Running.step(edit self, now: MonotonicTime) -> Event? {
  event = match @search.step(step_budget) {
    :working if now - @last_event < heartbeat => return none
    :working => Event.working
    :found(found) => events.finding(@search.book, found)
    :finished => events.done(@search.book)
  }

  @last_event = now
  event
}
