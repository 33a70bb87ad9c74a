// One connection's searches. They take turns, a short step at a time, and calls are answered
// between steps. So a call never meets a search that's partway through a change.
import ./events { Event }
import ./incident { Incident, max_depth }
import ./refusal { refuse }
import ./request { Request }
import ./search { Search }

const max_searches = 16
const default_depth = 3

// A step ends once it has visited this many cells, which takes a millisecond or two.
const step_budget = 50_000

// A busy search says so this often. That write is also how a client that has gone is noticed.
const heartbeat = 1s

type Pace = unlimited | findings_left(Size) | paused

data Running { call: Text, search: Search, pace: Pace, last_event: MonotonicTime }

// The search whose turn is next comes first.
pub type Session { searches: List<Running> = [] }

pub fn Session.new() -> Session { Session {} }

pub fn Session.start(
  edit self,
  asked: Request,
  take about: Frozen<Incident>,
  now: MonotonicTime,
) -> Event {
  options = asked.options(["depth", "pause"])
  depth: Size = options.get("depth") else default_depth
  if not 1 <= depth <= max_depth {
    refuse(:bad_request, "depth has to be from 1 to {max_depth}")
  }

  if @find(asked.call) is not none { refuse(:exists, "search {asked.call} hasn't ended") }
  if @searches.size >= max_searches {
    refuse(:full, "a connection can have at most {max_searches} searches")
  }

  search = Search(about, depth)
  @searches.push(Running { call: asked.call, search, pace: pace_in(options), last_event: now })
  :started
}

fn pace_in(options: Map<Text, Size>) -> Pace {
  if options.get("pause") is some(count) { :findings_left(count) } else { :unlimited }
}

pub fn Session.more(edit self, asked: Request, now: MonotonicTime) -> Event {
  pace = pace_in(asked.options(["pause"]))
  edit running = @searches[@position(asked.name())]
  running.pace = pace
  running.last_event = now
  :ok
}

pub fn Session.exclude(edit self, asked: Request) -> Event {
  edit search = @searches[@position(asked.name())].search
  labels = search.book.about.parse_labels(asked.rest())
  if labels.is_empty() { refuse(:bad_request, "exclude needs at least one label") }
  removed = search.exclude(labels)
  events.exclusion(search.book.about, labels, removed)
}

pub fn Session.cancel(edit self, asked: Request) -> Event {
  running = @searches.remove(@position(asked.only_name()))
  :canceled(events.account(running.search.book))
}

fn Session.position(self, call: Str) -> Size {
  @find(call) else refuse(:unknown, "no search called {call} is in progress")
}

fn Session.find(self, call: Str) -> Size? { @searches.find_where(it => it.call == call) }

pub fn Session.has_work(self) -> Bool { @searches.any(it => it.pace is not :paused) }

// Gives the next search its turn, and returns its call and its event if it has one.
pub fn Session.step(edit self, now: MonotonicTime) -> (Text, Event)? {
  var running = @searches.remove(try @searches.find_where(it => it.pace is not :paused))
  event = running.step(now)
  call = running.call
  if event is not some(:done(_)) { @searches.push(running) }
  (call, try event)
}

fn Running.step(edit self, now: MonotonicTime) -> Event? {
  if @pace is :findings_left(0) {
    @pace = :paused
    return :paused
  }

  event = match @search.step(step_budget) {
    :working if now - @last_event < heartbeat => return none
    :working => Event.working
    :found(found) => {
      if @pace is :findings_left(count) { @pace = :findings_left(count - 1) }
      events.finding(@search.book, found)
    }
    :finished => Event.done(events.account(@search.book))
  }

  @last_event = now
  event
}
