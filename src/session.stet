// One connection's searches. They take turns, a short step at a time, and calls are answered
// between steps. So a call never meets a search that's partway through a change.
import ./events { Event, accounts_for, matches_rows, reports, shows }
import ./incident { Incident, max_depth }
import ./ledger { Finding, Ledger, records }
import ./refusal { refuse }
import ./request { Request }
import ./search { Search }

const max_searches = 16
const default_depth = 3

// A step ends once it has visited this many cells, which takes a millisecond or two.
const step_budget = 50_000

// A busy search says so this often. That write is also how a client that has gone is noticed.
const heartbeat = 1s

type Pace = unlimited | findings_left(Size) | paused

data Running { call: Text, search: Search, pace: Pace, last_event: MonotonicTime }

// The search whose turn is next comes first.
pub type Session { searches: List<Running> = [] }
  claim @searches.all_distinct(it => it.call)

  // While a search is in progress, no call or step takes back its findings or exclusions.
  claim every method {
    every was in old @searches {
      every now in @searches {
        if now.call == was.call { now.search.book.follows(was.search.book) }
      }
    }
  }

pub fn Session.new() -> Session { Session {} }

pub fn Session.start(
  edit self,
  asked: Request,
  take about: Frozen<Incident>,
  now: MonotonicTime,
) -> Event {
  claim if succeeds {
    @searches.last() is some(added)
      and added.call == asked.call
      and identical(added.search.book.about, about)
      and added.search.book.entries.is_empty()
  }

  // It changes no other search.
  claim @searches.size == (old @searches).size + (if succeeds { 1 } else { 0 })
    and every at, was in old @searches { identical(@searches[at], was) }

  options = asked.options(["depth", "values", "pause"])
  depth: Size = options.get("depth") else default_depth
  if not 1 <= depth <= max_depth {
    refuse(:bad_request, "depth has to be from 1 to {max_depth}")
  }

  max_values: Size = options.get("values") else 1
  if max_values == 0 { refuse(:bad_request, "values has to be at least 1") }
  if @find(asked.call) is not none { refuse(:exists, "search {asked.call} hasn't ended") }
  if @searches.size >= max_searches {
    refuse(:full, "a connection can have at most {max_searches} searches")
  }

  search = Search(about, depth, max_values)
  @searches.push(Running { call: asked.call, search, pace: pace_in(options), last_event: now })
  :started
}

fn pace_in(options: Map<Text, Size>) -> Pace {
  if options.get("pause") is some(count) { :findings_left(count) } else { :unlimited }
}

pub fn Session.more(edit self, asked: Request, now: MonotonicTime) -> Event {
  // It changes only a search's pace.
  claim @searches.size == (old @searches).size and every at, was in old @searches {
    @searches[at].call == was.call and identical(@searches[at].search, was.search)
  }

  pace = pace_in(asked.options(["pause"]))
  edit running = @searches[@position(asked.name())]
  running.pace = pace
  running.last_event = now
  :ok
}

pub fn Session.exclude(edit self, asked: Request) -> Event {
  // **A confirmed exclusion** is the latest entry of the search that was named.
  claim if succeeds {
    any running in @searches {
      book = running.search.book

      running.call == asked.name()
        and book.entries.last() is some(entry)
        and entry.reason is :excluded
        and entry.labels == book.about.parse_labels(asked.rest())
        and result is :excluded(shown)
        and book.about.spells(shown.labels, entry.labels)
        and shows(shown.removed, entry.tally)
        and matches_rows(
          shown.removed,
          book.about,
          shown.labels,
          book.entries[..book.entries.size - 1],
        )
    }
  }

  // It changes no other search, and a refused one changes none.
  claim @searches.size == (old @searches).size and every at, was in old @searches {
    if fails or was.call != asked.name() { identical(@searches[at], was) }
  }

  edit search = @searches[@position(asked.name())].search
  labels = search.book.about.parse_labels(asked.rest())
  if labels.is_empty() { refuse(:bad_request, "exclude needs at least one label") }
  spec earlier = search.book.entries
  proof ledger.a_share_is_its_rows(
    search.book.about,
    search.book.about.spell(labels),
    earlier,
    labels,
  )
  removed = search.exclude(labels)
  events.exclusion(search.book.about, labels, removed)
}

pub fn Session.cancel(edit self, asked: Request) -> Event {
  claim if succeeds {
    result is :canceled(shown)
      and (any was in old @searches {
        was.call == asked.name() and accounts_for(shown, was.search.book)
      })
      and every running in @searches { running.call != asked.name() }
  }

  // Every other search goes on as it was.
  claim every was in old @searches {
    if fails or was.call != asked.name() {
      any running in @searches { identical(running, was) }
    }
  }

  running = @searches.remove(@position(asked.only_name()))
  :canceled(events.account(running.search.book))
}

fn Session.position(self, call: Str) -> Size {
  @find(call) else refuse(:unknown, "no search called {call} is in progress")
}

fn Session.find(self, call: Str) -> Size? { @searches.find_where(it => it.call == call) }

pub fn Session.has_work(self) -> Bool { @searches.any(it => it.pace is not :paused) }

// Gives the next search its turn, and returns its call and its event if it has one.
pub fn Session.step(edit self, now: MonotonicTime) -> (Text, Event)? {
  // An event comes from the search whose call it names, which goes on unless it's done.
  claim if result is some((call, event)) {
    any was in old @searches {
      was.call == call
        and if event is :done(_) {
          tells(event, was.search.book, was.search.book)
            and every running in @searches { running.call != call }
        } else {
          any running in @searches {
            running.call == call and tells(event, running.search.book, was.search.book)
          }
        }
    }
  }

  // Every other search goes on, and has found nothing that it hasn't told.
  claim every was in old @searches {
    (result is some((call, _)) and call == was.call) or any running in @searches {
      running.call == was.call and ledger.only_sets_aside(running.search.book, was.search.book)
    }
  }

  var running = @searches.remove(try @searches.find_where(it => it.pace is not :paused))
  event = running.step(now)
  call = copy running.call  // If this borrowed it, the push would copy the whole search.
  if event is not some(:done(_)) { @searches.push(running) }
  (call, try event)
}

// Says that `event` is true to a step that took a ledger from `before` to `book`.
spec fn tells(event: Event?, book: Ledger, before: Ledger) -> Bool {
  match event {
    some(:finding(shown)) => any found: Finding {
      records(book, before, found) and reports(shown, found, before)
    }
    some(:done(shown)) => identical(book, before) and accounts_for(shown, book)
    else => ledger.only_sets_aside(book, before)
  }
}

fn Running.step(edit self, now: MonotonicTime) -> Event? {
  claim @call == old @call and @search.book.follows(old @search.book)
  claim tells(result, @search.book, old @search.book)

  if @pace is :findings_left(0) {
    @pace = :paused
    return :paused
  }

  spec before = @search.book
  event = match @search.step(step_budget) {
    :working if now - @last_event < heartbeat => return none
    :working => Event.working
    :found(found) => {
      if @pace is :findings_left(count) { @pace = :findings_left(count - 1) }
      events.finding(@search.book, found, proof_only(before))
    }
    :finished => Event.done(events.account(@search.book))
  }

  @last_event = now
  event
}
