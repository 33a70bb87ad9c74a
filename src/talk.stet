// Handles one connection. It answers each request as it arrives, and searches while none is
// waiting.
import net
import tasks
import server/listener
import ./calls
import ./events { Event }
import ./refusal { Refusal }
import ./request { Request }
import ./session { Session }

const max_line_size = 8 << 10
const max_upload_size = 64 << 20

pub const options: listener.Options = listener.Options {
  idle_timeout: 1h,  // An investigator stops to think.
  read_timeout: 1m,
  request_read_timeout: 10m,
  shutdown_timeout: 4s,
  queues_new_callers: false,  // One search is enough to make the core look overloaded.
  files_per_connection: 0,
  memory_per_connection: 1 << 20,
  limits: tasks.Limits { cpu: :per_slice(30s), memory: 2 << 30 },
}

// The start of the next request can't be found, so the connection has to end.
data Lost { call: Text?, refusal: Refusal }

pub fn handle_connection(edit connection: listener.Connection) {
  serve(edit connection) catch Lost(lost) {
    connection.send(events.encode(lost.call, :error(lost.refusal)))
  }
}

fn serve(edit connection: listener.Connection) {
  var searches = Session()
  loop {
    connection.mark_idle()
    if searches.has_work() and not has_request(edit connection) {
      work(edit connection, edit searches)
      continue
    }

    line = connection.read_line(max_line_size)
    if line.trim().is_empty() { continue }

    // The client may be speaking another protocol, so its later lines mustn't run.
    asked = request.parse(line) else lose(none, :bad_request, "expected CALL VERB ARGUMENTS")
    event = respond(edit connection, edit searches, asked) catch Refusal(refusal) {
      Event.error(refusal)
    }

    connection.send(events.encode(asked.call, event))
  }
}

const never_woken = tasks.Notify.new()

// Doesn't wait. A client that has closed its sending side still gets the rest of its findings.
fn has_request(edit connection: listener.Connection) -> Bool {
  _ = connection.wait_for(never_woken, 0s, () => false)
  connection.buffered().has('\n') or connection.buffered_size() > max_line_size + 1
}

fn work(edit connection: listener.Connection, edit searches: Session) {
  connection.flush()
  if not tasks.yield_now() or listener.is_draining() { fail listener.EndReason.draining }
  if searches.step(Clock.monotonic()) is some((call, event)) {
    connection.send(events.encode(call, event))
  }
}

fn lose(call: Str?, code: refusal.Code, message: Str) -> never {
  fail Lost { call, refusal: Refusal { code, message } }
}

fn respond(edit connection: listener.Connection, edit searches: Session, asked: Request) -> Event {
  match asked.verb {
    :upload => calls.add_incident(asked, read_csv(edit connection, asked.call))
    :copy => calls.copy_incident(asked)
    :list => calls.list_incidents(asked)
    :drop => calls.drop_incident(asked)
    :guess => calls.guess(asked)
    :search => searches.start(asked, calls.find_incident(asked.name()), Clock.monotonic())
    :exclude => searches.exclude(asked)
    :more => searches.more(asked, Clock.monotonic())
    :cancel => searches.cancel(asked)
  }
}

// Reads the lines of an upload, up to one that is just a period.
fn read_csv(edit connection: listener.Connection, call: Str) -> List<u8> {
  var bytes = List<u8>()
  loop {
    line = connection.read_line(max_line_size) catch :closed | :idle {
      lose(call, :bad_data, `the line "." that ends an upload is missing`)
    }

    if line == "." { return bytes }

    // Otherwise a quoted value could end the upload, and have its other lines run as requests.
    if line.count(c => c == '"') % 2 == 1 {
      lose(call, :bad_data, "line {bytes.count(c => c == '\n') + 1}: a quote isn't closed")
    }

    if bytes.size + line.size >= max_upload_size {
      lose(call, :too_large, "an upload can be at most {max_upload_size} bytes")
    }

    bytes.extend(line)
    bytes.push('\n')
  }
}

// The listener calls this whenever a connection ends, unless handle_connection returned normally.
pub fn send_goodbye(socket: net.Conn, reason: listener.EndReason) {
  refusal = match reason {
    :full => Refusal { code: :full, message: "the server is full" }
    :too_long => Refusal { code: :too_large, message: "a line is over {max_line_size} bytes" }
    :draining | :idle | :stopped(_) | :closed | :aborted => return
  }

  _ = Net.write(socket, events.encode(none, :error(refusal)))
}
