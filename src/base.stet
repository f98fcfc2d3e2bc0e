// Handles the base station's connection.
import tasks
import server/listener { Connection, EndReason }
import ./backlog
import ./frame { Frame }
import ./hub { Hub }
import ./pacer { Pacer }
import ./scanner { Scanner }
import ./seat { StationId }

// The frames that one read completes fit in one batch, and so in the smallest backlog.
const read_size = backlog.max_batch_size - frame.max_size

// Without a pause after each read, a burst could push frames out of the backlog before even a fast
// rover had its turn. This still allows about a thousand times a real base station's rate.
const read_pause = 1ms

// How long good frames wait behind an unfinished one before it's taken for a false start.
// Corrections usually come once a second, so these still go out before the next ones are due.
const hold_time = 500ms

const never_woken = tasks.Notify.new()

pub const options: listener.Options = listener.Options {
  // Only one is relayed. The rest are room for its replacement, and for strays.
  max_connections: 16,
  files_per_connection: 0,
  shutdown_timeout: 4s,
}

unique type Station { id: StationId, scanner: Scanner = Scanner(), forwarded: Size = 0 }
  cleanup Hub.remove_station(id)

pub fn handle_connection(edit connection: Connection) fails EndReason {
  var station = Station { id: Hub.new_connection_number() }
  Log.line("base {station.id} connected from {connection.address()?.text() else "unknown"}")
  station.relay(edit connection) catch reason {
    _ = station.forward(station.scanner.finish())
    Log.line("base {station.id} left: {station.totals()} reason={reason.text()}")
    fail reason
  }

  Log.line("base {station.id} refused, since another is sending: {station.totals()}")
}

fn Station.totals(self) -> LogLine { "frames={@forwarded} corrupt_bytes={@scanner.skipped}" }

// Forwards frames until the connection ends. It returns only if another station has the seat.
fn Station.relay(edit self, edit connection: Connection) fails EndReason {
  var release_at: MonotonicTime? = none, pacer = Pacer()
  loop {
    connection.mark_idle()
    is_overdue = release_at is some(deadline) and not has_input_before(edit connection, deadline)
    frames = if is_overdue {
      @scanner.release()
    } else {
      @scanner.feed(connection.read_some(read_size))
    }

    // Only a frame going out restarts the time, or a trickle of input could put it off for long.
    if not @scanner.is_holding_frames() {
      release_at = none
    } else if release_at is none or not frames.is_empty() {
      release_at = Clock.monotonic() + hold_time
    }

    if not @forward(frames) { return }
    if pacer.take_report(@scanner.skipped, Clock.monotonic()) is some(count) {
      Log.line("base {@id} sent corrupt bytes: skipped={count}")
    }

    _ = tasks.sleep(read_pause)
  }
}

fn has_input_before(edit connection: Connection, deadline: MonotonicTime) -> Bool fails EndReason {
  time_left = deadline - Clock.monotonic()
  if time_left > 0s and has_input_within(edit connection, time_left) { return true }

  // If the relay itself was held up, input may have come in time and not been seen yet.
  has_input_within(edit connection, 0s)
}

fn has_input_within(edit connection: Connection, timeout: Duration) -> Bool fails EndReason {
  connection.wait_for_input_or(never_woken, timeout, () => false) is :input
}

fn Station.forward(edit self, take frames: List<Frame>) -> Bool {
  count = frames.size
  is_accepted = Hub.publish(@id, frames, Clock.monotonic())
  if is_accepted { @forwarded += count }
  is_accepted
}
