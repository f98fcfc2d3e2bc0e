// Handles the base station's connection.
import tasks
import server/listener { Connection, EndReason }
import ./backlog
import ./frame { Frame }
import ./hub { Hub }
import ./pacer { Pacer }
import ./seat { StationId }
import ./timed_scanner { TimedScanner }

// The frames that one read completes fit in one batch, and so in the smallest backlog.
const read_size = backlog.max_batch_size - frame.max_size

// Without a pause after each read, a burst could push frames out of the backlog before even a fast
// rover had its turn. This still allows about a thousand times a real base station's rate.
const read_pause = 1ms

const never_woken = tasks.Notify.new()

pub const options: listener.Options = listener.Options {
  // Only one is relayed. The rest are room for its replacement, and for strays.
  max_connections: 16,
  files_per_connection: 0,
  shutdown_timeout: 4s,
}

unique type Station { id: StationId, input: TimedScanner = TimedScanner(), forwarded: Size = 0 }
  cleanup Hub.remove_station(id)

pub fn handle_connection(edit connection: Connection) fails EndReason {
  var station = Station { id: Hub.new_connection_number() }
  Log.line("base {station.id} connected from {connection.address()?.text() else "unknown"}")
  station.relay(edit connection) catch reason {
    _ = station.forward(station.input.finish())
    Log.line("base {station.id} left: {station.totals()} reason={reason.text()}")
    fail reason
  }

  Log.line("base {station.id} refused, since another is sending: {station.totals()}")
}

fn Station.totals(self) -> LogLine { "frames={@forwarded} corrupt_bytes={@input.scanner.skipped}" }

// Forwards frames until the connection ends. It returns only if another station has the seat.
fn Station.relay(edit self, edit connection: Connection) fails EndReason {
  var pacer = Pacer()
  loop {
    connection.mark_idle()
    if not @forward(@next_frames(edit connection)) { return }
    if pacer.take_report(@input.scanner.skipped, Clock.monotonic()) is some(count) {
      Log.line("base {@id} sent corrupt bytes: skipped={count}")
    }

    _ = tasks.sleep(read_pause)
  }
}

// Waits for more input, or until the frames behind a false start are due.
fn Station.next_frames(edit self, edit connection: Connection) -> List<Frame> fails EndReason {
  if @input.deadline() is some(deadline) and not has_input_before(edit connection, deadline) {
    return @input.release(Clock.monotonic())
  }

  piece = connection.read_some(read_size)
  @input.feed(piece, Clock.monotonic())
}

fn has_input_before(edit connection: Connection, deadline: MonotonicTime) -> Bool fails EndReason {
  time_left = deadline - Clock.monotonic()
  if time_left > 0s and has_input_within(edit connection, time_left) { return true }

  // If the relay itself was held up, input may have come in time and not been seen yet.
  has_input_within(edit connection, 0s)
}

fn has_input_within(edit connection: Connection, timeout: Duration) -> Bool fails EndReason {
  connection.wait_for_input_or(never_woken, timeout, () => false) is :input
}

fn Station.forward(edit self, take frames: List<Frame>) -> Bool {
  count = frames.size
  is_accepted = Hub.publish(@id, frames, Clock.monotonic())
  if is_accepted { @forwarded += count }
  is_accepted
}
