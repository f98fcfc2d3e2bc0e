// Handles the base station's connection.
import net
import tasks
import server/listener { Connection, EndReason }
import ./backlog
import ./frame { Frame }
import ./hub { Hub }
import ./pacer { Pacer }
import ./scanner { size_of }
import ./seat { StationId }
import ./timed_scanner { TimedScanner }
import ./turn { is_quiet, let_others_run, wait_for_turn }

// The frames that one read completes fit in one batch, and so in the smallest backlog.
const read_size = backlog.max_batch_size - frame.max_size

// Without a pause after each read, a burst could push frames out of the backlog before even a fast
// rover had its turn. This still allows about a thousand times a real base station's rate.
const read_pause = 1ms

const never_woken = tasks.Notify.new()

// Only one is relayed. The rest are room for its replacement, and for strays.
const max_connections = 16

// How long a connection has to get the seat, before it may lose its place in a full port.
const trial_time = 5s

pub const options: listener.Options = listener.Options {
  max_connections,
  files_per_connection: 0,
  shutdown_timeout: 4s,

  // That queue starts connections out of order, as test/reconnect.stet shows. One that hasn't
  // started isn't in line yet, so a newer one could overtake it without waiting.
  queues_new_callers: false,
}

unique type Station { id: StationId, input: TimedScanner = TimedScanner(), forwarded: Size = 0 }
  cleanup Hub.remove_station(id, Clock.monotonic())

pub fn accept(port: net.Conn) -> Net.accept {
  claim (result is :ok(_)) == (Hub.add_arrival.calls.size == 1)

  outcome = Net.accept(port)
  if outcome is :ok(socket) { Hub.add_arrival(socket.id()) }
  outcome
}

pub fn handle_connection(edit connection: Connection) fails EndReason {
  // A station only ever speaks for itself, and gives up only its own seat.
  claim before Hub.publish(station, _, now) {
    Hub.add_station returned some(station) and last Clock.monotonic returned now
  }

  claim if succeeds or fails {
    last Hub.remove_station(station) returned _
      and Hub.add_station returned some(station)
      and Hub.remove_station.calls.size == 1
  }

  claim Hub.add_station.calls.size <= 1
  claim before Hub.publish(_, _, _) { Hub.remove_station never called }

  // The frames that were still waiting when the connection ended are forwarded too.
  claim if fails {
    last TimedScanner.finish returned frames
      and last Hub.publish(_, sent) returned _
      and sent == frames
  }

  // The hub is never given more at once than the smallest queue holds.
  claim before Hub.publish(_, frames, _) { size_of(frames) <= 4096 }

  // Nothing is sent to the base station, and there's only one path from its input to the scanner.
  claim never uses Net.read except [Station.next_frames]
  claim never uses Connection.skip
  claim never uses Hub.set_stage except [Station.next_frames, Station.forward]
  claim never uses TimedScanner.feed except [Station.next_frames]
  claim never uses TimedScanner.release except [Station.next_frames]
  claim never uses Net.write except [Connection.read_some, Connection.wait_for_input_or]

  id = Hub.add_station(connection.socket) else panic("every connection comes through accept")
  var station = Station { id }
  Log.line("base {station.id} connected from {connection.address()?.text() else "unknown"}")
  station.relay(edit connection) catch reason {
    // Leaving ends a lag. So rovers get these frames first, or the time that they take would count
    // toward the wait of a station that's in line. scenes/waiting.tests shows that.
    last_frames = station.input.finish()
    has_frames = not last_frames.is_empty()
    if station.forward(last_frames) and has_frames { let_others_run() }
    Log.line("base {station.id} left: {station.totals()} reason={reason.text()}")
    fail reason
  }
}

fn Station.totals(self) -> LogLine { "frames={@forwarded} corrupt_bytes={@input.scanner.skipped}" }

// Forwards frames until the connection ends. It returns only if some are refused.
fn Station.relay(edit self, edit connection: Connection) fails EndReason {
  // Each lot of frames that's found is handed to the hub as it is, and exactly once.
  claim before Hub.publish(_, frames, _) {
    last Station.next_frames returned found
      and frames == found
      and Station.next_frames.calls.size == Hub.publish.calls.size + 1
  }

  claim before Station.next_frames(_, _) {
    Station.next_frames.calls.size == Hub.publish.calls.size
      and Hub.publish never returned :refused(_)
  }

  claim if succeeds { last Hub.publish returned :refused(_) }
  claim never uses TimedScanner.finish

  trial_end = Clock.monotonic() + trial_time
  var pacer = Pacer()
  loop {
    invariant Station.next_frames.calls.size == Hub.publish.calls.size

    connection.mark_idle()
    if not @forward(@next_frames(edit connection)) { return }

    // Only the seat's holder is sure of its place in a full port. The listener evicts a silent
    // stray, and a noisy one leaves here.
    has_seat = Hub.holder() == @id
    connection.evict_when_full = if has_seat { :never } else { :any_idle }
    if not has_seat and Hub.station_count() >= max_connections and Clock.monotonic() >= trial_end {
      fail :full
    }

    if pacer.take_report(@input.scanner.skipped, Clock.monotonic()) is some(count) {
      Log.line("base {@id} sent corrupt bytes: skipped={count}")
    }

    // A station that the relay keeps up with mustn't make a second one wait any longer.
    if is_caught_up(connection) { Hub.end_lag(@id, Clock.monotonic()) }
    _ = tasks.sleep(read_pause)
  }
}

// Waits for more input, or until the frames behind a false start are due.
fn Station.next_frames(edit self, edit connection: Connection) -> List<Frame> fails EndReason {
  // All that's read is scanned, and the result is what the scanner found.
  claim before TimedScanner.feed(_, piece, now) {
    last Connection.read_some returned bytes
      and piece == bytes
      and last Clock.monotonic returned now
  }

  claim Connection.read_some.calls.size <= 1
  claim TimedScanner.feed.calls.size + TimedScanner.release.calls.size <= 1
  claim if Connection.read_some returned _ { succeeds }
  claim after Connection.read_some returned _ { TimedScanner.feed called }
  claim if succeeds {
    TimedScanner.feed returned result or TimedScanner.release returned result
  }

  claim if succeeds { size_of(result) <= 4096 }

  // Nothing is given up while there's input to read, and no read blocks while frames are waiting.
  claim before TimedScanner.release(_, now) {
    last has_input_within(_, 0s) returned false and last Clock.monotonic returned now
  }

  claim before Connection.read_some(_, _) {
    old @input.hold is none or last Connection.wait_for_input_or returned :input
  }

  // It's idle only if it holds no good frame, and has just found no input.
  claim before Hub.set_stage(station, stage) {
    station == old @id
      and if stage is :idle(_) {
        old @input.hold is none
          and last Connection.buffered_size returned 0
          and last Net.peek returned :quiet
      }
  }

  claim after Connection.read_some returned _ { Hub.set_stage(_, :reading) called }

  if @input.deadline() is some(deadline) and not has_input_before(edit connection, deadline) {
    return @input.release(Clock.monotonic())
  }

  if @input.hold is none and is_caught_up(connection) {
    Hub.set_stage(@id, :idle(connection.socket))
  }

  piece = connection.read_some(read_size)
  Hub.set_stage(@id, :reading)
  Hub.count_read(@id, piece.size)
  Hub.end_lag(@id, Clock.monotonic())
  @input.feed(piece, Clock.monotonic())
}

fn is_caught_up(connection: Connection) -> Bool {
  connection.buffered_size() == 0 and is_quiet(connection.socket)
}

fn has_input_before(edit connection: Connection, deadline: MonotonicTime) -> Bool fails EndReason {
  time_left = deadline - Clock.monotonic()
  if time_left > 0s and has_input_within(edit connection, time_left) { return true }

  // If the relay itself was held up, input may have come in time and not been seen yet.
  has_input_within(edit connection, 0s)
}

fn has_input_within(edit connection: Connection, timeout: Duration) -> Bool fails EndReason {
  claim if succeeds {
    last Connection.wait_for_input_or(timeout: waited) returned event
      and waited == timeout
      and result == (event is :input)
  }

  connection.wait_for_input_or(never_woken, timeout, () => false) is :input
}

fn Station.forward(edit self, take frames: List<Frame>) -> Bool {
  // Frames are counted as forwarded only if the hub took them.
  claim last Hub.publish returned verdict and result == (verdict is :forwarded)
  claim @forwarded == old @forwarded + if result { frames.size } else { 0 }
  claim result or Log.line called
  claim before Hub.set_stage(_, stage) { stage is not :idle(_) }

  if not frames.is_empty() and Hub.holder() != @id { wait_for_turn(@id) }

  count = frames.size
  verdict = Hub.publish(@id, frames, Clock.monotonic())
  match verdict {
    :forwarded => @forwarded += count
    :refused(:another_is_sending) =>
      Log.line("base {@id} refused, since another is sending: {@totals()}")
    :refused(:overtaken) =>
      Log.line("base {@id} refused, since a newer one has overtaken it: {@totals()}")
  }

  verdict is :forwarded
}
