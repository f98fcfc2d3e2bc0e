// Handles one rover's connection. Only this task writes to it, and it finishes each write before
// it takes more frames, so a frame that's begun is never cut short or mixed with another.
import sockets { Sockets }
import tasks
import server/listener { Connection, EndReason }
import ./backlog { Batch }
import ./hub { Hub }
import ./pacer { Pacer }

// While there are no frames, this is how often to look for input, a disconnection or a shutdown.
const check_interval = 1s

// A rover that has closed its sending side may still be listening, or may have gone. Only a write
// can tell, so its place is given up if there's nothing to write for this long.
const half_closed_timeout = 60s

// Frames that the system has accepted can't be dropped. Left to itself it accepts minutes' worth,
// and a slow rover would get those stale ones in place of the newest.
const max_unsent_bytes = 4096

pub const options: listener.Options = listener.Options {
  files_per_connection: 0,
  memory_per_connection: 96 << 10,  // The listener buffers up to 64 KB of what a rover sends.
  evict_when_full: :never,          // It's normal for a rover to send nothing.
  shutdown_timeout: 4s,

  // Any limit would cut a slow rover off partway through a frame. TCP drops one that has vanished.
  write_timeout: forever,

  // Nothing that a rover sends is acted on, so a web page can do no harm here.
  http: true,
}

type Rover {
  id: Size,
  wanted: Size,  // The number of the next frame for this rover.
  sent: Size = 0,
  lost: Size = 0,
  pacer: Pacer = Pacer(),
}

pub fn handle_connection(edit connection: Connection) fails EndReason {
  // A rover is only ever sent a whole batch from the hub.
  claim before Connection.send(_, bytes) {
    last Hub.batch_from returned batch and bytes == batch.bytes
  }

  // It starts at the end of the stream, with nothing from before it connected.
  claim before Rover.serve(joined, _) {
    last Hub.end returned end and joined.wanted == end and Hub.batch_from never called
  }

  claim Rover.serve.calls.size <= 1
  claim never uses Connection.send except [Rover.serve]
  claim never uses Net.write except [Connection.send, Connection.flush, Connection.wait_for]

  var rover = Rover { id: Hub.new_connection_number(), wanted: Hub.end() }
  Log.line("rover {rover.id} connected from {connection.address()?.text() else "unknown"}")
  if Sockets.set_option(connection.socket, :unsent_limit, :number(max_unsent_bytes)) is :failed(_) {
    Log.line("rover {rover.id} may get stale frames, since its send buffer can't be limited")
  }

  rover.serve(edit connection) catch reason {
    // This counts what the rover lost during its last write.
    _ = rover.take_batch()
    Log.line("rover {rover.id} left: sent={rover.sent} lost={rover.lost} reason={reason.text()}")
    fail reason
  }
}

// Whether `wanted` is where the last batch ended, or is `first` if there has been none.
spec fn is_next(wanted: Int, first: Int) -> Bool {
  if Hub.batch_from called {
    last Hub.batch_from returned batch and wanted == batch.end
  } else {
    wanted == first
  }
}

fn Rover.serve(edit self, edit connection: Connection) fails EndReason {
  claim before Hub.batch_from(wanted) { is_next(wanted, old @wanted) }

  // No batch is sent twice or passed over, and nothing follows one that couldn't be written.
  claim before Connection.send(_, _) {
    Hub.batch_from.calls.size == Connection.send.calls.size + 1
      and Connection.send never failed
      and Rover.send_batch never failed
  }

  claim never uses Connection.send except [Rover.send_batch]

  var is_half_closed = false, last_active = Clock.monotonic()
  loop {
    invariant is_next(@wanted, old @wanted)
    invariant Hub.batch_from.calls.size == Connection.send.calls.size

    // Rovers that wait in `connection.wait_for` wake slowly enough for the base station to outrun a
    // crowd of them. So the wait is on the hub itself, and `wait_for` only looks.
    wanted = @wanted
    has_frames = hub.frames_added.wait_until(check_interval, () => Hub.end() > wanted)
    if listener.is_draining() or tasks.is_canceled() { fail :draining }

    // `wait_for` reads nothing if its test is already true.
    if connection.wait_for(hub.frames_added, 0s, () => false) is :peer_closed {
      is_half_closed = true
      last_active = Clock.monotonic()
    }

    // Many rovers report their position, which the relay has no use for.
    connection.skip(connection.buffered_size())

    if has_frames {
      @send_batch(edit connection)
      last_active = Clock.monotonic()
    } else if is_half_closed and Clock.monotonic() - last_active >= half_closed_timeout {
      fail :closed
    }

    connection.mark_idle()
    if @pacer.take_report(@lost, Clock.monotonic()) is some(count) {
      Log.line("rover {@id} fell behind: lost={count}")
    }
  }
}

fn Rover.take_batch(edit self) -> Batch {
  batch = Hub.batch_from(@wanted)
  @lost += batch.start - @wanted
  @wanted = batch.end
  batch
}

fn Rover.send_batch(edit self, edit connection: Connection) fails EndReason {
  claim if succeeds {
    after Connection.send returned _ { Connection.flush returned _ }
  }

  // Each frame that the rover moves past is counted, as lost or as sent.
  claim last Hub.batch_from returned batch
    and @lost == old @lost + batch.start - old @wanted
    and @sent == old @sent + if succeeds { batch.end - batch.start } else { 0 }

  batch = @take_batch()
  connection.send(batch.bytes)
  connection.flush()
  @sent += batch.end - batch.start
}
