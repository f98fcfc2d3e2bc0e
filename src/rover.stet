// Handles one rover's connection. Only this task writes to it, and it finishes each write before
// it takes more frames, so a frame that's begun is never cut short or mixed with another. This file
// has what every rover needs. Sending is in rover_frames.stet without an age limit, and in
// rover_epochs.stet with one.
part rover_frames, rover_epochs

import sockets { Sockets }
import tasks
import server/listener { Connection, EndReason }
import ./backlog { Batch }
import ./followers { RoverId }
import ./frame { Frame }
import ./hub { Hub }
import ./pacer { Pacer }

// While there are no frames, this is how often to look for input, a disconnection or a shutdown.
const check_interval = 1s

// A rover that has closed its sending side may still be listening, or may have gone. Only a write
// can tell, so its place is given up if there's nothing to write for this long.
const half_closed_timeout = 60s

// In a shutdown, this is how often to look for input once there has been none.
const discard_interval = 50ms

pub const options: listener.Options = listener.Options {
  files_per_connection: 0,
  memory_per_connection: 96 << 10,  // The listener buffers up to 64 KB of what a rover sends.
  evict_when_full: :never,          // It's normal for a rover to send nothing.
  shutdown_timeout: 4s,

  // Once a socket is closed, any input resets it and loses what the system had yet to deliver. So
  // the listener waits for that for as long as a shutdown lasts.
  close_wait: 4s,

  // Any limit would cut a slow rover off partway through a frame. TCP drops one that has vanished.
  write_timeout: forever,

  // Nothing that a rover sends is acted on, so a web page can do no harm here.
  http: true,
}

unique type Rover {
  id: RoverId,
  wanted: Size,  // The number of the next frame for this rover.
  has_begun_epoch: Bool = false,
  is_half_closed: Bool = false,
  sent: Size = 0,
  lost: Size = 0,
  pacer: Pacer = Pacer(),
} cleanup Hub.remove_rover(id)

// Whether a rover has had nothing yet, and is to get just the greeting and the start that the hub
// gave. So it gets nothing more from before it connected.
spec fn is_newcomer(rover: Rover, greeting: Frame?) -> Bool {
  last Hub.opening returned given
    and greeting == given.greeting
    and rover.wanted == given.start
    and rover.sent == 0
    and rover.lost == 0
    and not rover.has_begun_epoch
}

pub fn handle_connection(edit connection: Connection) fails EndReason {
  // A rover is served once, in the way that the hub says.
  claim Hub.opening.calls.size == 1
  claim Rover.serve_frames.calls.size + Rover.serve_epochs.calls.size <= 1
  claim before Rover.serve_frames(joined, _, greeting) {
    is_newcomer(joined, greeting) and Hub.has_age_limit returned false
  }

  claim before Rover.serve_epochs(joined, _, greeting) {
    is_newcomer(joined, greeting) and Hub.has_age_limit returned true
  }

  // The hub forgets each rover that leaves, so it doesn't grow.
  claim Hub.add_rover.calls.size == 1
  claim if succeeds or fails {
    last Hub.remove_rover(id) returned _ and Hub.add_rover returned id
  }

  claim never uses Connection.send except [Rover.serve_frames, Rover.serve_epochs]
  claim never uses Hub.batch_from except [Rover.serve_frames]
  claim never uses Hub.follow except [Rover.serve_epochs]
  claim never uses Net.write except [
    Connection.send,
    Connection.flush,
    Connection.wait_for,
    Rover.send_from_epoch,
  ]

  opening = Hub.opening()
  var rover = Rover { id: Hub.add_rover(connection.socket), wanted: opening.start }
  Log.line("rover {rover.id} connected from {connection.address()?.text() else "unknown"}")
  {
    if Hub.has_age_limit() {
      rover.serve_epochs(edit connection, opening.greeting)
    } else {
      rover.serve_frames(edit connection, opening.greeting)
    }
  } catch reason {
    Log.line("rover {rover.id} left: sent={rover.sent} lost={rover.lost} reason={reason.text()}")
    fail reason
  }
}

fn Rover.limit_unsent(self, connection: Connection, max_bytes: Int) {
  if Sockets.set_option(connection.socket, :unsent_limit, :number(max_bytes)) is :failed(_) {
    Log.line("rover {@id} may get stale frames, since its send buffer can't be limited")
  }
}

// Whether a rover is as it was at `first`, but for having had all of its greeting, if there's one.
// That's one frame sent, and nothing else has been written.
spec fn has_had_only(greeting: Frame?, rover: Rover, first: Rover) -> Bool {
  is_at_same_place(rover, first)
    and rover.lost == first.lost
    and rover.sent == first.sent + Connection.send.calls.size
    and if greeting is none {
      rover.sent == first.sent
    } else {
      rover.sent == first.sent + 1 and Rover.greet returned _
    }
}

spec fn is_at_same_place(a: Rover, b: Rover) -> Bool {
  a.id == b.id and a.wanted == b.wanted and a.has_begun_epoch == b.has_begun_epoch
}

fn Rover.greet(edit self, edit connection: Connection, position: Frame) fails EndReason {
  claim if succeeds {
    after Connection.send returned _ { Connection.flush returned _ }
  }

  // None is begun in a shutdown.
  claim before Connection.send(_, _) { last listener.is_draining returned false }

  // It touches nothing that rovers share.
  claim never uses Hub

  if is_stopping() { fail :draining }
  connection.send(position.bytes)
  connection.flush()
  @sent += 1
}

fn is_stopping() -> Bool { listener.is_draining() or tasks.is_canceled() }

// Returns once the hub has frames that the rover hasn't moved past.
fn Rover.wait_for_frames(edit self, edit connection: Connection) fails EndReason {
  claim is_at_same_place(self, old self) and @sent == old @sent and @lost == old @lost

  wanted = @wanted
  var last_active = Clock.monotonic()
  loop {
    // Rovers that wait in `connection.wait_for` wake slowly enough for the base station to outrun a
    // crowd of them. So the wait is on the hub itself, and `wait_for` only looks.
    has_frames = hub.frames_added.wait_until(check_interval, () => Hub.end() > wanted)
    if is_stopping() { fail :draining }

    // `wait_for` reads nothing if its test is already true.
    if connection.wait_for(hub.frames_added, 0s, () => false) is :peer_closed {
      @is_half_closed = true
      last_active = Clock.monotonic()
    }

    // Many rovers report their position, which the relay has no use for.
    connection.skip(connection.buffered_size())

    if has_frames { return }
    if @is_half_closed and Clock.monotonic() - last_active >= half_closed_timeout { fail :closed }
    @end_turn(edit connection)
  }
}

// Call this between writes, where a shutdown may close the connection.
fn Rover.end_turn(edit self, edit connection: Connection) {
  connection.mark_idle()
  if @pacer.take_report(@lost, Clock.monotonic()) is some(count) {
    Log.line("rover {@id} fell behind: lost={count}")
  }
}

// Counts the frames before this one as lost.
fn Rover.skip_to(edit self, number: Size) {
  @lost += number - @wanted
  @wanted = number
}

// A handler reads nothing during a write, and a rover may not read until its own write is done. In
// a shutdown that would cost it the rest of a frame, so this then reads for all of them.
pub fn discard_input_in_shutdown() {
  if Signal.wait_for_term() is not :stop { return }
  var input = List<u8>()
  loop {
    var had_input = false
    for socket in Hub.rover_sockets() {
      if not tasks.may_wait() { return }
      input.clear()
      _ = Net.read_some(socket, edit input, 64 << 10)
      if not input.is_empty() { had_input = true }
    }

    if not had_input and tasks.sleep(discard_interval) is not :woke { return }
  }
}
