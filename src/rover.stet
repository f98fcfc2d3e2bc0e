// Handles one rover's connection. Only this task writes to it, and it finishes each write before
// it takes more frames, so a frame that's begun is never cut short or mixed with another.
import sockets { Sockets }
import tasks
import server/listener { Connection, EndReason }
import ./backlog { Batch }
import ./followers { RoverId }
import ./frame { Frame }
import ./hub { Hub }
import ./pacer { Pacer }

// While there are no frames, this is how often to look for input, a disconnection or a shutdown.
const check_interval = 1s

// A rover that has closed its sending side may still be listening, or may have gone. Only a write
// can tell, so its place is given up if there's nothing to write for this long.
const half_closed_timeout = 60s

// Frames that the system has accepted can't be dropped. Left to itself it accepts minutes' worth,
// and a slow rover would get those stale ones in place of the newest.
const max_unsent_bytes = 4096

// With this limit, a socket is writable only once the system has sent everything.
const nothing_unsent = 1

// A system that's short of memory may take nothing from a writable socket.
const retry_pause = 10ms

// In a shutdown, this is how often to look for input once there has been none.
const discard_interval = 50ms

pub const options: listener.Options = listener.Options {
  files_per_connection: 0,
  memory_per_connection: 96 << 10,  // The listener buffers up to 64 KB of what a rover sends.
  evict_when_full: :never,          // It's normal for a rover to send nothing.
  shutdown_timeout: 4s,

  // Once a socket is closed, any input resets it and loses what the system had yet to deliver. So
  // the listener waits for that for as long as a shutdown lasts.
  close_wait: 4s,

  // Any limit would cut a slow rover off partway through a frame. TCP drops one that has vanished.
  write_timeout: forever,

  // Nothing that a rover sends is acted on, so a web page can do no harm here.
  http: true,
}

unique type Rover {
  id: RoverId,
  has_age_limit: Bool,
  wanted: Size,             // The number of the next frame for this rover.
  has_begun: Bool = false,  // Whether it has begun any epoch.
  sent: Size = 0,
  lost: Size = 0,
  pacer: Pacer = Pacer(),
} cleanup Hub.remove_rover(id)

pub fn handle_connection(edit connection: Connection) fails EndReason {
  // A rover is sent the hub's greeting, if any, and then only whole batches from the hub. With an
  // age limit a batch takes two writes.
  claim before Connection.send(_, bytes) {
    if last Hub.opening returned given
        and given.greeting is some(first)
        and Connection.send never called {
      bytes == first.bytes
    } else if Hub.has_age_limit returned true {
      last Net.write_some(_, whole) returned :sent(count) and bytes == whole[count..]
    } else {
      last Hub.batch_from returned batch and bytes == batch.bytes
    }
  }

  // A greeting is written in full, and counted, before anything else. The hub is asked just once.
  claim Hub.opening.calls.size == 1
  claim before Rover.serve(joined, _) {
    last Hub.opening returned given
      and joined.lost == 0
      and joined.sent == Connection.send.calls.size
      and if given.greeting is none {
        joined.sent == 0
      } else {
        joined.sent == 1 and Rover.greet returned _
      }
  }

  // It then starts at the end of the stream, with nothing more from before it connected.
  claim before Rover.serve(joined, _) {
    last Hub.opening returned given
      and joined.wanted == given.start
      and Hub.batch_from never called
      and not joined.has_begun
      and Hub.has_age_limit returned joined.has_age_limit
      and if joined.has_age_limit { last Hub.follow(joined.id, given.start) returned _ }
  }

  claim Rover.serve.calls.size <= 1
  claim never uses Connection.send except [Rover.greet, Rover.serve]
  claim never uses Net.write except [
    Connection.send,
    Connection.flush,
    Connection.wait_for,
    Rover.send_from_epoch,
  ]

  opening = Hub.opening()
  var rover = Rover {
    id: Hub.add_rover(connection.socket),
    has_age_limit: Hub.has_age_limit(),
    wanted: opening.start,
  }

  // It follows the present epoch only to learn where that ends.
  if rover.has_age_limit { Hub.follow(rover.id, rover.wanted) }

  Log.line("rover {rover.id} connected from {connection.address()?.text() else "unknown"}")
  unsent_limit = if rover.has_age_limit { nothing_unsent } else { max_unsent_bytes }
  if Sockets.set_option(connection.socket, :unsent_limit, :number(unsent_limit)) is :failed(_) {
    Log.line("rover {rover.id} may get stale frames, since its send buffer can't be limited")
  }

  {
    if opening.greeting is some(position) { rover.greet(edit connection, position) }
    rover.serve(edit connection)
  } catch reason {
    // This counts what the rover lost during its last write.
    if rover.has_age_limit {
      if Hub.rest_of_epoch(rover.id) is some(rest) { rover.wanted = rest.end }
      _ = rover.choose_epoch()
    } else {
      _ = rover.take_batch()
    }

    Log.line("rover {rover.id} left: sent={rover.sent} lost={rover.lost} reason={reason.text()}")
    fail reason
  }
}

// A handler reads nothing during a write, and a rover may not read until its own write is done. In
// a shutdown that would cost it the rest of a frame, so this then reads for all of them.
pub fn discard_input_in_shutdown() {
  if Signal.wait_for_term() is not :stop { return }
  var input = List<u8>()
  loop {
    var had_input = false
    for socket in Hub.rover_sockets() {
      if not tasks.may_wait() { return }
      input.clear()
      _ = Net.read_some(socket, edit input, 64 << 10)
      if not input.is_empty() { had_input = true }
    }

    if not had_input and tasks.sleep(discard_interval) is not :woke { return }
  }
}

fn Rover.greet(edit self, edit connection: Connection, position: Frame) fails EndReason {
  claim if succeeds {
    after Connection.send returned _ { Connection.flush returned _ }
  }

  claim if succeeds and @has_age_limit {
    after Connection.flush returned _ { Net.wait_for_any returned :ready(_) }
  }

  // None is begun in a shutdown.
  claim before Connection.send(_, _) { last listener.is_draining returned false }

  // It touches nothing that rovers share.
  claim never uses Hub

  if is_stopping() { fail :draining }
  connection.send(position.bytes)
  connection.flush()
  @sent += 1

  // An epoch that was begun behind an unsent greeting would grow old there.
  if @has_age_limit { wait_until_sent(connection) }
  connection.mark_idle()
}

fn is_stopping() -> Bool { listener.is_draining() or tasks.is_canceled() }

// With an age limit, this waits until the system has sent all that was written. Being part of the
// write, it gets as long as a write does in a shutdown.
fn wait_until_sent(connection: Connection) fails EndReason {
  if Net.wait_for_any([], [connection.socket]) is not :ready(_) { fail :draining }
}

// Whether `wanted` is where the last batch ended, or is `first` if there has been none.
spec fn is_next(wanted: Int, first: Int) -> Bool {
  if Hub.batch_from called {
    last Hub.batch_from returned batch and wanted == batch.end
  } else {
    wanted == first
  }
}

// Whether a rover is where its last turn left it, or is where `first` is if it has had none.
spec fn is_unchanged(rover: Rover, first: Rover) -> Bool {
  if Rover.send_from_epoch called {
    last Rover.send_from_epoch(previous) returned _ and is_at_same_place(rover, previous)
  } else {
    is_at_same_place(rover, first)
  }
}

spec fn is_at_same_place(a: Rover, b: Rover) -> Bool {
  a.id == b.id and a.wanted == b.wanted and a.has_begun == b.has_begun
}

fn Rover.serve(edit self, edit connection: Connection) fails EndReason {
  claim before Hub.batch_from(wanted) { is_next(wanted, old @wanted) }

  // No batch is sent twice or passed over, and nothing follows one that couldn't be written.
  claim before Connection.send(_, _) {
    (old @has_age_limit or Hub.batch_from.calls.size == Connection.send.calls.size + 1)
      and Connection.send never failed
      and Rover.send_batch never failed
  }

  // With an age limit, each turn starts where the last one ended.
  claim before Rover.send_batch(_, _) { not old @has_age_limit }
  claim before Rover.send_from_epoch(rover, _) {
    old @has_age_limit and is_unchanged(rover, old self) and Rover.send_from_epoch never failed
  }

  claim never uses Connection.send except [Rover.send_batch, Rover.send_from_epoch]

  var is_half_closed = false, last_active = Clock.monotonic()
  loop {
    invariant if @has_age_limit {
      is_unchanged(self, old self)
    } else {
      is_next(@wanted, old @wanted) and Hub.batch_from.calls.size == Connection.send.calls.size
    }

    // Rovers that wait in `connection.wait_for` wake slowly enough for the base station to outrun a
    // crowd of them. So the wait is on the hub itself, and `wait_for` only looks.
    wanted = @wanted
    has_frames = hub.frames_added.wait_until(check_interval, () => Hub.end() > wanted)
    if is_stopping() { fail :draining }

    // `wait_for` reads nothing if its test is already true.
    if connection.wait_for(hub.frames_added, 0s, () => false) is :peer_closed {
      is_half_closed = true
      last_active = Clock.monotonic()
    }

    // Many rovers report their position, which the relay has no use for.
    connection.skip(connection.buffered_size())

    if has_frames {
      if @has_age_limit { @send_from_epoch(edit connection) } else { @send_batch(edit connection) }
      last_active = Clock.monotonic()
    } else if is_half_closed and Clock.monotonic() - last_active >= half_closed_timeout {
      fail :closed
    }

    connection.mark_idle()
    if @pacer.take_report(@lost, Clock.monotonic()) is some(count) {
      Log.line("rover {@id} fell behind: lost={count}")
    }
  }
}

fn Rover.take_batch(edit self) -> Batch {
  batch = Hub.batch_from(@wanted)
  @lost += batch.start - @wanted
  @wanted = batch.end
  batch
}

fn Rover.send_batch(edit self, edit connection: Connection) fails EndReason {
  claim if succeeds {
    after Connection.send returned _ { Connection.flush returned _ }
  }

  // Each frame that the rover moves past is counted, as lost or as sent.
  claim last Hub.batch_from returned batch
    and @lost == old @lost + batch.start - old @wanted
    and @sent == old @sent + if succeeds { batch.end - batch.start } else { 0 }

  batch = @take_batch()
  connection.send(batch.bytes)
  connection.flush()
  @sent += batch.end - batch.start
}

// Skips the epochs that the rover can no longer begin, and returns what has come of the next.
fn Rover.choose_epoch(edit self) -> Batch {
  batch = Hub.next_epoch(@wanted, Clock.monotonic())
  @lost += batch.start - @wanted
  @wanted = batch.start
  batch
}

fn Rover.move_past(edit self, batch: Batch) {
  @wanted = batch.end
  Hub.follow(@id, batch.end)
}

spec fn has_written() -> Bool { last Net.write_some returned :sent(count) and count > 0 }

// Sends what has come of the rover's epoch, or else of the next that it may begin.
fn Rover.send_from_epoch(edit self, edit connection: Connection) fails EndReason {
  // Another epoch is chosen only once the last is finished, and by the time just before the write.
  claim before Hub.next_epoch(wanted, now) {
    last Hub.rest_of_epoch(old @id) returned none
      and wanted == old @wanted
      and last Clock.monotonic returned now
  }

  // It writes just what the hub offered, and nothing of the epoch that the rover joined during.
  claim before Net.write_some(_, bytes) {
    Net.write_some never called
      and if last Hub.rest_of_epoch returned some(rest) {
        old @has_begun and bytes == rest.bytes
      } else {
        last Hub.next_epoch returned next and bytes == next.bytes
      }
  }

  // Once a byte has gone, the rover's place is kept before any wait, and the batch is finished.
  claim before Connection.send(_, bytes) {
    last Net.write_some(_, whole) returned :sent(count)
      and bytes == whole[count..]
      and Hub.follow called
      and Connection.send never called
  }

  claim if succeeds {
    after Net.write_some returned :sent(count) { count == 0 or Connection.send returned _ }
  }

  claim if succeeds {
    after Connection.send returned _ { Connection.flush returned _ }
  }

  claim if succeeds {
    after Connection.flush returned _ { Net.wait_for_any returned :ready(_) }
  }

  claim before Net.wait_for_any(_, _) {
    Connection.send returned _ and last Connection.flush returned _
  }

  // Each frame that the rover moves past is counted once, as lost or as sent, unless it came before
  // the rover's first epoch.
  claim @has_begun == (old @has_begun or has_written())
  claim if last Hub.rest_of_epoch returned some(rest) {
    @wanted == (if has_written() or not old @has_begun { rest.end } else { old @wanted })
      and @lost == old @lost
      and @sent == old @sent + if Net.wait_for_any called { rest.end - rest.start } else { 0 }
  } else {
    last Hub.next_epoch returned next
      and @wanted == (if has_written() { next.end } else { next.start })
      and @lost == old @lost + next.start - old @wanted
      and @sent == old @sent + if Net.wait_for_any called { next.end - next.start } else { 0 }
  }

  claim every Hub.follow(id, wanted) returned _ { id == @id and wanted == @wanted }
  claim never uses Net.write except [Net.write_some, Connection.send, Connection.flush]

  rest = Hub.rest_of_epoch(@id)
  if not @has_begun and rest is some(passed_over) { return @move_past(passed_over) }
  batch = rest else @choose_epoch()
  if batch.bytes.is_empty() { return }

  // This never waits, as `send` may, so the epoch can't grow too old before its first byte goes.
  :sent(count) = Net.write_some(connection.socket, batch.bytes) else fail :aborted
  if count == 0 {
    _ = tasks.sleep(retry_pause)
    return
  }

  @has_begun = true
  @move_past(batch)

  connection.send(batch.bytes[count..])
  connection.flush()
  @sent += batch.end - batch.start
  wait_until_sent(connection)
}
