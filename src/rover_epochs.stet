// Sends to a rover when there's an age limit. It finishes the epoch that it has begun, and then
// begins the oldest that's young enough.
part of rover

// With this limit, a socket is writable only once the system has sent everything.
const nothing_unsent = 1

// A system that's short of memory may take nothing from a writable socket.
const retry_pause = 10ms

fn Rover.serve_epochs(edit self, edit connection: Connection, greeting: Frame?) fails EndReason {
  // A rover is sent its greeting, if any, and then only whole batches from the hub, each of which
  // takes two writes.
  claim before Connection.send(_, bytes) {
    if greeting is some(first) and Connection.send never called {
      bytes == first.bytes
    } else {
      last Net.write_some(_, whole) returned :sent(count) and bytes == whole[count..]
    }
  }

  claim before Rover.send_epochs(greeted, _) {
    has_had_only(greeting, greeted, old self)
      and last Hub.follow(old @id, old @wanted) returned _
      and after Connection.flush returned _ { Net.wait_for_any returned :ready(_) }
  }

  claim Rover.send_epochs.calls.size <= 1
  claim never uses Connection.send except [Rover.greet, Rover.send_epochs]

  // It follows the present epoch only to learn where that ends.
  Hub.follow(@id, @wanted)
  @limit_unsent(connection, nothing_unsent)
  {
    if greeting is some(position) {
      @greet(edit connection, position)

      // An epoch that was begun behind an unsent greeting would grow old there.
      wait_until_sent(connection)
      connection.mark_idle()
    }

    @send_epochs(edit connection)
  } catch reason {
    @count_last_lost_epochs()
    fail reason
  }
}

// When a rover leaves, it has lost the epochs that it could no longer have begun. The rest of the
// one that it had begun isn't counted.
fn Rover.count_last_lost_epochs(edit self) {
  if Hub.rest_of_epoch(@id) is some(rest) { @wanted = rest.end }
  @skip_to(Hub.next_epoch(@wanted, Clock.monotonic()).start)
}

// Whether a rover is where its last turn left it, or is where `first` is if it has had none.
spec fn follows_last_epoch_turn(rover: Rover, first: Rover) -> Bool {
  if Rover.send_from_epoch called {
    last Rover.send_from_epoch(previous) returned _ and is_at_same_place(rover, previous)
  } else {
    is_at_same_place(rover, first)
  }
}

fn Rover.send_epochs(edit self, edit connection: Connection) fails EndReason {
  // Each turn starts where the last one ended, and nothing follows a write that failed.
  claim before Rover.send_from_epoch(rover, _) {
    follows_last_epoch_turn(rover, old self) and Rover.send_from_epoch never failed
  }

  claim before Connection.send(_, _) { Connection.send never failed }
  claim never uses Connection.send except [Rover.send_from_epoch]

  loop {
    invariant follows_last_epoch_turn(self, old self)

    @wait_for_frames(edit connection)
    @send_from_epoch(edit connection)
    @end_turn(edit connection)
  }
}

spec fn has_written() -> Bool { last Net.write_some returned :sent(count) and count > 0 }

// Sends what has come of the rover's epoch, or else of the next that it may begin.
fn Rover.send_from_epoch(edit self, edit connection: Connection) fails EndReason {
  // Another epoch is chosen only once the last is finished, and by the time just before the write.
  claim before Hub.next_epoch(wanted, now) {
    last Hub.rest_of_epoch(old @id) returned none
      and wanted == old @wanted
      and last Clock.monotonic returned now
  }

  // It writes just what the hub offered, and nothing of the epoch that the rover joined during.
  claim before Net.write_some(_, bytes) {
    Net.write_some never called
      and if last Hub.rest_of_epoch returned some(rest) {
        old @has_begun_epoch and bytes == rest.bytes
      } else {
        last Hub.next_epoch returned next and bytes == next.bytes
      }
  }

  // Once a byte has gone, the rover's place is kept before any wait, and the batch is finished.
  claim before Connection.send(_, bytes) {
    last Net.write_some(_, whole) returned :sent(count)
      and bytes == whole[count..]
      and Hub.follow called
      and Connection.send never called
  }

  claim if succeeds {
    after Net.write_some returned :sent(count) { count == 0 or Connection.send returned _ }
  }

  claim if succeeds {
    after Connection.send returned _ { Connection.flush returned _ }
  }

  claim if succeeds {
    after Connection.flush returned _ { Net.wait_for_any returned :ready(_) }
  }

  claim before Net.wait_for_any(_, _) {
    Connection.send returned _ and last Connection.flush returned _
  }

  // Each frame that the rover moves past is counted once, as lost or as sent, unless it came before
  // the rover's first epoch.
  claim @has_begun_epoch == (old @has_begun_epoch or has_written())
  claim if last Hub.rest_of_epoch returned some(rest) {
    @wanted == (if has_written() or not old @has_begun_epoch { rest.end } else { old @wanted })
      and @lost == old @lost
      and @sent == old @sent + if Net.wait_for_any called { rest.end - rest.start } else { 0 }
  } else {
    last Hub.next_epoch returned next
      and @wanted == (if has_written() { next.end } else { next.start })
      and @lost == old @lost + next.start - old @wanted
      and @sent == old @sent + if Net.wait_for_any called { next.end - next.start } else { 0 }
  }

  claim every Hub.follow(id, wanted) returned _ { id == @id and wanted == @wanted }
  claim never uses Net.write except [Net.write_some, Connection.send, Connection.flush]

  rest = Hub.rest_of_epoch(@id)
  if not @has_begun_epoch and rest is some(passed_over) { return @move_past(passed_over) }
  batch = rest else @choose_epoch()
  if batch.bytes.is_empty() { return }

  // This never waits, as `send` may, so the epoch can't grow too old before its first byte goes.
  :sent(count) = Net.write_some(connection.socket, batch.bytes) else fail :aborted
  if count == 0 {
    _ = tasks.sleep(retry_pause)
    return
  }

  @has_begun_epoch = true
  @move_past(batch)

  connection.send(batch.bytes[count..])
  connection.flush()
  @sent += batch.end - batch.start
  wait_until_sent(connection)
}

// Skips the epochs that the rover can no longer begin, and returns what has come of the next.
fn Rover.choose_epoch(edit self) -> Batch {
  batch = Hub.next_epoch(@wanted, Clock.monotonic())
  @skip_to(batch.start)
  batch
}

fn Rover.move_past(edit self, batch: Batch) {
  @wanted = batch.end
  Hub.follow(@id, batch.end)
}

// Waits until the system has sent all that was written. Being part of the
// write, it gets as long as a write does in a shutdown.
fn wait_until_sent(connection: Connection) fails EndReason {
  if Net.wait_for_any([], [connection.socket]) is not :ready(_) { fail :draining }
}
