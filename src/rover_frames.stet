// Sends to a rover when there's no age limit. It takes the oldest of its frames that are left, a
// batch at a time.
part of rover

// Frames that the system has accepted can't be dropped. Left to itself it accepts minutes' worth,
// and a slow rover would get those stale ones in place of the newest.
const max_unsent_bytes = 4096

fn Rover.serve_frames(edit self, edit connection: Connection, greeting: Frame?) fails EndReason {
  // A rover is sent its greeting, if any, and then only whole batches from the hub.
  claim before Connection.send(_, bytes) {
    if greeting is some(first) and Connection.send never called {
      bytes == first.bytes
    } else {
      last Hub.batch_from returned batch and bytes == batch.bytes
    }
  }

  claim before Rover.send_batches(greeted, _) {
    has_had_only(greeting, greeted, old self) and Hub.batch_from never called
  }

  claim Rover.send_batches.calls.size <= 1
  claim never uses Connection.send except [Rover.greet, Rover.send_batches]

  @limit_unsent(connection, max_unsent_bytes)
  {
    if greeting is some(position) {
      @greet(edit connection, position)
      connection.mark_idle()
    }

    @send_batches(edit connection)
  } catch reason {
    // The queue may have dropped more of its frames during the last write.
    @skip_to(Hub.batch_from(@wanted).start)
    fail reason
  }
}

// Whether `wanted` is where the last batch ended, or is `first` if there has been none.
spec fn follows_last_batch(wanted: Int, first: Int) -> Bool {
  if Hub.batch_from called {
    last Hub.batch_from returned batch and wanted == batch.end
  } else {
    wanted == first
  }
}

fn Rover.send_batches(edit self, edit connection: Connection) fails EndReason {
  claim before Hub.batch_from(wanted) { follows_last_batch(wanted, old @wanted) }

  // No batch is sent twice or passed over, and nothing follows one that couldn't be written.
  claim before Connection.send(_, _) {
    Hub.batch_from.calls.size == Connection.send.calls.size + 1
      and Connection.send never failed
      and Rover.send_batch never failed
  }

  claim never uses Connection.send except [Rover.send_batch]

  loop {
    invariant follows_last_batch(@wanted, old @wanted)
    invariant Hub.batch_from.calls.size == Connection.send.calls.size

    @wait_for_frames(edit connection)
    @send_batch(edit connection)
    @end_turn(edit connection)
  }
}

fn Rover.send_batch(edit self, edit connection: Connection) fails EndReason {
  claim if succeeds {
    after Connection.send returned _ { Connection.flush returned _ }
  }

  // Each frame that the rover moves past is counted, as lost or as sent.
  claim last Hub.batch_from returned batch
    and @lost == old @lost + batch.start - old @wanted
    and @sent == old @sent + if succeeds { batch.end - batch.start } else { 0 }

  batch = Hub.batch_from(@wanted)
  @skip_to(batch.start)
  @wanted = batch.end
  connection.send(batch.bytes)
  connection.flush()
  @sent += batch.end - batch.start
}
