// Handles the base station's connection.
import tasks
import server/listener { Connection, EndReason }
import ./backlog
import ./frame
import ./hub { Hub }
import ./scanner { Scanner }

// The frames that one read completes fit in one batch, and so in the smallest backlog.
const read_size = backlog.max_batch_size - frame.max_size

// Without a pause after each read, a burst could push frames out of the backlog before even a fast
// rover had its turn. Yielding isn't enough, since a rover takes several turns to wake. This still
// allows about a thousand times a real base station's rate.
const read_pause = 1ms

pub const options: listener.Options = listener.Options {
  max_connections: 16,
  files_per_connection: 0,
  shutdown_timeout: 4s,
}

pub fn handle_connection(edit connection: Connection) fails EndReason {
  var scanner = Scanner(), frame_count = 0
  loop {
    connection.mark_idle()
    piece = connection.read_some(read_size) catch reason {
      Log.line("base left ({reason}): {frame_count} frames, {scanner.skipped} corrupt bytes")
      fail reason
    }

    frames = scanner.feed(piece)
    frame_count += frames.size
    Hub.publish(frames)
    _ = tasks.sleep(read_pause)
  }
}
