// Handles the base station's connection.
import server/listener
import ./scanner { Scanner }

const read_size = 2048

pub const options: listener.Options = listener.Options {
  max_connections: 16,
  files_per_connection: 0,
  shutdown_timeout: 4s,
}

pub fn handle_connection(edit connection: listener.Connection) {
  var scanner = Scanner(), frame_count = 0
  loop {
    connection.mark_idle()
    piece = connection.read_some(read_size) catch reason {
      Log.line("base left ({reason}): {frame_count} frames, {scanner.skipped} corrupt bytes")
      fail reason
    }

    frame_count += scanner.feed(piece).size
  }
}
