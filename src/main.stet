import cli
import net
import tasks
import server/listener
import ./base

// Relays a base station's RTCM 3 corrections to survey rovers.
data Options is cli.Cli {
  base: net.Address,  // where the base station connects
}

// The exit code is 2 for a bad option, and 1 for any other failure.
fn main() {
  options = cli.read<Options>("relay")
  has_listened = listener.serve(
    options.base.host,
    options.base.port,
    base.options,
    port => Console.line("listening for the base station on {options.base.line_with_port(port)}"),
    connection => base.handle_connection(edit connection),
    (_, _) => {},
  )
  if not has_listened { tasks.quit(1) }
}
