import cli
import net
import tasks
import server/listener { Connection, EndReason }
import ./backlog { Capacity }
import ./base
import ./hub { Hub }
import ./rover

// Relays a base station's RTCM 3 corrections to survey rovers.
data Options is cli.Cli {
  base: net.Address,               // where the base station connects
  rovers: net.Address,             // where rovers connect
  queue_bytes: Capacity = 32_768,  // how much may wait for a rover before it loses frames
}

// There's no way around the claims of the two handlers.
claim never uses Hub.publish except [base.handle_connection]
claim never uses Hub.remove_station except [base.handle_connection]
claim never uses Connection.send except [rover.handle_connection]

// The exit code is 2 for a bad option, and 1 for any other failure.
fn main() {
  options = cli.read<Options>("relay")
  with Hub = hub.State(options.queue_bytes) {
    _ = tasks.all(
      () => serve("the base station", options.base, base.options, base.handle_connection),
      () => serve("rovers", options.rovers, rover.options, rover.handle_connection),
    )
  }
}

fn serve(
  clients: Literal,
  address: net.Address,
  options: listener.Options,
  handle: concurrent fn(edit Connection) fails EndReason,
) {
  has_listened = listener.serve(
    address.host,
    address.port,
    options,
    port => Console.line("listening for {clients} on {address.line_with_port(port)}"),
    handle,
    (_, _) => {},  // RTCM has no message for the end of a connection.
  )
  if not has_listened { tasks.quit(1) }
}
