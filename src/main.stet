import cli
import net { LocalPort }
import serving
import tasks
import server/listener { Connection, EndReason }
import ./backlog { Capacity }
import ./base
import ./epochs { Timing }
import ./hub { Hub }
import ./rover

type MaxAgeMs = Int where 100 <= it <= 60_000
type EpochGapMs = Int where 10 <= it <= 1000

const default_epoch_gap_ms = 200

// Relays a base station's RTCM 3 corrections to survey rovers.
data Options is cli.Cli {
  base: net.Address,               // where the base station connects
  rovers: net.Address,             // where rovers connect
  queue_bytes: Capacity = 32_768,  // how much may wait for a rover before it loses frames
  max_age_ms: MaxAgeMs?,           // send whole epochs, and skip those older than this
  epoch_gap_ms: EpochGapMs?,       // the pause that ends an epoch, 200 by default
  greet: Bool = false,             // send each rover the station's latest position as it joins
}

// This is none if there's no age limit.
fn Options.timing(self) -> Timing? {
  if @max_age_ms is none and @epoch_gap_ms is not none {
    fail cli.invalid("relay", "--epoch-gap-ms needs --max-age-ms")
  }

  Timing {
    max_age: Duration.from_ms(try @max_age_ms),
    gap: Duration.from_ms(@epoch_gap_ms else default_epoch_gap_ms),
  }
}

// There's no way around the claims of the two handlers.
claim never uses Hub.publish except [base.handle_connection]
claim never uses Hub.remove_station except [base.handle_connection]
claim never uses Hub.set_stage except [base.handle_connection]
claim never uses Hub.follow except [rover.handle_connection]
claim never uses Hub.remove_rover except [rover.handle_connection]
claim never uses Connection.send except [rover.handle_connection]

// The exit code is 2 for a bad option, and 1 for any other failure.
fn main() {
  options = cli.read<Options>("relay")
  with Hub = hub.State(options.queue_bytes, options.timing(), options.greet) {
    _ = tasks.all(() => serve_base(options.base), () => serve_rovers(options.rovers, rover.options))
  }
}

// This opens its own socket, so that it sees the order in which connections are accepted.
fn serve_base(address: net.Address) {
  _serving = serving.begin()
  socket = match take Net.listen(address.host, address.port) {
    :ok(opened) => opened
    :failed(reason) => {
      Log.line("listener: can't listen on port {address.port}: {reason}")
      tasks.quit(1)
    }
  }

  announce(
    "the base station",
    address,
    LocalPort.of_conn(socket) else panic("a TCP socket has a port"),
  )
  listener.serve_on(
    socket,
    base.options,
    () => base.accept(socket),
    base.handle_connection,
    say_nothing,
  )
}

fn serve_rovers(address: net.Address, options: listener.Options) {
  has_listened = listener.serve(
    address.host,
    address.port,
    options,
    port => announce("rovers", address, port),
    rover.handle_connection,
    say_nothing,
    background: rover.discard_input_in_shutdown,
  )
  if not has_listened { tasks.quit(1) }
}

fn announce(clients: Literal, address: net.Address, port: Int) {
  Console.line("listening for {clients} on {address.line_with_port(port)}")
}

// RTCM has no message for the end of a connection.
fn say_nothing(_socket: net.Conn, _reason: EndReason) {}
