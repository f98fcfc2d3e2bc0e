// The steps that the scenes in this folder share. A scene runs the real main on a simulated network
// and clock, where work takes no time and a connection holds 64 KB.
import net
import tasks
import server/scenarios { checkpoint, main_host, wait }
import ../main
import ../samples { noise_of, numbered, stream_of }

pub const addresses = "--base 127.0.0.1:7000 --rovers 127.0.0.1:8090"

// Greetings are tried both without an age limit and with one.
pub const greeting_flags: List<Text> = ["--greet", "--greet --max-age-ms 1500"]

// Runs a scene while the relay is running with these flags.
pub fn with_relay(flags: Str = "", scene: fn()) {
  words = "{addresses} {flags}"
  scenarios.run(main.main, settings: words.words().list(), () => {
    outlast_probes()
    scene()
  })
}

// A scene connects to see that the relay has started, and those connections count as rovers. This
// keeps their lines in the log from being mistaken for the test's own.
pub fn outlast_probes() { wait(2m) }

// Opens a connection for a base station or a stray. It takes no time.
pub fn connect_to_base() -> net.Conn { net.connect("127.0.0.1", 7000) }

// Connects a rover, and gives the relay time to accept it.
pub fn join(pause: Duration = 10ms) -> net.Conn {
  rover = net.connect("127.0.0.1", 8090)
  wait(pause)
  rover
}

// Sends bytes in one write, and lets time pass. Nothing may come back meanwhile.
pub fn send(socket: net.Conn, bytes: [u8], pause: Duration = 10ms) {
  socket.add(bytes)
  wait(pause)
  expect take_input(socket).is_empty()
}

// Returns what a connection has been sent so far. It takes no time.
pub fn take_input(socket: net.Conn) -> List<u8> {
  var bytes = List<u8>()
  while Net.read_some(socket, edit bytes, 65_536) is :ok(count) and count > 0 {}
  bytes
}

// Waits a moment for a stream to begin, and reads it until it has paused for `silence`.
pub fn receive(rover: net.Conn, silence: Duration = 100ms) -> List<u8> {
  var bytes = List<u8>(), timeout = 10ms
  while tasks.limit_waits(timeout, () => Net.read(rover, edit bytes, 65_536)) is :ok(_) {
    timeout = silence
  }

  bytes
}

// Whether the relay closes a connection within this time. It may send nothing first.
pub fn is_closed(socket: net.Conn, timeout: Duration = 10ms) -> Bool {
  var bytes = List<u8>()
  outcome = tasks.limit_waits(timeout, () => Net.read(socket, edit bytes, 65_536))
  expect bytes.is_empty()
  outcome is not :timed_out
}

// Connects to the base port, sends, and stays connected. It returns once the relay has had time to
// forward or refuse the frames.
pub fn start_station(bytes: [u8]) -> net.Conn {
  station = connect_to_base()
  send(station, bytes, pause: 500ms)
  station
}

pub fn hang_up(take station: net.Conn) {
  Net.close(station)
  wait(500ms)
}

// Connects to the base port, sends, and closes.
pub fn visit(bytes: [u8]) { _ = Net.write(connect_to_base(), bytes) }

// A real system lets a station close with megabytes unsent, and the simulated one doesn't. So this
// opens the connections in order, and then sends on all of them at once.
pub fn visit_with_backlog(streams: [List<u8>]) {
  sockets = List.filled_by(streams.size, _ => connect_to_base())
  tasks.each_index(streams.size, at => {
    // A plain write would give up after 30 s in line.
    _ = Net.write_counted(sockets[at], streams[at], forever)
    Net.shutdown(sockets[at])
  })
}

// Runs a scene while an older connection sends noise as fast as it can.
pub fn with_flood(scene: concurrent fn()) {
  flood = connect_to_base()
  noise = noise_of(60_000)
  tasks.cancel_when(scene, () => {
    while Net.write(flood, noise) is :sent {}
  })
}

// How long it takes to write one read's frames to all the rovers. Ten thousand take 130 ms.
pub type CrowdMs = Int where 0 <= it <= 500

// This stands in for a crowd by holding the relay up whenever it has sent frames. It returns all
// that they were.
pub fn with_crowd(crowd: CrowdMs, scene: concurrent fn()) -> List<u8> {
  rover = join()
  var got = List<u8>()
  tasks.cancel_when_with(edit got, scene, bytes => {
    while Net.read(rover, edit bytes, 65_536) is :ok(_) { main_host().pause(1ms * crowd) }
    _ = tasks.sleep(forever)
  })

  got
}

// Joins, and then reads nothing while frames fill all but `room` bytes of the connection. The next
// frame begins an epoch.
pub fn join_and_stall(station: net.Conn, room: Int) -> net.Conn {
  rover = join()
  send(station, stream_of(List.filled(63, 999), 1024) + numbered(999, 1024 - room), pause: 1s)
  rover
}

// Reads as a stalled rover, and returns what followed the frames that filled its connection.
pub fn resume(rover: net.Conn, room: Int) -> List<u8> {
  copy receive(rover, silence: 10ms)[(64 << 10) - room..]
}

// Disconnects a rover, and returns whether it was logged as leaving with these totals.
pub fn leaves_with(take rover: net.Conn, totals: Str) -> Bool {
  since = checkpoint()
  net.reset(rover)
  wait(2s)
  since.was_logged("left: {totals} ")
}

// What a rover that joins now is sent at once.
pub fn greeting() -> List<u8> { take_input(join()) }
