// The helpers for the scripts beside this file. They make frames, start and watch the built relay,
// whose path is in PROGRAM, and read as a rover. They share no code with the relay.
import crc
import exec
import net
import sockets { Sockets }
import tasks
import unix

const crc24q = crc.HighCrc.of(0x86_4cfb, 24)

// What a rover sends to report its position.
pub const report = "$GPGGA,120000\r\n"

pub table Message | opening: u16 {
  measurement     | 0x4350  // 1077
  position        | 0x3ed0  // 1005
}

// A frame of this size in all, whose payload is two bytes for its kind, two for its number, and
// zeros.
pub fn frame_of(number: Int, size: Int = 25, kind: Message = :measurement) -> List<u8> {
  var bytes: List<u8> = [0xd3]
  bytes.put_be16(u16(size - 6))
  bytes.put_be16(kind.opening)
  bytes.put_be16(u16(number))
  bytes.grow_to(size - 3, 0)
  bytes.extend(crc24q.update_raw(0, bytes).be_bytes()[1..])
  bytes
}

// So many frames, whose numbers count up from `first`.
pub fn stream_of(count: Int, size: Int = 25, first: Int = 0) -> List<u8> {
  List.filled_by(count, at => frame_of(first + at, size)).join([])
}

// The numbers of the frames in a stream, which all have to be whole and of this size.
pub fn numbers_in(stream: [u8], size: Int = 25) -> List<Int> {
  stream.chunks(size).map(got => {
    number = Int(got.be16(5) else panic("a frame was cut short"))
    if got != frame_of(number, size) { panic("frame {number} isn't whole") }
    number
  })
}

pub fn is_rising(numbers: [Int]) -> Bool {
  numbers.is_sorted() and Set.of(numbers).size == numbers.size
}

pub data Relay {
  process: exec.Child,
  base: net.Port,
  rovers: net.Port,
  rover_count: Int = 0,  // How many have connected.
  log: List<u8> = [],    // What has been read of it.
}

// The port at the end of the line that tells where the relay listens for these clients.
fn port_for(clients: Str, printed: Str) -> net.Port? {
  line = try printed.lines().first_where(line => line.contains(clients))
  net.Port.of(try (try line.cut_last(':').1).to_int())
}

// Several relays run at once, so each lets the system choose its ports.
pub fn Relay.start(flags: Str = "") -> Relay {
  program = Env.get("PROGRAM") else panic("PROGRAM isn't set")
  words = "--base 127.0.0.1:0 --rovers 127.0.0.1:0 {flags}"
  command = exec.any_program(program, words.words().map(word => Text(word)))
  :started(process) = exec.start(command, exec.Start { output: :pipe, error: :pipe })
    else panic("the relay didn't start")
  output = Exec.stream(process, :output) else panic("the relay has no output")
  printed = read_until(output, 30s, bytes => bytes.count(byte => byte == '\n') >= 2).bytes
  base = port_for("base", printed.utf8_lossy()) else panic("the relay has no base port")
  rovers = port_for("rovers", printed.utf8_lossy()) else panic("the relay has no rovers' port")
  Relay { process, base, rovers }
}

pub fn Relay.signal(self, signal: unix.SignalKind) {
  if Exec.signal(@process, signal, false) is not :done { panic("the relay didn't get {signal}") }
}

// This reads the rest of the log, so that a full pipe can't hold the relay up.
pub fn Relay.check_exit(edit self, timeout: Duration = 10s) {
  outcome = tasks.limit_waits(timeout, () => {
    @log.extend(read_all(@log_stream(), timeout))
    Exec.wait(@process)
  })

  if outcome is not :exited(0) { panic("the relay didn't stop cleanly in time") }
}

pub fn Relay.stop(edit self) {
  @signal(:term)
  @check_exit()
}

fn Relay.log_stream(self) -> net.ConnId {
  Exec.stream(@process, :error) else panic("the relay has no log")
}

// How many of the lines that have been read from the log hold this text, and have this start.
pub fn Relay.times_logged(self, part: Str, start: Str = "") -> Int {
  count_lines(@log, part, start)
}

fn count_lines(log: [u8], part: Str, start: Str) -> Int {
  log.split('\n').list().count(line => line.starts_with(start) and line.contains(part))
}

// Reads the log until there are so many such lines.
pub fn Relay.wait_for_log(edit self, part: Str, count: Int = 1, start: Str = "") {
  more = read_until(@log_stream(), 30s, bytes => count_lines(@log + bytes, part, start) >= count)
  @log.extend(more.bytes)
  if more.end is not :enough {
    panic("the relay logged \"{part}\" only {@times_logged(part, start)} times")
  }
}

pub fn Relay.connect_to_base(self) -> net.Conn { net.connect("127.0.0.1", @base) }

// Connects to the base port, sends, and closes.
pub fn Relay.visit(self, bytes: [u8]) { _ = Net.write(@connect_to_base(), bytes) }

// What a rover's system takes before the rover reads. None leaves the system's default.
pub table Link | receive_buffer: Int? | segment_size: Int? {
  fast         | none                 | none
  slow         | 2048                 | none
  slowest      | 1024                 | 536  // That's little more than one large frame.
}

// This returns before the relay has accepted the rover.
pub fn Relay.connect_rover(edit self, link: Link = :fast) -> net.Conn {
  :ok(rover) = Sockets.open(:ipv4) else panic("there's no socket for a rover")
  if link.receive_buffer is some(size) { set_option(rover, :receive_buffer, size) }
  if link.segment_size is some(size) { set_option(rover, :segment_size, size) }
  if Sockets.connect(rover, "127.0.0.1", @rovers) is not :connected { panic("a rover can't join") }
  @rover_count += 1
  rover
}

fn set_option(rover: net.Conn, option: sockets.SocketOption, size: Int) {
  if Sockets.set_option(rover, option, :number(size)) is not :done {
    panic("a rover's link can't be limited")
  }
}

// Without `--greet`, only the log tells when a rover has been accepted.
pub fn Relay.wait_for_rovers(edit self) {
  @wait_for_log("connected from", @rover_count, start: "rover")
}

pub fn Relay.join(edit self, link: Link = :fast) -> net.Conn {
  rover = @connect_rover(link)
  @wait_for_rovers()
  rover
}

pub type End = enough | silence | clean_close | reset
pub data Received { bytes: List<u8>, end: End }

// Reads until the bytes are enough, nothing has come for `silence`, or the stream ends.
pub fn read_until(socket: net.Conn, silence: Duration, is_enough: fn([u8]) -> Bool) -> Received {
  var bytes = List<u8>()
  while not is_enough(bytes) {
    match tasks.limit_waits(silence, () => Net.read(socket, edit bytes, 65_536)) {
      :ok(_) => {}
      :timed_out => return Received { bytes, end: :silence }
      :closed => return Received { bytes, end: :clean_close }
      else => return Received { bytes, end: :reset }
    }
  }

  Received { bytes, end: :enough }
}

pub fn read_all(socket: net.Conn, silence: Duration = 1s) -> List<u8> {
  read_until(socket, silence, _ => false).bytes
}

pub fn read_to_clean_close(socket: net.Conn, silence: Duration = 5s) -> List<u8> {
  Received { bytes, end } = read_until(socket, silence, _ => false)
  if end is not :clean_close { panic("a stream ended in a {end} after {bytes.size} bytes") }
  bytes
}

// The rover's next bytes have to be just these.
pub fn check_next(rover: net.Conn, expected: [u8], what: Str) {
  got = read_until(rover, 10s, bytes => bytes.size >= expected.size).bytes
  if got != expected {
    panic("a rover got {got.size} bytes, which aren't just {what}")
  }
}

// Closes a station's side, and waits until the relay has read all that it sent and hung up.
pub fn hang_up(station: net.Conn) {
  Net.shutdown(station)
  if not read_to_clean_close(station, 60s).is_empty() { panic("a station was sent something") }
}

pub fn sleep_until(time: MonotonicTime) { _ = tasks.sleep(time - Clock.monotonic()) }
