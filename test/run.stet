// Runs the built relay on real sockets, for what a simulation can't show: the system's buffers, a
// crowd of rovers, and the worst input. The program's path is in PROGRAM, and a free port in PORT.
import crc
import exec
import net
import settings
import streams
import tasks

const crc24q = crc.HighCrc.of(0x86_4cfb, 24)
const frame_size = 1029

data Ports { base: net.Port, rovers: net.Port }

// A frame of the largest size, whose payload begins with a number.
fn numbered(number: Int) -> List<u8> {
  var bytes: List<u8> = [0xd3, 0x03, 0xff]
  bytes.put_be32(u32(number))
  bytes.grow_to(frame_size - 3, 0)
  bytes.extend(crc24q.update_raw(0, bytes).be_bytes()[1..])
  bytes
}

fn stream_of(count: Int) -> List<u8> { List.filled_by(count, numbered).join([]) }

fn connect(port: net.Port) -> net.Conn { net.connect("127.0.0.1", port) }

// Without `--greet`, only the relay's log tells when a rover has joined.
fn wait_for_joins(log: net.Conn, edit lines: streams.LineReader, count: Int) {
  var joined = 0
  while joined < count {
    if not tasks.limit_waits(30s, () => log.next_line(edit lines)) { panic("the relay ended") }
    if lines.line().starts_with("rover") and lines.line().contains("connected from") { joined += 1 }
  }
}

fn read_through(rover: net.Conn, last_frame: [u8]) -> List<u8> {
  var bytes = List<u8>()
  while not bytes.ends_with(last_frame) {
    bytes.extend(tasks.limit_waits(30s, () => rover.next()) else panic("a rover was disconnected"))
  }

  bytes
}

// Sends a stream as the base station, and waits until the relay has read it all and hung up.
fn send_as_base(ports: Ports, stream: [u8]) {
  base = connect(ports.base)
  base.add(stream)
  Net.shutdown(base)
  if tasks.limit_waits(60s, () => base.next()) is not none { panic("the base was sent something") }
}

fn check_stalled_rover(ports: Ports, log: net.Conn, edit lines: streams.LineReader) {
  stalled = connect(ports.rovers)
  wait_for_joins(log, edit lines, 1)
  count = 5000
  send_as_base(ports, stream_of(count))

  bytes = read_through(stalled, numbered(count - 1))
  var previous = -1
  for got in bytes.chunks(frame_size) {
    number = Int(got.be32(3) else panic("a frame was cut short"))
    if got != numbered(number) or number <= previous { panic("a frame is damaged or misplaced") }
    previous = number
  }

  // Most of this is in the rover's own receive buffer, which is 128 KB by default on Linux.
  if bytes.size > 256 << 10 {
    panic("a stalled rover was kept {bytes.size} bytes of old frames")
  }
}

fn check_crowd(ports: Ports, log: net.Conn, edit lines: streams.LineReader) {
  var rovers = List<net.Conn>(), stalled = List<net.Conn>()
  for _ in 0..400 {
    rovers.push(connect(ports.rovers))
    stalled.push(connect(ports.rovers))
  }

  // A rover may close its sending side, and go on listening.
  Net.shutdown(rovers[0])
  wait_for_joins(log, edit lines, rovers.size + stalled.size)

  // A burst is twice the size of a queue, but fits in a rover's receive buffer. So a rover could
  // only lose frames if the relay read on before giving it a turn.
  base = connect(ports.base)
  for burst in stream_of(600).chunks(60 * frame_size) {
    base.add(burst)
    for rover in rovers {
      if read_through(rover, burst.last_items(frame_size)) != burst { panic("a rover lost frames") }
    }
  }

  Net.shutdown(base)
  _ = base.next()
  if not stalled.all(rover => rover.next() is not none) { panic("a stalled rover was dropped") }
}

// Each frame has a connection of its own, and they come faster than the relay serves them.
fn check_reconnections(ports: Ports, log: net.Conn, edit lines: streams.LineReader) {
  rover = connect(ports.rovers)
  wait_for_joins(log, edit lines, 1)
  for _ in 0..20 {
    for number in 0..12 { connect(ports.base).add(numbered(number)) }
    if read_through(rover, numbered(11)) != stream_of(12) { panic("frames are out of order") }
  }
}

// Every one of these bytes is a false start, whose checksum has to be worked out.
fn check_worst_noise(ports: Ports, log: net.Conn, edit lines: streams.LineReader) {
  rover = connect(ports.rovers)
  wait_for_joins(log, edit lines, 1)
  send_as_base(ports, List.filled(1 << 20, u8(0xd3)) + numbered(7))
  if read_through(rover, numbered(7)) != numbered(7) { panic("noise was forwarded") }
}

fn main() {
  program = Env.get("PROGRAM") else panic("PROGRAM isn't set")
  base = settings.port("PORT") else panic("PORT isn't set")
  rovers = net.Port.of(base.number() + 1) else panic("PORT is too high")
  command =
    exec.any_program(program, ["--base", "127.0.0.1:{base}", "--rovers", "127.0.0.1:{rovers}"])
  :started(relay) = exec.start(command, exec.Start { output: :pipe, error: :pipe })
    else panic("the relay didn't start")
  output = Exec.stream(relay, :output) else panic("the relay has no output")
  var printed = List<u8>()
  while printed.count(byte => byte == '\n') < 2 {
    printed.extend(output.next() else panic("the relay didn't start"))
  }

  log = Exec.stream(relay, :error) else panic("the relay has no log")
  var lines = streams.LineReader.new(4096)
  ports = Ports { base, rovers }
  check_reconnections(ports, log, edit lines)
  check_stalled_rover(ports, log, edit lines)
  check_crowd(ports, log, edit lines)
  check_worst_noise(ports, log, edit lines)
  if exec.stop(relay, :term, 10s) is not :exited(0) { panic("the relay didn't stop cleanly") }
}
