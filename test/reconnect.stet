// Reconnects to the built relay on real sockets, where a connection can close with megabytes still
// unread. Each check gets a fresh relay. The program's path is in PROGRAM, and a free port in PORT.
import crc
import exec
import net
import settings
import streams
import tasks

const crc24q = crc.HighCrc.of(0x86_4cfb, 24)
const frame_size = 10

type Relay { process: exec.Child, base: net.Port, rovers: net.Port, rover: net.Conn }

fn frame_of(number: Int) -> List<u8> {
  var bytes: List<u8> = [0xd3, 0, 4]
  bytes.put_be32(u32(number))
  bytes.extend(crc24q.update_raw(0, bytes).be_bytes()[1..])
  bytes
}

fn noise_of(size: Int) -> List<u8> { List.filled(size, u8(7)) }

// Starts a relay, and joins it as a rover. Relays that run at once need different slots.
fn start_relay(slot: Int = 0) -> Relay {
  program = Env.get("PROGRAM") else panic("PROGRAM isn't set")
  first_port = settings.port("PORT") else panic("PORT isn't set")
  base = net.Port.of(first_port.number() + 2 * slot) else panic("PORT is too high")
  rovers = net.Port.of(base.number() + 1) else panic("PORT is too high")
  command =
    exec.any_program(program, ["--base", "127.0.0.1:{base}", "--rovers", "127.0.0.1:{rovers}"])
  :started(process) = exec.start(command, exec.Start { output: :pipe, error: :pipe })
    else panic("the relay didn't start")
  output = Exec.stream(process, :output) else panic("the relay has no output")
  var printed = List<u8>()
  while printed.count(byte => byte == '\n') < 2 {
    printed.extend(output.next() else panic("the relay didn't start"))
  }

  log = Exec.stream(process, :error) else panic("the relay has no log")
  rover = net.connect("127.0.0.1", rovers)
  var lines = streams.LineReader.new(4096)
  while not lines.line().starts_with("rover 1 connected") {
    if not tasks.limit_waits(30s, () => log.next_line(edit lines)) { panic("the relay ended") }
  }

  Relay { process, base, rovers, rover }
}

fn Relay.stop(self) {
  if exec.stop(@process, :term, 10s) is not :exited(0) { panic("the relay didn't stop cleanly") }
}

fn Relay.while_paused<E>(self, act: fn() fails E) {
  if Exec.signal(@process, :stop, false) is not :done { panic("the relay couldn't be paused") }
  _ = tasks.sleep(100ms)
  act()
  if Exec.signal(@process, :cont, false) is not :done { panic("the relay couldn't be resumed") }
}

fn Relay.connect(self) -> net.Conn { net.connect("127.0.0.1", @base) }

fn Relay.visit(self, bytes: [u8]) { _ = Net.write(@connect(), bytes) }

// The numbers of the frames that the rover gets, until none has come for two seconds.
fn Relay.numbers(self) -> List<Int> {
  var bytes = List<u8>()
  while tasks.limit_waits(2s, () => Net.read(@rover, edit bytes, 4096)) is :ok(_) {}
  bytes.chunks(frame_size).map(got => Int(got.be32(3) else panic("a frame was cut short")))
}

// The second connection comes straight after the first, whose frames may go out only before its
// own.
fn check_two_visits(first: [u8], allowed: [List<Int>]) {
  relay = start_relay()
  relay.visit(first)
  relay.visit(frame_of(2))
  got = relay.numbers()
  if not allowed.has(got) {
    panic("after a visit of {first.size} bytes, the rover got {got}")
  }

  relay.stop()
}

// How long it takes for one frame to reach the rover.
fn Relay.time_frame(self, station: net.Conn, number: Int) -> Duration {
  start = Clock.monotonic()
  station.add(frame_of(number))
  if tasks.limit_waits(10s, () => @rover.next()) != frame_of(number) { panic("a frame was lost") }
  Clock.monotonic() - start
}

fn check_endless_noise() {
  relay = start_relay()
  flood = relay.connect()
  noise = noise_of(60_000)
  tasks.cancel_when(
    () => {
      _ = tasks.sleep(1s)
      station = relay.connect()
      first = relay.time_frame(station, 1)
      _ = tasks.sleep(1s)
      second = relay.time_frame(station, 2)
      if first > 400ms or second > 100ms { panic("noise delayed frames by {first} and {second}") }
    },
    () => {
      while Net.write(flood, noise) is :sent {}
    },
  )
  Net.close(flood)
  relay.stop()
}

// When the relay resumes, the input of a crowd of rovers comes between the two stations'.
fn check_unread_holder() {
  relay = start_relay()
  holder = relay.connect()
  other = relay.connect()
  crowd = List.filled_by(800, _ => net.connect("127.0.0.1", relay.rovers))
  _ = relay.time_frame(holder, 1)
  _ = tasks.sleep(2s)
  relay.while_paused(() => {
    other.add(frame_of(99))
    for rover in crowd { rover.add("$GPGGA,120000\r\n") }
    _ = tasks.sleep(9s)
    holder.add(frame_of(2))
  })

  if relay.numbers() != [2] { panic("a station that was still sending lost its seat") }
  relay.stop()
}

// The rover got the first `kept` frames and maybe some others, in order, and the relay has
// recovered.
fn Relay.check_overflow(self, count: Int, kept: Int) {
  got = @numbers()
  is_rising = got.is_sorted() and Set.of(got).size == got.size
  if not is_rising or got.first_items(kept) != List.filled_by(kept, at => at + 1) {
    panic("of {count} visits, the rover got {got}")
  }

  @visit(frame_of(count + 1))
  if @numbers() != [count + 1] { panic("the relay didn't recover from {count} visits") }
}

fn check_waiting_visits() {
  relay = start_relay(slot: 1)
  relay.while_paused(() => {
    for number in 1..=20 {
      relay.visit(frame_of(number))
      _ = tasks.sleep(1s)
    }
  })

  relay.check_overflow(20, kept: 16)
  relay.stop()
}

fn check_quick_visits() {
  relay = start_relay()
  for number in 1..=300 { relay.visit(frame_of(number)) }
  relay.check_overflow(300, kept: 1)
  relay.stop()
}

fn main() {
  // These two spend most of their time paused.
  _ = tasks.all(check_waiting_visits, check_unread_holder)
  check_quick_visits()
  check_two_visits(noise_of(8000) + frame_of(1), [[1, 2]])
  check_two_visits(noise_of(2_000_000) + frame_of(1), [[1, 2], [2]])
  check_two_visits(concat([frame_of(0), noise_of(300_000), frame_of(1)]), [[0, 1, 2]])
  check_endless_noise()
}
