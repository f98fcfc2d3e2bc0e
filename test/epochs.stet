// Runs the built relay with an age limit on real sockets, where the system's buffers hold frames
// too. Each check gets a fresh relay. The program's path is in PROGRAM.
import crc
import exec
import net
import sockets { Sockets }
import streams
import tasks

const crc24q = crc.HighCrc.of(0x86_4cfb, 24)
const frame_size = 336
const epoch_size = 4 * frame_size

type Relay { process: exec.Child, station: net.Conn, rovers: net.Port, lines: streams.LineReader }

fn frame_of(number: Int) -> List<u8> {
  var bytes: List<u8> = [0xd3, 0x01, 0x4a]
  bytes.put_be32(u32(number))
  bytes.grow_to(frame_size - 3, 0)
  bytes.extend(crc24q.update_raw(0, bytes).be_bytes()[1..])
  bytes
}

fn epoch_of(number: Int) -> List<u8> { List.filled_by(4, at => frame_of(4 * number + at)).join([]) }

// The numbers of the epochs in what a rover has read, each of which has to be whole.
fn epochs_in(bytes: [u8]) -> List<Int> {
  bytes.chunks(epoch_size).map(got => {
    number = Int(got.be32(3) else panic("a frame was cut short")) / 4
    if got != epoch_of(number) { panic("epoch {number} isn't whole") }
    number
  })
}

// The port at the end of the line that tells where the relay listens for these clients.
fn port_for(clients: Str, printed: Str) -> net.Port? {
  line = try printed.lines().first_where(line => line.contains(clients))
  net.Port.of(try (try line.cut_last(':').1).to_int())
}

// Several relays run at once, so each lets the system choose its ports.
fn start_relay(max_age_ms: Int = 1500, queue_bytes: Int = 32_768) -> Relay {
  program = Env.get("PROGRAM") else panic("PROGRAM isn't set")
  command = exec.any_program(program, [
    "--base",
    "127.0.0.1:0",
    "--rovers",
    "127.0.0.1:0",
    "--max-age-ms",
    "{max_age_ms}",
    "--queue-bytes",
    "{queue_bytes}",
  ])
  :started(process) = exec.start(command, exec.Start { output: :pipe, error: :pipe })
    else panic("the relay didn't start")
  output = Exec.stream(process, :output) else panic("the relay has no output")
  var printed = List<u8>()
  while printed.count(byte => byte == '\n') < 2 {
    printed.extend(output.next() else panic("the relay didn't start"))
  }

  base = port_for("base", printed.utf8_lossy()) else panic("the relay has no base port")
  rovers = port_for("rovers", printed.utf8_lossy()) else panic("the relay has no rovers' port")
  station = net.connect("127.0.0.1", base)
  Relay { process, station, rovers, lines: streams.LineReader.new(4096) }
}

fn Relay.wait_for_line(edit self, start: Str, part: Str) -> Text {
  log = Exec.stream(@process, :error) else panic("the relay has no log")
  while tasks.limit_waits(30s, () => log.next_line(edit @lines)) {
    if @lines.line().starts_with(start) and @lines.line().contains(part) {
      return @lines.line().utf8_lossy()
    }
  }

  panic("the relay never logged \"{part}\"")
}

fn Relay.join(edit self, is_slow: Bool) -> net.Conn {
  :ok(rover) = Sockets.open(:ipv4) else panic("there's no socket for a rover")
  if is_slow and Sockets.set_option(rover, :receive_buffer, :number(2048)) is not :done {
    panic("a rover's buffer can't be limited")
  }

  if Sockets.connect(rover, "127.0.0.1", @rovers) is not :connected { panic("a rover can't join") }
  _ = @wait_for_line("rover", "connected from")
  rover
}

fn Relay.stop(self) {
  if exec.stop(@process, :term, 10s) is not :exited(0) { panic("the relay didn't stop cleanly") }
}

fn sleep_until(time: MonotonicTime) { _ = tasks.sleep(time - Clock.monotonic()) }

// Sends epochs from 0 on, a second apart, and returns straight after the last.
fn Relay.send_epochs(self, count: Int, frame_gap: Duration = 0s) {
  start = Clock.monotonic()
  for number in 0..count {
    for at, piece in epoch_of(number)
        .chunks(if frame_gap == 0s { epoch_size } else { frame_size }) {
      sleep_until(start + 1s * number + frame_gap * at)
      @station.add(piece)
    }
  }
}

// Reads until nothing has come for this long.
fn read_all(rover: net.Conn, silence: Duration = 1s) -> List<u8> {
  var bytes = List<u8>()
  while tasks.limit_waits(silence, () => Net.read(rover, edit bytes, 65_536)) is :ok(_) {}
  bytes
}

// A rover that stalled gets the first three epochs at most, and then just these. This returns how
// many it got in all.
fn check_resumed(rover: net.Conn, last: [Int]) -> Int {
  got = epochs_in(read_all(rover))
  if not any count in 1..=3 { got == List.filled_by(count, at => at) + last } {
    panic("a stalled rover got epochs {got}, where it should have ended with {last}")
  }

  got.size
}

fn check_short_stall() {
  var relay = start_relay()
  slow = relay.join(is_slow: true)
  fast = relay.join(is_slow: false)
  (count, all) = tasks.all(
    () => {
      relay.send_epochs(12)
      _ = tasks.sleep(200ms)
      check_resumed(slow, [10, 11])
    },
    () => read_all(fast, 2s),
  )
  if epochs_in(all) != List.filled_by(12, at => at) { panic("a rover that kept up lost frames") }

  net.reset(slow)
  line = relay.wait_for_line("rover", "left:")
  if not line.contains("sent={4 * count} lost={48 - 4 * count} ") { panic("wrong totals: {line}") }
  relay.stop()
}

// One rover has closed its sending side, which mustn't make its socket look ready for more.
fn check_long_stall() {
  var relay = start_relay()
  slow = relay.join(is_slow: true)
  half_closed = relay.join(is_slow: true)
  Net.shutdown(half_closed)
  relay.send_epochs(12)
  _ = tasks.sleep(2s)
  for rover in [slow.id(), half_closed.id()] { _ = check_resumed(rover, []) }
  relay.station.add(epoch_of(12))
  for rover in [slow.id(), half_closed.id()] {
    if epochs_in(read_all(rover)) != [12] { panic("a rover didn't go on after a stall") }
  }

  relay.stop()
}

fn check_full_queue() {
  var relay = start_relay(max_age_ms: 60_000, queue_bytes: 5000)
  slow = relay.join(is_slow: true)
  relay.send_epochs(12, frame_gap: 50ms)
  _ = tasks.sleep(50ms)
  _ = check_resumed(slow, [9, 10, 11])
  relay.stop()
}

// Part of the rover's second epoch is unsent. If the relay closed the connection early, the rover's
// next report would reset it.
fn check_shutdown() {
  var relay = start_relay()
  slow = relay.join(is_slow: true)
  relay.send_epochs(3)
  _ = tasks.sleep(800ms)
  if Exec.signal(relay.process, :term, false) is not :done {
    panic("the relay couldn't be stopped")
  }

  start = Clock.monotonic()
  for tick in 1..=26 {
    sleep_until(start + 100ms * tick)
    if Net.write(slow, "$GPGGA,120000\r\n") is not :sent { panic("a rover was cut off early") }
  }

  if epochs_in(read_all(slow)).is_empty() { panic("a rover got nothing") }
  relay.stop()
}

// The link carries 70% of the stream.
fn check_slow_link() {
  var relay = start_relay()
  slow = relay.join(is_slow: true)
  start = Clock.monotonic()
  var bytes = List<u8>()
  _ = tasks.all(
    () => {
      for tick in 1..=300 {
        sleep_until(start + 100ms * tick)
        before = bytes.size / epoch_size
        _ = Net.read_some(slow, edit bytes, 94)
        if bytes.size / epoch_size > before {
          number = epochs_in(bytes[before * epoch_size..][..epoch_size])[0]
          age = Clock.monotonic() - (start + 1s * number)
          if age > 6s {
            panic("epoch {number} was {age} old when the rover had read it")
          }
        }
      }
    },
    () => relay.send_epochs(30),
  )

  count = bytes.size / epoch_size
  if count < 18 { panic("the rover read only {count} epochs") }
  got = epochs_in(bytes + read_all(slow))
  if not got.is_sorted() or Set.of(got).size < got.size { panic("the rover got epochs {got}") }
  relay.stop()
}

// Each burst is twice the size of a queue, but fits in a rover's receive buffer. So a rover could
// only lose frames if the relay read on before it had been given each epoch.
fn check_crowd() {
  var relay = start_relay(max_age_ms: 60_000), fast = List<net.Conn>(), stalled = List<net.Conn>()
  for _ in 0..400 {
    fast.push(relay.join(is_slow: false))
    stalled.push(relay.join(is_slow: true))
  }

  for burst in List.filled_by(480, epoch_of).join([]).chunks(48 * epoch_size) {
    relay.station.add(burst)
    for rover in fast {
      var bytes = List<u8>()
      while not bytes.ends_with(burst.last_items(frame_size)) {
        bytes.extend(tasks.limit_waits(30s, () => rover.next()) else panic("a rover was dropped"))
      }

      if bytes != burst { panic("a rover that kept up lost frames") }
    }
  }

  // The stalled rovers read again only once the relay is stopping, and their frames are all whole.
  if Exec.signal(relay.process, :term, false) is not :done {
    panic("the relay couldn't be stopped")
  }

  log = Exec.stream(relay.process, :error) else panic("the relay has no log")
  _ = tasks.all(
    () => read_all(log, 5s),
    () => {
      _ = tasks.sleep(1s)
      for bytes in tasks.map(stalled, rover => read_all(rover, 5s)) {
        if bytes.is_empty() or bytes != List.filled_by(bytes.size / frame_size, frame_of).join([]) {
          panic("a stalled rover got {bytes.size} bytes, which aren't the first frames")
        }
      }
    },
  )
  relay.stop()
}

fn main() {
  // These spend most of their time waiting.
  _ = tasks.all(check_slow_link, check_short_stall, check_long_stall, () => {
    check_full_queue()
    check_shutdown()
  })

  check_crowd()
}
