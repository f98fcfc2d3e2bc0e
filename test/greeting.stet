// Runs the built relay with `--greet` on real sockets, without an age limit and with one. The
// program's path is in PROGRAM, and a free port in PORT.
import crc
import exec
import net
import settings
import tasks

const crc24q = crc.HighCrc.of(0x86_4cfb, 24)
const frame_size = 1029

// A frame of the largest size. Every tenth one is message 1005, and the rest are 1077.
fn frame_of(number: Int) -> List<u8> {
  var bytes: List<u8> = [0xd3, 0x03, 0xff]
  bytes.put_be16(if number % 10 == 0 { 0x3ed0 } else { 0x4350 })
  bytes.put_be32(u32(number))
  bytes.grow_to(frame_size - 3, 0)
  bytes.extend(crc24q.update_raw(0, bytes).be_bytes()[1..])
  bytes
}

fn frames_from(start: Int, end: Int) -> List<u8> {
  List.filled_by(end - start, at => frame_of(start + at)).join([])
}

fn check_next(rover: net.Conn, expected: [u8], what: Str) {
  var bytes = List<u8>()
  while bytes.size < expected.size {
    bytes.extend(tasks.limit_waits(30s, () => rover.next()) else panic("a rover was dropped"))
  }

  if bytes != expected { panic("a rover didn't get just {what}") }
}

// After each burst, a hundred more rovers join while the station is silent.
fn check_greetings(base: net.Port, flags: [Text]) {
  program = Env.get("PROGRAM") else panic("PROGRAM isn't set")
  port = net.Port.of(base.number() + 1) else panic("PORT is too high")
  addresses: List<Text> = ["--base", "127.0.0.1:{base}", "--rovers", "127.0.0.1:{port}"]
  command = exec.any_program(program, addresses + flags)
  :started(relay) =
    exec.start(command, exec.Start { output: :pipe }) else panic("the relay didn't start")
  output = Exec.stream(relay, :output) else panic("the relay has no output")
  var printed = List<u8>()
  while printed.count(byte => byte == '\n') < 2 {
    printed.extend(output.next() else panic("the relay didn't start"))
  }

  // Once the relay has hung up, it has forwarded this first burst, though to nobody.
  visitor = net.connect("127.0.0.1", base)
  visitor.add(frames_from(0, 10))
  Net.shutdown(visitor)
  _ = tasks.limit_waits(30s, () => visitor.next())

  station = net.connect("127.0.0.1", base)
  var rovers = List<net.Conn>()
  for start in 10..=80 by 10 {
    joiners = List.filled_by(100, _ => net.connect("127.0.0.1", port))
    for rover in joiners {
      check_next(rover, frame_of(start - 10), "the latest position")
    }

    rovers.append(joiners)

    // This pause ends an epoch.
    _ = tasks.sleep(300ms)
    burst = frames_from(start, start + 10)
    station.add(burst)
    for rover in rovers { check_next(rover, burst, "the next burst") }
  }

  if exec.stop(relay, :term, 10s) is not :exited(0) { panic("the relay didn't stop cleanly") }
}

fn main() {
  base = settings.port("PORT") else panic("PORT isn't set")
  check_greetings(base, ["--greet"])
  check_greetings(base, ["--greet", "--max-age-ms", "60000"])
}
