// Starts and watches the built relay, for the scripts beside this file. Its path is in PROGRAM.
import crc
import exec
import net
import tasks

const crc24q = crc.HighCrc.of(0x86_4cfb, 24)

// Message 1077, of this size in all. Its number comes after its kind, and the rest is zeros.
pub fn frame_of(number: Int, size: Int = 25) -> List<u8> {
  var bytes: List<u8> = [0xd3]
  bytes.put_be16(u16(size - 6))
  bytes.put_be16(0x4350)
  bytes.put_be16(u16(number))
  bytes.grow_to(size - 3, 0)
  bytes.extend(crc24q.update_raw(0, bytes).be_bytes()[1..])
  bytes
}

// The frames from 1 to `count`.
pub fn stream_of(count: Int, size: Int) -> List<u8> {
  List.filled_by(count, at => frame_of(at + 1, size)).join([])
}

pub data Relay { process: exec.Child, base: net.Port, rovers: net.Port, log: List<u8> = [] }

// The port at the end of the line that tells where the relay listens for these clients.
fn port_for(clients: Str, printed: Str) -> net.Port? {
  line = try printed.lines().first_where(line => line.contains(clients))
  net.Port.of(try (try line.cut_last(':').1).to_int())
}

// Several relays run at once, so each lets the system choose its ports.
pub fn Relay.start(flags: [Text]) -> Relay {
  program = Env.get("PROGRAM") else panic("PROGRAM isn't set")
  addresses: List<Text> = ["--base", "127.0.0.1:0", "--rovers", "127.0.0.1:0"]
  command = exec.any_program(program, addresses + flags)
  :started(process) = exec.start(command, exec.Start { output: :pipe, error: :pipe })
    else panic("the relay didn't start")
  output = Exec.stream(process, :output) else panic("the relay has no output")
  var printed = List<u8>()
  while printed.count(byte => byte == '\n') < 2 {
    printed.extend(output.next() else panic("the relay didn't start"))
  }

  base = port_for("base", printed.utf8_lossy()) else panic("the relay has no base port")
  rovers = port_for("rovers", printed.utf8_lossy()) else panic("the relay has no rovers' port")
  Relay { process, base, rovers }
}

pub fn Relay.connect_station(self) -> net.Conn { net.connect("127.0.0.1", @base) }

// How many of the lines that have been read from the log hold this text.
pub fn Relay.times_logged(self, part: Str) -> Int {
  @log.utf8_lossy().lines().count(line => line.contains(part))
}

// Reads the log until this many lines hold this text.
pub fn Relay.wait_for_log(edit self, part: Str, count: Int = 1) {
  stream = Exec.stream(@process, :error) else panic("the relay has no log")
  while @times_logged(part) < count {
    if tasks.limit_waits(30s, () => Net.read(stream, edit @log, 65_536)) is not :ok(_) {
      panic("the relay logged \"{part}\" only {@times_logged(part)} times")
    }
  }
}
