// Stops the built relay while rovers on real sockets have yet to take their frames. A simulated
// connection has no bytes in flight, so it can't show what closing one too early does.
import exec
import net
import sockets { Sockets }
import tasks
import ./relay { Relay, stream_of }

const frame_size = 1000
const report = "$GPGGA,120000\r\n"

// Its system takes little more than one frame until it reads.
fn join_slowly(edit relay: Relay) -> net.Conn {
  :ok(rover) = Sockets.open(:ipv4) else panic("there's no socket for a rover")
  if Sockets.set_option(rover, :receive_buffer, :number(1024)) is not :done
      or Sockets.set_option(rover, :segment_size, :number(536)) is not :done {
    panic("a rover's buffer can't be limited")
  }

  joined = relay.times_logged("connected from")
  if Sockets.connect(rover, "127.0.0.1", relay.rovers) is not :connected {
    panic("a rover can't join")
  }

  relay.wait_for_log("connected from", joined + 1)
  rover
}

fn sleep_until(time: MonotonicTime) { _ = tasks.sleep(time - Clock.monotonic()) }

// Sends the stream in one write, and stops the relay 0.9 s later. It returns when that was.
fn send_and_stop(relay: Relay, stream: [u8]) -> MonotonicTime {
  _ = tasks.sleep(200ms)
  station = relay.connect_station()
  station.add(stream)
  _ = tasks.sleep(900ms)
  stopped = Clock.monotonic()
  if Exec.signal(relay.process, :term, false) is not :done {
    panic("the relay couldn't be stopped")
  }

  stopped
}

fn check_exit(relay: Relay, stopped: MonotonicTime) {
  time_left = stopped + 4s - Clock.monotonic()
  if tasks.limit_waits(time_left, () => Exec.wait(relay.process)) is not :exited(0) {
    panic("the relay didn't stop cleanly within four seconds")
  }
}

fn read_to_clean_close(rover: net.Conn) -> List<u8> {
  var bytes = List<u8>()
  loop {
    match tasks.limit_waits(5s, () => Net.read(rover, edit bytes, 65_536)) {
      :ok(_) => {}
      :closed => return bytes
      else => panic("a rover was cut off after {bytes.size} bytes")
    }
  }
}

fn check_late_reader() {
  var relay = Relay.start([])
  rover = join_slowly(edit relay)
  stream = stream_of(4, frame_size)
  stopped = send_and_stop(relay, stream)
  for time in [400ms, 1400ms, 2400ms] {
    sleep_until(stopped + time)
    _ = Net.write(rover, report)
  }

  sleep_until(stopped + 2600ms)
  if read_to_clean_close(rover) != stream { panic("a rover didn't get all four frames") }
  check_exit(relay, stopped)
  relay.wait_for_log("left: sent=4 lost=0 ")
}

fn main() { check_late_reader() }
