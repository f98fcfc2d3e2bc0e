// Runs the built relay on real sockets, for what a simulation can't show: the system's buffers, a
// crowd of rovers, and the worst input.
import net
import ./relay {
  Relay, check_next, frame_of, hang_up, is_rising, numbers_in, read_until, stream_of,
}

const frame_size = 1029

fn check_stalled_rover(edit relay: Relay) {
  stalled = relay.join()
  count = 5000
  base = relay.connect_to_base()
  base.add(stream_of(count, frame_size))
  hang_up(base)

  last = frame_of(count - 1, frame_size)
  got = read_until(stalled, 30s, bytes => bytes.ends_with(last))
  if got.end is not :enough { panic("a stalled rover didn't get the last frame") }
  if not is_rising(numbers_in(got.bytes, frame_size)) { panic("a frame is misplaced") }

  // Most of this is in the rover's own receive buffer, which is 128 KB by default on Linux.
  if got.bytes.size > 256 << 10 {
    panic("a stalled rover was kept {got.bytes.size} bytes of old frames")
  }
}

fn check_crowd(edit relay: Relay) {
  var rovers = List<net.Conn>(), stalled = List<net.Conn>()
  for _ in 0..400 {
    rovers.push(relay.connect_rover())
    stalled.push(relay.connect_rover())
  }

  // A rover may close its sending side, and go on listening.
  Net.shutdown(rovers[0])
  relay.wait_for_rovers()

  // A burst is twice the size of a queue, but fits in a rover's receive buffer. So a rover could
  // only lose frames if the relay read on before giving it a turn.
  base = relay.connect_to_base()
  for burst in stream_of(600, frame_size).chunks(60 * frame_size) {
    base.add(burst)
    for rover in rovers { check_next(rover, burst, "the next burst") }
  }

  hang_up(base)
  if not stalled.all(rover => rover.next() is not none) { panic("a stalled rover was dropped") }
}

// Each frame has a connection of its own, and they come faster than the relay serves them.
fn check_reconnections(edit relay: Relay) {
  rover = relay.join()
  for _ in 0..20 {
    for number in 0..12 { relay.visit(frame_of(number, frame_size)) }
    check_next(rover, stream_of(12, frame_size), "the frames in order")
  }
}

// Every one of these bytes is a false start, whose checksum has to be worked out.
fn check_worst_noise(edit relay: Relay) {
  rover = relay.join()
  base = relay.connect_to_base()
  base.add(List.filled(1 << 20, u8(0xd3)) + frame_of(7, frame_size))
  hang_up(base)
  check_next(rover, frame_of(7, frame_size), "the frame behind the noise")
}

// A scene can't show this, since its own probes take the first numbers.
fn check_numbering() {
  var relay = Relay.start()
  _first = relay.connect_rover()
  relay.wait_for_log("connected from", start: "rover 1 ")
  _base = relay.connect_to_base()
  relay.wait_for_log("connected from", start: "base 2 ")
  _second = relay.connect_rover()
  relay.wait_for_log("connected from", start: "rover 3 ")
  relay.stop()
}

fn main() {
  check_numbering()

  var relay = Relay.start()
  check_reconnections(edit relay)
  check_stalled_rover(edit relay)
  check_crowd(edit relay)
  check_worst_noise(edit relay)
  relay.stop()
}
