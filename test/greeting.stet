// Runs the built relay with `--greet` on real sockets, without an age limit and with one.
import net
import tasks
import ./relay { Relay, check_next, frame_of, hang_up, stream_of }

const frame_size = 1029

// A position with this number, and then nine measurements.
fn burst_from(first: Int) -> List<u8> {
  frame_of(first, frame_size, :position) + stream_of(9, frame_size, first: first + 1)
}

// After each burst, a hundred more rovers join while the station is silent.
fn check_greetings(flags: Str) {
  var relay = Relay.start(flags)

  // This first burst is forwarded, though to nobody.
  visitor = relay.connect_to_base()
  visitor.add(burst_from(0))
  hang_up(visitor)

  station = relay.connect_to_base()
  var rovers = List<net.Conn>()
  for start in 10..=80 by 10 {
    joiners = List.filled_by(100, _ => relay.connect_rover())
    for rover in joiners {
      check_next(rover, frame_of(start - 10, frame_size, :position), "the latest position")
    }

    rovers.append(joiners)

    // This pause ends an epoch.
    _ = tasks.sleep(300ms)
    burst = burst_from(start)
    station.add(burst)
    for rover in rovers { check_next(rover, burst, "the next burst") }
  }

  relay.stop()
}

fn main() {
  check_greetings("--greet")
  check_greetings("--greet --max-age-ms 60000")
}
