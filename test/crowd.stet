// Reconnects to the built relay on real sockets while 800 rovers slow its reading down. Each check
// gets a fresh relay.
import net
import tasks
import ./relay { Relay, frame_of, stream_of }

fn check_next(rover: net.Conn, expected: [u8]) {
  var bytes = List<u8>()
  while bytes.size < expected.size {
    if tasks.limit_waits(10s, () => Net.read(rover, edit bytes, 65_536)) is not :ok(_) { break }
  }

  if bytes != expected {
    panic("the reader got {bytes.size} bytes, and not the right {expected.size}")
  }
}

// One connection sends this many frames of 200 bytes, and a second follows at once.
fn check_burst(count: Int, closes: Bool, flags: [Text]) {
  var relay = Relay.start(flags)
  _crowd = List.filled_by(800, _ => net.connect("127.0.0.1", relay.rovers))
  reader = net.connect("127.0.0.1", relay.rovers)
  relay.wait_for_log("connected from", 801)

  first = relay.connect_station()
  first.add(frame_of(0))
  check_next(reader, frame_of(0))
  _ = tasks.sleep(500ms)

  burst = stream_of(count, 200)
  (second, _) = tasks.all(
    () => {
      first.add(burst)
      if closes { Net.shutdown(first) }
      station = relay.connect_station()
      station.add(frame_of(9999))
      station
    },
    () => check_next(reader, if closes { burst + frame_of(9999) } else { burst }),
  )

  if closes {
    second.add(frame_of(10_000))
    check_next(reader, frame_of(10_000))
    Net.shutdown(second)
    relay.wait_for_log("left: frames=", 2)
    if relay.times_logged("refused") > 0 { panic("the only station was refused") }
  } else {
    relay.wait_for_log("refused, since another is sending")
    first.add(frame_of(10_000))
    check_next(reader, frame_of(10_000))
  }
}

fn main() {
  for count in [1000, 3000] {
    for closes in [true, false] {
      check_burst(count, closes, [])
      check_burst(count, closes, ["--max-age-ms", "1500"])
    }
  }
}
