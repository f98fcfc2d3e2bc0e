// Reconnects to the built relay on real sockets while 800 rovers slow its reading down. Each check
// gets a fresh relay.
import tasks
import ./relay { Relay, check_next, frame_of, stream_of }

// One connection sends this many frames of 200 bytes, and a second follows at once.
fn check_burst(count: Int, closes: Bool, flags: Str) {
  var relay = Relay.start(flags)
  _crowd = List.filled_by(800, _ => relay.connect_rover())
  reader = relay.join()

  first = relay.connect_to_base()
  first.add(frame_of(0))
  check_next(reader, frame_of(0), "the first frame")
  _ = tasks.sleep(500ms)

  burst = stream_of(count, 200, first: 1)
  (second, _) = tasks.all(
    () => {
      first.add(burst)
      if closes { Net.shutdown(first) }
      station = relay.connect_to_base()
      station.add(frame_of(9999))
      station
    },
    () => check_next(reader, if closes { burst + frame_of(9999) } else { burst }, "the burst"),
  )

  if closes {
    second.add(frame_of(10_000))
    check_next(reader, frame_of(10_000), "the last frame")
    Net.shutdown(second)
    relay.wait_for_log("left: frames=", 2)
    if relay.times_logged("refused") > 0 { panic("the only station was refused") }
  } else {
    relay.wait_for_log("refused, since another is sending")
    first.add(frame_of(10_000))
    check_next(reader, frame_of(10_000), "the last frame")
  }
}

fn main() {
  for count in [1000, 3000] {
    for closes in [true, false] {
      check_burst(count, closes, "")
      check_burst(count, closes, "--max-age-ms 1500")
    }
  }
}
