// Reconnects to the built relay on real sockets, where a connection can close with megabytes still
// unread. Each check gets a fresh relay.
import net
import tasks
import ./relay { Relay, check_next, frame_of, is_rising, numbers_in, read_all, report }

fn noise_of(size: Int) -> List<u8> { List.filled(size, u8(7)) }

fn while_paused<E>(relay: Relay, act: fn() fails E) {
  relay.signal(:stop)
  _ = tasks.sleep(100ms)
  act()
  relay.signal(:cont)
}

// The numbers of the frames that a rover gets, until none has come for two seconds.
fn numbers_for(rover: net.Conn) -> List<Int> { numbers_in(read_all(rover, 2s)) }

// The second connection comes straight after the first, whose frames may go out only before its
// own.
fn check_two_visits(first: [u8], allowed: [List<Int>]) {
  var relay = Relay.start()
  rover = relay.join()
  relay.visit(first)
  relay.visit(frame_of(2))
  got = numbers_for(rover)
  if not allowed.has(got) {
    panic("after a visit of {first.size} bytes, the rover got {got}")
  }

  relay.stop()
}

// How long it takes for one frame to reach the rover.
fn time_frame(station: net.Conn, rover: net.Conn, number: Int) -> Duration {
  start = Clock.monotonic()
  station.add(frame_of(number))
  check_next(rover, frame_of(number), "frame {number}")
  Clock.monotonic() - start
}

fn check_endless_noise() {
  var relay = Relay.start()
  rover = relay.join()
  flood = relay.connect_to_base()
  noise = noise_of(60_000)
  tasks.cancel_when(
    () => {
      _ = tasks.sleep(1s)
      station = relay.connect_to_base()
      first = time_frame(station, rover, 1)
      _ = tasks.sleep(1s)
      second = time_frame(station, rover, 2)
      if first > 400ms or second > 100ms { panic("noise delayed frames by {first} and {second}") }
    },
    () => {
      while Net.write(flood, noise) is :sent {}
    },
  )
  Net.close(flood)
  relay.stop()
}

// When the relay resumes, the input of a crowd of rovers comes between the two stations'.
fn check_unread_holder() {
  var relay = Relay.start()
  rover = relay.join()
  holder = relay.connect_to_base()
  other = relay.connect_to_base()
  crowd = List.filled_by(800, _ => relay.connect_rover())
  _ = time_frame(holder, rover, 1)
  _ = tasks.sleep(2s)
  while_paused(relay, () => {
    other.add(frame_of(99))
    for talker in crowd { talker.add(report) }
    _ = tasks.sleep(9s)
    holder.add(frame_of(2))
  })

  if numbers_for(rover) != [2] { panic("a station that was still sending lost its seat") }
  relay.stop()
}

// The rover got the first `kept` frames and maybe some others, in order, and the relay has
// recovered.
fn check_overflow(relay: Relay, rover: net.Conn, count: Int, kept: Int) {
  got = numbers_for(rover)
  if not is_rising(got) or got.first_items(kept) != List.filled_by(kept, at => at + 1) {
    panic("of {count} visits, the rover got {got}")
  }

  relay.visit(frame_of(count + 1))
  if numbers_for(rover) != [count + 1] { panic("the relay didn't recover from {count} visits") }
}

fn check_waiting_visits() {
  var relay = Relay.start()
  rover = relay.join()
  while_paused(relay, () => {
    for number in 1..=20 {
      relay.visit(frame_of(number))
      _ = tasks.sleep(1s)
    }
  })

  check_overflow(relay, rover, 20, kept: 16)
  relay.stop()
}

fn check_quick_visits() {
  var relay = Relay.start()
  rover = relay.join()
  for number in 1..=300 { relay.visit(frame_of(number)) }
  check_overflow(relay, rover, 300, kept: 1)
  relay.stop()
}

// The listener's own queue of new callers would start some of these out of order. Each is logged as
// it starts.
fn check_start_order() {
  var relay = Relay.start()
  for round in 1..=10 {
    while_paused(relay, () => {
      for number in 0..12 { relay.visit(frame_of(number)) }
    })

    relay.wait_for_log("left: frames=1 ", 12 * round)
  }

  started = relay.log.utf8_lossy().lines().filter(line => line.contains("connected from"))
  numbers = started.filter_map(line => (try line.words().get(1)).to_int())
  if numbers != List.filled_by(120, at => at + 1) { panic("connections started as {numbers}") }
  relay.stop()
}

fn main() {
  // These two spend most of their time paused.
  _ = tasks.all(check_waiting_visits, check_unread_holder)
  check_start_order()
  check_quick_visits()
  check_two_visits(noise_of(8000) + frame_of(1), [[1, 2]])
  check_two_visits(noise_of(2_000_000) + frame_of(1), [[1, 2], [2]])
  check_two_visits(concat([frame_of(0), noise_of(300_000), frame_of(1)]), [[0, 1, 2]])
  check_endless_noise()
}
