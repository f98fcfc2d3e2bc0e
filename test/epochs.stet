// Runs the built relay with an age limit on real sockets, where the system's buffers hold frames
// too. Each check gets a fresh relay.
import net
import tasks
import ./relay {
  Relay, check_next, is_rising, numbers_in, read_all, report, sleep_until, stream_of,
}

const frame_size = 336
const epoch_size = 4 * frame_size

fn epoch_of(number: Int) -> List<u8> { stream_of(4, frame_size, first: 4 * number) }

// The numbers of the epochs in what a rover has read, each of which has to be whole.
fn epochs_in(bytes: [u8]) -> List<Int> {
  bytes.chunks(epoch_size).map(got => {
    number = numbers_in(got, frame_size)[0] / 4
    if got != epoch_of(number) { panic("epoch {number} isn't whole") }
    number
  })
}

// Sends epochs from 0 on, a second apart, and returns straight after the last.
fn send_epochs(station: net.Conn, count: Int, frame_gap: Duration = 0s) {
  start = Clock.monotonic()
  for number in 0..count {
    for at, piece in epoch_of(number)
        .chunks(if frame_gap == 0s { epoch_size } else { frame_size }) {
      sleep_until(start + 1s * number + frame_gap * at)
      station.add(piece)
    }
  }
}

// A rover that stalled gets the first three epochs at most, and then just these. This returns how
// many it got in all.
fn check_resumed(rover: net.Conn, last: [Int]) -> Int {
  got = epochs_in(read_all(rover))
  if not any count in 1..=3 { got == List.filled_by(count, at => at) + last } {
    panic("a stalled rover got epochs {got}, where it should have ended with {last}")
  }

  got.size
}

fn check_short_stall() {
  var relay = Relay.start("--max-age-ms 1500")
  station = relay.connect_to_base()
  slow = relay.join(:slow)
  fast = relay.join()
  (count, all) = tasks.all(
    () => {
      send_epochs(station, 12)
      _ = tasks.sleep(200ms)
      check_resumed(slow, [10, 11])
    },
    () => read_all(fast, 2s),
  )
  if epochs_in(all) != List.filled_by(12, at => at) { panic("a rover that kept up lost frames") }

  net.reset(slow)
  relay.wait_for_log("left: sent={4 * count} lost={48 - 4 * count} ")
  relay.stop()
}

// One rover has closed its sending side, which mustn't make its socket look ready for more.
fn check_long_stall() {
  var relay = Relay.start("--max-age-ms 1500")
  station = relay.connect_to_base()
  slow = relay.join(:slow)
  half_closed = relay.join(:slow)
  Net.shutdown(half_closed)
  send_epochs(station, 12)
  _ = tasks.sleep(2s)
  for rover in [slow.id(), half_closed.id()] { _ = check_resumed(rover, []) }
  station.add(epoch_of(12))
  for rover in [slow.id(), half_closed.id()] {
    if epochs_in(read_all(rover)) != [12] { panic("a rover didn't go on after a stall") }
  }

  relay.stop()
}

fn check_full_queue() {
  var relay = Relay.start("--max-age-ms 60000 --queue-bytes 5000")
  station = relay.connect_to_base()
  slow = relay.join(:slow)
  send_epochs(station, 12, frame_gap: 50ms)
  _ = tasks.sleep(50ms)
  _ = check_resumed(slow, [9, 10, 11])
  relay.stop()
}

// Part of the rover's second epoch is unsent. If the relay closed the connection early, the rover's
// next report would reset it.
fn check_shutdown() {
  var relay = Relay.start("--max-age-ms 1500")
  station = relay.connect_to_base()
  slow = relay.join(:slow)
  send_epochs(station, 3)
  _ = tasks.sleep(800ms)
  relay.signal(:term)
  start = Clock.monotonic()
  for tick in 1..=26 {
    sleep_until(start + 100ms * tick)
    if Net.write(slow, report) is not :sent { panic("a rover was cut off early") }
  }

  if epochs_in(read_all(slow)).is_empty() { panic("a rover got nothing") }
  relay.check_exit()
}

// The link carries 70% of the stream.
fn check_slow_link() {
  var relay = Relay.start("--max-age-ms 1500")
  station = relay.connect_to_base()
  slow = relay.join(:slow)
  start = Clock.monotonic()
  var bytes = List<u8>()
  _ = tasks.all(
    () => {
      for tick in 1..=300 {
        sleep_until(start + 100ms * tick)
        before = bytes.size / epoch_size
        _ = Net.read_some(slow, edit bytes, 94)
        if bytes.size / epoch_size > before {
          number = epochs_in(bytes[before * epoch_size..][..epoch_size])[0]
          age = Clock.monotonic() - (start + 1s * number)
          if age > 6s {
            panic("epoch {number} was {age} old when the rover had read it")
          }
        }
      }
    },
    () => send_epochs(station, 30),
  )

  count = bytes.size / epoch_size
  if count < 18 { panic("the rover read only {count} epochs") }
  got = epochs_in(bytes + read_all(slow))
  if not is_rising(got) { panic("the rover got epochs {got}") }
  relay.stop()
}

// Each burst is twice the size of a queue, but fits in a rover's receive buffer. So a rover could
// only lose frames if the relay read on before it had been given each epoch.
fn check_crowd() {
  var relay = Relay.start("--max-age-ms 60000")
  station = relay.connect_to_base()
  var fast = List<net.Conn>(), stalled = List<net.Conn>()
  for _ in 0..400 {
    fast.push(relay.join())
    stalled.push(relay.join(:slow))
  }

  for burst in List.filled_by(480, epoch_of).join([]).chunks(48 * epoch_size) {
    station.add(burst)
    for rover in fast { check_next(rover, burst, "the next burst") }
  }

  // The stalled rovers read again only once the relay is stopping, and their frames are all whole.
  _ = tasks.all(
    () => relay.stop(),
    () => {
      _ = tasks.sleep(1s)
      for bytes in tasks.map(stalled, rover => read_all(rover, 5s)) {
        if bytes.is_empty() or bytes != stream_of(bytes.size / frame_size, frame_size) {
          panic("a stalled rover got {bytes.size} bytes, which aren't the first frames")
        }
      }
    },
  )
}

fn main() {
  // These spend most of their time waiting.
  _ = tasks.all(check_slow_link, check_short_stall, check_long_stall, () => {
    check_full_queue()
    check_shutdown()
  })

  check_crowd()
}
