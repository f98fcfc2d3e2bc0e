// Stops the built relay while rovers on real sockets have yet to take their frames. A simulated
// connection has no bytes in flight, so it can't show what closing one too early does.
import exec
import net
import sockets { Sockets }
import tasks
import ./relay { Relay, stream_of }

const frame_size = 1000
const report = "$GPGGA,120000\r\n"

// Its system takes little more than one frame until it reads.
fn join_slowly(edit relay: Relay) -> net.Conn {
  :ok(rover) = Sockets.open(:ipv4) else panic("there's no socket for a rover")
  if Sockets.set_option(rover, :receive_buffer, :number(1024)) is not :done
      or Sockets.set_option(rover, :segment_size, :number(536)) is not :done {
    panic("a rover's buffer can't be limited")
  }

  joined = relay.times_logged("connected from")
  if Sockets.connect(rover, "127.0.0.1", relay.rovers) is not :connected {
    panic("a rover can't join")
  }

  relay.wait_for_log("connected from", joined + 1)
  rover
}

fn sleep_until(time: MonotonicTime) { _ = tasks.sleep(time - Clock.monotonic()) }

// Sends the stream in one write, and stops the relay 0.9 s later. It returns when that was.
fn send_and_stop(relay: Relay, stream: [u8]) -> MonotonicTime {
  _ = tasks.sleep(200ms)
  station = relay.connect_station()
  station.add(stream)
  _ = tasks.sleep(900ms)
  stopped = Clock.monotonic()
  if Exec.signal(relay.process, :term, false) is not :done {
    panic("the relay couldn't be stopped")
  }

  stopped
}

fn check_exit(relay: Relay, stopped: MonotonicTime) {
  time_left = stopped + 4s - Clock.monotonic()
  if tasks.limit_waits(time_left, () => Exec.wait(relay.process)) is not :exited(0) {
    panic("the relay didn't stop cleanly within four seconds")
  }
}

fn read_to_clean_close(rover: net.Conn) -> List<u8> {
  var bytes = List<u8>()
  loop {
    match tasks.limit_waits(5s, () => Net.read(rover, edit bytes, 65_536)) {
      :ok(_) => {}
      :closed => return bytes
      else => panic("a rover was cut off after {bytes.size} bytes")
    }
  }
}

fn check_late_reader() {
  var relay = Relay.start([])
  rover = join_slowly(edit relay)
  stream = stream_of(4, frame_size)
  stopped = send_and_stop(relay, stream)
  for time in [400ms, 1400ms, 2400ms] {
    sleep_until(stopped + time)
    _ = Net.write(rover, report)
  }

  sleep_until(stopped + 2600ms)
  if read_to_clean_close(rover) != stream { panic("a rover didn't get all four frames") }
  relay.wait_for_log("left: sent=4 lost=0 ")
  check_exit(relay, stopped)
}

// What a rover sends after the signal, before it reads.
type Talk = nothing | early | late | constantly | floods | closes_its_side

fn talk(rover: net.Conn, habit: Talk, stopped: MonotonicTime, reads_at: Duration) {
  times: List<Duration> = match habit {
    :nothing => []
    :early | :floods | :closes_its_side => [400ms]
    :late => [reads_at - 100ms]
    :constantly => List.filled_by(reads_at.ms() / 50, tick => 50ms * tick)
  }

  // A flood is more than both systems hold, so it only ends if the relay goes on reading.
  bytes = report.repeat(if habit is :floods { 500_000 } else { 1 })
  for time in times {
    sleep_until(stopped + time)
    _ = Net.write(rover, bytes)
  }

  if habit is :closes_its_side { Net.shutdown(rover) }
}

// With four frames the relay has finished writing when it's stopped, and with thirty it hasn't.
fn check_every_habit(frame_count: Int, flags: [Text]) {
  var relay = Relay.start(flags)
  plans = Talk.all.flat_map(habit => [600ms, 2300ms, 3s].map(reads_at => (habit, reads_at)))
  var rovers = List<net.Conn>()
  for _ in plans { rovers.push(join_slowly(edit relay)) }
  stream = stream_of(frame_count, frame_size)
  stopped = send_and_stop(relay, stream)
  counts = tasks.map_index(plans.size, at => {
    (habit, reads_at) = plans[at]
    talk(rovers[at], habit, stopped, reads_at)
    sleep_until(stopped + reads_at)
    got = read_to_clean_close(rovers[at])
    if got.is_empty() or got.size % frame_size != 0 or not stream.starts_with(got) {
      panic("a rover that sent {habit} and read after {reads_at} got {got.size} bytes")
    }

    got.size / frame_size
  })

  relay.wait_for_log("left: sent=", plans.size)
  check_exit(relay, stopped)
  for count in counts {
    if relay.times_logged("left: sent={count} ") != counts.count(other => other == count) {
      panic("the rovers got {counts} frames, which isn't what was counted as sent")
    }
  }
}

fn main() {
  // These spend most of their time waiting.
  _ = tasks.all(
    check_late_reader,
    () => tasks.map([4, 30], count => check_every_habit(count, [])),
    () => tasks.map([4, 30], count => check_every_habit(count, ["--max-age-ms", "1500"])),
  )
}
