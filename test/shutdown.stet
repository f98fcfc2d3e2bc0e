// Stops the built relay while rovers on real sockets have yet to take their frames. A simulated
// connection has no bytes in flight, so it can't show what closing one too early does.
import net
import tasks
import ./relay { Relay, read_to_clean_close, report, sleep_until, stream_of }

const frame_size = 1000

// Sends the stream in one write, and stops the relay 0.9 s later. It returns when that was.
fn send_and_stop(relay: Relay, stream: [u8]) -> MonotonicTime {
  _ = tasks.sleep(200ms)
  station = relay.connect_to_base()
  station.add(stream)
  _ = tasks.sleep(900ms)
  stopped = Clock.monotonic()
  relay.signal(:term)
  stopped
}

fn check_late_reader() {
  var relay = Relay.start()
  rover = relay.join(:slowest)
  stream = stream_of(4, frame_size)
  stopped = send_and_stop(relay, stream)
  for time in [400ms, 1400ms, 2400ms] {
    sleep_until(stopped + time)
    _ = Net.write(rover, report)
  }

  sleep_until(stopped + 2600ms)
  if read_to_clean_close(rover) != stream { panic("a rover didn't get all four frames") }
  relay.wait_for_log("left: sent=4 lost=0 ")
  relay.check_exit(stopped + 4s - Clock.monotonic())
}

// With default buffers, a rover's system has all its frames though it hasn't read them.
fn check_no_wait_for_reading(flags: Str) {
  var relay = Relay.start(flags)
  rover = relay.join()
  stream = stream_of(4, first: 1)
  station = relay.connect_to_base()
  station.add(stream)
  _ = tasks.sleep(500ms)
  stopped = Clock.monotonic()
  relay.signal(:term)
  relay.wait_for_log("left: sent=4 lost=0 ")
  relay.check_exit(stopped + 1500ms - Clock.monotonic())

  sleep_until(stopped + 2s)
  if read_to_clean_close(rover) != stream { panic("a rover lost frames that its system had") }
}

// What a rover sends after the signal, before it reads.
type Talk = nothing | early | late | constantly | floods | closes_its_side

fn talk(rover: net.Conn, habit: Talk, stopped: MonotonicTime, reads_at: Duration) {
  times: List<Duration> = match habit {
    :nothing => []
    :early | :floods | :closes_its_side => [400ms]
    :late => [reads_at - 100ms]
    :constantly => List.filled_by(reads_at.ms() / 50, tick => 50ms * tick)
  }

  // A flood is more than both systems hold, so it only ends if the relay goes on reading.
  bytes = report.repeat(if habit is :floods { 500_000 } else { 1 })
  for time in times {
    sleep_until(stopped + time)
    _ = Net.write(rover, bytes)
  }

  if habit is :closes_its_side { Net.shutdown(rover) }
}

// With four frames the relay has finished writing when it's stopped, and with thirty it hasn't.
fn check_every_habit(frame_count: Int, flags: Str) {
  var relay = Relay.start(flags)
  plans = Talk.all.flat_map(habit => [600ms, 2300ms, 3s].map(reads_at => (habit, reads_at)))
  rovers = plans.map(_ => relay.join(:slowest))
  stream = stream_of(frame_count, frame_size)
  stopped = send_and_stop(relay, stream)
  counts = tasks.map_index(plans.size, at => {
    (habit, reads_at) = plans[at]
    talk(rovers[at], habit, stopped, reads_at)
    sleep_until(stopped + reads_at)
    got = read_to_clean_close(rovers[at])
    if got.is_empty() or got.size % frame_size != 0 or not stream.starts_with(got) {
      panic("a rover that sent {habit} and read after {reads_at} got {got.size} bytes")
    }

    got.size / frame_size
  })

  relay.wait_for_log("left: sent=", plans.size)
  relay.check_exit(stopped + 4s - Clock.monotonic())
  for count in counts {
    if relay.times_logged("left: sent={count} ") != counts.count(other => other == count) {
      panic("the rovers got {counts} frames, which isn't what was counted as sent")
    }
  }
}

fn main() {
  // These spend most of their time waiting.
  _ = tasks.all(
    check_late_reader,
    () => tasks.map(["", "--max-age-ms 1500"], flags => check_no_wait_for_reading(flags)),
    () => tasks.map([4, 30], count => check_every_habit(count, "")),
    () => tasks.map([4, 30], count => check_every_habit(count, "--max-age-ms 1500")),
  )
}
