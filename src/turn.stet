// How long a connection with frames waits before it asks for the seat, and why.
//
// An older connection may hold frames, and the seat's holder may have left, without the relay
// having read that far yet. So the newcomer waits until the relay has caught up on them, or it's
// sure to be refused. Noise mustn't keep it waiting, so there are two rounds at most, and each has
// a limit. A crowd of rovers mustn't get it refused, so the limits leave out lag, which lag.stet
// measures.
import net
import tasks
import ./hub { Hub }
import ./lag { Elapsed, Mark }
import ./line { Stage }
import ./seat { StationId, takeover_time }

// This is long enough to read most of a megabyte, or for a lost packet to be sent again.
const catch_up_time = 300ms

// When that's over, a whole line of stations that noise held up can send and leave in this time.
const handover_time = 50ms

// A base station that has been read this much further hadn't closed when the round began, or had
// too much unread. Without a limit, one that sends faster than it's read could keep another waiting
// forever.
const max_unread = 800 << 10

// A round that ends this much past its limit shows that the relay was held up.
const hold_up_time = 300ms

// Nothing wakes a task when the time without lag is up, so it looks this often.
const poll_interval = 1ms

// Every task that's ready runs before even so short a sleep ends.
const yield_time = 1ms

// In a handover, the line no longer waits for connections that are still being read.
table Round | stage: Stage | limit: Duration {
  catch_up  | :ready       | catch_up_time
  handover  | :overdue     | handover_time
}

fn Round.is_used_up(self, elapsed: Elapsed) -> Bool {
  elapsed.time_without_lag >= @limit or elapsed.bytes_from_base_station > max_unread
}

// A hold-up can pass for lag. That only matters if it could have cost the holder its seat.
fn Round.was_held_up(self, elapsed: Elapsed) -> Bool {
  elapsed.time_without_lag >= @limit + hold_up_time or elapsed.time >= takeover_time
}

data Outcome { has_run_out: Bool, was_held_up: Bool }

pub fn wait_for_turn(station: StationId) {
  holder = Hub.holder()
  for round in Round.all {
    var outcome = wait_in_line(station, round)

    // A relay that was held up wasn't reading, so it gets to catch up again. That's only once in a
    // round, or one that's just overloaded would never decide.
    if outcome.was_held_up { outcome = wait_in_line(station, :catch_up) }
    if not outcome.has_run_out { return }

    // If one holder has had all that time, the line isn't going to move.
    if holder is not none and Hub.holder() == holder { return }
  }
}

fn wait_in_line(station: StationId, round: Round) -> Outcome {
  // A hold-up may come at any point, but the limit only runs once all the input has been noticed.
  asked = mark()
  Hub.set_stage(station, round.stage)
  notice_input()
  noticed = mark()

  var pause = round.limit, has_run_out = false
  while not has_run_out
      and not hub.line_moved.wait_until(pause, () => Hub.is_wait_over(station, Clock.monotonic())) {
    has_run_out = tasks.is_canceled() or round.is_used_up(mark().since(noticed))
    pause = poll_interval
  }

  Outcome { has_run_out, was_held_up: round.was_held_up(mark().since(asked)) }
}

fn mark() -> Mark { Hub.mark(Clock.monotonic()) }

// A connection may be marked idle only because its task hasn't run since its input came. That input
// is either still in the socket, or has been handed to the task, which has yet to run.
fn notice_input() {
  for (station, socket) in Hub.idle_stations() {
    if not is_quiet(socket) { Hub.set_stage(station, :reading) }
  }

  let_others_run()
}

pub fn let_others_run() { _ = tasks.sleep(yield_time) }

// A socket whose peer has closed it is never quiet.
pub fn is_quiet(socket: net.ConnId) -> Bool { Net.peek(socket) is :quiet }
