// The state that all the connections share. A panic in one of these methods would end the whole
// relay, so their guards are proved, and so are those of the backlog and the seat.
must only panic explicitly

import tasks
import ./backlog { Backlog, Batch, Capacity }
import ./frame { Frame }
import ./seat { Seat, StationId }

pub const frames_added = tasks.Notify.new()

pub shared port Hub = State { new_connection_number, publish, remove_station, end, batch_from }

pub type State { backlog: Backlog, seat: Seat = Seat(), connection_count: Size = 0 }

pub fn State.new(capacity: Capacity) -> State { State { backlog: Backlog(capacity) } }

pub fn State.new_connection_number(edit self) -> Size {
  @connection_count += 1
  @connection_count
}

// Hands frames to the rovers. Returns false, and forwards nothing, if another station has the seat.
pub fn State.publish(
  edit self,
  station: StationId,
  take frames: List<Frame>,
  now: MonotonicTime,
) -> Bool {
  claim @backlog.history == old @backlog.history + if result { frames } else { [] }

  if frames.is_empty() { return true }
  if not @seat.request(station, now) { return false }
  for found in take frames { @backlog.add(found) }
  frames_added.wake_all()
  true
}

pub fn State.remove_station(edit self, station: StationId) { @seat.leave(station) }

pub fn State.end(self) -> Size { @backlog.end }

pub fn State.batch_from(self, wanted: Size) -> Batch { @backlog.batch_from(wanted) }
