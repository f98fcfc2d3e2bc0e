// Decides whose frames are forwarded. It goes by the seat, which keeps stations apart, and by the
// line, which keeps one station's connections in order.
must only panic explicitly

import ./frame { Frame }
import ./line { Line, Stage }
import ./seat { Holder, Seat, StationId }

pub type Refusal =
  | another_is_sending  // Another has the seat, and hasn't gone quiet.
  | overtaken           // Its frames would follow those of a newer connection.

// Who sent a frame, and when.
pub data Origin { station: StationId, time: MonotonicTime }

pub type Gate {
  pub readonly seat: Seat = Seat(),
  pub readonly line: Line = Line(),

  // The origin of each frame that has been forwarded, and the stations that have left.
  pub readonly origins: ProofOnly<List<Origin>> = proof_only([]),
  pub readonly departed: ProofOnly<List<StationId>> = proof_only([]),
}
  // Stations are never mixed. The stream only passes from one to another if the first has left, or
  // after a gap of ten seconds.
  claim every at in 1..@origins.size {
    earlier = @origins[at - 1]
    @origins[at].station == earlier.station
      or @departed.has(earlier.station)
      or @origins[at].time - earlier.time >= 10s
  }

  // Whoever sent the newest frame has the seat until it leaves.
  claim if @origins.last() is some(newest) and not @departed.has(newest.station) {
    @seat.holder == Holder { station: newest.station, last_frame: newest.time }
  }

  // Only the station that the line last seated can hold the seat.
  claim if @seat.holder is some(holder) {
    @line.history.last() is some(seating) and seating.station == holder.station
  }

  // The line remembers each connection that has had a frame forwarded, until it leaves.
  claim every origin in @origins {
    @departed.has(origin.station) or @line.seated.has(origin.station)
  }

  claim if @seat.holder is some(holder) { @line.seated.has(holder.station) }

pub spec fn Gate.differs_only_in_line(self, other: Gate) -> Bool {
  @seat.holder == other.seat.holder and @origins == other.origins and @departed == other.departed
}

pub fn Gate.new() -> Gate { Gate {} }

pub fn Gate.holder(self) -> StationId? { @seat.holder?.station }

pub fn Gate.join(edit self, station: StationId) { @line.join(station) }

pub fn Gate.set_stage(edit self, station: StationId, stage: Stage) {
  @line.set_stage(station, stage)
}

// Why this station's frames would be refused now, or none if it may send.
pub fn Gate.refusal(self, station: StationId, now: MonotonicTime) -> Refusal? {
  if not @line.is_in_line(station) { return :overtaken }
  if @seat.is_another_sending(station, now) { return :another_is_sending }
  if @line.has_successor(station) { :overtaken } else { none }
}

// Whether this station is sure to be refused, or can have the seat without overtaking anyone.
pub fn Gate.is_wait_over(self, station: StationId, now: MonotonicTime) -> Bool {
  if not @line.is_in_line(station) or @line.has_confirmed_successor(station) { return true }
  @refusal(station, now) is none and @line.is_next(station, @holder())
}

// Call this when a station's frames are forwarded.
pub fn Gate.admit(edit self, station: StationId, frames: [Frame], now: MonotonicTime) {
  proved require not frames.is_empty() and @refusal(station, now) is none
  claim @seat.holder == Holder { station, last_frame: now }
  claim @origins == old @origins + frames.map(_ => Origin { station, time: now })
  claim @departed == old @departed
  claim every other: StationId { @line.stages.has(other) == (old @line).stages.has(other) }

  // Only taking the seat overtakes anyone, so an idle connection isn't hurt by its later noise.
  claim if (old self).holder() == station { identical(@line, old @line) }

  if @holder() != station { @line.seat(station) }
  @seat.give(station, now)
  @origins = proof_only(@origins + frames.map(_ => Origin { station, time: now }))
}

pub fn Gate.leave(edit self, station: StationId) {
  @seat.leave(station)
  @line.leave(station)
  @departed = proof_only(@departed + [station])
}
