// Keeps the position frame that a joining rover is greeted with.
must only panic explicitly

import ./frame { Frame, gives_position }
import ./gate { Origin }
import ./seat { StationId }

// A position frame, who sent it, and its number in the stream.
data Position { frame: Frame, station: StationId, number: ProofOnly<Int> }

pub type Greeter {
  pub readonly is_on: Bool,
  position: Position? = none,

  // Every frame that was ever forwarded, and its origin.
  pub readonly frames: ProofOnly<List<Frame>> = proof_only([]),
  pub readonly origins: ProofOnly<List<Origin>> = proof_only([]),
}
  claim @origins.size == @frames.size

  // If rovers are greeted, it has the latest position frame that was forwarded, unless another
  // connection's frames have followed that.
  claim if @is_on { is_up_to_date(@position, @frames, @origins) } else { @position is none }

spec fn is_up_to_date(position: Position?, frames: [Frame], origins: [Origin]) -> Bool {
  kept = position else return every at in 0..frames.size {
    not (is_latest_position(frames, at) and is_one_station_from(origins, at))
  }

  is_latest_position(frames, kept.number)
    and is_one_station_from(origins, kept.number)
    and kept.frame == frames[kept.number]
    and origins.get(kept.number)?.station == kept.station
}

spec fn has_no_position_from(frames: [Frame], start: Int) -> Bool {
  every at in 0..frames.size { at < start or not gives_position(frames[at].bytes) }
}

pub spec fn is_latest_position(frames: [Frame], at: Int) -> Bool {
  0 <= at < frames.size
    and gives_position(frames[at].bytes)
    and has_no_position_from(frames, at + 1)
}

// Whether this frame and all the later ones came on the same connection.
pub spec fn is_one_station_from(origins: [Origin], start: Int) -> Bool {
  0 <= start and every at in start..origins.size { origins[at].station == origins[start].station }
}

pub fn Greeter.new(is_on: Bool) -> Greeter { Greeter { is_on } }

// Call this when frames are forwarded.
pub fn Greeter.add(edit self, frames: [Frame], origin: Origin) {
  proved require not frames.is_empty() and @frames.size <= 1 << 56
  claim @frames == old @frames + frames and @origins == old @origins + frames.map(_ => origin)
  claim @is_on == old @is_on

  // One station's position mustn't go out with another's corrections.
  station = origin.station
  if @position?.station != station { @position = none }
  if @is_on and frames.find_last_where(found => found.is_position()) is some(at) {
    @position = Position { frame: frames[at], station, number: proof_only(@frames.size + at) }
  }

  @frames = proof_only(@frames + frames)
  @origins = proof_only(@origins + frames.map(_ => origin))
}

pub fn Greeter.greeting(self) -> Frame? { @position?.frame }
