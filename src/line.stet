// The order in which connections to the base port get the seat. The oldest goes first, so that a
// station's frames stay in order when it reconnects.
must only panic explicitly

import net
import ./seat { StationId }

pub type Stage =
  | reading           // It has input, which may hold frames.
  | idle(net.ConnId)  // It has passed on all that came on this socket, and is waiting for more.
  | ready             // It has frames, and is waiting for the seat.
  | overdue           // It's ready, and has waited long enough for those that are reading.
  | overtaken         // A newer one took the seat while it had input, so its frames are too late.

// A station took the seat, when the connections were at these stages.
pub data Seating { station: StationId, stages: Map<StationId, Stage> }

spec fn Seating.found_idle(self, other: StationId) -> Bool { @stages.get(other) is some(:idle(_)) }

pub type Line {
  pub readonly stages: Map<StationId, Stage> = Map(),  // An older connection has a lower number.
  pub readonly newest_seated: StationId = 0,
  pub readonly seated: Set<StationId> = Set(),  // Those that have had the seat, and haven't left.
  pub readonly history: ProofOnly<List<Seating>> = proof_only([]),
}
  // A connection never gets the seat after a newer one, unless it was idle when that one got it.
  claim every later in 0..@history.size {
    every earlier in 0..later {
      @history[later].station >= @history[earlier].station
        or @history[earlier].found_idle(@history[later].station)
    }
  }

  claim every seating in @history { seating.station <= @newest_seated }
  claim every seating in @history {
    every station, stage in @stages {
      station >= seating.station or stage is :overtaken or seating.found_idle(station)
    }
  }

pub fn Line.new() -> Line { Line {} }

// A connection that had to wait for a place in the port may have been overtaken already.
pub fn Line.join(edit self, station: StationId) {
  claim @is_in_line(station) == (station >= @newest_seated)
  claim every other: StationId {
    if other != station { @stages.get(other) == (old @stages).get(other) }
  }

  @stages[station] = if station < @newest_seated { :overtaken } else { :reading }
}

pub fn Line.leave(edit self, station: StationId) {
  @stages.swap_remove(station)
  @seated.swap_remove(station)
}

// A connection is in line from when it joins until it leaves or is overtaken.
pub fn Line.is_in_line(self, station: StationId) -> Bool {
  @stages.get(station) is some(stage) and stage is not :overtaken
}

// Whether a newer connection has had the seat, and hasn't left.
pub fn Line.has_successor(self, station: StationId) -> Bool {
  @seated.any(other => other > station)
}

// The same, but one that's still being read doesn't count, since it may turn out to have left.
pub fn Line.has_confirmed_successor(self, station: StationId) -> Bool {
  @seated.any(other => other > station and @stages.get(other) is not some(:reading))
}

// An overtaken connection stays so. A gap in its input doesn't show that the rest is any newer.
pub fn Line.set_stage(edit self, station: StationId, stage: Stage) {
  claim every other: StationId {
    @stages.get(other)
      == if other == station and (old self).is_in_line(station) {
        stage
      } else {
        (old @stages).get(other)
      }
  }

  if @is_in_line(station) { @stages[station] = stage }
}

// Whether there's nobody left to wait for, among the older connections and the seat's holder.
pub fn Line.is_next(self, station: StationId, holder: StationId?) -> Bool {
  // Once time is up for one station, those ahead of it stop waiting too, or it would overtake them.
  is_time_up = @stages.any((other, stage) => other >= station and stage is :overdue)
  @stages.all(
    (other, stage) => (other >= station and other != holder) or match stage {
      :idle(_) | :overtaken => true
      :reading => is_time_up
      :ready | :overdue => false
    }
  )
}

// Call this when a station takes the seat.
pub fn Line.seat(edit self, station: StationId) {
  proved require @is_in_line(station)
  claim identical(@history, old @history + [Seating { station, stages: old @stages }])

  claim every other: StationId {
    @seated.has(other) == (other == station or (old @seated).has(other))
  }

  // It overtakes just the older connections that aren't idle.
  claim every other: StationId {
    @is_in_line(other)
      == ((old self).is_in_line(other)
        and (other >= station or (old @stages).get(other) is some(:idle(_))))
  }

  @history = proof_only(@history + [Seating { station, stages: @stages }])
  for other, edit stage in @stages {
    if other < station and stage is not :idle(_) { stage = :overtaken }
  }

  @stages[station] = :reading
  @seated.add(station)
  @newest_seated = max(@newest_seated, station)
}
