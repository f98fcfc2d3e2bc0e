// The state that all the connections share. Its parts do the work, and the claims here say what a
// connection can rely on. A panic in one of these methods would end the whole relay, so their
// guards are proved, and so are those of the parts.
must only panic explicitly

import net
import tasks
import ./backlog { Batch, Capacity }
import ./epochs { Epochs, Timing }
import ./followers { RoverId }
import ./frame { Frame }
import ./gate { Gate, Origin, Refusal }
import ./greeter { Greeter, is_latest_position, is_one_station_from }
import ./lag { Lag, Mark }
import ./line { Stage }
import ./queue { Queue, keeps_places }
import ./roster { Roster }
import ./seat { Holder, StationId }

pub const frames_added = tasks.Notify.new()
pub const line_moved = tasks.Notify.new()

pub shared port Hub = State {
  // For base.stet.
  add_arrival,
  add_station,
  station_count,
  holder,
  set_stage,
  count_read,
  end_lag,
  publish,
  remove_station,

  // For turn.stet, with `holder` and `set_stage`.
  idle_stations,
  is_wait_over,
  mark,

  // For rover.stet.
  add_rover,
  rover_sockets,
  end,
  opening,
  batch_from,
  has_age_limit,
  next_epoch,
  rest_of_epoch,
  follow,
  remove_rover,
}

pub type Verdict = forwarded | refused(Refusal)

// What a joining rover is sent first, and the number of the frame that its stream starts with.
pub data Opening { greeting: Frame?, start: Size }

pub type State {
  roster: Roster = Roster(),  // Who is connected.
  gate: Gate = Gate(),        // Who may send.
  lag: Lag = Lag(),           // How far behind the base station the relay has been.
  greeter: Greeter,           // What a joining rover is sent first.
  queue: Queue,               // What waits for rovers.
}
  // The parts have all seen the same frames.
  claim @greeter.frames == @queue.backlog.history and @greeter.origins == @gate.origins

  // No two connections to the base port have the same number.
  claim every station, _ in @gate.line.stages { station <= @roster.count }
  claim every _, station in @roster.arrivals { not @gate.line.stages.has(station) }

pub fn State.new(capacity: Capacity, timing: Timing? = none, greets: Bool = false) -> State {
  State { greeter: Greeter(greets), queue: Queue(capacity, timing) }
}

pub fn State.add_arrival(edit self, socket: net.ConnId) {
  claim @roster.arrivals.get(socket) == @roster.count and @roster.count == old @roster.count + 1
  claim identical(@roster.rovers, old @roster.rovers)
  claim identical(self, State { ..old self, roster: @roster })

  @roster.add_arrival(socket)
}

// Puts an arrival in line, and returns its number.
pub fn State.add_station(edit self, socket: net.ConnId) -> StationId? {
  claim result == (old @roster.arrivals).get(socket) and not @roster.arrivals.has(socket)
  claim if result is some(station) {
    not (old @gate.line).stages.has(station) and @gate.line.stages.has(station)
  }

  claim identical(self, State { ..old self, roster: @roster, gate: @gate })
  claim @roster.count == old @roster.count and identical(@roster.rovers, old @roster.rovers)
  claim @gate.differs_only_in_line(old @gate)

  station = try @roster.take_arrival(socket)
  @gate.join(station)
  station
}

pub fn State.station_count(self) -> Size { @gate.line.stages.size }

pub fn State.holder(self) -> StationId? { @gate.holder() }

pub fn State.set_stage(edit self, station: StationId, stage: Stage) {
  claim identical(self, State { ..old self, gate: @gate })
  claim @gate.differs_only_in_line(old @gate)

  @gate.set_stage(station, stage)
  line_moved.wake_all()
}

pub fn State.idle_stations(self) -> List<(StationId, net.ConnId)> {
  @gate.line.stages.filter_map((station, stage) => if stage is :idle(socket) {
    (station, socket)
  } else {
    none
  })
}

pub fn State.is_wait_over(self, station: StationId, now: MonotonicTime) -> Bool {
  @gate.is_wait_over(station, now)
}

pub fn State.count_read(edit self, station: StationId, size: Size) {
  claim identical(self, State { ..old self, lag: @lag })

  @lag.count_read(station, size)
}

pub fn State.end_lag(edit self, station: StationId, now: MonotonicTime) {
  claim identical(self, State { ..old self, lag: @lag })

  @lag.end(station, now)
}

pub fn State.mark(self, now: MonotonicTime) -> Mark { @lag.mark(now) }

// Hands frames to the rovers, or refuses them all.
pub fn State.publish(
  edit self,
  station: StationId,
  take frames: List<Frame>,
  now: MonotonicTime,
) -> Verdict {
  claim (result is :forwarded)
    == (frames.is_empty()
      or ((old @gate.line).is_in_line(station)
        and (old @gate.seat).is_open_to(station, now)
        and every other in old @gate.line.seated { other <= station }))
  claim if result is :refused(reason) {
    (reason is :another_is_sending)
      == ((old @gate.line).is_in_line(station) and not (old @gate.seat).is_open_to(station, now))
  }

  claim @queue.backlog.history
    == old @queue.backlog.history + if result is :forwarded { frames } else { [] }
  claim @gate.departed == old @gate.departed and @roster.count == old @roster.count
  claim @greeter.is_on == old @greeter.is_on
  claim if result is :forwarded and not frames.is_empty() {
    @gate.seat.holder == Holder { station, last_frame: now }
      and @gate.origins == old @gate.origins + frames.map(_ => Origin { station, time: now })
  } else {
    identical(self, old self)
  }

  // No frame goes out after one from a newer connection that's still there.
  claim if result is :forwarded and not frames.is_empty() {
    every earlier in old @gate.origins {
      earlier.station <= station or @gate.departed.has(earlier.station)
    }
  }

  // Only taking the seat overtakes anyone, so an idle connection isn't hurt by its later noise.
  claim if (old self).holder() == station { identical(@gate.line, old @gate.line) }

  // Epochs go by when the hub accepts each frame, and from whom.
  claim before Epochs.add(_, _, _, sender, time) { sender == station and time == now }

  // A rover keeps its place in an epoch, unless it has had the last frame of it.
  claim if @queue.epochs is some(epochs) {
    keeps_places(old @queue.followers, @queue.followers, epochs, old @queue.backlog.end)
  }

  if frames.is_empty() { return :forwarded }
  if @gate.refusal(station, now) is some(reason) { return :refused(reason) }
  @gate.admit(station, frames, now)
  @greeter.add(frames, Origin { station, time: now })
  @queue.add(frames, station, now)
  @lag.begin(station, now)
  frames_added.wake_all()
  :forwarded
}

pub fn State.remove_station(edit self, station: StationId, now: MonotonicTime) {
  claim @gate.seat.holder
    == if old @gate.seat.holder?.station == station { none } else { old @gate.seat.holder }
  claim @gate.departed == old @gate.departed + [station] and not @gate.line.seated.has(station)
  claim @gate.origins == old @gate.origins
  claim identical(self, State { ..old self, gate: @gate, lag: @lag })

  @gate.leave(station)
  @lag.end(station, now)
  line_moved.wake_all()
}

pub fn State.end(self) -> Size {
  claim result == @queue.backlog.history.size

  @queue.backlog.end
}

pub fn State.opening(self) -> Opening {
  claim result.start == @queue.backlog.history.size

  // The greeting is the latest position from before the start, unless it has been replaced.
  claim if result.greeting is not none {
    any at in 0..result.start { is_latest_position(@queue.backlog.history, at) }
  }

  claim every at in 0..result.start {
    if is_latest_position(@queue.backlog.history, at) {
      is_due = @greeter.is_on and is_one_station_from(@gate.origins, at)
      result.greeting == if is_due { @queue.backlog.history[at] } else { none }
    }
  }

  Opening { greeting: @greeter.greeting(), start: @queue.backlog.end }
}

pub fn State.batch_from(self, wanted: Size) -> Batch {
  claim result.start == max(wanted, @queue.backlog.oldest())
  claim if wanted <= @queue.backlog.end { @queue.backlog.has_batch(result) }
  claim if wanted < @queue.backlog.end { result.start < result.end }

  @queue.backlog.batch_from(wanted)
}

pub fn State.has_age_limit(self) -> Bool { @queue.epochs is not none }

pub fn State.next_epoch(self, wanted: Size, now: MonotonicTime) -> Batch {
  claim @queue.backlog.has_batch(result)
  claim @queue.epochs is some(known) and known.is_choice(result, @queue.backlog, wanted, now)

  @queue.next_epoch(wanted, now)
}

pub fn State.rest_of_epoch(self, rover: RoverId) -> Batch? {
  claim if @queue.epochs is some(known) {
    result?.start == @queue.followers.place_of(rover)
      and if result is some(rest) {
        @queue.backlog.has_batch(rest) and known.is_rest(rest.start, rest.end)
      }
  }

  @queue.rest_of_epoch(rover)
}

pub fn State.follow(edit self, rover: RoverId, wanted: Size) {
  claim @queue.followers.place_of(rover) == if wanted == @queue.backlog.end { wanted } else { none }
  claim every other: RoverId {
    other == rover or @queue.followers.place_of(other) == (old @queue.followers).place_of(other)
  }

  claim identical(self, State { ..old self, queue: @queue })
  claim @queue.differs_only_in_followers(old @queue)

  @queue.follow(rover, wanted)
}

// Lists a rover, and returns its number.
pub fn State.add_rover(edit self, socket: net.ConnId) -> RoverId {
  claim result == old @roster.count + 1 and @roster.count == result
  claim @roster.rovers.get(result) == socket and identical(@roster.arrivals, old @roster.arrivals)
  claim identical(self, State { ..old self, roster: @roster })

  @roster.add_rover(socket)
}

pub fn State.rover_sockets(self) -> List<net.ConnId> { @roster.rovers.values() }

pub fn State.remove_rover(edit self, rover: RoverId) {
  claim every other: RoverId {
    @queue.followers.place_of(other)
      == if other == rover { none } else { (old @queue.followers).place_of(other) }
  }

  claim not @roster.rovers.has(rover)
  claim @roster.count == old @roster.count and identical(@roster.arrivals, old @roster.arrivals)
  claim identical(self, State { ..old self, queue: @queue, roster: @roster })
  claim @queue.differs_only_in_followers(old @queue)

  @queue.leave(rover)
  @roster.remove_rover(rover)
}
