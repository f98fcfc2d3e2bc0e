// Which connection is the base station. It takes a good frame to get the seat, so a port scan or a
// stream of noise can't keep the real station out.
must only panic explicitly

// A station whose link has dropped may leave a connection that looks open. This is how long it has
// to go without a good frame before another may replace it.
pub const takeover_time = 10s

// A station is known by the number of its connection.
pub type StationId = Size

pub data Holder { station: StationId, last_frame: MonotonicTime }

pub type Seat { pub readonly holder: Holder? = none }

pub fn Seat.new() -> Seat { Seat {} }

// Whether nobody else has the seat, or its holder has gone quiet.
pub spec fn Seat.is_open_to(self, station: StationId, now: MonotonicTime) -> Bool {
  @holder is not some(holder) or holder.station == station or now - holder.last_frame >= 10s
}

pub fn Seat.is_another_sending(self, station: StationId, now: MonotonicTime) -> Bool {
  claim result == not @is_open_to(station, now)

  @holder is some(holder) and holder.station != station and now - holder.last_frame < takeover_time
}

// Call this when a station's frames are forwarded.
pub fn Seat.give(edit self, station: StationId, now: MonotonicTime) {
  proved require @is_open_to(station, now)
  claim @holder == Holder { station, last_frame: now }

  @holder = Holder { station, last_frame: now }
}

pub fn Seat.leave(edit self, station: StationId) {
  claim @holder == if old @holder?.station == station { none } else { old @holder }

  if @holder is some(holder) and holder.station == station { @holder = none }
}
