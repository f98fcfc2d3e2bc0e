// Which connection is the base station. It takes a good frame to get the seat, so a port scan or a
// stream of noise can't keep the real station out.
must only panic explicitly

// A station whose link has dropped may leave a connection that looks open. This is how long it has
// to go without a good frame before another may replace it.
pub const takeover_time = 10s

// A station is known by the number of its connection.
pub type StationId = Size

pub data Holder { station: StationId, last_frame: MonotonicTime }

pub type Seat { pub readonly holder: Holder? = none }

pub fn Seat.new() -> Seat { Seat {} }

// Whether this station may send: nobody else has the seat, or its holder has gone quiet.
pub spec fn Seat.is_open_to(self, station: StationId, now: MonotonicTime) -> Bool {
  @holder is not some(holder) or holder.station == station or now - holder.last_frame >= 10s
}

pub fn Seat.would_admit(self, station: StationId, now: MonotonicTime) -> Bool {
  claim result == @is_open_to(station, now)

  @holder is not some(holder)
    or holder.station == station
    or now - holder.last_frame >= takeover_time
}

// Call this when a station has good frames. It returns whether they may be forwarded.
pub fn Seat.request(edit self, station: StationId, now: MonotonicTime) -> Bool {
  claim result == (old self).is_open_to(station, now)
  claim @holder == if result { Holder { station, last_frame: now } } else { old @holder }

  if not @would_admit(station, now) { return false }
  @holder = Holder { station, last_frame: now }
  true
}

pub fn Seat.leave(edit self, station: StationId) {
  claim @holder == if old @holder?.station == station { none } else { old @holder }

  if @holder is some(holder) and holder.station == station { @holder = none }
}
