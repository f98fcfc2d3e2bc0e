// Measures what a wait for the seat has cost, for turn.stet to judge. A lag is the time from when a
// station's frames are forwarded until the relay gets to the input that was waiting behind them, or
// to the end of their connection. The more rovers there are, the longer it is.
must only panic explicitly

import ./seat { StationId }

pub type Lag {
  total: Duration = 0s,          // All the lags that have ended.
  since: MonotonicTime? = none,  // When the present one began.
  station: StationId = 0,        // The last to have frames forwarded.
  bytes_read: Size = 0,          // From that station, since it became the base station.
}

// A moment to measure from.
pub type Mark { time: MonotonicTime, lag: Duration, station: StationId, bytes_read: Size }

// What has passed since a mark.
pub data Elapsed { time: Duration, time_without_lag: Duration, bytes_from_base_station: Int }

pub fn Lag.new() -> Lag { Lag {} }

// Call this when a station's frames are forwarded.
pub fn Lag.begin(edit self, station: StationId, now: MonotonicTime) {
  if @station != station {
    @station = station
    @bytes_read = 0
  }

  @since = @since else now
}

// Call this when a station reads, has nothing to read, or leaves. Another's lag goes on.
pub fn Lag.end(edit self, station: StationId, now: MonotonicTime) {
  if @station == station and @since.take() is some(since) { @total += now - since }
}

pub fn Lag.count_read(edit self, station: StationId, size: Size) {
  if @station != station { return }
  @bytes_read = Size.of(@bytes_read + size) else panic("no station sends 2^56 bytes")
}

pub fn Lag.mark(self, now: MonotonicTime) -> Mark {
  lag = @total + (now - (@since else now))
  Mark { time: now, lag, station: @station, bytes_read: @bytes_read }
}

pub fn Mark.since(self, start: Mark) -> Elapsed {
  time = @time - start.time
  already_read = if @station == start.station { start.bytes_read } else { 0 }
  Elapsed {
    time,
    time_without_lag: time - (@lag - start.lag),
    bytes_from_base_station: @bytes_read - already_read,
  }
}
