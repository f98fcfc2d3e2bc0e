// Times a wait for the seat. The more rovers there are, the longer each read's frames take to go
// out, so the wait leaves out every lag. That's the time from when frames are forwarded until the
// relay gets to the input that was waiting behind them, or to the end of their connection.
must only panic explicitly

import ./seat { StationId }

// A base station that has been read this much further hadn't closed when the wait began, or had too
// much unread. Without a limit, one that sends faster than it's read could keep another waiting
// forever.
const max_unread = 800 << 10

// How much has been read from a connection since it became the base station.
data Input { station: StationId = 0, size: Size = 0 }

// How far the relay had got at some moment. The time is from a clock that stops during a lag.
pub type Progress { pub readonly time: MonotonicTime, input: Input }

// Whether a wait that began at `start` has had its time, or shouldn't be given any more.
pub fn Progress.ends_wait(self, start: Progress, timeout: Duration) -> Bool {
  earlier = if @input.station == start.input.station { start.input.size } else { 0 }
  @time - start.time >= timeout or @input.size - earlier > max_unread
}

pub type Lag {
  total: Duration = 0s,          // All the lags that have ended.
  since: MonotonicTime? = none,  // When the present one began.
  input: Input = Input {},       // That of the last station to have frames forwarded.
}

pub fn Lag.new() -> Lag { Lag {} }

// Call this when a station's frames are forwarded.
pub fn Lag.begin(edit self, station: StationId, now: MonotonicTime) {
  if @input.station != station { @input = Input { station } }
  @since = @since else now
}

// Call this when a station reads, has nothing to read, or leaves. Another's lag goes on.
pub fn Lag.end(edit self, station: StationId, read_size: Size, now: MonotonicTime) {
  if @input.station != station { return }
  @input.size = Size.of(@input.size + read_size) else panic("no station sends 2^56 bytes")
  if @since.take() is some(since) { @total += now - since }
}

pub fn Lag.progress(self, now: MonotonicTime) -> Progress {
  Progress { time: (@since else now) - @total, input: @input }
}
