// A scanner that knows when to give up on an unfinished frame that has good frames behind it.
import ./frame { Frame }
import ./scanner { Scanner, bytes_of, deserves_time, frames_in, holds_frame }

// How long good frames wait behind an unfinished one before it's taken for a false start.
// Corrections usually come once a second, so these still go out before the next ones are due.
const hold_time = 500ms

// Each byte that arrives meanwhile adds about what it takes at 9600 baud, so that a real frame
// isn't given up while it's still coming over a slow link. A start covers only a second's worth of
// bytes.
const byte_time = 1ms

// Good frames have been waiting since this time, and `recent` more bytes have arrived meanwhile.
pub data Hold { since: MonotonicTime, recent: Size = 0 }

fn Hold.deadline(self) -> MonotonicTime { @since + (hold_time + byte_time * @recent) }

pub type TimedScanner { pub readonly scanner: Scanner = Scanner(), pub readonly hold: Hold? = none }
  // The time is running exactly when good frames are waiting, so none can be forgotten.
  claim (@hold is not none) == holds_frame(@scanner.pending, 0)
  claim if @hold is some(hold) { holds_frame(@scanner.pending, hold.recent) }

// Whether good frames have waited for half a second, and a millisecond for each byte since.
pub spec fn TimedScanner.is_due(self, now: MonotonicTime) -> Bool {
  @hold is some(hold) and now >= hold.since + (500ms + 1ms * hold.recent)
}

pub fn TimedScanner.new() -> TimedScanner { TimedScanner {} }

// Takes the next piece of the stream, and returns the frames that it completes.
pub fn TimedScanner.feed(edit self, piece: [u8], now: MonotonicTime) -> List<Frame> {
  claim every future: List<u8> {
    frames_in(old @scanner.pending + piece + future)
      == bytes_of(result) + frames_in(@scanner.pending + future)
  }

  // Input never starts the time again for a frame that's still waiting.
  claim if old @hold is some(hold) and holds_frame(@scanner.pending, hold.recent + piece.size) {
    @hold == Hold { since: hold.since, recent: hold.recent + piece.size }
  } else {
    @hold is none or @hold == Hold { since: now }
  }

  frames = @scanner.feed(piece)
  @hold = if @hold is some(hold) and @scanner.is_holding_frames(hold.recent + piece.size) {
    Hold { since: hold.since, recent: hold.recent + piece.size }
  } else {
    new_hold(@scanner, now)
  }

  frames
}

// When `release` is next due, if any frames are waiting.
pub fn TimedScanner.deadline(self) -> MonotonicTime? {
  claim (result is none) == (@hold is none)
  claim if result is some(time) {
    @hold is some(hold) and time == hold.since + (500ms + 1ms * hold.recent)
  }

  @hold.map(hold => hold.deadline())
}

// Returns the frames that have waited long enough, and any that follow straight on from them.
pub fn TimedScanner.release(edit self, now: MonotonicTime) -> List<Frame> {
  // Nothing is given up before it's due, and after that the wait is over.
  claim result.is_empty() == not (old self).is_due(now)
  claim if result.is_empty() { identical(self, old self) }
  claim if old @hold is some(hold) and not result.is_empty() {
    not holds_frame(@scanner.pending, hold.recent)
      and (@hold is none or @hold == Hold { since: now })
  }

  // No good frame is lost, and nor is an unfinished one that covers none of those that are due.
  spec waiting = old @scanner.pending
  claim bytes_of(result) + frames_in(@scanner.pending) == frames_in(waiting)
  claim @scanner.pending.size <= waiting.size
    and @scanner.pending == waiting[waiting.size - @scanner.pending.size..]
  claim every at in 0..=waiting.size {
    if old @hold is some(hold) and deserves_time(waiting, at, hold.recent) {
      @scanner.pending.size >= waiting.size - at
    }
  }

  hold = @hold else return []
  if now < hold.deadline() { return [] }
  frames = @scanner.release(hold.recent)
  @hold = new_hold(@scanner, now)
  frames
}

// Ends the stream, and returns its last good frames.
pub fn TimedScanner.finish(edit self) -> List<Frame> {
  claim bytes_of(result) == frames_in(old @scanner.pending)

  @hold = none
  @scanner.finish()
}

fn new_hold(scanner: Scanner, now: MonotonicTime) -> Hold? {
  if scanner.is_holding_frames() { Hold { since: now } } else { none }
}
