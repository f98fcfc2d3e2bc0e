// A scanner that knows when to give up on an unfinished frame that has good frames behind it.
import ./frame { Frame }
import ./scanner { Scanner }

// How long good frames wait behind an unfinished one before it's taken for a false start.
// Corrections usually come once a second, so these still go out before the next ones are due.
const hold_time = 500ms

// Good frames have been waiting since this time, and `recent` more bytes have arrived meanwhile.
pub data Hold { since: MonotonicTime, recent: Size = 0 }

pub type TimedScanner { pub readonly scanner: Scanner = Scanner(), pub readonly hold: Hold? = none }

pub fn TimedScanner.new() -> TimedScanner { TimedScanner {} }

// Takes the next piece of the stream, and returns the frames that it completes.
pub fn TimedScanner.feed(edit self, piece: [u8], now: MonotonicTime) -> List<Frame> {
  frames = @scanner.feed(piece)

  // Only a frame going out restarts the time, or a trickle of input could put it off for long.
  @hold = if @hold is some(hold) and frames.is_empty() {
    Hold { since: hold.since, recent: hold.recent + piece.size }
  } else {
    new_hold(@scanner, now)
  }

  frames
}

// When `release` is next due, if any frames are waiting.
pub fn TimedScanner.deadline(self) -> MonotonicTime? { @hold.map(hold => hold.since + hold_time) }

// Returns the frames that have waited long enough, and any that follow straight on from them.
pub fn TimedScanner.release(edit self, now: MonotonicTime) -> List<Frame> {
  hold = @hold else return []
  if now - hold.since < hold_time { return [] }
  frames = @scanner.release(hold.recent)
  @hold = new_hold(@scanner, now)
  frames
}

// Ends the stream, and returns its last good frames.
pub fn TimedScanner.finish(edit self) -> List<Frame> {
  @hold = none
  @scanner.finish()
}

fn new_hold(scanner: Scanner, now: MonotonicTime) -> Hold? {
  if scanner.is_holding_frames() { Hold { since: now } } else { none }
}
