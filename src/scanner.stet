// Finds the good frames in a stream that arrives in pieces and may be corrupt.
import ./frame { Frame }

pub type Scanner {
  pending: List<u8> = [],          // The beginning of what may be a frame.
  pub readonly skipped: Size = 0,  // How many bytes turned out not to be in a good frame.
}

pub fn Scanner.new() -> Scanner { Scanner {} }

// Takes the next piece of the stream, and returns the frames that it completes.
pub fn Scanner.feed(edit self, piece: [u8]) -> List<Frame> {
  @pending.extend(piece)
  var frames = List<Frame>(), at = 0
  loop {
    match take frame.read(@pending[at..]) {
      :whole(found) => {
        at += found.bytes.size
        frames.push(found)
      }
      // Skip only the start byte. The length after it can't be trusted, and may cover good frames.
      :noise => {
        at += 1
        @skipped += 1
      }
      :unfinished => break
    }
  }

  @pending.remove_range(0, at)
  frames
}

// Whether a good frame is waiting behind an unfinished one. That one may be a false start, or a
// real frame with another in its payload, and only the rest of its bytes can tell.
pub fn Scanner.is_holding_frames(self) -> Bool { first_frame_start(@pending) is not none }

// Returns the good frames that are waiting, by taking whatever covers them for a false start. An
// unfinished frame that covers none is kept, since it may just be slow to arrive.
pub fn Scanner.release(edit self) -> List<Frame> {
  var frames = List<Frame>()
  while first_frame_start(@pending) is some(start) {
    @pending.remove_range(0, start)
    @skipped += start
    frames.append(@feed([]))
  }

  frames
}

// Ends the stream, and returns its last good frames.
pub fn Scanner.finish(edit self) -> List<Frame> {
  frames = @release()
  @skipped += @pending.size
  @pending.clear()
  frames
}

fn first_frame_start(bytes: [u8]) -> Size? {
  for at in 0..bytes.size {
    if frame.read(bytes[at..]) is :whole(_) { return at }
  }

  none
}
