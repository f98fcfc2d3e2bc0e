// Finds the good frames in a stream that arrives in pieces and may be corrupt.
import ./frame { Frame }

pub type Scanner {
  pending: List<u8> = [],          // The beginning of what may be a frame.
  pub readonly skipped: Size = 0,  // How many bytes turned out not to be in a good frame.
}

pub fn Scanner.new() -> Scanner { Scanner {} }

// Takes the next piece of the stream, and returns the frames that it completes.
pub fn Scanner.feed(edit self, piece: [u8]) -> List<Frame> {
  @pending.extend(piece)
  var frames = List<Frame>(), at = 0
  loop {
    match take frame.read(@pending[at..]) {
      :whole(found) => {
        at += found.bytes.size
        frames.push(found)
      }
      // Skip only the start byte. The length after it can't be trusted, and may cover good frames.
      :noise => {
        at += 1
        @skipped += 1
      }
      :unfinished => break
    }
  }

  @pending.remove_range(0, at)
  frames
}
