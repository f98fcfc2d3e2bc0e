// Finds the good frames in a stream that arrives in pieces and may be corrupt.
import ./frame { Frame, is_frame, is_unfinished, starts_with_frame, stated_size }

// The good frames in a whole stream: take a frame wherever one starts, and otherwise move on a
// byte.
pub spec fn frames_in(stream: [u8]) -> [[u8]] {
  if stream.size == 0 { return [] }
  if not starts_with_frame(stream) { return frames_in(stream[1..]) }
  [stream[..stated_size(stream)]] + frames_in(stream[stated_size(stream)..])
}

pub spec fn bytes_of(frames: [Frame]) -> [[u8]] { frames.map(found => found.bytes[..]) }

pub spec fn size_of(frames: [Frame]) -> Int { frames.sum(found => found.bytes.size) }

// Whether a frame may still be arriving at this place, which isn't inside any good frame.
spec fn may_be_arriving(bytes: [u8], at: Int) -> Bool {
  0 <= at <= bytes.size and is_unfinished(bytes[at..]) and every earlier in 0..at {
    if starts_with_frame(bytes[earlier..]) { earlier + stated_size(bytes[earlier..]) <= at }
  }
}

pub type Scanner {
  pub readonly pending: List<u8> = [],  // The beginning of what may be a frame.
  pub readonly skipped: Size = 0,       // How many bytes turned out not to be in a good frame.
}
  claim is_unfinished(@pending)

pub fn Scanner.new() -> Scanner { Scanner {} }

// Takes the next piece of the stream, and returns the frames that it completes.
pub fn Scanner.feed(edit self, piece: [u8]) -> List<Frame> {
  claim frames_in(old @pending + piece) == bytes_of(result) + frames_in(@pending)
  claim if starts_with_frame(old @pending + piece) { not result.is_empty() }

  // Whatever comes next, it makes no difference where the stream was cut into pieces.
  claim every future: List<u8> {
    frames_in(old @pending + piece + future) == bytes_of(result) + frames_in(@pending + future)
  }

  // Each byte goes out in a frame, waits, or is counted as corrupt.
  claim size_of(result) + @pending.size + @skipped == old @pending.size + old @skipped + piece.size
  claim @skipped >= old @skipped

  // What's kept is the end of the stream, and includes any frame that may still be arriving.
  spec stream = old @pending + piece
  claim @pending.size <= stream.size and @pending == stream[stream.size - @pending.size..]
  claim every at in 0..=stream.size {
    if may_be_arriving(stream, at) { @pending.size >= stream.size - at }
  }

  claim every at in 0..stream.size - @pending.size {
    if starts_with_frame(stream[at..]) { not result.is_empty() }
  }

  @pending.extend(piece)
  var frames = List<Frame>(), at = 0
  loop {
    match take frame.read(@pending[at..]) {
      :whole(found) => {
        at += found.bytes.size
        frames.push(found)
      }
      // Skip only the start byte. The length after it can't be trusted, and may cover good frames.
      :noise => {
        at += 1
        @skipped += 1
      }
      :unfinished => break
    }
  }

  @pending.remove_range(0, at)
  frames
}

// Whether these bytes hold a good frame that ends before the last `recent` of them.
pub spec fn holds_frame(bytes: [u8], recent: Int) -> Bool {
  any at in 0..bytes.size {
    starts_with_frame(bytes[at..]) and at + stated_size(bytes[at..]) + recent <= bytes.size
  }
}

// Whether a frame may still be arriving at this place, and covers no frame but recent ones.
pub spec fn deserves_time(bytes: [u8], at: Int, recent: Int) -> Bool {
  may_be_arriving(bytes, at) and not holds_frame(bytes[at..], recent)
}

// Whether a good frame is waiting behind an unfinished one, and was whole before the last `recent`
// bytes came. What covers it may be a false start, or a real frame with another in its payload, and
// only the rest of its bytes can tell.
pub fn Scanner.is_holding_frames(self, recent: Size = 0) -> Bool {
  claim result == holds_frame(@pending, recent)
  claim if recent == 0 { result == (frames_in(@pending).size > 0) }

  proof holds_frame_if_any_is_found(@pending)
  for at in 0..@pending.size {
    if frame.read(@pending[at..]) is :whole(found)
        and at + found.bytes.size <= @pending.size - recent {
      return true
    }
  }

  false
}

// Returns the good frames that were waiting before the last `recent` bytes came, by taking whatever
// covers them for a false start. An unfinished frame that covers none of those is kept, since it
// may just be slow to arrive.
pub fn Scanner.release(edit self, recent: Size = 0) -> List<Frame> {
  claim bytes_of(result) + frames_in(@pending) == frames_in(old @pending)
  claim not holds_frame(@pending, recent)
  claim if recent == 0 {
    bytes_of(result) == frames_in(old @pending) and frames_in(@pending).size == 0
  }

  claim result.is_empty() == not holds_frame(old @pending, recent)
  claim if result.is_empty() { @pending == old @pending }
  claim size_of(result) + @pending.size + @skipped == old @pending.size + old @skipped
  claim @skipped >= old @skipped

  // A frame that may still be arriving is never given up, unless it covers one that was waiting.
  spec waiting = old @pending
  claim @pending.size <= waiting.size and @pending == waiting[waiting.size - @pending.size..]
  claim every at in 0..=waiting.size {
    if deserves_time(waiting, at, recent) { @pending.size >= waiting.size - at }
  }

  var frames = List<Frame>()
  while @is_holding_frames(recent) and first_frame_start(@pending) is some(start) {
    // Each turn gives up on one false start, and loses no good frame by it.
    invariant bytes_of(frames) + frames_in(@pending) == frames_in(old @pending)
    invariant if frames.is_empty() { @pending == waiting } else { holds_frame(waiting, recent) }
    invariant @pending.size <= waiting.size and @pending == waiting[waiting.size - @pending.size..]

    spec gone = waiting.size - @pending.size
    prove every at in 0..=waiting.size {
      if deserves_time(waiting, at, recent) {
        may_be_arriving(@pending[start..], at - gone - start)
      }
    }

    rest = @pending.split_off(start)
    @pending.clear()
    @skipped += start
    frames.append(@feed(rest))
  }

  frames
}

// Ends the stream, and returns its last good frames.
pub fn Scanner.finish(edit self) -> List<Frame> {
  claim bytes_of(result) == frames_in(old @pending)
  claim size_of(result) + @skipped == old @pending.size + old @skipped and @skipped >= old @skipped

  frames = @release()
  @skipped += @pending.size
  @pending.clear()
  frames
}

fn first_frame_start(bytes: [u8]) -> Size? {
  claim if result is some(at) {
    at < bytes.size
      and starts_with_frame(bytes[at..])
      and frames_in(bytes[at..]) == frames_in(bytes)
      and every earlier in 0..at { not starts_with_frame(bytes[earlier..]) }
  } else {
    frames_in(bytes).size == 0
  }

  for at in 0..bytes.size {
    if frame.read(bytes[at..]) is :whole(_) { return at }
  }

  none
}

proof fn holds_frame_if_any_is_found(bytes: [u8]) {
  claim holds_frame(bytes, 0) == (frames_in(bytes).size > 0)

  if bytes.size > 0 { holds_frame_if_any_is_found(bytes[1..]) }
}

// No good frame is ever passed over, unless it starts inside another good frame.
pub proof fn every_good_frame_is_found(stream: [u8], at: Size) {
  require at <= stream.size and starts_with_frame(stream[at..])
  require every earlier in 0..at {
    if starts_with_frame(stream[earlier..]) { earlier + stated_size(stream[earlier..]) <= at }
  }

  claim frames_in(stream).has(stream[at..at + stated_size(stream[at..])])

  if at > 0 {
    step = if starts_with_frame(stream) { stated_size(stream) } else { 1 }
    every_good_frame_is_found(stream[step..], at - step)
  }
}

// A stream that isn't damaged comes through unchanged, whatever its payloads hold.
pub proof fn clean_stream_is_unchanged(frames: [[u8]]) {
  require every bytes in frames { is_frame(bytes) }
  claim frames_in(frames.flat_map(bytes => bytes)) == frames

  if frames.first() is some(first) {
    rest = frames[1..].flat_map(bytes => bytes)
    prove frames.flat_map(bytes => bytes) == first + rest
    clean_stream_is_unchanged(frames[1..])
  }
}
