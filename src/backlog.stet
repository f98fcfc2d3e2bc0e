// The newest frames, which all the rovers share. Frames are numbered as they arrive, and a rover's
// queue is just the number of the next one that it wants. Nothing here knows about any rover, so a
// slow one can't hold up the base station or cost another rover a frame.
import ./frame { Frame }

// The most that a rover takes at a time. It keeps what it has taken, however far behind it falls.
pub const max_batch_size = 4096

// The most bytes that may wait for a rover.
pub type Capacity = Int where max_batch_size <= it <= 1 << 26

pub type Backlog {
  capacity: Capacity,
  frames: Deque<Frame> = Deque(),
  size: Size = 0,     // The bytes in `frames`.
  dropped: Size = 0,  // How many frames have been dropped, and so the number of the oldest left.
}

pub fn Backlog.new(capacity: Capacity) -> Backlog { Backlog { capacity } }

// The number that the next frame to arrive will get.
pub fn Backlog.end(self) -> Size { @dropped + @frames.size }

// Adds a frame, and drops as few of the oldest as it takes to make room.
pub fn Backlog.add(edit self, take newest: Frame) {
  while @size + newest.bytes.size > @capacity {
    oldest = @frames.pop_front() else panic("an empty backlog has room for any frame")
    @size -= oldest.bytes.size
    @dropped += 1
  }

  @size += newest.bytes.size
  @frames.push_back(newest)
}

// The frames numbered `start..end`, joined together.
pub data Batch { start: Size, end: Size, bytes: List<u8> }

// Returns the oldest frames that are left, from number `wanted` on.
pub fn Backlog.batch_from(self, wanted: Size) -> Batch {
  start = max(wanted, @dropped)
  var end = start, bytes = List<u8>()
  while @frames.get(end - @dropped) is some(next) {
    if bytes.size + next.bytes.size > max_batch_size { break }
    bytes.extend(next.bytes)
    end += 1
  }

  Batch { start, end, bytes }
}
