// The newest frames, which all the rovers share. Frames are numbered as they arrive, and a rover's
// queue is just the number of the next one that it wants. Nothing here knows about any rover, so a
// slow one can't hold up the base station or cost another rover a frame.
must only panic explicitly

import ./frame { Frame }

// The most that a rover takes at a time. It keeps what it has taken, however far behind it falls.
pub const max_batch_size = 4096

// The most bytes that may wait for a rover.
pub type Capacity = Int where max_batch_size <= it <= 1 << 26

pub type Backlog {
  capacity: Capacity,
  frames: Deque<Frame> = Deque(),
  size: Size = 0,              // The bytes in `frames`.
  pub readonly end: Size = 0,  // The number that the next frame will get.

  // Every frame that was ever added.
  pub readonly history: ProofOnly<List<Frame>> = proof_only([]),
}
  // It holds the newest frames, and as many of them as fit.
  claim @frames.size <= @end == @history.size
  claim @frames.stand_in() == @history[@end - @frames.size..]
  claim @size == @frames.stand_in().sum(kept => kept.bytes.size) and @size <= @capacity
  claim if @frames.size < @end {
    @size + @history[@end - @frames.size - 1].bytes.size > @capacity
  }

  // A frame's number never changes.
  claim every method { (old @history).is_prefix_of(@history) }

pub fn Backlog.new(capacity: Capacity) -> Backlog { Backlog { capacity } }

// Adds a frame, and drops as few of the oldest as it takes to make room.
pub fn Backlog.add(edit self, take newest: Frame) {
  claim @history == old @history + [newest] and @oldest() >= (old self).oldest()

  while @size + newest.bytes.size > @capacity {
    oldest = @frames.pop_front() else panic("an empty backlog has room for any frame")
    @size -= oldest.bytes.size
  }

  @size += newest.bytes.size
  @history = proof_only(@history + [newest])
  @end += 1
  @frames.push_back(newest)
}

// The number of the oldest frame that's left.
pub spec fn Backlog.oldest(self) -> Int { @end - @frames.size }

pub fn Backlog.start(self) -> Int {
  claim result == @oldest()

  @end - @frames.size
}

// The frames numbered `start..end`, joined together.
pub data Batch { start: Size, end: Size, bytes: List<u8> }

// Whether a batch holds just the frames that its numbers say.
pub spec fn Backlog.has_batch(self, batch: Batch) -> Bool {
  batch.start <= batch.end <= @history.size
    and batch.bytes == @history[batch.start..batch.end].flat_map(found => found.bytes)
}

pub proof fn still_has_batch(before: Backlog, after: Backlog, batch: Batch) {
  require before.has_batch(batch) and before.history.is_prefix_of(after.history)
  claim after.has_batch(batch)
}

// Whether the frames from number `wanted` on are few enough for one batch, and so for any backlog.
pub spec fn Backlog.has_in_one_batch(self, wanted: Int) -> Bool {
  0 <= wanted <= @history.size
    and @history[wanted..].sum(waiting => waiting.bytes.size) <= max_batch_size
}

// Returns all the frames from number `wanted` on.
pub fn Backlog.all_from(self, wanted: Size) -> Batch {
  proved require @has_in_one_batch(wanted)
  claim @has_batch(result) and result.start == wanted and result.end == @end

  proof sum_splits(@history, wanted, @oldest() - 1, @end)
  @batch_from(wanted)
}

// A rover whose waiting frames fit in the queue has lost none, whatever other rovers have done.
pub proof fn keeping_up_loses_nothing(backlog: Backlog, wanted: Size) {
  require wanted <= backlog.end
  require backlog.history[wanted..].sum(waiting => waiting.bytes.size) <= backlog.capacity
  claim backlog.batch_from(wanted).start == wanted
}

pub proof fn sum_splits(frames: [Frame], start: Int, middle: Int, end: Int) {
  claim if 0 <= start <= middle <= end <= frames.size {
    frames[start..end].sum(found => found.bytes.size)
        == frames[start..middle].sum(found => found.bytes.size)
          + frames[middle..end].sum(found => found.bytes.size)
      and frames[start..middle].sum(found => found.bytes.size) >= 0
      and frames[middle..end].sum(found => found.bytes.size) >= 0
  }
}

// Returns the oldest frames that are left, from number `wanted` on, and before number `until`.
pub fn Backlog.batch_from(self, wanted: Size, until: Int = Int.max_value()) -> Batch {
  claim result.start == max(wanted, @oldest())
  claim if wanted <= @history.size { @has_batch(result) }
  claim if wanted < @history.size and result.start < until { result.start < result.end }
  claim result.bytes.size <= max_batch_size

  // It stops only where it was asked to, or where the next frame wouldn't fit.
  spec stop = min(until, @end)
  claim if result.start <= stop { result.end <= stop }
  claim if result.start <= stop
      and @history[result.start..stop].sum(asked => asked.bytes.size) <= max_batch_size {
    result.end == stop
  }

  oldest = @start()
  start = max(wanted, oldest)
  var end = start, bytes = List<u8>()
  while end < until and @frames.get(end - oldest) is some(next) {
    invariant if start <= stop {
      start <= end <= stop and bytes.size == @history[start..end].sum(asked => asked.bytes.size)
    }

    proof sum_splits(@history, start, end, end + 1)
    proof sum_splits(@history, start, end + 1, stop)
    if bytes.size + next.bytes.size > max_batch_size { break }
    bytes.extend(next.bytes)
    end += 1
  }

  Batch { start, end, bytes }
}
