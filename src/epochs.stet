// Divides the backlog's frames into epochs, and chooses the one that a rover may begin. An epoch is
// the burst of frames for one measurement. Payloads aren't decoded, so it's a guess from timing.
must only panic explicitly

import ./backlog { Backlog, Batch, sum_splits }
import ./frame { Frame }
import ./seat { StationId }

// A stream with no gaps in it is still cut into epochs, by these two limits.
const max_duration = 1s
const max_size = 4096

pub data Timing { max_age: Duration, gap: Duration }

// The frames numbered `start..end`, which all came from one connection.
pub data Epoch {
  start: Size,
  end: Size,
  size: Size,  // In bytes.
  station: StationId,
  first_frame: MonotonicTime,
  last_frame: MonotonicTime,
}

pub type Epochs {
  pub readonly timing: Timing,

  // Those that still have a frame in the backlog. The last is the present one, and may grow.
  pub readonly queued: Deque<Epoch> = Deque(),

  // Every frame that was ever added, and whether it began an epoch.
  pub readonly frames: ProofOnly<List<Frame>> = proof_only([]),
  pub readonly is_first: ProofOnly<List<Bool>> = proof_only([]),
}
  claim @is_first.size == @frames.size

  // The epochs follow one another, up to the newest frame.
  claim (@queued.last()?.end else 0) == @frames.size
  claim every at in 1..@queued.size { @queued[at - 1].end == @queued[at].start }
  claim every later in 0..@queued.size {
    every earlier in 0..later { @queued[earlier].end <= @queued[later].start }
  }

  claim every at in 0..@queued.size { @queued[at].matches(@frames, @is_first) }

// Whether these frames have such an epoch, and it's no larger than a batch.
spec fn Epoch.matches(self, frames: [Frame], is_first: [Bool]) -> Bool {
  @start < @end <= frames.size == is_first.size
    and is_first[@start]
    and (every number in @start + 1..@end { not is_first[number] })
    and @size == frames[@start..@end].sum(found => found.bytes.size)
    and @size <= 4096
}

// Whether these are the epochs of all the frames in a backlog.
pub spec fn Epochs.describes(self, backlog: Backlog) -> Bool {
  @frames == backlog.history and (@queued.first()?.start else 0) <= backlog.oldest()
}

// Whether the frames `start..end` all continue one epoch, and are all that has come of it.
pub spec fn Epochs.is_rest(self, start: Int, end: Int) -> Bool {
  0 <= start <= end <= @is_first.size
    and (every number in start..end { not @is_first[number] })
    and (end == @is_first.size or @is_first[end])
}

// Whether an epoch is at `wanted` or later, still has its first frame, and is young enough.
pub spec fn Epochs.may_begin(
  self,
  epoch: Epoch,
  backlog: Backlog,
  wanted: Int,
  now: MonotonicTime,
) -> Bool {
  epoch.start >= wanted
    and epoch.start >= backlog.oldest()
    and now - epoch.first_frame <= @timing.max_age
}

// Whether a batch is all that has come of the oldest epoch that may be begun, or is empty if
// there's none.
pub spec fn Epochs.is_choice(
  self,
  batch: Batch,
  backlog: Backlog,
  wanted: Int,
  now: MonotonicTime,
) -> Bool {
  is_clock_steady = every later in 0..@queued.size {
    every earlier in 0..later { @queued[earlier].first_frame <= @queued[later].first_frame }
  }

  is_whole_and_fresh = any at in 0..@queued.size {
    epoch = @queued[at]
    batch.start == epoch.start
      and batch.end == epoch.end
      and @may_begin(epoch, backlog, wanted, now)
  }

  is_oldest = every at in 0..@queued.size {
    if @may_begin(@queued[at], backlog, wanted, now) { batch.start <= @queued[at].start }
  }

  (is_whole_and_fresh or batch.start == batch.end == backlog.end)
    and (is_oldest or not is_clock_steady)
}

pub fn Epochs.new(timing: Timing) -> Epochs { Epochs { timing } }

// Call this just before a frame is added to the backlog. It returns whether that begins an epoch.
pub fn Epochs.add(
  edit self,
  backlog: Backlog,
  newest: Frame,
  station: StationId,
  now: MonotonicTime,
) -> Bool {
  proved require @describes(backlog)
  claim result
    == ((old @queued).last() is not some(present)
      or now - present.last_frame >= @timing.gap
      or now - present.first_frame >= 1s
      or station != present.station
      or present.size + newest.bytes.size > 4096)

  claim @frames == old @frames + [newest] and @is_first == old @is_first + [result]
  claim @timing == old @timing
  claim @queued.first() is some(first) and first.start <= backlog.oldest()
  claim @queued.last() is some(present) and present.station == station and present.last_frame == now

  // An epoch's age is counted from its first frame, whatever comes later.
  claim every at in 0..@queued.size {
    epoch = @queued[at]
    if result and at == @queued.size - 1 {
      epoch.first_frame == now
    } else {
      (old @queued).get(at) is some(before)
        and epoch.start == before.start
        and epoch.first_frame == before.first_frame
    }
  }

  size = newest.bytes.size
  begins = @queued.last() is not some(present)
    or now - present.last_frame >= @timing.gap
    or now - present.first_frame >= max_duration
    or station != present.station
    or present.size + size > max_size

  // The new frame changes nothing about the epochs that are already there.
  prove every at in 0..@queued.size {
    @queued[at].matches(@frames + [newest], @is_first + [begins])
  }

  var grown = if begins {
    Epoch {
      start: backlog.end,
      end: backlog.end,
      size: 0,
      station,
      first_frame: now,
      last_frame: now,
    }
  } else {
    @queued.pop_back() else panic("only the first frame has no epoch before it")
  }

  grown.end += 1
  grown.size += size
  grown.last_frame = now
  @frames = proof_only(@frames + [newest])
  @is_first = proof_only(@is_first + [begins])
  prove grown.matches(@frames, @is_first)
  @queued.push_back(grown)
  begins
}

// Forgets the epochs that have no frame left in the backlog.
pub fn Epochs.trim(edit self, backlog: Backlog) {
  proved require @describes(backlog)
  claim @describes(backlog)
  claim identical(self, Epochs { ..old self, queued: @queued })
  claim @queued.stand_in() == (old @queued).stand_in().last_items(@queued.size)

  while @queued.first() is some(first) and first.end <= backlog.start() {
    invariant @describes(backlog) and @queued.size <= (old @queued).size
    invariant @queued.stand_in() == (old @queued).stand_in()[(old @queued).size - @queued.size..]
    invariant (@queued.last()?.end else 0) == @frames.size

    @queued.pop_front()
  }
}

// Returns all that has come of the oldest epoch that starts at `wanted` or later, is young enough,
// and still has its first frame. If there's none, the batch is an empty one at the backlog's end.
pub fn Epochs.next(self, backlog: Backlog, wanted: Size, now: MonotonicTime) -> Batch {
  proved require @describes(backlog)
  claim backlog.has_batch(result) and @is_choice(result, backlog, wanted, now)

  // A large queue holds hours of epochs, so this is a binary search.
  from = max(wanted, backlog.start())
  var low = 0, high = @queued.size
  while low < high {
    invariant high == @queued.size or @may_begin(@queued[high], backlog, wanted, now)
    invariant low == 0 or not @may_begin(@queued[low - 1], backlog, wanted, now)

    middle = (low + high) / 2
    tried = @queued[middle]
    if tried.start >= from and now - tried.first_frame <= @timing.max_age {
      high = middle
    } else {
      low = middle + 1
    }
  }

  epoch = @queued.get(low) else return backlog.batch_from(backlog.end)
  backlog.batch_from(epoch.start, until: epoch.end)
}

// What's left of the present epoch fits in the backlog, and in one batch.
pub proof fn rest_fits(epochs: Epochs, backlog: Backlog, wanted: Size) {
  require epochs.describes(backlog) and epochs.is_rest(wanted, backlog.end)
  claim backlog.has_in_one_batch(wanted)

  if epochs.queued.last() is some(present) {
    sum_splits(epochs.frames, present.start, wanted, present.end)
  }
}
