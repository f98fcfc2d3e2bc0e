// Divides the backlog's frames into epochs, and chooses the one that a rover may begin. An epoch is
// the burst of frames for one measurement. Payloads aren't decoded, so it's a guess from timing.
must only panic explicitly

import ./backlog { Backlog, Batch }
import ./seat { StationId }

// A stream with no gaps in it is still cut into epochs, by these two limits.
const max_duration = 1s
const max_size = 4096

pub data Timing { max_age: Duration, gap: Duration }

// The frames numbered `start..end`, which all came from one connection.
pub data Epoch {
  start: Size,
  end: Size,
  size: Size,  // In bytes.
  station: StationId,
  first_frame: MonotonicTime,
  last_frame: MonotonicTime,
}

pub type Epochs {
  timing: Timing,

  // Those that still have a frame in the backlog. The last is the present one, and may grow.
  queued: Deque<Epoch> = Deque(),
}

pub fn Epochs.new(timing: Timing) -> Epochs { Epochs { timing } }

// Call this just before a frame of this size is added to the backlog. It returns whether the frame
// begins an epoch.
pub fn Epochs.add(
  edit self,
  backlog: Backlog,
  size: Size,
  station: StationId,
  now: MonotonicTime,
) -> Bool {
  while @queued.first() is some(first) and first.end <= backlog.oldest() { @queued.pop_front() }

  end = backlog.end + 1
  if edit @queued.last() is some(present)
      and now - present.last_frame < @timing.gap
      and now - present.first_frame < max_duration
      and station == present.station
      and present.size + size <= max_size {
    present = Epoch { ..present, end, size: present.size + size, last_frame: now }
    return false
  }

  @queued.push_back(Epoch {
    start: backlog.end,
    end,
    size,
    station,
    first_frame: now,
    last_frame: now,
  })

  true
}

// Returns all that has come of the oldest epoch that starts at `wanted` or later, is young enough,
// and still has its first frame. If there's none, the batch is an empty one at the backlog's end.
pub fn Epochs.next(self, backlog: Backlog, wanted: Size, now: MonotonicTime) -> Batch {
  // A large queue holds hours of epochs, so this is a binary search.
  from = max(wanted, backlog.oldest())
  var low = 0, high = @queued.size
  while low < high {
    middle = (low + high) / 2
    tried = @queued[middle]
    if tried.start >= from and now - tried.first_frame <= @timing.max_age {
      high = middle
    } else {
      low = middle + 1
    }
  }

  epoch = @queued.get(low) else return backlog.batch_from(backlog.end)
  backlog.batch_from(epoch.start, until: epoch.end)
}
