import ./samples { numbered }
import ./frame

// A backlog and its epochs, with a gap of 0.2 s and an age limit of 1.5 s.
type Stream { backlog: Backlog, epochs: Epochs, now: MonotonicTime }

fn Stream.new() -> Stream {
  epochs = Epochs(Timing { max_age: 1500ms, gap: 200ms })
  Stream { backlog: Backlog(5000), epochs, now: Clock.monotonic() }
}

// Returns whether the frame begins an epoch.
fn Stream.add(edit self, delay: Duration, size: Size = 336, station: StationId = 1) -> Bool {
  @now += delay
  :whole(found) = frame.read(numbered(@backlog.end, size)) else panic("not a frame")
  is_first = @epochs.add(@backlog, found, station, @now)
  @backlog.add(found)
  @epochs.trim(@backlog)
  is_first
}

fn Stream.next(self, wanted: Size, delay: Duration = 0s) -> (Int, Int) {
  batch = @epochs.next(@backlog, wanted, @now + delay)
  (batch.start, batch.end)
}

test "the first frame begins an epoch, and so does one after the gap" {
  var stream = Stream()
  expect [0s, 0s, 200ms - 1us, 200ms].map(delay => stream.add(delay)) == [true, false, false, true]
}

test "an epoch lasts for less than a second" {
  var stream = Stream()
  expect stream.add(0s)
  for _ in 0..9 { expect not stream.add(100ms) }
  expect not stream.add(100ms - 1us)
  expect stream.add(1us)
}

test "a frame from another connection begins an epoch" {
  var stream = Stream()
  expect [1, 2, 2, 1].map(station => stream.add(0s, station: station)) == [true, true, false, true]
}

test "an epoch holds 4,096 bytes, and no more" {
  last_size = each(1024, 1025)
  var stream = Stream()
  for _ in 0..3 { _ = stream.add(0s, 1024) }
  expect stream.add(0s, last_size) == (last_size == 1025)
}

test "the next epoch is the oldest whole one that's young enough" {
  var stream = Stream()
  expect stream.next(0) == (0, 0)
  for delay in [0s, 100ms, 900ms, 100ms] { _ = stream.add(delay) }
  expect stream.next(0, 400ms) == (0, 2)
  expect stream.next(0, 400ms + 1us) == (2, 4)
  expect stream.next(0, 1400ms + 1us) == (4, 4)
  expect stream.next(1) == (2, 4)
  expect stream.next(3) == (4, 4)
}

test "an epoch whose first frame no longer fits is skipped whole, and is then forgotten" {
  var stream = Stream()
  for number in 0..48 { _ = stream.add(0s, station: number / 4) }
  expect stream.backlog.start() == 34
  expect stream.next(0) == (36, 40)
  expect stream.epochs.queued.size == 4
}
