import ./samples { framed, header }

fn bytes_in(frames: [Frame]) -> List<List<u8>> { frames.map(found => found.bytes) }

test "each false start is given up half a second after a frame last went out, and no sooner" {
  var timed = TimedScanner()
  start = Clock.monotonic()
  expect timed.feed(header(1023), start - 1m).is_empty() and timed.deadline() is none
  expect timed.feed(framed("one"), start).is_empty()
  expect timed.feed(header(1023) + framed("two"), start + 400ms).is_empty()
  expect timed.deadline() == start + 500ms
  expect timed.release(start + 499ms).is_empty()
  expect bytes_in(timed.release(start + 500ms)) == [framed("one")]
  expect timed.release(start + 999ms).is_empty()
  expect bytes_in(timed.release(start + 1s)) == [framed("two")]
  expect timed.deadline() is none
}

test "a frame that's completed while it waits behind a false start comes out whole" {
  var timed = TimedScanner()
  start = Clock.monotonic()
  outer = framed(framed("inner") + "rest".bytes)
  expect timed.feed(header(1023) + outer[..16], start).is_empty()
  expect timed.feed(outer[16..], start + 100ms).is_empty()
  expect bytes_in(timed.release(start + 500ms)) == [outer]
}
