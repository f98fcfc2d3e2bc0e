import ./samples { framed, header }

fn bytes_in(frames: [Frame]) -> List<List<u8>> { frames.map(found => found.bytes) }

test "each false start is given up when its time is over, and no sooner" {
  var timed = TimedScanner()
  start = Clock.monotonic()
  expect timed.feed(header(1023), start - 1m).is_empty() and timed.deadline() is none
  expect timed.feed(framed("one"), start).is_empty()
  expect timed.deadline() == start + 500ms

  // These twelve bytes add a millisecond each.
  expect timed.feed(header(1023) + framed("two"), start + 400ms).is_empty()
  expect timed.deadline() == start + 512ms
  expect timed.release(start + 511ms).is_empty()
  expect bytes_in(timed.release(start + 512ms)) == [framed("one")]
  expect timed.release(start + 1011ms).is_empty()
  expect bytes_in(timed.release(start + 1012ms)) == [framed("two")]
  expect timed.deadline() is none
}

test "a frame that's completed while it waits behind a false start comes out whole" {
  var timed = TimedScanner()
  start = Clock.monotonic()
  outer = framed(framed("inner") + "rest".bytes)
  expect timed.feed(header(1023) + outer[..16], start).is_empty()
  expect timed.feed(outer[16..], start + 100ms).is_empty()
  expect bytes_in(timed.release(start + 505ms)) == [outer]
}

// Gives up on whatever has come due, as a station's handler does, and then takes the next piece.
fn TimedScanner.receive(edit self, piece: [u8], now: MonotonicTime) -> List<List<u8>> {
  var frames = List<Frame>()
  while @deadline() is some(due) and due < now { frames.append(@release(due)) }
  bytes_in(frames + @feed(piece, now))
}

type Padding = Int where 0 <= it <= 500
type PieceSize = Int where 1 <= it <= 400

test "an undamaged stream at 9600 baud comes through unchanged, wherever it holds other frames" (
  paddings: List<(Padding, Padding)>,
  size: PieceSize,
) {
  frames = paddings.map(((before, after)) => {
    framed(List.filled(before, u8(0)) + framed("inner") + List.filled(after, u8(0)))
  })

  largest = framed(framed("") + List.filled(1017, u8(0)))

  var timed = TimedScanner(), now = Clock.monotonic(), found = List<List<u8>>()
  for piece in (frames.join([]) + largest).chunks(size) {
    now += 1s * piece.size / 960
    found.append(timed.receive(piece, now))
  }

  expect found == frames + [largest]
}
