import ./samples { framed, good_frames, header }

fn bytes_in(frames: [Frame]) -> List<List<u8>> { frames.map(found => found.bytes) }

fn scan_in_pieces(stream: [u8], piece_size: Int) -> List<List<u8>> {
  var scanner = Scanner(), found = List<List<u8>>()
  for piece in stream.chunks(piece_size) { found.append(bytes_in(scanner.feed(piece))) }
  found
}

test "noise between frames is skipped and counted" {
  var scanner = Scanner()
  found = scanner.feed(concat(["noise", framed("one"), "more", framed("two")]))
  expect bytes_in(found) == [framed("one"), framed("two")]
  expect scanner.skipped == 9
}

test "the good frames that a false start covers are found, wherever its length ends" {
  frames = [framed("one"), framed("two"), framed(List.filled(40, u8(0)))]
  stream = header(each(0..60)) + frames.join([])
  expect scan_in_pieces(stream, each(1, 7, 100)) == frames
}

test "a frame inside a good frame's payload is just payload" {
  outer = framed(concat(["before", framed("inner"), "after"]))
  expect scan_in_pieces(outer, each(1..30)) == [outer]
}

test "frames behind several false starts are released together, and a slow frame is kept" {
  var scanner = Scanner()
  slow = framed("slow")
  stream = concat([header(1000), framed("one"), header(900), framed("two"), slow[..5]])
  expect scanner.feed(stream).is_empty() and scanner.is_holding_frames()
  expect bytes_in(scanner.release()) == [framed("one"), framed("two")]
  expect not scanner.is_holding_frames() and scanner.release().is_empty()
  expect bytes_in(scanner.feed(slow[5..])) == [slow]
  expect scanner.skipped == 6
}

type Payload = List<u8> where it.size <= 300
type Length = Int where 0 <= it <= 1023
type PieceSize = Int where 1 <= it <= 2048

type Part =
  | good(Payload)
  | nested(Payload)
  | noise(Payload)
  | false_start(Length)
  | start_byte
  | cut_short(Payload, Length)
  | flipped(Payload, Length)

fn Part.bytes(self) -> List<u8> {
  match self {
    :good(payload) => framed(payload)
    :nested(payload) => framed(framed(payload))
    :noise(bytes) => bytes
    :false_start(length) => header(length)
    :start_byte => [0xd3]
    :cut_short(payload, at) => framed(payload)[..at % (payload.size + 6)]
    :flipped(payload, at) => {
      var bytes = framed(payload)
      bytes[at % bytes.size] ^= u8(1) << (at % 8)
      bytes
    }
  }
}

test "a damaged stream gives what a plain reader finds" (parts: List<Part>, size: PieceSize) {
  // The padding is long enough to settle every false start.
  stream = parts.flat_map(part => part.bytes()) + List.filled(1029, u8(0))
  expect scan_in_pieces(stream, size) == good_frames(stream)
}

test "once a stream ends, each byte is in a good frame or was counted" (parts: List<Part>) {
  stream = parts.flat_map(part => part.bytes())
  var scanner = Scanner()
  found = bytes_in(scanner.feed(stream)) + bytes_in(scanner.finish())
  expect found == good_frames(stream)
  expect found.join([]).size + scanner.skipped == stream.size
}
