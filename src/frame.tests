import ./samples { framed, station_position }

fn is_read_whole(bytes: [u8]) -> Bool { read(bytes) is :whole(found) and found.bytes == bytes }

expect is_read_whole(station_position())
expect framed(station_position()[3..22]) == station_position()

test "a payload may have any size from 0 to 1023" {
  for size in 0..=1023 {
    expect is_read_whole(framed(List.filled_by(size, i => u8.wrap(i * 7))))
  }
}

test "the reserved bits may be anything" {
  expect is_read_whole(framed("payload", reserved: each(0..64)))
}

test "what follows a frame isn't part of it" (following: List<u8>) {
  expect read(station_position() + following) is :whole(found) and found.bytes == station_position()
}

test "the beginning of a frame is unfinished" {
  bytes = station_position()
  expect read(bytes[..each(0..bytes.size)]) is :unfinished
}

test "a frame with any bit flipped is noise" {
  var bytes = station_position()
  at = each(0..bytes.size)
  bytes[at] ^= u8(1) << each(0..8)
  bytes.grow_by(max_size, 0)
  expect read(bytes) is :noise
}

fn is_read_as_position(bytes: [u8]) -> Bool {
  :whole(found) = read(bytes) else panic("that isn't a frame")
  found.is_position()
}

expect is_read_as_position(station_position())

test "a position frame is known by the first twelve bits of its payload" {
  for opening in 0..=0xffff {
    expect is_read_as_position(framed(u16(opening).be_bytes())) == (0x3ed0 <= opening <= 0x3eef)
  }
}

test "a payload of under two bytes is no position, whatever its checksum begins with" {
  for reserved in 0..64 {
    expect not is_read_as_position(framed([], reserved))
    expect not is_read_as_position(framed([0x3e], reserved))
  }
}
