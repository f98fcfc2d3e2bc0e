// Frames for tests, and a slow, plain reader. These are written from the spec, and share no code
// with the relay.
import codec

// The example of message 1005 in the RTCM standard.
pub fn station_position() -> List<u8> {
  codec.from_hex("d300133ed7d30202980edeef34b4bd62ac0941986f33360b98") else panic("bad hex")
}

pub fn checksum_of(bytes: [u8]) -> List<u8> {
  var register: u32 = 0
  for byte in bytes {
    register ^= u32(byte) << 16
    for _ in 0..8 {
      register = register << 1
      if register >= 0x100_0000 { register ^= 0x186_4cfb }
    }
  }

  copy register.be_bytes()[1..]
}

// A header that claims a payload of this size.
pub fn header(payload_size: Int, reserved: Int = 0) -> List<u8> {
  [0xd3, u8(reserved * 4 + payload_size / 256), u8(payload_size % 256)]
}

pub fn framed(payload: [u8], reserved: Int = 0) -> List<u8> {
  body = concat([header(payload.size, reserved), payload])
  concat([body, checksum_of(body)])
}

pub table Message      | opening: u16 {
  measurement          | 0x4350  // 1077
  position             | 0x3ed0  // 1005
  position_with_height | 0x3eef  // 1006
}

// A frame of this size in all, whose payload is two bytes for its kind, two for its number, and
// zeros.
pub fn numbered(number: Int, size: Int = 25, kind: Message = :measurement) -> List<u8> {
  var payload = List<u8>()
  payload.put_be16(kind.opening)
  payload.put_be16(u16(number))
  payload.grow_to(size - 6, 0)
  framed(payload)
}

// The frames with these numbers, one after another.
pub fn stream_of(numbers: [Int], size: Int = 25) -> List<u8> {
  numbers.flat_map(number => numbered(number, size))
}

pub fn noise_of(size: Int) -> List<u8> { List.filled(size, u8(7)) }

// The good frames in a stream that has ended.
pub fn good_frames(stream: [u8]) -> List<List<u8>> {
  var frames = List<List<u8>>(), at = 0
  while stream.be16(at + 1) is some(length) {
    end = at + 3 + Int(length) % 1024
    if stream[at] == 0xd3
        and stream.slice(end, end + 3) is some(stated)
        and stated == checksum_of(stream[at..end]) {
      frames.push(stream[at..end + 3])
      at = end + 3
    } else {
      at += 1
    }
  }

  frames
}

// The numbers of the good frames in a stream.
pub fn numbers_in(stream: [u8]) -> List<Int> {
  good_frames(stream).map(got => Int(got.be16(5) else panic("a frame has no number")))
}

// How TLS and STUN begin.
pub const client_hello = concat([[0x16, 3, 1, 0, 200, 1, 0, 0, 196, 3, 3], List.filled(32, u8(7))])
pub const binding_request = concat([[0, 1, 0, 0, 0x21, 0x12, 0xa4, 0x42], List.filled(12, u8(7))])

// Far more than a simulated connection holds, in frames of many sizes.
pub fn long_stream() -> List<List<u8>> {
  List.filled_by(400, number => numbered(number, 10 + number * 389 % 1020))
}
