// RTCM 3 framing: a start byte, six reserved bits, a ten-bit payload length, the payload, and a
// CRC-24Q over everything before it.
import ./checksum { crc24q }

const start_byte: u8 = 0xd3
const header_size = 3
const checksum_size = 3
const max_payload_size = 1023
pub const min_size = header_size + checksum_size
pub const max_size = min_size + max_payload_size

// The size that the header at the start of `bytes` gives its frame.
pub spec fn stated_size(bytes: [u8]) -> Int {
  if bytes.size < 3 { 6 } else { 6 + (Int(bytes[1]) * 256 + Int(bytes[2])) % 1024 }
}

// Whether these bytes are exactly one good frame.
pub spec fn is_frame(bytes: [u8]) -> Bool {
  end = bytes.size - 3
  bytes.size == stated_size(bytes)
    and bytes[0] == 0xd3
    and Int(bytes[end]) * 65_536 + Int(bytes[end + 1]) * 256 + Int(bytes[end + 2])
      == crc24q(bytes[..end])
}

pub spec fn starts_with_frame(bytes: [u8]) -> Bool {
  stated_size(bytes) <= bytes.size and is_frame(bytes[..stated_size(bytes)])
}

pub spec fn is_unfinished(bytes: [u8]) -> Bool {
  bytes.size == 0 or (bytes[0] == 0xd3 and bytes.size < stated_size(bytes))
}

// A whole frame with a good checksum. Only `read` makes one.
pub type Frame { pub readonly bytes: List<u8> } where min_size <= bytes.size <= max_size
  claim is_frame(@bytes)

// Whether a frame has two bytes of payload or more, whose first twelve bits are 1005 or 1006.
pub spec fn gives_position(bytes: [u8]) -> Bool {
  bytes.size >= 8 and 1005 <= Int(bytes[3]) * 16 + Int(bytes[4]) / 16 <= 1006
}

// Whether this is message 1005 or 1006, either of which gives the base station's position.
pub fn Frame.is_position(self) -> Bool {
  claim result == gives_position(@bytes)

  payload = @bytes[header_size..@bytes.size - checksum_size]
  payload.be16(0) is some(opening) and (opening >> 4) is 1005 | 1006
}

// What some bytes begin with. `unfinished` means that it takes more bytes to tell.
pub type Start = whole(Frame) | noise | unfinished

pub fn read(bytes: [u8]) -> Start {
  claim (result is :whole(_)) == starts_with_frame(bytes)
  claim if result is :whole(found) { found.bytes == bytes[..stated_size(bytes)] }
  claim (result is :unfinished) == is_unfinished(bytes)

  first = bytes.first() else return :unfinished
  if first != start_byte { return :noise }
  if bytes.size < header_size { return :unfinished }

  // The reserved bits are ignored, since a later version of the format may use them.
  payload_size = Int(bytes[1] & 0b11) * 256 + Int(bytes[2])
  end = header_size + payload_size
  if bytes.size < end + checksum_size { return :unfinished }

  stated = (u32(bytes[end]) << 16) | (u32(bytes[end + 1]) << 8) | u32(bytes[end + 2])
  if checksum.of(bytes[..end]) != stated { return :noise }
  :whole(Frame { bytes: bytes[..end + checksum_size] })
}

// A frame that has one byte damaged never passes for a good one.
pub proof fn damage_is_noticed(bytes: [u8], at: Size, byte: u8) {
  require is_frame(bytes) and at < bytes.size and byte != bytes[at]
  claim not is_frame(bytes.with_item_at(at, byte))

  damaged = bytes.with_item_at(at, byte)
  end = bytes.size - 3
  if at < end { checksum.shows_change(bytes[..end], damaged[..end], at) }
}
