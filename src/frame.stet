// RTCM 3 framing: a start byte, six reserved bits, a ten-bit payload length, the payload, and a
// CRC-24Q over everything before it.
import crc

const start_byte: u8 = 0xd3
const header_size = 3
const checksum_size = 3
const max_payload_size = 1023
pub const min_size = header_size + checksum_size
pub const max_size = min_size + max_payload_size

const crc24q = crc.HighCrc.of(0x86_4cfb, 24)

// A whole frame with a good checksum. Only `read` makes one.
pub type Frame { pub readonly bytes: List<u8> } where min_size <= bytes.size <= max_size

// What some bytes begin with. `unfinished` means that it takes more bytes to tell.
pub type Start = whole(Frame) | noise | unfinished

pub fn read(bytes: [u8]) -> Start {
  first = bytes.first() else return :unfinished
  if first != start_byte { return :noise }
  if bytes.size < header_size { return :unfinished }

  // The reserved bits are ignored, since a later version of the format may use them.
  payload_size = Int(bytes[1] & 0b11) * 256 + Int(bytes[2])
  end = header_size + payload_size
  if bytes.size < end + checksum_size { return :unfinished }

  stated = (u32(bytes[end]) << 16) | (u32(bytes[end + 1]) << 8) | u32(bytes[end + 2])
  if checksum(bytes[..end]) != stated { return :noise }
  :whole(Frame { bytes: bytes[..end + checksum_size] })
}

fn checksum(bytes: [u8]) -> u32 { crc24q.update_raw(0, bytes) }
