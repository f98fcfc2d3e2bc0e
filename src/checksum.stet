// CRC-24Q, the checksum that ends an RTCM 3 frame.
import crc { Crc }

// The definition: the bytes are a polynomial, high bit first, and their checksum is what's left
// when that times x^24 is divided by 0x1864cfb.
pub spec fn crc24q(bytes: [u8]) -> u32 {
  claim result < 1 << 24

  last = bytes.last() else return 0
  after_byte(crc24q(bytes[..bytes.size - 1]), last)
}

spec fn after_byte(remainder: u32, byte: u8) -> u32 { shifted(remainder ^ (u32(byte) << 16), 8) }

// Multiplies a remainder by x this many times, dividing as it goes.
spec fn shifted(remainder: u32, bits: Int) -> u32 {
  claim result < 1 << 24

  if bits <= 0 { return remainder & 0xff_ffff }
  doubled = shifted(remainder, bits - 1) << 1
  if doubled < 1 << 24 { doubled } else { doubled ^ 0x186_4cfb }
}

// A frame's header and its largest payload.
const max_size = 1026

// std's `HighCrc` takes the high bit first, but it isn't proved. `Crc` is, and takes the low bit
// first, so it's given the mirror image of the polynomial and of each byte.
const mirrored_polynomial: u32 = 0xdf_3261
const mirrored_crc = Crc.of(mirrored_polynomial)

pub fn of(bytes: [u8]) -> u32 {
  require bytes.size <= max_size
  claim result == crc24q(bytes)

  var mirrored: [u8; max_size] = [0; max_size]
  for at, byte in bytes { mirrored[at] = byte.reverse_bits() }
  proof mirror_image(bytes, mirrored[..bytes.size], bytes.size)
  mirrored_crc.update_raw(0, mirrored[..bytes.size]).reverse_bits() >> 8
}

proof fn mirror_image(bytes: [u8], mirrored: [u8], count: Size) {
  require count <= bytes.size == mirrored.size
  require every at in 0..bytes.size { mirrored[at] == bytes[at].reverse_bits() }
  claim Crc.register_after(0, mirrored_polynomial, mirrored, count).reverse_bits()
    == crc24q(bytes[..count]) << 8

  if count > 0 {
    mirror_image(bytes, mirrored, count - 1)
    register = Crc.register_after(0, mirrored_polynomial, mirrored, count - 1)
    mirror_one_byte(register, crc24q(bytes[..count - 1]), bytes[count - 1])
  }
}

proof fn mirror_one_byte(register: u32, remainder: u32, byte: u8) {
  require remainder < 1 << 24 and register.reverse_bits() == remainder << 8
  claim Crc.shift_bits(register ^ u32(byte.reverse_bits()), mirrored_polynomial, 8).reverse_bits()
    == after_byte(remainder, byte) << 8

  mirror_shift(register ^ u32(byte.reverse_bits()), remainder ^ (u32(byte) << 16), 8)
}

proof fn mirror_shift(register: u32, remainder: u32, bits: Size) {
  require remainder < 1 << 24 and register.reverse_bits() == remainder << 8
  claim Crc.shift_bits(register, mirrored_polynomial, bits).reverse_bits()
    == shifted(remainder, bits) << 8

  if bits > 0 { mirror_shift(register, remainder, bits - 1) }
}

// Changing one byte always changes the checksum.
pub proof fn shows_change(bytes: [u8], damaged: [u8], at: Size) {
  require at < bytes.size == damaged.size
  require every other in 0..bytes.size { (bytes[other] != damaged[other]) == (other == at) }
  claim crc24q(bytes) != crc24q(damaged)

  end = bytes.size - 1
  if at < end { shows_change(bytes[..end], damaged[..end], at) }

  byte_keeps_difference(crc24q(bytes[..end]), bytes[end], crc24q(damaged[..end]), damaged[end])
}

proof fn byte_keeps_difference(remainder: u32, byte: u8, other: u32, other_byte: u8) {
  require remainder < 1 << 24 and other < 1 << 24 and (remainder == other) != (byte == other_byte)
  claim after_byte(remainder, byte) != after_byte(other, other_byte)

  shift_keeps_difference(remainder ^ (u32(byte) << 16), other ^ (u32(other_byte) << 16), 8)
}

proof fn shift_keeps_difference(one: u32, other: u32, bits: Size) {
  require one < 1 << 24 and other < 1 << 24 and one != other
  claim shifted(one, bits) != shifted(other, bits)

  if bits > 0 { shift_keeps_difference(one, other, bits - 1) }
}
