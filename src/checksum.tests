import ./samples { checksum_of }

// The check value for this polynomial in the catalog of CRCs.
expect of("123456789") == 0xcd_e703

test "every size of input gives what a plain routine does" {
  bytes = List.filled_by(1026, at => u8.wrap(at * at / 7 + 211))
  for size in 0..=bytes.size {
    expect of(bytes[..size]).be_bytes()[1..] == checksum_of(bytes[..size])
  }
}
