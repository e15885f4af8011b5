// What a coded file means. The claims of the encoder and of the decoder are both stated in these
// terms, and none of this is built.
part of stream

// The checksum that ends a block, given the one before it.
spec fn checksum_of(before: u32, block: [u8], presses: [Press]) -> u32 {
  opaque

  crc.crc32_of(crc.crc32_of(before, block), presses.flat_map(fields_of))
}

spec fn fields_of(press: Press) -> [u8] {
  low_bytes(press.time, 8)
    + low_bytes(press.key, 1)
    + low_bytes(press.strength, 2)
    + low_bytes(press.release, 8)
}

spec fn low_bytes(number: Int, count: Int) -> [u8] {
  range_list(0, count).map(at => u8.wrap(number >> (8 * at)))
}
