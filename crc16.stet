// The CRC-16/EN-13757 that orders and rotas both carry. It starts at 0, and is inverted at the end.

must not panic

// The polynomial tells apart any two orders, or any two rotas, that differ in up to five bits.
const polynomial: u16 = 0x3d65

// Adds four bytes to a CRC. This runs seldom, so it goes a bit at a time and needs no table.
pub fn update_crc(so_far: u16, bytes: u32) -> u16 {
  var crc = so_far
  for bit in 0..32 {
    carry = (crc >> 15) ^ u16.wrap((bytes >> (31 - bit)) & 1)
    crc = (crc <<% 1) ^ (carry *% polynomial)
  }

  crc
}

pub proof fn crcs_add_up(crc: u16, bytes: u32, other_crc: u16, other_bytes: u32) {
  claim update_crc(crc ^ other_crc, bytes ^ other_bytes)
    == update_crc(crc, bytes) ^ update_crc(other_crc, other_bytes) by bits
}
