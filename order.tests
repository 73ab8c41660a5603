import ./helpers { can_cancel, reference_checksum }

// This is the check value that's published for CRC-16/EN-13757.
expect reference_checksum("123456789") == 0xc2b7

test "a word is the order's four bytes and their CRC" (order: Order) {
  var bytes: List<u8> = [order.group, order.serial]
  bytes.put_be16(order.pause_seconds)
  bytes.put_be16(reference_checksum(bytes))
  expect to_word(order).be_bytes()[2..] == bytes
  expect from_word(to_word(order)) == order
}

test "a pause of no time isn't an order, even with the right CRC" {
  expect from_word(0x0301_0000_0000 | u64(reference_checksum([3, 1, 0, 0]))) is none
}

test "a line that's stuck at either value isn't an order" {
  expect from_word(0) is none and from_word(0xffff_ffff_ffff) is none
}

const flip_effects = List.filled_by(word_bits, bit => syndrome(u64(1) << bit))

test "it takes six flipped bits to turn one order into another" {
  expect not can_cancel(0, flip_effects, 5)
  expect can_cancel(0, flip_effects, 6)
}

test "no flips within 16 bits of each other turn one order into another" {
  for at in 0..=word_bits - 16 { expect not can_cancel(0, flip_effects[at..at + 16], 16) }
}
