// Listeners from before rotas are still on the line. This is their reader, written out as it was,
// so don't bring it up to date.
import random

import ../helpers { RotaSeed, reference_checksum }
import ../powerline { Order, marks_for }
import ./line { marks_of }

// Returns each order that such a listener reads, with the cycle that completed it.
pub fn read_as_installed(marks: [Bool]) -> List<(Int, Order)> {
  var orders = List<(Int, Order)>()
  var recent: u32 = 0, word: u64 = 0, cycles_left = 0, may_be_late = false
  for at, is_marked in marks {
    recent = (recent <<% 1) | u32(Int(is_marked))
    if recent & ~u32(0x8040_0804) == 0 and recent.count_ones() >= 3 {
      (word, cycles_left, may_be_late) = (0, 576, recent & 0b100 == 0)
      continue
    }

    if cycles_left == 0 { continue }
    cycles_left -= 1
    if cycles_left % 12 != 0 { continue }
    bit_marks = recent & 0xfff
    is_zero = bit_marks & ~u32(0x888) == 0
    is_one = bit_marks & ~u32(0x222) == 0
    if is_zero == is_one {
      cycles_left = 0
      continue
    }

    word = (word <<% 1) | u64(Int(is_one))
    if cycles_left > 0 or may_be_late and bit_marks.count_ones() < 2 { continue }
    bytes = word.be_bytes()
    pause_seconds = u16.wrap(word >> 16)
    if pause_seconds > 0 and reference_checksum(bytes[2..6]) == u16.wrap(word) {
      orders.push((at, Order { group: bytes[2], serial: bytes[3], pause_seconds }))
    }
  }

  orders
}

test "an installed listener reads the orders on either side of a rota, and nothing else" (
  first: Order,
  seed: RotaSeed,
  last: Order,
) {
  expect read_as_installed(marks_for(first)[..] + marks_of(:rota(seed.rota())) + marks_for(last))
    == [(607, first), (2295, last)]
}

test "an installed listener reads nothing in rotas, whatever marks are lost" (
  seed: RotaSeed,
  gap: u8,
  losses: u32,
) {
  var rng = random.new(losses)
  marks = marks_of(:rota(seed.rota()))
  sent = marks + List.filled(gap, false) + marks
  for percent in 0..70 {
    expect read_as_installed(sent.map(is_marked => is_marked and rng.below(100) >= percent))
      .is_empty()
  }
}

test "an installed listener ignores a rota whose first 48 bits are those of an order" {
  for serial in 0..=255 {
    for first_group in 0..=253 {
      // These are the first four bytes of a rota of three groups, with turns of 16 to 31 s.
      bytes = [u8(serial), u8(first_group), 0x21, 0x01]
      crc = Int(reference_checksum(bytes))
      if crc % 16 != 0 or (crc >> 4) % 256 == 0 { continue }
      seed = RotaSeed {
        serial: bytes[0],
        first: bytes[1],
        groups: 1,
        off: 0,
        turn: u16(15 + (crc >> 12)),
        rounds: u8((crc >> 4) % 256),
        age: 0,
      }

      marks = marks_of(:rota(seed.rota()))
      expect read_as_installed(marks).is_empty()

      // Only the preamble is in the way.
      expect read_as_installed(marks[..36] + marks[120..]).size == 1
    }
  }
}
