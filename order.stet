// What a command says, and the 48 bits that say it. From the first bit to be sent:
//
//    8 bits  the group
//    8 bits  the serial number
//   16 bits  the length of the pause in seconds, which isn't 0
//   16 bits  the CRC-16/EN-13757 of those four bytes

must not panic

import ./crc16 { update_crc }
import ./seconds { Seconds }

pub const word_bits = 48

// Tells the heaters of one group to pause. Copies of an order have the same serial number, and the
// sender changes it for each new order.
pub data Order { group: u8, serial: u8, pause_seconds: Seconds }

pub fn to_word(order: Order) -> u64 {
  body = (u32(order.group) << 24) | (u32(order.serial) << 16) | u32(order.pause_seconds)
  (u64(body) << 16) | u64(checksum(body))
}

// Returns none for a word that no sender would have sent.
pub fn from_word(word: u64) -> Order? {
  claim if result is some(order) { to_word(order) == word }

  order = Order {
    group: u8.wrap(word >> 40),
    serial: u8.wrap(word >> 32),
    pause_seconds: try Seconds.of(u16.wrap(word >> 16)),
  }

  if to_word(order) == word { order } else { none }
}

fn checksum(body: u32) -> u16 { ~update_crc(0, body) }

pub proof fn every_order_reads_back(order: Order) { claim from_word(to_word(order)) == order }

// A word's syndrome is 0xffff if its checksum is right.
fn syndrome(word: u64) -> u16 { ~checksum(u32.wrap(word >> 16)) ^ u16.wrap(word) }

// What a flipped bit does to the syndrome depends on neither the order nor the other flips. So the
// tests can cover a kind of damage for every order, by combining the syndromes of single bits.
pub proof fn flips_add_up(word: u64, flipped: u64) {
  claim syndrome(word ^ flipped) == syndrome(word) ^ syndrome(flipped) by bits
  claim if from_word(word) is not none { syndrome(word) == 0xffff }
}
