// What a rota says, and the 80 bits that say it. From the first bit to be sent:
//
//    8 bits  the serial number
//    8 bits  the first group
//    4 bits  the number of groups, less one
//    4 bits  how many are off at once
//   12 bits  the length of a turn in seconds
//    8 bits  the number of rounds
//   20 bits  the age in seconds
//   16 bits  the CRC-16/EN-13757 of those eight bytes, which are its body

must not panic

import ./crc16 { crcs_add_up, update_crc }

pub const body_bits = 64
pub const checksum_bits = 16

// Tells some consecutive groups to take turns to pause. The fields are plain Ints, so that a sender
// can build one from any numbers and be refused, where a narrower type would panic.
pub data Rota {
  // 0 to 255. Copies have the same one, and the sender changes it for each new rota.
  serial: Int,
  first_group: Int,
  // 2 to 16, and all of them are within 0 to 255.
  groups: Int,
  // At least one, and not all.
  off_at_once: Int,
  // 1 to 3,600.
  turn_seconds: Int,
  // 0 to 255. A round has a turn for each group, and all the rounds last at most 86,400 seconds.
  rounds: Int,
  // From the rota's start until this command takes effect. It's less than the rota's length, or 0.
  age_seconds: Int,
}

pub type ValidRota = Rota where is_within_limits(it)

pub fn is_within_limits(rota: Rota) -> Bool {
  Rota { serial, first_group, groups, off_at_once, turn_seconds, rounds, age_seconds } = rota
  0 <= serial <= 255
    and 2 <= groups <= 16
    and 0 <= first_group <= 256 - groups
    and 1 <= off_at_once < groups
    and 1 <= turn_seconds <= 3600
    and 0 <= rounds <= 255
    and rounds * groups * turn_seconds <= 86_400
    and (age_seconds == 0 or 0 < age_seconds < rounds * groups * turn_seconds)
}

pub fn to_body(rota: ValidRota) -> u64 {
  (u64(rota.serial) << 56)
    | (u64(rota.first_group) << 48)
    | (u64(rota.groups - 1) << 44)
    | (u64(rota.off_at_once) << 40)
    | (u64(rota.turn_seconds) << 28)
    | (u64(rota.rounds) << 20)
    | u64(rota.age_seconds)
}

// Returns none for a body that no sender would have sent.
pub fn from_body(body: u64) -> ValidRota? {
  claim if result is some(rota) { to_body(rota) == body }

  ValidRota.of(Rota {
    serial: Int(body >> 56),
    first_group: Int((body >> 48) & 0xff),
    groups: Int((body >> 44) & 0xf) + 1,
    off_at_once: Int((body >> 40) & 0xf),
    turn_seconds: Int((body >> 28) & 0xfff),
    rounds: Int((body >> 20) & 0xff),
    age_seconds: Int(body & 0xf_ffff),
  })
}

pub fn checksum(body: u64) -> u16 { ~update_crc(update_crc(0, u32(body >> 32)), u32.wrap(body)) }

pub proof fn every_rota_reads_back(rota: ValidRota) {
  claim from_body(to_body(rota)) == rota

  spec body = to_body(rota)
  prove body >> 56 == rota.serial
  prove (body >> 48) & 0xff == rota.first_group
  prove (body >> 44) & 0xf == rota.groups - 1
  prove (body >> 40) & 0xf == rota.off_at_once
  prove (body >> 28) & 0xfff == rota.turn_seconds
  prove (body >> 20) & 0xff == rota.rounds
  prove body & 0xf_ffff == rota.age_seconds
}

// What a flipped bit does to the checksum depends on neither the rota nor the other flips. So the
// tests can cover a kind of damage for every rota, by combining the effects of single bits.
pub proof fn flips_add_up(body: u64, flipped: u64) {
  claim checksum(body ^ flipped) == checksum(body) ^ ~checksum(flipped)

  spec (high, flipped_high) = (u32(body >> 32), u32(flipped >> 32))
  prove u32((body ^ flipped) >> 32) == high ^ flipped_high
  prove u32.wrap(body ^ flipped) == u32.wrap(body) ^ u32.wrap(flipped)
  crcs_add_up(0, high, 0, flipped_high)
  crcs_add_up(update_crc(0, high), u32.wrap(body), update_crc(0, flipped_high), u32.wrap(flipped))
}
