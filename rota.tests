import ./helpers { RotaSeed, can_cancel, reference_checksum, three_groups }

test is_within_limits {
  Rota { ..three_groups, serial: 255 }                   => true
  Rota { ..three_groups, serial: 256 }                   => false
  Rota { ..three_groups, serial: -1 }                    => false
  Rota { ..three_groups, groups: 1 }                     => false
  Rota { ..three_groups, groups: 2 }                     => true
  Rota { ..three_groups, groups: 16 }                    => true
  Rota { ..three_groups, groups: 17 }                    => false
  Rota { ..three_groups, first_group: -1 }               => false
  Rota { ..three_groups, first_group: 0 }                => true
  Rota { ..three_groups, first_group: 253 }              => true
  Rota { ..three_groups, first_group: 254 }              => false
  Rota { ..three_groups, off_at_once: 0 }                => false
  Rota { ..three_groups, off_at_once: 2 }                => true
  Rota { ..three_groups, off_at_once: 3 }                => false
  Rota { ..three_groups, turn_seconds: 0 }               => false
  Rota { ..three_groups, turn_seconds: 1 }               => true
  Rota { ..three_groups, turn_seconds: 3601 }            => false
  Rota { ..three_groups, rounds: -1 }                    => false
  Rota { ..three_groups, rounds: 255 }                   => true
  Rota { ..three_groups, rounds: 256 }                   => false
  Rota { ..three_groups, rounds: 8, turn_seconds: 3600 } => true
  Rota { ..three_groups, rounds: 9, turn_seconds: 3600 } => false
  Rota { ..three_groups, age_seconds: -1 }               => false
  Rota { ..three_groups, age_seconds: 119 }              => true
  Rota { ..three_groups, age_seconds: 120 }              => false
  Rota { ..three_groups, rounds: 0 }                     => true
  Rota { ..three_groups, rounds: 0, age_seconds: 1 }     => false
}

test "a body has the fields in order, and reads back" {
  rota = Rota {
    serial: 0xa5,
    first_group: 0xf0,
    groups: 16,
    off_at_once: 7,
    turn_seconds: 0x708,
    rounds: 3,
    age_seconds: 0x1517f,
  }

  expect to_body(rota) == 0xa5_f0_f_7_708_03_1517f
  expect from_body(0xa5_f0_f_7_708_03_1517f) == rota
}

test "any rota reads back" (seed: RotaSeed) {
  expect from_body(to_body(seed.rota())) == seed.rota()
}

test "a body that's outside the limits isn't a rota" {
  expect from_body(each(0, 0xffff_ffff_ffff_ffff, 0x01_01_2_3_014_02_00000)) is none
}

test "the checksum is the CRC of the body's eight bytes" (body: u64) {
  expect checksum(body) == reference_checksum(body.be_bytes())
}

// For each of the 80 bits, from the last to be sent, how flipping it spoils the checksum.
const flip_effects = List.filled_by(checksum_bits, bit => u16(1) << bit)
  + List.filled_by(body_bits, bit => ~checksum(u64(1) << bit))

test "it takes six flipped bits to turn one rota into another" {
  expect not can_cancel(0, flip_effects, 5)
  expect can_cancel(0, flip_effects, 6)
}

test "no flips within 16 bits of each other turn one rota into another" {
  for at in 0..=flip_effects.size - 16 { expect not can_cancel(0, flip_effects[at..at + 16], 16) }
}
