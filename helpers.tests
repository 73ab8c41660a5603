// What the tests of several modules share.
import crc

import ./rota { Rota }

const en_13757 = crc.HighCrc.of(0x3d65, 16)

pub fn reference_checksum(bytes: [u8]) -> u16 { ~u16(en_13757.update_raw(0, bytes)) }

// Whether from 1 to `limit` of the effects together cancel `so_far`.
pub fn can_cancel(so_far: u16, effects: [u16], limit: Int) -> Bool {
  if limit == 0 { return false }
  for at, effect in effects {
    if effect == so_far or can_cancel(so_far ^ effect, effects[at + 1..], limit - 1) { return true }
  }

  false
}

pub const three_groups = Rota {
  serial: 1,
  first_group: 1,
  groups: 3,
  off_at_once: 1,
  turn_seconds: 20,
  rounds: 2,
  age_seconds: 0,
}

// Few generated Rotas would be within the limits, so tests take one of these. It can give any rota
// that is.
pub data RotaSeed { serial: u8, first: u8, groups: u8, off: u8, turn: u16, rounds: u8, age: u32 }

pub fn RotaSeed.rota(self) -> Rota {
  groups = 2 + Int(@groups) % 15
  turn_seconds = 1 + Int(@turn) % 3600
  rounds = Int(@rounds) % (86_400 / (groups * turn_seconds) + 1)
  Rota {
    serial: @serial,
    first_group: Int(@first) % (257 - groups),
    groups,
    off_at_once: 1 + Int(@off) % (groups - 1),
    turn_seconds,
    rounds,
    age_seconds: Int(@age) % max(rounds * groups * turn_seconds, 1),
  }
}

// README.md's rule for whether a second of a rota is one of the group's turns.
pub fn is_turn(rota: Rota, group: Int, second: Int) -> Bool {
  turn = second / rota.turn_seconds
  turn < rota.rounds * rota.groups
    and List
      .filled_by(rota.off_at_once, n => rota.first_group + (turn + n) % rota.groups)
      .has(group)
}
