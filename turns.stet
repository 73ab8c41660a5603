// Follows one group's turns in the last rota that it took up.

must not panic

part proofs/turns

import ./rota { ValidRota }
import ./seconds { Seconds, cycles_in, cycles_per_second }

type Groups = u8 where 2 <= it <= 16

// All that a rota says but for its age. The rota's first group has a `place` of 0.
data Plan {
  turn_seconds: Seconds,
  serial: u8?,
  groups: Groups,
  off_at_once: u8,
  place: u8,
  rounds: u8,
}

// Before the first rota, there are no rounds and no serial number. An optional Plan would take a
// listener over 100 bytes.
const no_plan = Plan {
  turn_seconds: 1,
  serial: none,
  groups: 2,
  off_at_once: 1,
  place: 0,
  rounds: 0,
}

// `cycles_left` counts down to the end of the last round. The plan outlives that, to tell copies.
pub type Turns { cycles_left: u32, plan: Plan }

pub fn Turns.new() -> Turns { Turns { cycles_left: 0, plan: no_plan } }

pub fn Turns.count_cycle(edit self) {
  if @cycles_left > 0 { @cycles_left -= 1 }
}

pub type Uptake = ignored | replaced | caught_up

// Follows the rota from now on, unless it leaves the group out or has the last one's serial number.
// A copy of the last one can still move the count forward, but never back, since it may be old.
pub fn Turns.take_up(edit self, rota: ValidRota, group: u8) -> Uptake {
  place = Int(group) - rota.first_group
  if place < 0 or place >= rota.groups { return :ignored }
  cycles_left =
    u32((rota.rounds * rota.groups * rota.turn_seconds - rota.age_seconds) * cycles_per_second)
  plan = Plan {
    turn_seconds: u16(rota.turn_seconds),
    serial: u8(rota.serial),
    groups: u8(rota.groups),
    off_at_once: u8(rota.off_at_once),
    place: u8(place),
    rounds: u8(rota.rounds),
  }

  if plan.serial != @plan.serial {
    (@cycles_left, @plan) = (cycles_left, plan)
    :replaced
  } else if plan == @plan and cycles_left < @cycles_left {
    @cycles_left = cycles_left
    :caught_up
  } else {
    :ignored
  }
}

// If it's the group's turn, returns the cycles until its consecutive turns end, this one included.
pub fn Turns.cycles_to_pause(self) -> u32? {
  if @cycles_left == 0 { return none }
  turn_cycles = Int(cycles_in(@plan.turn_seconds))
  later_turns = (Int(@cycles_left) - 1) / turn_cycles

  // The groups that are off begin with the last group in the last turn, and with the one before it
  // in the turn before that. A group that's some places further on has that many more turns to go.
  turns_to_go = (Int(@plan.place) + 1 + later_turns) % Int(@plan.groups)
  if turns_to_go >= @plan.off_at_once { return none }
  u32(Int(@cycles_left) - max(later_turns - turns_to_go, 0) * turn_cycles)
}
