part of turns

// Whether this cycle of the rota, counted from its start, is in one of the group's turns. Only
// proofs call this.
pub fn is_in_turn(rota: ValidRota, group: u8, cycle: Int) -> Bool {
  place = Int(group) - rota.first_group
  turn = cycle / (60 * rota.turn_seconds)
  0 <= place < rota.groups
    and cycle >= 0
    and turn < rota.rounds * rota.groups
    and (place - turn).floor_mod(rota.groups) < rota.off_at_once
}

// The group has taken up this rota, which started this many cycles ago.
pub spec fn Turns.is_following(self, rota: ValidRota, group: u8, cycle: Int) -> Bool {
  cycle >= 0
    and @cycles_left == max(60 * (rota.rounds * rota.groups * rota.turn_seconds) - cycle, 0)
    and @plan.turn_seconds == rota.turn_seconds
    and @plan.serial == u8(rota.serial)
    and @plan.groups == rota.groups
    and @plan.off_at_once == rota.off_at_once
    and @plan.place == group - rota.first_group
    and @plan.place < @plan.groups
    and @plan.rounds == rota.rounds
}

// A pause covers only the group's turns, and goes on until they end.
pub proof fn pause_fits_the_turns(turns: Turns, rota: ValidRota, group: u8, cycle: Int) {
  require turns.is_following(rota, group, cycle)

  spec cycles = Int(turns.cycles_to_pause() else 0)
  claim every later in 0..cycles { is_in_turn(rota, group, cycle + later) }
  claim not is_in_turn(rota, group, cycle + cycles)

  // The code counts turns back from the rota's end, which comes to the same as counting forward.
  spec (size, total) = (60 * rota.turn_seconds, rota.rounds * rota.groups)
  spec (turn, place) = (cycle / size, group - rota.first_group)
  spec to_go = (place - turn).floor_mod(rota.groups)
  if turn < total {
    turns_count_back(cycle, size, total)
    rounds_end_alike(place - turn, rota.rounds, rota.groups)
    prove (turns.cycles_left - 1) / size == total - 1 - turn
    if to_go < rota.off_at_once {
      spec last = min(turn + to_go + 1, total)
      prove cycle + cycles == last * size
      prove every later in 0..cycles { is_in_turn(rota, group, cycle + later) } by {
        turn_is_before(cycle + later, size, last)
        turns_move_along(place - turn, (cycle + later) / size - turn, rota.groups)
      }

      prove (last * size) / size == last
      turns_move_along(place - turn, to_go + 1, rota.groups)
    }
  }
}

proof fn turn_is_before(cycle: Int, size: Int, turn: Int) {
  require cycle >= 0, size > 0
  claim (cycle / size < turn) == (cycle < turn * size)
}

proof fn turns_count_back(cycle: Int, size: Int, total: Int) {
  require size > 0, 0 <= cycle < total * size
  claim (total * size - cycle - 1) / size == total - 1 - cycle / size
}

proof fn rounds_end_alike(ahead: Int, rounds: Int, groups: Int) {
  require 2 <= groups <= 16, ahead + rounds * groups >= 0
  claim (ahead + rounds * groups) % groups == ahead.floor_mod(groups)
}

// Each turn brings a group one nearer to the front, and from there it goes to the back.
proof fn turns_move_along(ahead: Int, later: Int, groups: Int) {
  require 2 <= groups <= 16, 0 <= later <= ahead.floor_mod(groups) + 1
  claim (ahead - later).floor_mod(groups)
    == if later <= ahead.floor_mod(groups) { ahead.floor_mod(groups) - later } else { groups - 1 }
}
