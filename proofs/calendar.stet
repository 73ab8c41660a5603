// The rules of a rota, worked out the slow way, forward from its start. Only proofs use this.
import ../rota { Rota, ValidRota }
import ../turns { Turns, is_in_turn, pause_fits_the_turns }
import ./observer { Seen }

// A rota, and how many cycles ago it started.
pub data Running { rota: ValidRota, cycle: Size }

// Keeps the last rota that one group took up.
pub data Calendar { group: u8, running: Running? = none }

pub fn Calendar.after(self, seen: Seen) -> Calendar {
  if seen.command is some(:rota(rota)) and (@is_new(rota) or @is_behind(rota)) {
    return Calendar { ..self, running: Running { rota, cycle: 60 * rota.age_seconds } }
  }

  running = @running else return self
  Calendar { ..self, running: Running { ..running, cycle: running.cycle + 1 } }
}

// Whether the cycle that just ended brought a new rota for the group.
pub fn Calendar.is_replaced(self, seen: Seen) -> Bool {
  seen.command is some(:rota(rota)) and @is_new(rota)
}

fn Calendar.is_new(self, rota: ValidRota) -> Bool {
  rota.first_group <= @group < rota.first_group + rota.groups
    and @running?.rota.serial != rota.serial
}

// Whether this is a copy whose age is ahead of the count, once that includes the latest cycle.
fn Calendar.is_behind(self, rota: ValidRota) -> Bool {
  @running is some(running)
    and Rota { ..running.rota, age_seconds: rota.age_seconds } == rota
    and 60 * rota.age_seconds > running.cycle + 1
}

// Whether it's the group's turn, this many cycles from now.
pub fn Calendar.is_turn(self, later: Int = 0) -> Bool {
  @running is some(running) and is_in_turn(running.rota, @group, running.cycle + later)
}

// The cycles until the group's consecutive turns end, which is 0 if it isn't its turn.
pub fn Calendar.cycles_to_pause(self) -> Int {
  claim result >= 0 and not @is_turn(result) and every later in 0..result { @is_turn(later) }

  var cycles = 0
  while @is_turn(cycles) { cycles += 1 }

  cycles
}

pub spec fn Calendar.is_in_step(self, turns: Turns) -> Bool {
  running = @running else return turns == Turns()
  turns.is_following(running.rota, @group, running.cycle)
}

pub proof fn turns_are_the_calendars(calendar: Calendar, turns: Turns) {
  require calendar.is_in_step(turns)

  spec cycles = Int(turns.cycles_to_pause() else 0)
  claim not calendar.is_turn(cycles) and every later in 0..cycles { calendar.is_turn(later) }
  claim calendar.cycles_to_pause() == cycles

  if calendar.running is some(running) {
    pause_fits_the_turns(turns, running.rota, calendar.group, running.cycle)
  }
}
