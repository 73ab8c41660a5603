// Decides when one heater is on, from the cycles that pass and the commands that are read.

must not panic

import ./order { Order }
import ./rota { ValidRota }
import ./seconds { Seconds, cycles_in }
import ./turns { Turns }

pub data Policy { group: u8, max_pause_seconds: Seconds, min_heating_seconds: Seconds }

// A heater is `off_for_turn` in a pause of the rota that it still follows. It's just `off` in an
// order's pause, or that of a rota that has since been replaced.
pub type State = on | off | off_for_turn

// `cycles_left` counts down a pause while the heater is off, and the minimum heating time while
// it's on. `cycles_cold` counts those that it has been on since one last heated it, up to the
// maximum. It can leave out a pause, since the whole minimum follows that anyway.
//
// The fields are in order of size, and don't include a whole Policy, since any padding would take a
// listener over 100 bytes.
pub type Heater {
  pub readonly turns: Turns,
  pub readonly cycles_left: u32,
  pub readonly cycles_cold: u32,
  pub readonly last_obeyed: Order?,
  max_pause_seconds: Seconds,
  min_heating_seconds: Seconds,
  group: u8,
  pub readonly state: State,
}
  claim @state != :on or @cycles_left <= cycles_in(@min_heating_seconds)
  claim @state == :on or 1 <= @cycles_left <= cycles_in(@max_pause_seconds)

// The device may have been restarted in a pause, so it starts by owing the minimum heating time.
pub fn Heater.new(policy: Policy) -> Heater {
  Policy { group, max_pause_seconds, min_heating_seconds } = policy
  Heater {
    turns: Turns(),
    cycles_left: cycles_in(min_heating_seconds),
    cycles_cold: 0,
    last_obeyed: none,
    max_pause_seconds,
    min_heating_seconds,
    group,
    state: :on,
  }
}

pub fn Heater.is_on(self) -> Bool { @state == :on }

pub spec fn Heater.policy(self) -> Policy {
  Policy {
    group: @group,
    max_pause_seconds: @max_pause_seconds,
    min_heating_seconds: @min_heating_seconds,
  }
}

// Every cycle shortens a pause, but one that may have had no power doesn't count as heating. The
// turns run on regardless.
pub fn Heater.count_cycle(edit self, had_power: Bool) {
  claim if old @is_on() { @is_on() }

  @turns.count_cycle()
  if @is_on() {
    @count_heating(had_power)
  } else if @cycles_left > 1 {
    @cycles_left -= 1
  } else {
    @end_pause()
  }
}

// Starts a pause if the order may be obeyed now. Otherwise the order is forgotten.
pub fn Heater.consider(edit self, order: Order) {
  spec is_new_and_mine = order.group == old @group and old @last_obeyed != order
  spec was_warm = old @is_on() and old @cycles_left == 0

  claim if is_new_and_mine and was_warm {
    @state == :off
      and @last_obeyed == order
      and @policy() == (old self).policy()
      and @turns == old @turns
      and @cycles_left == 60 * min(Int(order.pause_seconds), Int(@max_pause_seconds))
  } else {
    identical(self, old self)
  }

  if order.group != @group or @last_obeyed == order or not @is_warm() { return }
  @pause(cycles_in(order.pause_seconds), :off)
  @last_obeyed = order
}

// A rota is taken up even in a pause, which keeps its end. But a rota's own pause has to stay
// within its turns, so catching up can cut that short.
pub fn Heater.take_up(edit self, rota: ValidRota) {
  uptake = @turns.take_up(rota, @group)
  if @state != :off_for_turn { return }
  match uptake {
    :ignored => {}
    :replaced => @state = :off
    :caught_up => if @turns.cycles_to_pause() is some(cycles) {
      @cycles_left = min(@cycles_left, cycles)
    } else {
      @end_pause()
    }
  }
}

// Starts a pause if it's the group's turn, and the heater has had its time.
pub fn Heater.take_turn(edit self) {
  if @is_warm() and @turns.cycles_to_pause() is some(cycles) { @pause(cycles, :off_for_turn) }
}

// Going without heat for longer than the maximum is as bad for the pipe as any pause.
fn Heater.count_heating(edit self, had_power: Bool) {
  require @is_on()

  if had_power {
    @cycles_cold = 0
    if @cycles_left > 0 { @cycles_left -= 1 }
  } else if @cycles_cold < cycles_in(@max_pause_seconds) {
    @cycles_cold += 1
  } else {
    @cycles_left = cycles_in(@min_heating_seconds)
  }
}

fn Heater.is_warm(self) -> Bool { @is_on() and @cycles_left == 0 }

fn Heater.pause(edit self, cycles: u32, state: State) {
  require cycles >= 1, state != :on

  @cycles_left = min(cycles, cycles_in(@max_pause_seconds))
  @state = state
}

fn Heater.end_pause(edit self) {
  @state = :on
  @cycles_left = cycles_in(@min_heating_seconds)
}
