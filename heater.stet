// Decides when one heater is on, from the cycles that pass and the orders that are read.

must not panic

import ./order { Order, Seconds, cycles_in }

pub data Policy { group: u8, max_pause_seconds: Seconds, min_heating_seconds: Seconds }

// `cycles_left` counts down a pause while the heater is off, and the minimum heating time while
// it's on.
pub type Heater {
  pub readonly policy: Policy,
  pub readonly is_on: Bool,
  pub readonly cycles_left: u32,
  pub readonly last_obeyed: Order?,
}
  claim @is_on or 1 <= @cycles_left <= cycles_in(@policy.max_pause_seconds)

// The device may have been restarted in a pause, so it starts by owing the minimum heating time.
pub fn Heater.new(policy: Policy) -> Heater {
  Heater {
    policy,
    is_on: true,
    cycles_left: cycles_in(policy.min_heating_seconds),
    last_obeyed: none,
  }
}

// Every cycle shortens a pause, but one that may have had no power doesn't count as heating.
pub fn Heater.count_cycle(edit self, had_power: Bool) {
  claim if old @is_on { @is_on }

  if @is_on {
    if had_power and @cycles_left > 0 { @cycles_left -= 1 }
  } else if @cycles_left > 1 {
    @cycles_left -= 1
  } else {
    @is_on = true
    @cycles_left = cycles_in(@policy.min_heating_seconds)
  }
}

// Starts a pause if the order may be obeyed now. Otherwise the order is forgotten.
pub fn Heater.consider(edit self, order: Order) {
  spec is_new_and_mine = order.group == (old @policy).group and old @last_obeyed != order
  spec was_warm = old @is_on and old @cycles_left == 0

  claim if is_new_and_mine and was_warm {
    not @is_on
      and @last_obeyed == order
      and @policy == old @policy
      and @cycles_left == 60 * min(Int(order.pause_seconds), Int(@policy.max_pause_seconds))
  } else {
    identical(self, old self)
  }

  if order.group != @policy.group or @last_obeyed == order { return }
  if not @is_on or @cycles_left > 0 { return }
  @cycles_left = cycles_in(min(order.pause_seconds, @policy.max_pause_seconds))
  @is_on = false
  @last_obeyed = order
}
