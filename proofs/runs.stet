// What the rules in proved.stet use to drive a listener, and the lemmas that they need.
part of proved

// Shows the observer the sample that the listener is about to get.
fn watch(edit observer: Observer, listener: Listener, sample: i16) -> Seen? {
  proved require observer.is_in_step(listener)
  claim observer.is_in_step(listener.step(sample))
  claim listener.step(sample).heater
    == if result is some(seen) { heater_after(listener.heater, seen) } else { listener.heater }

  observer.push(sample)
}

// What a listener does to its heater at the end of a cycle.
fn heater_after(heater: Heater, seen: Seen) -> Heater {
  spec policy = heater.policy()
  spec longest = 60 * policy.max_pause_seconds
  spec turns = turns_after(heater.turns, policy.group, seen).0
  spec uptake = turns_after(heater.turns, policy.group, seen).1
  spec state = (result.state, Int(result.cycles_left), result.last_obeyed)
  spec pause_left = if heater.state == :off_for_turn and uptake == :caught_up {
    min(heater.cycles_left - 1, Int(turns.cycles_to_pause() else 0))
  } else {
    heater.cycles_left - 1
  }

  spec is_cold = not seen.had_power and heater.cycles_cold >= longest
  spec owed = if is_cold {
    60 * policy.min_heating_seconds
  } else {
    heater.cycles_left - Int(seen.had_power)
  }

  claim result.policy() == policy and result.turns == turns
  claim if heater.is_on() and not is_cold {
    result.cycles_cold == if seen.had_power { 0 } else { heater.cycles_cold + 1 }
  }

  claim if not heater.is_on() {
    state
      == if pause_left > 0 {
        (if uptake == :replaced { State.off } else { heater.state }, pause_left, heater.last_obeyed)
      } else {
        (State.on, 60 * policy.min_heating_seconds, heater.last_obeyed)
      }
  } else if owed > 0 {
    state == (State.on, owed, heater.last_obeyed)
  } else if turns.cycles_to_pause() is some(cycles) {
    state == (State.off_for_turn, min(Int(cycles), longest), heater.last_obeyed)
  } else if seen.command is some(:order(order))
      and order.group == policy.group
      and heater.last_obeyed != order {
    state == (State.off, min(60 * order.pause_seconds, longest), order)
  } else {
    state == (State.on, 0, heater.last_obeyed)
  }

  var next = heater
  next.count_cycle(seen.had_power)
  if seen.command is some(:rota(rota)) { next.take_up(rota) }
  next.take_turn()
  if seen.command is some(:order(order)) { next.consider(order) }
  next
}

// What it does to the heater's turns.
fn turns_after(turns: Turns, group: u8, seen: Seen) -> (Turns, Uptake) {
  var next = turns
  next.count_cycle()
  uptake = if seen.command is some(:rota(rota)) { next.take_up(rota, group) } else { :ignored }
  (next, uptake)
}

proof fn cycle_goes_by_the_calendar(
  heater: Heater,
  calendar: Calendar,
  seen: Seen,
  next: Calendar,
) {
  require calendar.group == heater.policy().group, calendar.is_in_step(heater.turns)
  require next == calendar.after(seen)

  spec turns = turns_after(heater.turns, calendar.group, seen).0
  spec uptake = turns_after(heater.turns, calendar.group, seen).1
  claim next.group == calendar.group and next.is_in_step(turns)
  claim next.cycles_to_pause() == (turns.cycles_to_pause() else 0)
  claim next.is_turn() == (turns.cycles_to_pause() is not none)
  claim calendar.is_replaced(seen) == (uptake == :replaced)
  claim if uptake == :ignored { next.cycles_to_pause() >= calendar.cycles_to_pause() - 1 }

  turns_are_the_calendars(next, turns)
  if uptake == :ignored {
    prove next.is_turn(next.cycles_to_pause()) == calendar.is_turn(next.cycles_to_pause() + 1)
  }
}

// The size of the cycle that this sample ends, if it counts as heating. Otherwise it's 0.
spec fn heating_in(listener: Listener, sample: i16) -> Int {
  next = listener.step(sample)
  is_counted = listener.is_heater_on()
    and listener.heater.cycles_left > 0
    and (not next.is_heater_on() or next.heater.cycles_left < listener.heater.cycles_left)
  if is_counted { listener.clock.elapsed / 256 + 1 } else { 0 }
}

proof fn heat_is_real(listener: Listener, sample: i16) {
  spec size = heating_in(listener, sample)
  claim if size > 0 {
    1000 * size >= 12 * listener.clock.period.sample_rate
      and size * (listener.meter.peak * listener.meter.peak) <= 10 * listener.clock.energy
      and listener.clock.began_at_crossing()
      and listener.clock.step(sample).tick is not none
  }

  // So what's owed never falls by more than the time that was counted.
  spec (rate, next) = (listener.clock.period.sample_rate, listener.step(sample))
  claim if listener.is_heater_on() and next.is_heater_on() {
    12 * rate * listener.heater.cycles_left - 12 * rate * next.heater.cycles_left <= 1000 * size
  }

  cycles.steady_cycles_take_time(listener.clock, sample)
}

// A cycle lasts at most 31 ms, and each one shortens a pause.
proof fn pause_runs_down(listener: Listener, sample: i16) {
  spec (rate, next) = (listener.clock.period.sample_rate, listener.step(sample))
  claim 1000 * (listener.clock.elapsed + 256) <= 256 * 31 * rate
  claim if listener.clock.step(sample).tick is none {
    next.heater == listener.heater and next.clock.elapsed == listener.clock.elapsed + 256
  } else if not listener.is_heater_on() and not next.is_heater_on() {
    rate * next.heater.cycles_left <= rate * listener.heater.cycles_left - rate
  }
}

spec fn is_set_to(listener: Listener, settings: Settings) -> Bool {
  Settings { group, max_pause_seconds, min_heating_seconds, sample_rate, peak } = settings
  listener.clock.period.sample_rate == sample_rate
    and listener.meter.peak == peak
    and listener.heater.policy() == Policy { group, max_pause_seconds, min_heating_seconds }
}

fn feed_all(edit listener: Listener, samples: [i16]) -> List<Decision> {
  claim listener == (old listener).after(samples, samples.size)
  claim result == (old listener).changes(samples, samples.size)

  var decisions = List<Decision>()
  spec start = listener
  spec var done = 0
  listener.feed(samples, decision => {
    // The list has every change up to the last decision.
    invariant 0 <= done <= samples.size and decisions == start.changes(samples, done)

    spec done = decision.at + 1
    decisions.push(decision)
  })

  decisions
}

// Returns what the relay is told to do at this sample, if anything.
fn feed_one(edit listener: Listener, sample: i16) -> Bool? {
  claim listener == (old listener).step(sample)
  claim result
    == if listener.is_heater_on() == (old listener).is_heater_on() {
      none
    } else {
      listener.is_heater_on()
    }

  feed_all(edit listener, [sample]).first()?.is_on
}
