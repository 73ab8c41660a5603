// Keeps an observer and a calendar in line with a listener, for the rules in proved.stet that speak
// of its commands and its turns.
part of proved

type Witness { observer: Observer, calendar: Calendar }

// A cycle that just ended, with the command that it completed and whether that was a new rota.
data Witnessed { seen: Seen, is_new_rota: Bool }

fn Witness.new(settings: Settings) -> Witness {
  Witness { observer: Observer(settings), calendar: Calendar { group: settings.group } }
}

// The listener agrees with the observer about the line, and with the calendar about its turns. A
// pause for a turn is within those.
spec fn Witness.is_in_step(self, listener: Listener) -> Bool {
  heater = listener.heater
  @observer.is_in_step(listener)
    and @calendar.group == heater.policy().group
    and @calendar.is_in_step(heater.turns)
    and (heater.state != :off_for_turn or heater.cycles_left <= @calendar.cycles_to_pause())
}

// Takes the sample that the listener is about to get. Returns none unless it ends a cycle.
fn Witness.watch(edit self, listener: Listener, sample: i16) -> Witnessed? {
  proved require @is_in_step(listener)

  spec heater = listener.heater
  spec next = listener.step(sample)
  claim @is_in_step(next)
  claim if result is none { next.heater == heater and @calendar == old @calendar }
  claim if result is some(cycle) {
    next.heater == heater_after(heater, cycle.seen)
      and cycle.is_new_rota == (old @calendar).is_replaced(cycle.seen)
      and goes_by_the_calendar(heater, old @calendar, cycle.seen, @calendar)
  }

  seen = try observe(edit @observer, listener, sample)
  earlier = @calendar
  @calendar = earlier.after(seen)
  proof cycle_goes_by_the_calendar(heater, earlier, seen, @calendar)
  Witnessed { seen, is_new_rota: earlier.is_replaced(seen) }
}

// Shows the observer the sample that the listener is about to get.
fn observe(edit observer: Observer, listener: Listener, sample: i16) -> Seen? {
  proved require observer.is_in_step(listener)
  claim observer.is_in_step(listener.step(sample))
  claim listener.step(sample).heater
    == if result is some(seen) { heater_after(listener.heater, seen) } else { listener.heater }

  observer.push(sample)
}

// What a listener does to its heater at the end of a cycle.
fn heater_after(heater: Heater, seen: Seen) -> Heater {
  spec policy = heater.policy()
  spec longest = 60 * policy.max_pause_seconds
  spec turns = turns_after(heater.turns, policy.group, seen).0
  spec uptake = turns_after(heater.turns, policy.group, seen).1
  spec state = (result.state, Int(result.cycles_left), result.last_obeyed)
  spec pause_left = if heater.state == :off_for_turn and uptake == :caught_up {
    min(heater.cycles_left - 1, Int(turns.cycles_to_pause() else 0))
  } else {
    heater.cycles_left - 1
  }

  spec is_cold = not seen.had_power and heater.cycles_cold >= longest
  spec owed = if is_cold {
    60 * policy.min_heating_seconds
  } else {
    heater.cycles_left - Int(seen.had_power)
  }

  claim result.policy() == policy and result.turns == turns
  claim if heater.is_on() and not is_cold {
    result.cycles_cold == if seen.had_power { 0 } else { heater.cycles_cold + 1 }
  }

  claim if not heater.is_on() {
    state
      == if pause_left > 0 {
        (if uptake == :replaced { State.off } else { heater.state }, pause_left, heater.last_obeyed)
      } else {
        (State.on, 60 * policy.min_heating_seconds, heater.last_obeyed)
      }
  } else if owed > 0 {
    state == (State.on, owed, heater.last_obeyed)
  } else if turns.cycles_to_pause() is some(cycles) {
    state == (State.off_for_turn, min(Int(cycles), longest), heater.last_obeyed)
  } else if seen.command is some(:order(order))
      and order.group == policy.group
      and heater.last_obeyed != order {
    state == (State.off, min(60 * order.pause_seconds, longest), order)
  } else {
    state == (State.on, 0, heater.last_obeyed)
  }

  var next = heater
  next.count_cycle(seen.had_power)
  if seen.command is some(:rota(rota)) { next.take_up(rota) }
  next.take_turn()
  if seen.command is some(:order(order)) { next.consider(order) }
  next
}

// What it does to the heater's turns.
fn turns_after(turns: Turns, group: u8, seen: Seen) -> (Turns, Uptake) {
  var next = turns
  next.count_cycle()
  uptake = if seen.command is some(:rota(rota)) { next.take_up(rota, group) } else { :ignored }
  (next, uptake)
}

// Over one cycle, the heater's turns move on just as the calendar does.
spec fn goes_by_the_calendar(
  heater: Heater,
  calendar: Calendar,
  seen: Seen,
  next: Calendar,
) -> Bool {
  (turns, uptake) = turns_after(heater.turns, calendar.group, seen)
  next.group == calendar.group
    and next.is_in_step(turns)
    and next.cycles_to_pause() == (turns.cycles_to_pause() else 0)
    and next.is_turn() == (turns.cycles_to_pause() is not none)
    and calendar.is_replaced(seen) == (uptake == :replaced)
    and (uptake != :ignored or next.cycles_to_pause() >= calendar.cycles_to_pause() - 1)
}

proof fn cycle_goes_by_the_calendar(
  heater: Heater,
  calendar: Calendar,
  seen: Seen,
  next: Calendar,
) {
  require calendar.group == heater.policy().group, calendar.is_in_step(heater.turns)
  require next == calendar.after(seen)
  claim goes_by_the_calendar(heater, calendar, seen, next)

  spec (turns, uptake) = turns_after(heater.turns, calendar.group, seen)
  turns_are_the_calendars(next, turns)
  if uptake == :ignored {
    prove next.is_turn(next.cycles_to_pause()) == calendar.is_turn(next.cycles_to_pause() + 1)
  }
}
