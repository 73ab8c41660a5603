// Rules about whole runs, which users can't import. Each function drives the real code, keeps its
// own account of what happened, and is proved never to see the rule broken.
//
// The rules about a whole listener come first, and then those about one of its parts. Their helpers
// and lemmas are in proofs/, as are the rules about what the marks spell.

part proofs/runs, proofs/witness

import ./cycles { Cycle, CycleClock }
import ./heater { Heater, Policy, State }
import ./marks { MarkFinder }
import ./order { Order }
import ./period { SampleRate }
import ./power { PowerMeter }
import ./powerline { Decision, Listener, Settings }
import ./proofs/calendar { Calendar, turns_are_the_calendars }
import ./proofs/observer { Observer, Seen }
import ./rota { Rota, ValidRota }
import ./turns { Turns, Uptake }
import ./usual_wave { Peak }

// Whatever the samples are, once the heater has had its powered cycles, the relay goes off exactly
// when it's the group's turn, or failing that, when an order for its group ends that isn't a copy
// of the last one obeyed. It then stays off until its turns end, or for exactly as many cycles as
// were ordered, up to the maximum. Catching up with its rota can bring the end of a turn's pause
// forward, to where its turns now end, and nothing else moves the end of a pause. The powered
// cycles are counted afresh after a pause, or after more than the maximum has passed without one.
pub fn relay_obeys_its_commands(settings: Settings, samples: [i16]) -> Bool {
  claim result

  shortest_heating = 60 * Int(settings.min_heating_seconds)
  longest_pause = 60 * Int(settings.max_pause_seconds)
  var listener = Listener(settings), witness = Witness(settings), is_relay_on = true
  var pause_left = 0, cycles_heated = 0, cycles_cold = 0, last_obeyed: Order? = none
  var is_rotas_pause = false
  for sample in samples {
    invariant is_set_to(listener, settings) and witness.is_in_step(listener)
    invariant is_relay_on == listener.is_heater_on() and last_obeyed == listener.heater.last_obeyed
    invariant if is_relay_on {
      pause_left == 0 and listener.heater.cycles_left == max(shortest_heating - cycles_heated, 0)
    } else {
      cycles_heated == 0 and listener.heater.cycles_left == pause_left
    }

    invariant cycles_heated == 0 or listener.heater.cycles_cold == cycles_cold
    invariant is_rotas_pause == (listener.heater.state == :off_for_turn)

    watched = witness.watch(listener, sample)
    calendar = witness.calendar
    is_relay_on = feed_one(edit listener, sample) else is_relay_on
    if watched is some(Witnessed { seen, is_new_rota }) {
      if is_new_rota { is_rotas_pause = false }
      cycles_cold = if pause_left == 0 and seen.had_power { 0 } else { cycles_cold + 1 }
      if pause_left > 0 { pause_left -= 1 } else if seen.had_power { cycles_heated += 1 }
      if cycles_cold > longest_pause { cycles_heated = 0 }
      if is_rotas_pause { pause_left = min(pause_left, calendar.cycles_to_pause()) }
      if pause_left == 0 { is_rotas_pause = false }
      if cycles_heated >= shortest_heating {
        if calendar.is_turn() {
          (pause_left, cycles_heated) = (min(calendar.cycles_to_pause(), longest_pause), 0)
          is_rotas_pause = true
        } else if seen.command is some(:order(order))
            and order.group == settings.group
            and last_obeyed != order {
          pause_left = min(60 * Int(order.pause_seconds), longest_pause)
          (cycles_heated, last_obeyed) = (0, order)
        }
      }
    }

    if is_relay_on != (pause_left == 0) { return false }
  }

  true
}

// The relay is only ever off on account of good commands for its group. If it goes off in one of
// its turns, it's on again by the end of its turns in that rota, whatever is heard meanwhile. Until
// that rota is replaced, the pause also stays within the turns as any catch-up has moved them. Its
// other pauses are no longer in all than orders asked. An order that repeats the one before it for
// that group asks for nothing.
pub fn relay_is_off_only_as_asked(settings: Settings, samples: [i16]) -> Bool {
  claim result

  var listener = Listener(settings), witness = Witness(settings), is_relay_on = true
  var cycles_allowed = 0, latest: Order? = none

  // The rota as it was when the relay last went off, if that was in a turn, and the cycles since.
  var paused_by: Calendar? = none, cycles_off = 0, is_replaced = false
  for sample in samples {
    invariant is_set_to(listener, settings) and witness.is_in_step(listener)
    invariant is_relay_on == listener.is_heater_on()
    invariant cycles_allowed
      >= (if is_relay_on or paused_by is not none { 0 } else { Int(listener.heater.cycles_left) })
        + if latest is some(order) and listener.heater.last_obeyed != order {
          60 * order.pause_seconds
        } else {
          0
        }

    invariant if not is_relay_on and paused_by is some(then) {
      0 <= cycles_off and cycles_off + listener.heater.cycles_left <= then.cycles_to_pause()
    }

    invariant (listener.heater.state == :off_for_turn)
      == (not is_relay_on and paused_by is not none and not is_replaced)

    watched = witness.watch(listener, sample)
    calendar = witness.calendar
    decision = feed_one(edit listener, sample)
    if watched is some(Witnessed { seen, is_new_rota }) {
      if is_new_rota { is_replaced = true }
      cycles_off += 1
      if not is_relay_on and paused_by is none { cycles_allowed -= 1 }
      if seen.command is some(:order(order)) and order.group == settings.group and latest != order {
        cycles_allowed += 60 * Int(order.pause_seconds)
        latest = order
      }
    }

    if decision == false {
      (paused_by, cycles_off) = (if calendar.is_turn() { calendar } else { none }, 0)
      is_replaced = false
    }

    is_relay_on = decision else is_relay_on
    may_be_off = if paused_by is some(then) {
      then.is_turn(later: cycles_off) and (is_replaced or calendar.is_turn())
    } else {
      cycles_allowed > 0
    }

    if not is_relay_on and not may_be_off { return false }
  }

  true
}

// Whatever the samples are, no pause lasts more than 1.86 times the maximum in real time.
// That's 31 ms for each cycle, which is as slowly as a faulty sensor can make the clock run.
pub fn every_pause_ends_in_time(settings: Settings, samples: [i16]) -> Bool {
  claim result

  rate = Int(settings.sample_rate)
  longest_pause = Int(settings.max_pause_seconds) * rate * 186 / 100
  var listener = Listener(settings), is_relay_on = true, samples_off = 0
  spec var waited = 0
  for sample in samples {
    invariant is_set_to(listener, settings) and is_relay_on == listener.is_heater_on()
    invariant pause_is_on_schedule(listener, samples_off, waited)

    proof pause_runs_down(listener, sample)
    spec waited = if listener.clock.step(sample).tick is none { waited + 1 } else { 0 }
    is_relay_on = feed_one(edit listener, sample) else is_relay_on
    samples_off = if is_relay_on { 0 } else { samples_off + 1 }
    if samples_off > longest_pause { return false }
  }

  true
}

// Whatever the samples are, the relay is on for at least 72% of the minimum heating time, in real
// time, before each pause. That's 12 ms for each cycle. The samples in that time also add up to as
// much energy as a fifth of the usual power would give in it.
pub fn every_pause_follows_real_heat(settings: Settings, samples: [i16]) -> Bool {
  claim result

  rate = Int(settings.sample_rate)
  shortest_heating = Int(settings.min_heating_seconds) * rate * 72 / 100
  peak_squared = Int(settings.peak) * Int(settings.peak)
  var listener = Listener(settings), is_relay_on = true, samples_on = 0, energy: i128 = 0
  spec var counted = 0
  for at, sample in samples {
    invariant is_set_to(listener, settings) and is_relay_on == listener.is_heater_on()
    invariant 0 <= samples_on <= at and 0 <= energy <= at * (1 << 30)
    invariant heat_is_accounted_for(listener, counted, samples_on, energy)

    spec size = heating_in(listener, sample)
    proof heat_is_real(listener, sample)
    decision = feed_one(edit listener, sample)
    spec counted += size
    if decision == false {
      prove shortest_heating <= counted
      if samples_on < shortest_heating { return false }
      if 10 * energy < i128(shortest_heating) * peak_squared { return false }
      (samples_on, energy) = (0, 0)
      spec counted = 0
    }

    is_relay_on = decision else is_relay_on
    if is_relay_on {
      samples_on += 1
      energy += Int(sample) * Int(sample)
    }
  }

  true
}

// A relay that follows the decisions is never left off when the heater should be on, or the other
// way around. Each decision is a change, at one of the chunk's samples.
pub fn relay_keeps_up(edit listener: Listener, samples: [i16]) -> Bool {
  claim result
  claim terminates
  claim never panics
  claim never allocates

  var is_relay_on = listener.is_heater_on(), is_sound = true
  listener.feed(samples, decision => {
    if decision.is_on == is_relay_on or decision.at >= samples.size { is_sound = false }
    is_relay_on = decision.is_on
  })

  is_sound and is_relay_on == listener.is_heater_on()
}

// A chunk has the same effect as its samples would have one at a time, and gives the same decisions
// at the same samples. So a rule that's proved a sample at a time holds for chunks of any sizes.
pub fn chunks_make_no_difference(listener: Listener, samples: [i16]) -> Bool {
  claim result

  var whole = listener, single = listener, decisions = List<Decision>()
  for at, sample in samples {
    invariant single == listener.after(samples, at) and decisions == listener.changes(samples, at)

    if feed_one(edit single, sample) is some(is_on) { decisions.push(Decision { at, is_on }) }
  }

  feed_all(edit whole, samples) == decisions and whole == single
}

pub type Event = cycle(Bool) | heard(Order) | heard_rota(ValidRota) | turn

// Whatever is heard, no pause leaves the pipe cold for too long, and it's never warmed too briefly
// before one. Any heat from before it went without for longer than the maximum is lost.
//
// `relay_obeys_its_commands` restates the heater's rules, and so could share a mistake in them.
// This is about the harm alone, and holds for events in any order.
pub fn pipe_is_kept_warm(policy: Policy, events: [Event]) -> Bool {
  claim result

  longest_pause = 60 * Int(policy.max_pause_seconds)
  shortest_heating = 60 * Int(policy.min_heating_seconds)
  var heater = Heater(policy), cycles_off = 0, cycles_heated = 0, cycles_cold = 0
  for event in events {
    invariant if heater.is_on() {
      cycles_heated + heater.cycles_left >= shortest_heating
    } else {
      cycles_off + heater.cycles_left <= longest_pause
    }

    // Whenever there's heat to lose, the heater knows how long it has gone without.
    invariant cycles_heated == 0 or heater.is_on() and heater.cycles_cold == cycles_cold

    was_on = heater.is_on()
    match event {
      :cycle(had_power) => {
        heater.count_cycle(had_power)
        if not was_on { cycles_off += 1 } else if had_power { cycles_heated += 1 }
        cycles_cold = if was_on and had_power { 0 } else { cycles_cold + 1 }
        if cycles_cold > longest_pause { cycles_heated = 0 }
      }
      :heard(order) => heater.consider(order)
      :heard_rota(rota) => heater.take_up(rota)
      :turn => heater.take_turn()
    }

    if was_on and not heater.is_on() {
      if cycles_heated < shortest_heating { return false }
      (cycles_off, cycles_heated) = (0, 0)
    }

    if not heater.is_on() and cycles_off >= longest_pause { return false }
  }

  true
}

// Whatever a rota with the last one's serial number says, the listener stays in the same rota, and
// is no earlier in it. If that has ended, nothing changes at all.
//
// The rules about the relay only say that it follows the Calendar. This and the next one would
// catch a mistake that the Calendar shared.
pub fn no_copy_sets_a_rota_back(
  turns: Turns,
  rota: ValidRota,
  group: u8,
  cycle: Size,
  heard: ValidRota,
) -> Turns {
  proved require turns.is_following(rota, group, cycle) and heard.serial == rota.serial
  claim result == turns or result.is_following(rota, group, max(cycle, 60 * heard.age_seconds))
  claim if cycle >= 60 * (rota.rounds * rota.groups * rota.turn_seconds) {
    result == turns and result.cycles_to_pause() is none
  }

  var next = turns
  _ = next.take_up(heard, group)
  next
}

// However far behind a listener was, a copy leaves its turns just like those of one that has heard
// nothing else. So all that were behind then count from the copy's age, whatever their groups.
pub fn slow_listeners_agree(
  turns: Turns,
  rota: ValidRota,
  group: u8,
  cycle: Size,
  heard: ValidRota,
) -> Bool {
  proved require turns.is_following(rota, group, cycle)
  proved require heard == Rota { ..rota, age_seconds: heard.age_seconds }
  proved require cycle <= 60 * heard.age_seconds
  claim result

  var slow = turns, restarted = Turns()
  _ = slow.take_up(heard, group)
  _ = restarted.take_up(heard, group)
  slow == restarted
}

// Whatever the samples are, a cycle is counted at least every 30 ms, give or take a sample. Unlike
// `every_pause_ends_in_time`, this limits each cycle, and holds while the heater is on. So the
// turns and the count of an outage never stall either.
pub fn clock_never_stops(sample_rate: SampleRate, peak: Peak, chunks: [List<i16>]) -> Bool {
  claim result

  longest_wait = Int(sample_rate) * 30 / 1000 + 1
  var clock = CycleClock(sample_rate, peak), waited = 0
  for chunk in chunks {
    invariant clock.period.sample_rate == sample_rate and 0 <= 256 * waited <= clock.elapsed

    tick = clock.scan(chunk)
    waited += tick?.samples_used else chunk.size
    if waited > longest_wait { return false }
    if tick is not none { waited = 0 }
  }

  true
}

// Whatever came before, a line that has come back counts as heating from its 49th good cycle on.
// One that has been good from the start loses nothing.
//
// The rules about the relay take powered cycles and marks from the real parts. This and the next
// one say what those are.
pub fn good_line_is_believed(peak: Peak, before: [Cycle?], good: [Cycle]) -> Bool {
  proved require every cycle in good { 10 * cycle.energy >= cycle.size * (peak * peak) }
  claim result

  var meter = PowerMeter(peak)
  for cycle in before { _ = meter.push(cycle) }
  for at, cycle in good {
    invariant meter.peak == peak and meter.trust >= if before.is_empty() { 48 } else { min(at, 48) }

    if not meter.push(cycle) and (before.is_empty() or at >= 48) { return false }
  }

  true
}

// Whether the middle cycle is taken for a mark, which doesn't depend on what came earlier.
pub fn is_middle_a_mark(edit finder: MarkFinder, before: u64?, middle: u64?, after: u64?) -> Bool {
  // A dip of 4% to 25% from both neighbors is a mark.
  claim if before is some(a) and middle is some(dip) and after is some(b) and dip > 0 {
    if 100 * dip <= 96 * min(a, b) and 100 * dip >= 75 * max(a, b) { result }
  }

  // Nothing else is, but for rounding. So neither a gap nor a change that lasts makes one.
  claim if result {
    before is some(a)
      and middle is some(dip)
      and after is some(b)
      and dip < min(a, b)
      and 100 * (dip - 1) < 96 * min(a, b)
      and 100 * dip >= 75 * max(a, b)
  }

  _ = finder.push(before)
  _ = finder.push(middle)
  finder.push(after)
}
