// What the rules in proved.stet use to drive a listener, and the lemmas that they need.
part of proved

// A pause has taken at most 31 ms for each cycle that's been counted off it, besides the `waited`
// samples of the cycle that's under way.
spec fn pause_is_on_schedule(listener: Listener, samples_off: Int, waited: Int) -> Bool {
  rate = listener.clock.period.sample_rate
  cycles_off = 60 * listener.heater.policy().max_pause_seconds - listener.heater.cycles_left
  0 <= 256 * waited <= listener.clock.elapsed
    and if listener.is_heater_on() {
      samples_off == 0
    } else {
      1000 * (samples_off - 1 - waited) <= 31 * rate * cycles_off
    }
}

// Since the last pause, `counted` samples were in cycles that counted as heating. Those took at
// least 12 ms each, had a fifth of the usual power, and came before the cycle that's under way.
spec fn heat_is_accounted_for(
  listener: Listener,
  counted: Int,
  samples_on: Int,
  energy: Int,
) -> Bool {
  if not listener.is_heater_on() { return counted == 0 }
  (clock, peak) = (listener.clock, listener.meter.peak)
  cycles_heated = 60 * listener.heater.policy().min_heating_seconds - listener.heater.cycles_left
  0 <= counted <= samples_on
    and 1000 * counted >= 12 * clock.period.sample_rate * cycles_heated
    and counted * (peak * peak) <= 10 * energy
    and (not clock.began_at_crossing()
      or 256 * counted + clock.elapsed < 256 * samples_on
        and counted * (peak * peak) <= 10 * (energy - clock.energy))
}

// The size of the cycle that this sample ends, if it counts as heating. Otherwise it's 0.
spec fn heating_in(listener: Listener, sample: i16) -> Int {
  next = listener.step(sample)
  is_counted = listener.is_heater_on()
    and listener.heater.cycles_left > 0
    and (not next.is_heater_on() or next.heater.cycles_left < listener.heater.cycles_left)
  if is_counted { listener.clock.elapsed / 256 + 1 } else { 0 }
}

proof fn heat_is_real(listener: Listener, sample: i16) {
  spec size = heating_in(listener, sample)
  claim if size > 0 {
    1000 * size >= 12 * listener.clock.period.sample_rate
      and size * (listener.meter.peak * listener.meter.peak) <= 10 * listener.clock.energy
      and listener.clock.began_at_crossing()
      and listener.clock.step(sample).tick is not none
  }

  // So what's owed never falls by more than the time that was counted.
  spec (rate, next) = (listener.clock.period.sample_rate, listener.step(sample))
  claim if listener.is_heater_on() and next.is_heater_on() {
    12 * rate * listener.heater.cycles_left - 12 * rate * next.heater.cycles_left <= 1000 * size
  }

  cycles.steady_cycles_take_time(listener.clock, sample)
}

// A cycle lasts at most 31 ms, and each one shortens a pause.
proof fn pause_runs_down(listener: Listener, sample: i16) {
  spec (rate, next) = (listener.clock.period.sample_rate, listener.step(sample))
  claim 1000 * (listener.clock.elapsed + 256) <= 256 * 31 * rate
  claim if listener.clock.step(sample).tick is none {
    next.heater == listener.heater and next.clock.elapsed == listener.clock.elapsed + 256
  } else if not listener.is_heater_on() and not next.is_heater_on() {
    rate * next.heater.cycles_left <= rate * listener.heater.cycles_left - rate
  }
}

spec fn is_set_to(listener: Listener, settings: Settings) -> Bool {
  Settings { group, max_pause_seconds, min_heating_seconds, sample_rate, peak } = settings
  listener.clock.period.sample_rate == sample_rate
    and listener.meter.peak == peak
    and listener.heater.policy() == Policy { group, max_pause_seconds, min_heating_seconds }
}

fn feed_all(edit listener: Listener, samples: [i16]) -> List<Decision> {
  claim listener == (old listener).after(samples, samples.size)
  claim result == (old listener).changes(samples, samples.size)

  var decisions = List<Decision>()
  spec start = listener
  spec var done = 0
  listener.feed(samples, decision => {
    // The list has every change up to the last decision.
    invariant 0 <= done <= samples.size and decisions == start.changes(samples, done)

    spec done = decision.at + 1
    decisions.push(decision)
  })

  decisions
}

// Returns what the relay is told to do at this sample, if anything.
fn feed_one(edit listener: Listener, sample: i16) -> Bool? {
  claim listener == (old listener).step(sample)
  claim result
    == if listener.is_heater_on() == (old listener).is_heater_on() {
      none
    } else {
      listener.is_heater_on()
    }

  feed_all(edit listener, [sample]).first()?.is_on
}
