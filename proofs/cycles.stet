part of cycles

// The clock after one more sample, and the tick if that sample ended a cycle.
pub data Step { clock: CycleClock, tick: Tick? }

// What one sample does, without the shortcuts that `scan` takes. Only proofs call this.
pub fn CycleClock.step(self, sample: i16) -> Step {
  margin = reach(@period.length, @last_ending)
  elapsed = @elapsed + one_sample
  is_open = elapsed >= @period.length - margin
  has_risen = is_open and @rise_left > 0 and sample > @threshold()
  if has_risen and @is_live(elapsed, @energy) {
    var clock = self
    is_steady = clock.end_at_crossing(elapsed, @energy, sample)
    cycle = Cycle { size: elapsed / one_sample, energy: @energy }
    return Step {
      clock,
      tick: Tick { samples_used: 1, steady: if is_steady { cycle } else { none } },
    }
  }

  rise_left: u16 = if not is_open or has_risen {
    0
  } else if sample < -@threshold() {
    u16(@period.length / (4 * one_sample) + 1)
  } else {
    @rise_left.saturating_sub(1)
  }

  if elapsed >= @period.length + margin {
    var clock = self
    clock.bridge(elapsed, @energy, rise_left)
    return Step { clock, tick: Tick { samples_used: 1, steady: none } }
  }

  Step {
    clock: CycleClock { ..self, elapsed, energy: @energy + square(sample), rise_left },
    tick: none,
  }
}

// Whether this cycle began at a crossing that was seen, and so may turn out to be steady.
pub spec fn CycleClock.began_at_crossing(self) -> Bool { @last_ending != :bridged }

// The clock after the first `count` samples, or none if one of them ends a cycle.
pub spec fn waited(clock: CycleClock, samples: [i16], count: Int) -> CycleClock? {
  if count <= 0 or count > samples.size { return clock }
  step = (try waited(clock, samples, count - 1)).step(samples[count - 1])
  if step.tick is none { step.clock } else { none }
}

proof fn early_samples_only_add_up(clock: CycleClock, samples: [i16], count: Int) {
  require 0 <= count <= samples.size
  require count == 0
    or clock.elapsed + count * one_sample
      < clock.period.length - reach(clock.period.length, clock.last_ending)
  claim waited(clock, samples, count) is some(later)
    and later.elapsed == clock.elapsed + count * one_sample
    and later.energy == clock.energy + samples[..count].sum(sample => Int(sample) * Int(sample))
    and later.rise_left == (if count > 0 { 0 } else { clock.rise_left })
    and is_same_cycle(later, clock)

  if count > 0 { early_samples_only_add_up(clock, samples, count - 1) }
}

spec fn is_same_cycle(a: CycleClock, b: CycleClock) -> Bool {
  a.period == b.period and a.liveness == b.liveness and a.last_ending == b.last_ending
}

// A steady cycle lasts at least 12 ms, and is measured from all the samples since the last one.
pub proof fn steady_cycles_take_time(clock: CycleClock, sample: i16) {
  claim if clock.step(sample).tick?.steady is some(cycle) {
    1000 * cycle.size >= 12 * clock.period.sample_rate
      and clock.began_at_crossing()
      and cycle.size == clock.elapsed / 256 + 1
      and cycle.energy == clock.energy
  }
}
