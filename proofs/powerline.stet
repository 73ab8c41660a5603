part of powerline

// The listener after one more sample. Only proofs call this.
internal fn Listener.step(self, sample: i16) -> Listener {
  step = @clock.step(sample)
  var next = Listener { ..self, clock: step.clock }
  if step.tick is some(tick) { next.end_cycle(tick.steady) }
  next
}

// The listener after the first `count` samples.
internal spec fn Listener.after(self, samples: [i16], count: Int) -> Listener {
  if count <= 0 or count > samples.size { return self }
  @after(samples, count - 1).step(samples[count - 1])
}

// The changes of the heater in the first `count` samples.
internal spec fn Listener.changes(self, samples: [i16], count: Int) -> [Decision] {
  if count <= 0 or count > samples.size or count > 1 << 48 { return [] }
  is_on = @after(samples, count).is_heater_on()
  is_change = is_on != @after(samples, count - 1).is_heater_on()
  @changes(samples, count - 1) + if is_change { [Decision { at: count - 1, is_on }] } else { [] }
}

// Until a cycle ends, the other parts stay as they are.
proof fn only_the_clock_moves(start: Listener, samples: [i16], used: Int, count: Int) {
  require 0 <= used, 0 <= count, used + count <= samples.size

  spec before = start.after(samples, used)
  claim if cycles.waited(before.clock, samples[used..], count) is some(clock) {
    start.after(samples, used + count) == Listener { ..before, clock }
      and start.changes(samples, used + count) == start.changes(samples, used)
  }

  if count > 0 { only_the_clock_moves(start, samples, used, count - 1) }
}

// A run can be taken up again from where it stopped.
proof fn runs_join(start: Listener, samples: [i16], used: Int, count: Int) {
  require 0 <= used, 0 <= count, used + count <= samples.size <= 1 << 48

  spec before = start.after(samples, used)
  claim start.after(samples, used + count) == before.after(samples[used..], count)
  claim if before.changes(samples[used..], count) == [] {
    start.changes(samples, used + count) == start.changes(samples, used)
  }

  claim if before.changes(samples[used..], count) is [only] and only.at == count - 1 {
    start.changes(samples, used + count)
      == start.changes(samples, used) + [Decision { at: used + count - 1, is_on: only.is_on }]
  }

  if count > 0 { runs_join(start, samples, used, count - 1) }
}
