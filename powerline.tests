import bytes

import ./generator { Generator }

const settings = Settings {
  group: 3,
  max_pause_seconds: 30,
  min_heating_seconds: 2,
  sample_rate: 1920,
  peak: 20_000,
}

const pause_5s = Order { group: 3, serial: 1, pause_seconds: 5 }

// Returns the decisions, with their positions counted from the first sample.
fn listen(samples: [i16], chosen: Settings = settings, chunk_size: Int = 256) -> List<Decision> {
  var listener = Listener(chosen), decisions = List<Decision>()
  for start in 0..samples.size by chunk_size {
    listener.feed(samples[start..min(start + chunk_size, samples.size)], decision => {
      decisions.push(Decision { ..decision, at: start + decision.at })
    })

    expect listener.is_heater_on() == (decisions.last()?.is_on else true)
  }

  decisions
}

// Returns the length of each pause in cycles, and expects that they've all ended.
fn pauses(decisions: [Decision], samples_per_cycle: F64 = 32.0) -> List<Int> {
  expect decisions.size % 2 == 0
  for at, decision in decisions { expect decision.is_on == (at % 2 == 1) }
  List.filled_by(decisions.size / 2, n => {
    cycles = F64(decisions[2 * n + 1].at - decisions[2 * n].at) / samples_per_cycle
    cycles.round().to_int() else panic("a pause has a finite length")
  })
}

fn noisy_generator(hertz: F64 = 60.0) -> Generator {
  var generator = Generator(1920, 20_000, hertz)
  generator.noise = 200
  generator
}

// Half a second of plain wave, the commands, and then some more plain wave.
fn broadcast(take generator: Generator, commands: [Order], seconds_after: Size) -> List<i16> {
  var samples = generator.idle(30)
  for order in commands { samples.append(generator.send(order)) }
  samples + generator.idle(60 * seconds_after)
}

test "a pause starts one cycle after its command ends, and ends by itself" {
  start = (30 + 608 + 1) * 32 + 1
  expect listen(broadcast(noisy_generator(), [pause_5s], 6))
    == [Decision { at: start, is_on: false }, Decision { at: start + 300 * 32, is_on: true }]
}

test "the size of the chunks makes no difference" {
  samples = broadcast(noisy_generator(57.3), [pause_5s], 6)
  whole = listen(samples, chunk_size: samples.size)
  expect whole.size == 2
  for chunk_size in [1, 2, 31, 32, 33, 1000] {
    expect listen(samples, chunk_size: chunk_size) == whole
  }
}

test "an empty chunk changes nothing" {
  var listener = Listener(settings)
  listener.feed([], _ => panic("there's nothing to decide"))
  expect listener == Listener(settings)
}

test "only the heater's own group pauses it" (group: u8, order: Order) {
  for sent in [order, Order { ..order, group }] {
    decisions = listen(broadcast(noisy_generator(), [sent], 1), Settings { ..settings, group })
    expect decisions.is_empty() == (sent.group != group)
  }
}

test "a long pause is cut to the maximum" {
  samples = broadcast(noisy_generator(), [Order { ..pause_5s, pause_seconds: 65_535 }], 31)
  expect pauses(listen(samples)) == [1800]
}

test "copies add nothing, whether they come in the pause or after it" {
  order = Order { ..pause_5s, pause_seconds: 15 }
  expect pauses(listen(broadcast(noisy_generator(), [order; 4], 16))) == [900]
}

// README.md gives this as a limit.
test "an old order's copy is obeyed again after a newer order, as a pause of its own" {
  newer = Order { ..pause_5s, serial: 2, pause_seconds: 3 }
  samples = broadcast(noisy_generator(), [pause_5s, newer, pause_5s], 6)
  expect pauses(listen(samples)) == [300, 180, 300]
}

test "a stream of new orders still leaves the minimum heating time" {
  stream = List.filled_by(6, n => Order { ..pause_5s, serial: u8(n) })
  decisions = listen(broadcast(noisy_generator(), stream, 6), Settings {
    ..settings,
    min_heating_seconds: 12,
  })

  // A command takes 10.1 s, so every other one comes too soon.
  expect pauses(decisions) == [300, 300, 300]
  expect decisions[2].at - decisions[1].at == (2 * 608 - 300) * 32
}

// Square waves of any period can drag the clock about, or stop its crossings altogether.
test "whatever follows a command, the heater is back on within 31 ms a cycle" (
  halves: List<(i16, u8)>,
) {
  var samples = broadcast(noisy_generator(), [Order { ..pause_5s, pause_seconds: 1 }], 0)
  samples.append(noisy_generator().idle(2))
  end = samples.size + 4000
  while samples.size < end {
    samples.push(0)
    for (level, size) in halves { samples.grow_by(size % 64, level) }
  }

  [off, on] = listen(samples[..end]) else panic("there should be one pause")
  expect on.at - off.at <= 60 * 1920 * 31 / 1000
}

// These two show that the proved limits in real time, 1.86 and 0.72, aren't much looser than need
// be.
test "a wave that slows to 34 Hz stretches a pause to 1.7 times its length" {
  var line = noisy_generator(50.0)
  samples = line.idle(30) + line.send(Order { ..pause_5s, pause_seconds: 30 }) + line.idle(2)
  line.target_hertz = 34.0
  [off, on] = listen(samples + line.idle(1810)) else panic("there should be one pause")
  expect (on.at - off.at) * 10 / (30 * 1920) == 17
}

test "a wave at 77 Hz shortens the heating time to 0.78 of its length" {
  var listener = Listener(Settings { ..settings, min_heating_seconds: 100, sample_rate: 1000 })
  var fast = Generator(1000, 20_000, 1000.0 / 13.0), used = 0
  while listener.heater.cycles_left > 0 and used < 200_000 {
    samples = fast.idle(1)
    listener.feed(samples, _ => panic("there's nothing to decide"))
    used += samples.size
  }

  expect used / 1000 == 78
}

// memory_size rounds up as an allocator does, which only a long list makes negligible.
test "the decoder's state is 96 bytes, settings and padding included" {
  count = 1 << 17
  size = bytes.memory_size(List.filled(count, Listener(settings))) else panic("it's plain data")
  expect size / count == 96
}
