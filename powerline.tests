import bytes

import ./generator { Generator }
import ./tests/line { Command, Line, settings_for }

const settings = settings_for(3, max_pause_seconds: 30, min_heating_seconds: 2)
const pause_5s = Order { group: 3, serial: 1, pause_seconds: 5 }

test "a pause starts one cycle after its command ends, and ends by itself" {
  start = (30 + 608 + 1) * 32 + 1
  expect Line().broadcast([:order(pause_5s)], 6 * 60).switches(settings)
    == [start, start + 300 * 32]
}

test "the size of the chunks makes no difference" {
  line = Line(hertz: 57.3).broadcast([:order(pause_5s)], 6 * 60)
  whole = line.switches(settings, chunk_size: line.samples.size)
  expect whole.size == 2
  for chunk_size in [1, 2, 31, 32, 33, 1000] { expect line.switches(settings, chunk_size) == whole }
}

test "an empty chunk changes nothing" {
  var listener = Listener(settings)
  listener.feed([], _ => panic("there's nothing to decide"))
  expect listener == Listener(settings)
}

test "only the heater's own group pauses it" (group: u8, order: Order) {
  for sent in [order, Order { ..order, group }] {
    switches = Line().broadcast([:order(sent)], 60).switches(Settings { ..settings, group })
    expect switches.is_empty() == (sent.group != group)
  }
}

test "a long pause is cut to the maximum" {
  line = Line().broadcast([:order(Order { ..pause_5s, pause_seconds: 65_535 })], 31 * 60)
  expect line.pause_lengths(settings) == [1800]
}

test "copies add nothing, whether they come in the pause or after it" {
  command = Command.order(Order { ..pause_5s, pause_seconds: 15 })
  expect Line().broadcast([command; 4], 16 * 60).pause_lengths(settings) == [900]
}

test "an order with the last one's serial number is new if its length differs" {
  var line = Line(2000, noise_percent: 0, first_second: -60)
  for (second, pause_seconds) in [(0, u16(5)), (30, 6), (60, 6)] {
    line.send_at(second, :order(Order { group: 2, serial: 1, pause_seconds }))
  }

  line.idle_until(100)
  line.expect_pauses(settings_for(2), [(0, 5), (30, 36)], within: 1.0)
}

// README.md gives this as a limit.
test "an old order's copy is obeyed again after a newer order, as a pause of its own" {
  newer = Order { ..pause_5s, serial: 2, pause_seconds: 3 }
  line = Line().broadcast([:order(pause_5s), :order(newer), :order(pause_5s)], 6 * 60)
  expect line.pause_lengths(settings) == [300, 180, 300]
}

test "a stream of new orders still leaves the minimum heating time" {
  stream = List.filled_by(6, n => Command.order(Order { ..pause_5s, serial: u8(n) }))
  line = Line().broadcast(stream, 6 * 60)
  chosen = Settings { ..settings, min_heating_seconds: 12 }

  // A command takes 10.1 s, so every other one comes too soon.
  expect line.pause_lengths(chosen) == [300, 300, 300]
  switches = line.switches(chosen)
  expect switches[2] - switches[1] == (2 * 608 - 300) * 32
}

// Square waves of any period can drag the clock about, or stop its crossings altogether.
test "whatever follows a command, the heater is back on within 31 ms a cycle" (
  halves: List<(i16, u8)>,
) {
  var line = Line().broadcast([:order(Order { ..pause_5s, pause_seconds: 1 })], 2)
  end = line.samples.size + 4000
  while line.samples.size < end {
    line.samples.push(0)
    for (level, size) in halves { line.samples.grow_by(size % 64, level) }
  }

  line.samples.truncate(end)
  [off, on] = line.switches(settings) else panic("there should be one pause")
  expect on - off <= 60 * 1920 * 31 / 1000
}

// These two show that the proved limits in real time, 1.86 and 0.72, aren't much looser than need
// be.
test "a wave that slows to 34 Hz stretches a pause to 1.7 times its length" {
  var line = Line(hertz: 50.0).broadcast([:order(Order { ..pause_5s, pause_seconds: 30 })], 2)
  line.generator.target_hertz = 34.0
  line.idle(1810)
  [off, on] = line.switches(settings) else panic("there should be one pause")
  expect (on - off) * 10 / (30 * 1920) == 17
}

test "a wave at 77 Hz shortens the heating time to 0.78 of its length" {
  var listener = Listener(Settings { ..settings, min_heating_seconds: 100, sample_rate: 1000 })
  var fast = Generator(1000, 20_000, 1000.0 / 13.0), used = 0
  while listener.heater.cycles_left > 0 and used < 200_000 {
    samples = fast.idle(1)
    listener.feed(samples, _ => panic("there's nothing to decide"))
    used += samples.size
  }

  expect used / 1000 == 78
}

// memory_size rounds up as an allocator does, which only a long list makes negligible.
test "the decoder's state is 96 bytes, settings and padding included" {
  count = 1 << 17
  size = bytes.memory_size(List.filled(count, Listener(settings))) else panic("it's plain data")
  expect size / count == 96
}
