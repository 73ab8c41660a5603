// The listener as a user sees it, on the kind of wave that a small generator really makes.
import math { tau }
import random

import ../generator { Generator }
import ../helpers { three_groups }
import ../powerline { Order, Rota, Settings, command_cycles }
import ./line { Command, Line, LowRate, TenthsOfHertz, hiss, lead_cycles, marks_of }

const settings = Settings {
  group: 3,
  max_pause_seconds: 30,
  min_heating_seconds: 1,
  sample_rate: 1920,
  peak: 20_000,
}

// Each of these pauses group 3 at once, for 2 s.
const order_2s = Command.order(Order { group: 3, serial: 0x5a, pause_seconds: 2 })
const rota_2s = Command.rota(Rota { ..three_groups, first_group: 3, turn_seconds: 2, rounds: 1 })

// The samples in a cycle at 60 Hz.
const period = 32

// Expects just one pause, of 120 cycles. Each end of it may be a sample early or late.
fn expect_2s_pause(line: Line, chosen: Settings = settings, hertz: F64 = 60.0) {
  [off, on] = line.switches(chosen) else panic("there should be one pause")
  expect (F64(on - off) - 120.0 * F64(line.sample_rate) / hertz).abs() <= 2.0
}

test "an order is obeyed at any frequency and sample rate" {
  hertz = each(50.0, 53.7, 60.0, 64.9, 70.0)
  expect_2s_pause(
    Line(each(1000, 1013, 1920, 8000), hertz: hertz).broadcast([order_2s]),
    hertz: hertz,
  )
}

test "a pause counts cycles, though the frequency swings through it and its command" {
  (first, second) = each((50.0, 70.0), (70.0, 50.0))
  command = each(order_2s, rota_2s)
  var line = Line(hertz: first)
  line.generator.target_hertz = second
  line = line.broadcast([command], cycles_after: 1)
  line.generator.target_hertz = each(first, second)
  line.idle(130)

  // A crossing is seen within two samples of the start of its cycle.
  start = lead_cycles + marks_of(command).size + 1
  [off, on] = line.switches(settings) else panic("there should be one pause")
  expect 0 <= off - line.start_of(start) <= 2 and 0 <= on - line.start_of(start + 120) <= 2
}

test "the wave may be half or one and a half times its usual height" {
  expect_2s_pause(Line(height: each(10_000, 30_000)).broadcast([order_2s]))
}

type Height = Int where 10_000 <= it <= 30_000
type Missed = Int where 0 <= it <= 4

test "those limits hold all at once, with crossings missed too" (
  serial: u8,
  sample_rate: LowRate,
  tenths: TenthsOfHertz,
  height: Height,
  is_reversed: Bool,
  missed: Missed,
  seed: u32,
) {
  hertz = F64(tenths) / 10.0
  var rng = random.new(seed)
  for command in [:order(Order { group: 3, serial, pause_seconds: 2 }), rota_2s] {
    var line = Line(sample_rate, if is_reversed { -height } else { height }, hertz, seed: seed)
      .broadcast([command])
    cycle = lead_cycles + rng.below(marks_of(command).size - 4)
    if missed > 0 { line.miss_crossings(cycle, missed) }
    expect_2s_pause(line, hertz: hertz)
  }
}

test "the highest sample rate works too" {
  [off, on] =
    Line(1_000_000).broadcast([order_2s]).switches(settings) else panic("there should be one pause")

  // Noise of 1% of the peak moves a crossing by up to 27 samples.
  expect (on - off - 2_000_000).abs() <= 54
}

test "the lowest peak is enough" {
  expect_2s_pause(Line(height: 64).broadcast([order_2s]), Settings { ..settings, peak: 64 })
}

test "one and a half times the usual height has to fit in a sample" {
  (peak, is_heard) = each((21_844, true), (26_000, false))
  line = Line(height: peak * 3 / 2).broadcast([order_2s])
  chosen = Settings { ..settings, peak: i16(peak) }
  if is_heard { expect_2s_pause(line, chosen) } else { expect line.switches(chosen).is_empty() }
}

test "the sensor may be wired backward, be off center, or clip" {
  (gain, offset) = each((-1, 0), (1, 2000), (1, -2000), (-1, 2000))
  limit = each(32_767, 19_000)
  var line = Line().broadcast([order_2s])
  for edit sample in line.samples {
    sample = i16((gain * Int(sample)).clamp(-limit, limit) + offset)
  }

  expect_2s_pause(line)
}

test "harmonics don't hide the marks" {
  shift = each(0.0, 1.0, 2.0, 4.0)
  var line = Line().broadcast([order_2s])
  for at in 0..line.samples.size {
    angle = tau * F64(at) / F64(period)
    extra = 1600.0 * (3.0 * angle + shift).sin() + 1000.0 * (5.0 * angle + shift).sin()
    line.samples[at] += i16(extra.to_int() else panic("a sine is finite"))
  }

  expect_2s_pause(line)
}

test "a load may be switched on in the middle of a command" {
  whole = Line().broadcast([order_2s])
  for start in 300 * period..312 * period by 13 {
    var line = copy whole
    for edit sample in line.samples[start..] { sample -= sample / 10 }
    expect_2s_pause(line)
  }
}

test "a command survives up to four missed crossings in a row, and its pause ends on time" {
  (command, missed) = (each(order_2s, rota_2s), each(1..=4))
  whole = Line().broadcast([command])
  size = marks_of(command).size

  // This covers the flag, a rota's preamble and the end closely, and samples the rest.
  for cycle in 0..size {
    if 132 <= cycle < size - 12 and cycle % 37 != 0 { continue }
    var line = copy whole
    line.miss_crossings(lead_cycles + cycle, missed)
    [off, on] = line.switches(settings) else panic("there should be one pause")
    expect 0 <= on - line.start_of(lead_cycles + size + 1 + 120) <= 2

    // If the crossing that starts the pause is itself bridged, it's counted half a period late.
    delay = if cycle + missed > size + 1 { period / 2 } else { 0 }
    expect (on - off + delay - 120 * period).abs() <= 2
  }
}

test "a command survives a missed crossing in every one of its slots" {
  (command, flag_start) = each((order_2s, 0), (rota_2s, 4))
  var line = Line().broadcast([command])
  for cycle in flag_start..marks_of(command).size by 12 {
    line.miss_crossings(lead_cycles + cycle, 1)
  }

  expect_2s_pause(line)
}

test "a pause ends on time though the line goes dead or the sensor sticks" {
  var line = Line().broadcast([order_2s])
  line.samples[(lead_cycles + command_cycles + 10) * period..].fill(each(i16(0), 32_767, -32_768))
  [off, on] = line.switches(settings) else panic("there should be one pause")

  // A bridged cycle is counted half a period late.
  expect 120 * period <= on - off <= 121 * period
}

// A line that starts with these samples, and then has a good wave and some copies of an order.
fn orders_after(take samples: List<i16>, sample_rate: Int, copies: Int) -> Line {
  var line = Line(sample_rate)
  line.samples = samples
  for _ in 0..copies { line = line.broadcast([order_2s]) }
  line
}

test "time without power doesn't count as heating" {
  chosen = Settings { ..settings, min_heating_seconds: 15 }
  outage = List.filled(20 * 60 * period, i16(0))
  expect orders_after(outage, 1920, copies: 1).switches(chosen).is_empty()
  expect_2s_pause(orders_after(outage, 1920, copies: 2), chosen)
}

test "a wave that's too low doesn't count as heating" {
  (height, is_enough) = each((4000, false), (8800, false), (10_000, true))
  var low = Line(4000, height)
  low.idle(70 * 60)
  chosen = Settings { ..settings, min_heating_seconds: 60 }
  expect orders_after(low.samples, 4000, copies: 1).switches(chosen).size
    == if is_enough { 2 } else { 0 }
}

test "a noisy dead line doesn't count as heating" {
  sample_rate = each(1000, 2000)
  noise = hiss(120 * sample_rate, each(3000.0, 6000.0, 10_000.0, 20_000.0), each(0.0, 0.5, 0.9))

  // The command and the wave before it take 10.6 s, so just 0.4 s more would let it be obeyed.
  chosen = Settings { ..settings, min_heating_seconds: 11 }
  expect orders_after(noise, sample_rate, copies: 1).switches(chosen).is_empty()
  expect orders_after(noise, sample_rate, copies: 2).switches(chosen).size == 2
}

type LowHeight = Int where 0 <= it <= 4000

test "no noise counts as heating, on a dead line or a very low wave" (
  sample_rate: LowRate,
  height: LowHeight,
  deviation: u16,
  smoothing: u8,
  seed: u32,
) {
  var noise = hiss(60 * sample_rate, F64(deviation), F64(smoothing) / 256.0, seed)
  var low = Generator(sample_rate, height)
  for at, sample in low.idle(3590) { noise[at] = noise[at].saturating_add(sample) }
  chosen = Settings { ..settings, min_heating_seconds: 11 }
  expect orders_after(noise, sample_rate, copies: 1).switches(chosen).is_empty()
}

test "an order with a bit changed on the line never turns the heater off" {
  for start in 32..command_cycles by 12 {
    var marks = marks_of(order_2s), line = Line()
    for at in start..start + 12 by 2 { marks[at] = not marks[at] }
    line.idle(lead_cycles)
    line.play(marks)
    line.idle(5)
    expect line.switches(settings).is_empty()
  }
}

// What's left is part of another command, 20 cycles later, whose last mark is the next flag's
// first.
test "an order that has only lost marks never turns off another group's heater" {
  command = Command.order(Order { group: 2, serial: 8, pause_seconds: 30 })
  var marks = marks_of(command), line = Line()
  for at in [32, 36, 44, 48, 100, 114, 172, 186, 358, 362] { marks[at] = false }
  for at in [402, 418, 422, 438, 448, 498, 550, 554, 572, 576] { marks[at] = false }
  line.idle(lead_cycles)
  line.play(marks)
  line.idle(12)
  line.send(command)
  line.idle(5)
  expect line.switches(Settings { ..settings, group: 8 }).is_empty()

  // Its own group obeys the copy.
  [off] = line.switches(Settings { ..settings, group: 2 }) else panic("there should be one pause")
  expect line.cycle_at(off) == lead_cycles + 2 * command_cycles + 12 + 1
}

// Each has a position in the command and a size, in samples.
type Damage = dropout(u16, u8) | sag(u16, u8) | static(u16, u8) | cut(u16, u8) | stutter(u16, u8)

fn spoil(edit samples: List<i16>, damage: Damage, cycles: Int) {
  :dropout(place, size)
    | :sag(place, size)
    | :static(place, size)
    | :cut(place, size)
    | :stutter(place, size) = damage
  start = lead_cycles * period + Int(place) * 7919 % (cycles * period)
  if start + size > samples.size { return }
  end = start + size
  var rng = random.new(place)
  match damage {
    :dropout(_, _) => samples[start..end].fill(0)
    :sag(_, _) => for edit sample in samples[start..end] { sample -= sample / 12 }
    :static(_, _) => for edit sample in samples[start..end] { sample = i16.wrap(rng.next()) }
    :cut(_, _) => samples.remove_range(start, end)
    :stutter(_, _) => samples = samples[..end] + samples[start..]
  }
}

fn damaged(command: Command, damages: [Damage]) -> Line {
  var line = Line().broadcast([command])
  for damage in damages { spoil(edit line.samples, damage, marks_of(command).size) }
  line
}

// The other groups ignore the command. Each of its own ignores it too, or pauses for the 2 s that
// were sent, to the nearest second.
fn expect_no_other_meaning(take line: Line, own_groups: [u8], other_groups: [u8]) {
  // Cuts shorten the recording, which has to outlast the pauses.
  line.idle(400)
  for group in other_groups {
    expect line.switches(Settings { ..settings, group }).is_empty()
  }

  for group in own_groups {
    switches = line.switches(Settings { ..settings, group })
    expect switches.is_empty() or switches is [off, on] and (on - off + 960) / 1920 == 2
  }
}

test "no damage makes an order mean something else" (group: u8, damages: List<Damage>) {
  line = damaged(:order(Order { group, serial: 0x5a, pause_seconds: 2 }), damages)
  expect_no_other_meaning(line, [group], List.filled_by(8, bit => group ^ (u8(1) << bit)))
}

test "no damage makes a rota mean something else" (damages: List<Damage>) {
  expect_no_other_meaning(damaged(rota_2s, damages), [3, 4, 5], [1, 2, 6, 7])
}

test "cuts at the very end of a command leave a whole pause, which outlasts the recording" {
  var line = damaged(order_2s, [:cut(484, 104), :cut(968, 168)])
  end = line.samples.size
  expect line.switches(settings).size == 1
  line.idle(130)
  [off, on] = line.switches(settings) else panic("there should be one pause")
  expect on >= end and (on - off + period / 2) / period == 120
}

test "noise alone never turns the heater off" (seed: u8, loudness: u16) {
  var line = Line(noise_percent: 0, seed: seed)

  // The heater has to have had its time, or it would refuse even a good command.
  line.idle(70)
  line.generator.noise = loudness
  line.idle(2000)
  expect line.switches(settings).is_empty()
}
