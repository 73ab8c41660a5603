// The listener as a user sees it, on the kind of wave that a small generator really makes.
import math { tau }
import random

import ../generator { Generator }
import ../helpers { three_groups }
import ../powerline {
  Decision, Listener, Order, Rota, Settings, command_cycles, marks_for, marks_for_rota, rota_cycles,
}

const settings = Settings {
  group: 3,
  max_pause_seconds: 30,
  min_heating_seconds: 1,
  sample_rate: 1920,
  peak: 20_000,
}

const pause_2s = Order { group: 3, serial: 0x5a, pause_seconds: 2 }

// The samples in a cycle at 60 Hz, and the plain cycles before a command.
const period = 32
const lead_cycles = 30

fn listen(samples: [i16], chosen: Settings = settings) -> List<Decision> {
  var listener = Listener(chosen), decisions = List<Decision>()
  listener.feed(samples, decision => decisions.push(decision))
  decisions
}

fn generator_for(sample_rate: Int = 1920, peak: Int = 20_000, hertz: F64 = 60.0) -> Generator {
  var generator = Generator(sample_rate, peak, hertz)
  generator.noise = u16(peak / 100)
  generator
}

fn broadcast(take generator: Generator, order: Order = pause_2s) -> List<i16> {
  generator.idle(lead_cycles) + generator.send(order) + generator.idle(130)
}

// Whether there was just one pause, of 120 cycles. Each end of it may be a sample early or late.
fn paused_for_2s(decisions: [Decision], samples_per_cycle: F64 = 32.0) -> Bool {
  [off, on] = decisions else return false
  not off.is_on and on.is_on and (F64(on.at - off.at) - 120.0 * samples_per_cycle).abs() <= 2.0
}

test "a command is obeyed at any frequency and sample rate" {
  sample_rate = each(1000, 1013, 1920, 8000)
  hertz = each(50.0, 53.7, 60.0, 64.9, 70.0)
  samples = broadcast(generator_for(sample_rate, hertz: hertz))
  decisions = listen(samples, Settings { ..settings, sample_rate: u32(sample_rate) })
  expect paused_for_2s(decisions, F64(sample_rate) / hertz)
}

test "a pause counts cycles, though the frequency swings through it and its command" {
  (first, second) = each((50.0, 70.0), (70.0, 50.0))
  var generator = generator_for(hertz: first)
  generator.target_hertz = second
  var samples = generator.idle(lead_cycles) + generator.send(pause_2s) + generator.idle(1)
  start = samples.size
  generator.target_hertz = first
  samples.append(generator.idle(120))
  end = samples.size
  samples.append(generator.idle(1))

  // A crossing is seen within two samples of the start of its cycle.
  [off, on] = listen(samples) else panic("there should be one pause")
  expect 0 <= off.at - start <= 2 and 0 <= on.at - end <= 2
}

test "the wave may be half or one and a half times its usual height" {
  expect paused_for_2s(listen(broadcast(generator_for(peak: each(10_000, 30_000)))))
}

type LowRate = Int where 1000 <= it <= 2500
type TenthsOfHertz = Int where 500 <= it <= 700
type Height = Int where 10_000 <= it <= 30_000
type Missed = Int where 0 <= it <= 4

test "those limits hold all at once, with crossings missed too" (
  order: Order,
  sample_rate: LowRate,
  tenths: TenthsOfHertz,
  height: Height,
  is_reversed: Bool,
  missed: Missed,
  seed: u32,
) {
  var generator =
    Generator(sample_rate, if is_reversed { -height } else { height }, F64(tenths) / 10.0, seed)
  generator.noise = u16(height / 100)
  var samples = broadcast(generator, Order { ..order, group: 3, pause_seconds: 2 })
  var rng = random.new(seed)
  cycle = lead_cycles + rng.below(command_cycles - 4)

  // Positions are in quarters of a cycle. A reversed wave rises through 0 half a cycle later.
  crossing = 4 * cycle + if is_reversed { 2 } else { 0 }
  start = (crossing - 1) * sample_rate * 10 / (4 * tenths)
  end = (crossing + 4 * missed - 2) * sample_rate * 10 / (4 * tenths)
  if missed > 0 { samples[start..end].fill(0) }
  decisions = listen(samples, Settings { ..settings, sample_rate: u32(sample_rate) })
  expect paused_for_2s(decisions, F64(sample_rate) * 10.0 / F64(tenths))
}

test "the highest sample rate works too" {
  samples = broadcast(generator_for(1_000_000))
  [off, on] = listen(samples, Settings { ..settings, sample_rate: 1_000_000 })
    else panic("there should be one pause")

  // Noise of 1% of the peak moves a crossing by up to 27 samples.
  expect (on.at - off.at - 2_000_000).abs() <= 54
}

test "the lowest peak is enough" {
  samples = broadcast(generator_for(peak: 64))
  expect paused_for_2s(listen(samples, Settings { ..settings, peak: 64 }))
}

test "one and a half times the usual height has to fit in a sample" {
  (peak, is_heard) = each((21_844, true), (26_000, false))
  samples = broadcast(generator_for(peak: peak * 3 / 2))
  decisions = listen(samples, Settings { ..settings, peak: i16(peak) })
  expect if is_heard { paused_for_2s(decisions) } else { decisions.is_empty() }
}

test "the sensor may be wired backward, be off center, or clip" {
  (gain, offset) = each((-1, 0), (1, 2000), (1, -2000), (-1, 2000))
  limit = each(32_767, 19_000)
  samples = broadcast(generator_for())
    .map(sample => { i16((gain * Int(sample)).clamp(-limit, limit) + offset) })

  expect paused_for_2s(listen(samples))
}

test "harmonics don't hide the marks" {
  shift = each(0.0, 1.0, 2.0, 4.0)
  var samples = broadcast(generator_for())
  for at in 0..samples.size {
    angle = tau * F64(at) / F64(period)
    extra = 1600.0 * (3.0 * angle + shift).sin() + 1000.0 * (5.0 * angle + shift).sin()
    samples[at] += i16(extra.to_int() else panic("a sine is finite"))
  }

  expect paused_for_2s(listen(samples))
}

test "a load may be switched on in the middle of a command" {
  whole = broadcast(generator_for())
  for start in 300 * period..312 * period by 13 {
    var samples = copy whole
    for edit sample in samples[start..] { sample -= sample / 10 }
    expect paused_for_2s(listen(samples))
  }
}

test "a command survives up to four missed crossings in a row, anywhere in it" {
  missed = each(1..=4)
  whole = broadcast(generator_for())

  // This covers both ends closely, and samples the rest.
  for cycle in 0..command_cycles {
    if 60 <= cycle < command_cycles - 12 and cycle % 37 != 0 { continue }
    var samples = copy whole
    crossing = (lead_cycles + cycle) * period
    samples[crossing - period / 4..crossing + missed * period - period / 2].fill(0)
    [off, on] = listen(samples) else panic("there should be one pause")

    // If the crossing that starts the pause is itself bridged, it's counted half a period late.
    delay = if cycle + missed > command_cycles + 1 { period / 2 } else { 0 }
    expect (on.at - off.at + delay - 120 * period).abs() <= 2
  }
}

test "a command survives a missed crossing in every one of its bits" {
  var samples = broadcast(generator_for())
  for cycle in lead_cycles..lead_cycles + command_cycles by 12 {
    samples[cycle * period - period / 4..cycle * period + period / 2].fill(0)
  }

  expect paused_for_2s(listen(samples))
}

test "a pause ends on time though the line goes dead or the sensor sticks" {
  level = each(i16(0), 32_767, -32_768)
  var samples = broadcast(generator_for())
  samples[(lead_cycles + command_cycles + 10) * period..].fill(level)
  [off, on] = listen(samples) else panic("there should be one pause")

  // A bridged cycle is counted half a period late.
  expect 120 * period <= on.at - off.at <= 121 * period
}

test "time without power doesn't count as heating" {
  chosen = Settings { ..settings, min_heating_seconds: 15 }
  outage = List.filled(20 * 60 * period, i16(0))
  command = broadcast(generator_for())
  expect listen(outage + command, chosen).is_empty()
  expect paused_for_2s(listen(outage + command + command, chosen))
}

test "a wave that's too low doesn't count as heating" {
  chosen = Settings { ..settings, min_heating_seconds: 60, sample_rate: 4000 }
  for (height, is_enough) in [(4000, false), (8800, false), (10_000, true)] {
    var line = generator_for(4000, height)
    samples = line.idle(70 * 60) + broadcast(generator_for(4000))
    expect listen(samples, chosen).size == if is_enough { 2 } else { 0 }
  }
}

// What a sensor picks up on a dead line. With more smoothing, the noise has fewer high frequencies.
pub fn hiss(size: Size, deviation: F64, smoothing: F64 = 0.0, seed: Int = 0) -> List<i16> {
  var rng = random.new(seed), level = 0.0
  List.filled_by(size, _ => {
    level = smoothing * level + (1.0 - smoothing * smoothing).sqrt() * deviation * rng.normal()
    i16(level.to_int_clamped(-32_768, 32_767))
  })
}

test "a noisy dead line doesn't count as heating" {
  sample_rate = each(1000, 2000)
  noise = hiss(120 * sample_rate, each(3000.0, 6000.0, 10_000.0, 20_000.0), each(0.0, 0.5, 0.9))
  command = broadcast(generator_for(sample_rate))

  // The command and the wave before it take 10.6 s, so just 0.4 s more would let it be obeyed.
  chosen = Settings { ..settings, min_heating_seconds: 11, sample_rate: u32(sample_rate) }
  expect listen(noise + command, chosen).is_empty()
  expect listen(noise + command + command, chosen).size == 2
}

type LowHeight = Int where 0 <= it <= 4000

test "no noise counts as heating, on a dead line or a very low wave" (
  sample_rate: LowRate,
  height: LowHeight,
  deviation: u16,
  smoothing: u8,
  seed: u32,
) {
  var samples = hiss(60 * sample_rate, F64(deviation), F64(smoothing) / 256.0, seed)
  var low = Generator(sample_rate, height)
  for at, sample in low.idle(3590) { samples[at] = samples[at].saturating_add(sample) }
  chosen = Settings { ..settings, min_heating_seconds: 11, sample_rate: u32(sample_rate) }
  expect listen(samples + broadcast(generator_for(sample_rate)), chosen).is_empty()
}

test "a command with a bit changed on the line never turns the heater off" {
  for start in 32..command_cycles by 12 {
    var marks = marks_for(pause_2s), generator = generator_for()
    for at in start..start + 12 by 2 { marks[at] = not marks[at] }
    expect listen(generator.idle(lead_cycles) + generator.play(marks) + generator.idle(5))
      .is_empty()
  }
}

// What's left is part of another command, 20 cycles later, whose last mark is the next flag's
// first.
test "a command that has only lost marks never turns off another group's heater" {
  order = Order { group: 2, serial: 8, pause_seconds: 30 }
  var marks = marks_for(order), generator = generator_for()
  for at in [32, 36, 44, 48, 100, 114, 172, 186, 358, 362] { marks[at] = false }
  for at in [402, 418, 422, 438, 448, 498, 550, 554, 572, 576] { marks[at] = false }
  samples = generator.idle(lead_cycles)
    + generator.play(marks)
    + generator.idle(12)
    + generator.send(order)
    + generator.idle(5)

  expect listen(samples, Settings { ..settings, group: 8 }).is_empty()

  // Its own group obeys the copy.
  [off] = listen(samples, Settings { ..settings, group: 2 }) else panic("there should be one pause")
  expect off.at / period == lead_cycles + 2 * command_cycles + 12 + 1
}

// Each has a position in the command and a size, in samples.
type Damage = dropout(u16, u8) | sag(u16, u8) | static(u16, u8) | cut(u16, u8) | stutter(u16, u8)

fn damaged(take samples: List<i16>, damage: Damage, cycles: Int = command_cycles) -> List<i16> {
  :dropout(place, size)
    | :sag(place, size)
    | :static(place, size)
    | :cut(place, size)
    | :stutter(place, size) = damage
  start = lead_cycles * period + Int(place) * 7919 % (cycles * period)
  if start + size > samples.size { return samples }
  end = start + size
  var rng = random.new(place)
  match damage {
    :dropout(_, _) => samples[start..end].fill(0)
    :sag(_, _) => for edit sample in samples[start..end] { sample -= sample / 12 }
    :static(_, _) => for edit sample in samples[start..end] { sample = i16.wrap(rng.next()) }
    :cut(_, _) => samples.remove_range(start, end)
    :stutter(_, _) => samples = samples[..end] + samples[start..]
  }

  samples
}

test "no damage makes a command mean something else" (group: u8, damages: List<Damage>) {
  var samples = broadcast(generator_for(), Order { ..pause_2s, group })
  for damage in damages { samples = damaged(samples, damage) }

  // Cuts shorten the recording, which has to outlast the pause.
  var generator = generator_for()
  samples.append(generator.idle(130))

  // It's never taken for a neighboring group's.
  for bit in 0..8 {
    expect listen(samples, Settings { ..settings, group: group ^ (u8(1) << bit) }).is_empty()
  }

  // Its own group ignores it, or pauses for the time that was sent, to the nearest second.
  decisions = listen(samples, Settings { ..settings, group })
  expect decisions.is_empty() or decisions is [off, on] and (on.at - off.at + 960) / 1920 == 2
}

test "cuts at the very end of a command leave a whole pause, which outlasts the recording" {
  samples = damaged(damaged(broadcast(generator_for()), :cut(484, 104)), :cut(968, 168))
  expect listen(samples).size == 1
  var generator = generator_for()
  [off, on] = listen(samples + generator.idle(130)) else panic("there should be one pause")
  expect on.at >= samples.size and (on.at - off.at + period / 2) / period == 120
}

test "noise alone never turns the heater off" (seed: u8, loudness: u16) {
  var generator = Generator(1920, 20_000, seed: seed)

  // The heater has to have had its time, or it would refuse even a good command.
  warm_up = generator.idle(70)
  generator.noise = loudness
  expect listen(warm_up + generator.idle(2000)).is_empty()
}

// Group 3 has the first turn, of 2 s.
const turn_2s = Rota { ..three_groups, first_group: 3, turn_seconds: 2, rounds: 1 }

fn broadcast_rota(take generator: Generator) -> List<i16> {
  marks = marks_for_rota(turn_2s) else panic("the rota is within the limits")
  generator.idle(lead_cycles) + generator.play(marks) + generator.idle(130)
}

test "a rota is followed within the same limits as an order, all at once" (
  sample_rate: LowRate,
  tenths: TenthsOfHertz,
  height: Height,
  is_reversed: Bool,
  missed: Missed,
  seed: u32,
) {
  var generator =
    Generator(sample_rate, if is_reversed { -height } else { height }, F64(tenths) / 10.0, seed)
  generator.noise = u16(height / 100)
  var samples = broadcast_rota(generator), rng = random.new(seed)
  crossing = 4 * (lead_cycles + rng.below(rota_cycles - 4)) + if is_reversed { 2 } else { 0 }
  start = (crossing - 1) * sample_rate * 10 / (4 * tenths)
  end = (crossing + 4 * missed - 2) * sample_rate * 10 / (4 * tenths)
  if missed > 0 { samples[start..end].fill(0) }
  decisions = listen(samples, Settings { ..settings, sample_rate: u32(sample_rate) })
  expect paused_for_2s(decisions, F64(sample_rate) * 10.0 / F64(tenths))
}

test "a rota is followed though the frequency swings through its command" {
  (first, second) = each((50.0, 70.0), (70.0, 50.0))
  var generator = generator_for(hertz: first)
  generator.target_hertz = second
  expect paused_for_2s(listen(broadcast_rota(generator)), 1920.0 / second)
}

test "a rota survives up to four missed crossings in a row, and its turns don't shift" {
  missed = each(1..=4)
  whole = broadcast_rota(generator_for())
  ends = (lead_cycles + rota_cycles + 1 + 120) * period

  // This covers the flag, the preamble and the end closely, and samples the rest.
  for cycle in 0..rota_cycles {
    if 132 <= cycle < rota_cycles - 12 and cycle % 37 != 0 { continue }
    var samples = copy whole
    crossing = (lead_cycles + cycle) * period
    samples[crossing - period / 4..crossing + missed * period - period / 2].fill(0)
    [_, on] = listen(samples) else panic("there should be one pause")
    expect 0 <= on.at - ends <= 2
  }
}

test "a rota survives a missed crossing in every one of its slots" {
  var samples = broadcast_rota(generator_for())
  for cycle in lead_cycles + 4..lead_cycles + rota_cycles by 12 {
    samples[cycle * period - period / 4..cycle * period + period / 2].fill(0)
  }

  expect paused_for_2s(listen(samples))
}

test "no damage makes a rota mean something else" (damages: List<Damage>) {
  var samples = broadcast_rota(generator_for()), generator = generator_for()
  for damage in damages { samples = damaged(samples, damage, rota_cycles) }
  samples.append(generator.idle(400))
  for group in [u8(1), 2, 6, 7] {
    expect listen(samples, Settings { ..settings, group }).is_empty()
  }

  // Each of its own groups ignores it, or pauses for one turn, to the nearest second.
  for group in [u8(3), 4, 5] {
    decisions = listen(samples, Settings { ..settings, group })
    expect decisions.is_empty() or decisions is [off, on] and (on.at - off.at + 960) / 1920 == 2
  }
}
