// Dead lines and very low waves as a user sees them. Pauses and turns run on through them, and they
// don't count as heating.
import math { tau }
import random

import ../generator { Generator }
import ../helpers { three_groups }
import ../powerline { Order, Rota, Settings, command_cycles }
import ./line { Line, LowRate, TenthsOfHertz, hiss, lead_cycles, order_2s, settings_for }

test "a pause ends on time though the line goes dead or the sensor sticks" {
  var line = Line().broadcast([order_2s])
  end = line.start_of(lead_cycles + command_cycles + 10)
  line.samples[end..].fill(each(i16(0), 32_767, -32_768))
  [off, on] = line.switches(settings_for(3, 30, 1)) else panic("there should be one pause")

  // A cycle has 32 samples, and one that's bridged is counted half a period late.
  expect 120 * 32 <= on - off <= 121 * 32
}

test "the turns run on through a dead line" {
  var line = Line(first_second: -60)
  line.send_at(0, :rota(three_groups))
  line.idle_until(10)
  line.dead_until(45)
  line.idle_until(160)
  expect line.pause_seconds(settings_for(1)) == [(0, 20), (60, 80)]
  expect line.pause_seconds(settings_for(2)) == [(20, 40), (80, 100)]
  expect line.pause_seconds(settings_for(3)) == [(40, 60), (100, 120)]
}

const usual = settings_for(2, max_pause_seconds: 3600)

// Group 2's turn is from 1,800 to 3,600 s.
const half_hours = Rota {
  serial: 1,
  first_group: 1,
  groups: 2,
  off_at_once: 1,
  turn_seconds: 1800,
  rounds: 1,
  age_seconds: 0,
}

// Sends a copy of a rota with its true age. Most of the wait is held, which is quicker.
fn send_rota(edit line: Line, rota: Rota) {
  line.hold_until(rota.age_seconds - 19)
  line.send_at(rota.age_seconds, :rota(rota))
}

// The rota has run for ten seconds.
fn line_before_outage(sample_rate: Int, noise_percent: Int = 0) -> Line {
  var line = Line(sample_rate, noise_percent: noise_percent, first_second: -60)
  send_rota(edit line, half_hours)
  line.hold_until(10)
  line
}

// The line is dead until 610 s. The turn has to be kept both with a copy after that, and without.
fn expect_turn_is_kept(take line: Line, dead_line: [i16]) {
  line.repeat_until(610, dead_line)
  for is_copy_sent in [false, true] {
    var later = copy line
    if is_copy_sent {
      send_rota(edit later, Rota { ..half_hours, age_seconds: 660 })
    }

    later.hold_until(3610)
    later.expect_pauses(usual, [(1800, 3600)], within: 2.0)
  }
}

test "noise on both the live line and the dead one doesn't shift a turn" {
  var rng = random.new(2)
  noise = List.filled_by(30 * 48_000, _ => i16(rng.below(6001) - 3000))
  expect_turn_is_kept(line_before_outage(48_000, noise_percent: 15), noise)
}

test "Gaussian noise on a dead line doesn't shift a turn" {
  (sample_rate, deviation) = each((48_000, 1000.0), (48_000, 3000.0), (2000, 3000.0))
  expect_turn_is_kept(line_before_outage(sample_rate), hiss(1_200_000, deviation))
}

// The wave runs on for this many tenths of a cycle. Returns the voltage at which it's cut.
fn cut_wave(edit line: Line, tenths: Int) -> F64 {
  var wave = Generator(line.sample_rate, 20_000)
  line.samples.extend(wave.idle(1)[..line.sample_rate * tenths / 600])
  20_000.0 * (tau * F64(tenths) / 10.0).sin()
}

// The first second of a voltage that dies away as it swings.
fn ringing(sample_rate: Int, voltage: F64, hertz: F64, decay_seconds: F64) -> List<i16> {
  List.filled_by(sample_rate, at => {
    second = F64(at) / F64(sample_rate)
    ring = voltage * (-second / decay_seconds).exp() * (tau * hertz * second).cos()
    i16(ring.round().to_int_clamped(-32_768, 32_767))
  })
}

test "a spike as the power fails doesn't shift a turn" {
  var line = line_before_outage(each(48_000, 2000))
  _ = cut_wave(edit line, each(0..10))
  line.samples.push(3000)
  expect_turn_is_kept(line, [0; 2000])
}

test "ringing as the power fails doesn't shift a turn" {
  var line = line_before_outage(each(48_000, 2000))
  voltage = cut_wave(edit line, each(0..10))
  line.samples.append(ringing(line.sample_rate, voltage, 300.0, 0.02))
  expect_turn_is_kept(line, [0; 2000])
}

type HeightPercent = Int where 50 <= it <= 150
type UnclippedPeak = i16 where 128 <= it <= 21_844

// Whatever README.md allows on a dead line, all at once. The noise may be a rumble or a whine.
fn debris(edit rng: random.Rng, sample_rate: Int, peak: i16, cut_voltage: F64) -> List<i16> {
  deviation = F64(peak) * min(0.3 * rng.float(), 0.15)
  var samples = hiss(600 * sample_rate, deviation, 1.8 * rng.float() - 0.9, rng.below(1 << 32))
  (hertz, decay_seconds) = (1000.0 * rng.float(), 0.02 * (1.0 - rng.float()))
  for at, ring in ringing(sample_rate, cut_voltage, hertz, decay_seconds) {
    samples[at] = samples[at].saturating_add(ring)
  }

  // One spike comes as the power fails, and one in each later second.
  samples[rng.below(sample_rate / 20)] = i16.wrap(rng.next()) / i16(21_844 / peak)
  for second in 1..600 {
    samples[second * sample_rate + rng.below(sample_rate)] =
      i16.wrap(rng.next()) / i16(21_844 / peak)
  }

  samples
}

test "a turn comes on time after any outage within the limits, wherever the wave is cut" (
  sample_rate: LowRate,
  tenths: TenthsOfHertz,
  peak: UnclippedPeak,
  percent: HeightPercent,
  seed: u32,
) {
  (height, hertz) = ((Int(peak) * percent).ceil_div(100), F64(tenths) / 10.0)
  var line = Line(sample_rate, height, hertz, noise_percent: 0), rng = random.new(seed)
  line.send_at(19, :rota(Rota { ..half_hours, turn_seconds: 720 }))
  line.idle(101)
  start = line.start_of(19 * 60)

  cut = line.samples.size - 1 - rng.below(sample_rate / 5)
  voltage = F64(line.samples[cut])
  line.samples.truncate(cut)
  line.samples.append(debris(edit rng, sample_rate, peak, voltage))
  line.idle(720 * 60 - 60 * tenths + 200)

  within = if sample_rate >= 2000 or 550 <= tenths <= 650 { 2.0 } else { 3.0 }
  expect line.switches(Settings { ..usual, peak }) is [off]
    and (F64(off - start) / F64(sample_rate) - 720.0 * 60.0 / hertz).abs() <= within
}

test "many short, noisy outages don't add up to a shift" {
  sample_rate = each(1000, 48_000)
  var line = line_before_outage(sample_rate)
  noise = hiss(60 * sample_rate, 3000.0)
  for outage, second_of_noise in noise.chunks(sample_rate) {
    line.repeat_until(11 + 3 * outage, second_of_noise)
    line.hold_until(13 + 3 * outage)
  }

  line.hold_until(3610)
  line.expect_pauses(usual, [(1800, 3600)], within: 0.5)
}

// A minute may cost a tenth of what ten minutes may.
test "a dead line keeps time at the highest sample rate too" {
  var line = Line(1_000_000, noise_percent: 0, first_second: -60)
  send_rota(edit line, Rota { ..half_hours, turn_seconds: 60 })
  voltage = cut_wave(edit line, 7)
  line.samples.extend(ringing(1_000_000, voltage, 300.0, 0.02)[..200_000])
  line.repeat_until(121, hiss(1_000_000, 3000.0))
  line.expect_pauses(Settings { ..usual, min_heating_seconds: 1 }, [(60, 120)], within: 0.2)
}

test "after a generator runs down, a copy brings a listener level with one that was restarted" {
  rota = Rota { ..half_hours, turn_seconds: 900 }
  var kept_going = Line(first_second: -60)
  kept_going.send_at(0, :rota(rota))
  kept_going.idle_until(10)
  steady = copy kept_going.generator
  for cycle in 1..=55 {
    kept_going.generator = Generator(1920, 20_000, 60.0 - 10.0 * F64(cycle) / 55.0)
    kept_going.idle(1)
  }

  kept_going.dead_until(611)
  kept_going.generator = steady

  restarted = Line(first_second: 611)
  copied = Rota { ..rota, age_seconds: 661 }
  expect cycle_off(kept_going, copied) == 900 * 60 and cycle_off(restarted, copied) == 900 * 60
  expect 75 <= cycle_off(kept_going, none) / 60 - 900 <= 100
}

// The line goes on, with any copy at its true age. Returns the cycle in which group 2 goes off.
fn cycle_off(take line: Line, copied: Rota?) -> Int {
  if copied is some(rota) { line.send_at(rota.age_seconds, :rota(rota)) }
  line.idle_until(1011)
  [off] = line.switches(settings_for(2)) else panic("the heater should go off, and stay off")
  line.cycle_at(off)
}

// A line that starts with these samples, and then has a good wave and some copies of an order.
fn orders_after(take samples: List<i16>, sample_rate: Int, copies: Int) -> Line {
  var line = Line(sample_rate)
  line.samples = samples
  for _ in 0..copies { line = line.broadcast([order_2s]) }
  line
}

test "time without power doesn't count as heating" {
  chosen = settings_for(3, max_pause_seconds: 30, min_heating_seconds: 15)
  outage = List.filled(20 * 1920, i16(0))
  expect orders_after(outage, 1920, copies: 1).switches(chosen).is_empty()
  expect orders_after(outage, 1920, copies: 2).switches(chosen) is [off, on]
    and (on - off - 2 * 1920).abs() <= 2
}

// An outage that's over the maximum wipes out any heat that was wrongly counted in it. So these
// tests try a maximum that's longer than their outage, as well as one that's shorter.
const maximums: List<u16> = [600, 30]

test "a wave that's too low doesn't count as heating" {
  (height, is_enough) = each((4000, false), (8800, false), (10_000, true))
  var low = Line(4000, height)
  low.idle(70 * 60)
  line = orders_after(low.samples, 4000, copies: 1)
  chosen = settings_for(3, each(maximums), min_heating_seconds: 60)
  expect line.switches(chosen).size == if is_enough { 2 } else { 0 }
}

test "a noisy dead line doesn't count as heating" {
  sample_rate = each(1000, 2000)
  noise = hiss(120 * sample_rate, each(3000.0, 6000.0, 10_000.0, 20_000.0), each(0.0, 0.5, 0.9))

  // The command and the wave before it take 10.6 s, of which the first 0.8 s don't count. So just
  // 1.2 s more would let it be obeyed.
  chosen = settings_for(3, each(maximums), min_heating_seconds: 11)
  expect orders_after(noise, sample_rate, copies: 1).switches(chosen).is_empty()
  expect orders_after(noise, sample_rate, copies: 2).switches(chosen).size == 2
}

type LowHeight = Int where 0 <= it <= 4000

test "no noise counts as heating, on a dead line or a very low wave" (
  sample_rate: LowRate,
  height: LowHeight,
  deviation: u16,
  smoothing: u8,
  seed: u32,
) {
  var noise = hiss(60 * sample_rate, F64(deviation), F64(smoothing) / 256.0, seed)
  var low = Generator(sample_rate, height)
  for at, sample in low.idle(3590) { noise[at] = noise[at].saturating_add(sample) }
  line = orders_after(noise, sample_rate, copies: 1)
  for maximum in maximums {
    expect line.switches(settings_for(3, maximum, min_heating_seconds: 11)).is_empty()
  }
}

test "a heater that gets no heating takes no more turns" {
  var line = Line(first_second: -60)
  line.send_at(0, :rota(three_groups))
  line.idle_until(10)
  line.dead_until(160)
  expect line.pause_seconds(settings_for(1, min_heating_seconds: each(10, 50))) == [(0, 20)]
}

const ten_minutes_each = settings_for(2, max_pause_seconds: 600, min_heating_seconds: 600)

// A clean line that begins early enough for such a heater to have had its time by this second.
fn line_warm_at(second: Int) -> Line { Line(2000, noise_percent: 0, first_second: second - 660) }

// What a heater does with an order that comes 20 s after an outage, and a copy 600 s later.
table Response  | off: Int {
  obeys_at_once | 20
  heats_first   | 620
}

// The usual wave is back for good at second 0.
fn expect_response(take line: Line, response: Response) {
  for second in [20, 620] {
    line.hold_until(second - 11)
    line.send_at(second, :order(Order { group: 2, serial: 1, pause_seconds: 600 }))
  }

  line.hold_until(1900)
  line.expect_pauses(ten_minutes_each, [(response.off, response.off + 600)], within: 0.01)
}

test "after an outage that's longer than the maximum, a heater heats before it obeys an order" {
  (dead_seconds, response): (Int, Response) = each(
    (590, :obeys_at_once),
    (599, :obeys_at_once),
    (610, :heats_first),
    (6 * 3600, :heats_first),
  )

  var line = line_warm_at(-dead_seconds)
  line.hold_until(-dead_seconds)
  line.dead_until(0)
  expect_response(line, response)
}

// The first good cycles after it don't count as heating.
test "a heater also heats first after an outage that's half a second short of the maximum" {
  var line = line_warm_at(-600)
  line.hold_until(-600)
  line.idle(30)
  line.dead_until(0)
  expect_response(line, :heats_first)
}

test "two outages add up if the wave is back for half a second between them, but not for two" {
  (cycles_back, response): (Int, Response) = each((30, :heats_first), (120, :obeys_at_once))
  var line = line_warm_at(-802)
  line.hold_until(-802)
  line.idle(120 - cycles_back)
  line.samples.grow_by(400 * line.sample_rate, 0)
  line.idle(cycles_back)
  line.dead_until(0)
  expect_response(line, response)
}

test "a wave that's too low to heat is like an outage, and one of half the usual height isn't" {
  (height, response): (F64, Response) = each((8400.0, :heats_first), (10_000.0, :obeys_at_once))
  var line = line_warm_at(-610)
  line.hold_until(-610)
  line.generator.peak = height
  line.hold_until(0)
  line.generator.peak = 20_000.0
  expect_response(line, response)
}

test "after an outage that's longer than the maximum, a heater heats before it takes its turn" {
  var line = line_warm_at(0)
  send_rota(edit line, half_hours)
  line.hold_until(1000)
  line.dead_until(1900)
  line.hold_until(4300)
  line.expect_pauses(ten_minutes_each, [(2501, 3101)], within: 2.0)
}

test "an outage that's still under the maximum doesn't count against a pause that starts in it" {
  var line = line_warm_at(0)
  send_rota(edit line, half_hours)
  line.hold_until(1300)
  line.dead_until(1890)
  line.hold_until(4300)
  line.expect_pauses(ten_minutes_each, [(1800, 2400), (3000, 3600)], within: 1.0)
}
