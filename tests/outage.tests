// Outages as a user sees them.
import math { tau }
import random

import ../generator { Generator }
import ../powerline { Listener, Order, Rota, Settings, marks_for, marks_for_rota }
import ./line { LowRate, TenthsOfHertz, hiss }

const usual = Settings {
  group: 2,
  max_pause_seconds: 3600,
  min_heating_seconds: 10,
  sample_rate: 2000,
  peak: 20_000,
}

// Group 2's turn is from 1,800 to 3,600 s.
const half_hours = Rota {
  serial: 1,
  first_group: 1,
  groups: 2,
  off_at_once: 1,
  turn_seconds: 1800,
  rounds: 1,
  age_seconds: 0,
}

// A listener on a 60 Hz line, and the real seconds at which it has switched.
type Home {
  listener: Listener,
  sample_rate: Int,
  // Each sample of the wave is off by up to this, either way.
  noise: Int,
  rng: random.Rng,
  now: Int,
  changes: List<F64> = [],
}

// It's a minute before second 0, so that the heater can have its time.
fn Home.new(settings: Settings, noise: Int = 0) -> Home {
  sample_rate = Int(settings.sample_rate)
  Home {
    listener: Listener(settings),
    sample_rate,
    noise,
    rng: random.new(1),
    now: -60 * sample_rate,
  }
}

fn Home.hear(edit self, samples: [i16]) {
  var places = List<Int>()
  @listener.feed(samples, decision => places.push(decision.at))
  for at in places { @changes.push(F64(@now + at) / F64(@sample_rate)) }
  @now += samples.size
}

// Making samples is slow, so these are heard over and over.
fn Home.hear_until(edit self, second: Int, samples: [i16]) {
  while @now < second * @sample_rate { @hear(samples.first_items(second * @sample_rate - @now)) }
}

// Unlike a Generator's, these cycles take an exact number of samples each second.
fn Home.wave(edit self, marks: [Bool]) -> List<i16> {
  var samples = List<i16>()
  for at in 0..marks.size * @sample_rate / 60 {
    phase = F64(at * 60 % @sample_rate) / F64(@sample_rate)
    height = if marks[at * 60 / @sample_rate] and phase < 0.5 { 18_400.0 } else { 20_000.0 }
    samples.push(to_sample(height * (tau * phase).sin() + F64(@rng.below(2 * @noise + 1) - @noise)))
  }

  samples
}

fn to_sample(voltage: F64) -> i16 { i16(voltage.round().to_int_clamped(-32_768, 32_767)) }

fn Home.idle_until(edit self, second: Int) { @hear_until(second, @wave([false; 180])) }

// The command takes effect at this second, which is one cycle after it ends.
fn Home.send(edit self, command: [Bool], second: Int) {
  seconds = command.size / 60 + 1
  @idle_until(second - seconds)
  @hear(@wave(List.filled(60 * seconds - command.size - 1, false) + command + [false]))
}

fn Home.send_rota(edit self, age_seconds: Int) {
  marks = marks_for_rota(Rota { ..half_hours, age_seconds }) else panic("it's within the limits")
  @send(marks, age_seconds)
}

fn Home.expect_only_pause(self, off: F64, on: F64, within: F64) {
  expect @changes.size == 2
  expect off - within <= @changes[0] <= off + within
  expect on - within <= @changes[1] <= on + within
}

// The rota has run for ten seconds.
fn home_before_outage(sample_rate: Int, noise: Int = 0) -> Home {
  var home = Home(Settings { ..usual, sample_rate: u32(sample_rate) }, noise)
  home.send_rota(0)
  home.idle_until(10)
  home
}

// The line is dead until 610 s. The turn has to be kept both with a copy after that, and without.
fn expect_turn_is_kept(take home: Home, dead_line: [i16]) {
  home.hear_until(610, dead_line)
  for is_copy_sent in [false, true] {
    var later = copy home
    if is_copy_sent { later.send_rota(660) }
    later.idle_until(3610)
    later.expect_only_pause(1800.0, 3600.0, within: 2.0)
  }
}

test "noise on both the live line and the dead one doesn't shift a turn" {
  var rng = random.new(2)
  noise = List.filled_by(30 * 48_000, _ => i16(rng.below(6001) - 3000))
  expect_turn_is_kept(home_before_outage(48_000, noise: 3000), noise)
}

test "Gaussian noise on a dead line doesn't shift a turn" {
  (sample_rate, deviation) = each((48_000, 1000.0), (48_000, 3000.0), (2000, 3000.0))
  expect_turn_is_kept(home_before_outage(sample_rate), hiss(1_200_000, deviation))
}

// The wave runs on for this many tenths of a cycle. Returns the voltage at which it's cut.
fn Home.cut_wave(edit self, tenths: Int) -> F64 {
  @hear(@wave([false])[..@sample_rate * tenths / 600])
  20_000.0 * (tau * F64(tenths) / 10.0).sin()
}

fn ringing(voltage: F64, hertz: F64, decay_seconds: F64, second: F64) -> F64 {
  voltage * (-second / decay_seconds).exp() * (tau * hertz * second).cos()
}

test "a spike as the power fails doesn't shift a turn" {
  var home = home_before_outage(each(48_000, 2000))
  _ = home.cut_wave(each(0..10))
  home.hear([3000])
  expect_turn_is_kept(home, List.filled(home.sample_rate, i16(0)))
}

test "ringing as the power fails doesn't shift a turn" {
  sample_rate = each(48_000, 2000)
  var home = home_before_outage(sample_rate)
  voltage = home.cut_wave(each(0..10))
  home.hear(
    List.filled_by(
      sample_rate,
      at => to_sample(ringing(voltage, 300.0, 0.02, F64(at) / F64(sample_rate))),
    )
  )
  expect_turn_is_kept(home, List.filled(sample_rate, i16(0)))
}

type HeightPercent = Int where 50 <= it <= 150
type UnclippedPeak = i16 where 128 <= it <= 21_844

// Whatever README.md allows on a dead line, all at once. The noise may be a rumble or a whine.
fn debris(edit rng: random.Rng, sample_rate: Int, peak: i16, cut_voltage: F64) -> List<i16> {
  deviation = F64(peak) * min(0.3 * rng.float(), 0.15)
  var samples = hiss(600 * sample_rate, deviation, 1.8 * rng.float() - 0.9, rng.below(1 << 32))
  (hertz, decay_seconds) = (1000.0 * rng.float(), 0.02 * (1.0 - rng.float()))
  for at in 0..sample_rate {
    ring = ringing(cut_voltage, hertz, decay_seconds, F64(at) / F64(sample_rate))
    samples[at] = samples[at].saturating_add(to_sample(ring))
  }

  // One spike comes as the power fails, and one in each later second.
  samples[rng.below(sample_rate / 20)] = i16.wrap(rng.next()) / i16(21_844 / peak)
  for second in 1..600 {
    samples[second * sample_rate + rng.below(sample_rate)] =
      i16.wrap(rng.next()) / i16(21_844 / peak)
  }

  samples
}

test "a turn comes on time after any outage within the limits, wherever the wave is cut" (
  sample_rate: LowRate,
  tenths: TenthsOfHertz,
  peak: UnclippedPeak,
  percent: HeightPercent,
  seed: u32,
) {
  hertz = F64(tenths) / 10.0
  var line = Generator(sample_rate, (Int(peak) * percent).ceil_div(100), hertz)
  var home = Home(Settings { ..usual, sample_rate: u32(sample_rate), peak }), rng = random.new(seed)
  marks =
    marks_for_rota(Rota { ..half_hours, turn_seconds: 720 }) else panic("it's within the limits")
  home.hear(line.idle(60) + line.play(marks) + line.idle(1))
  home.now = 0

  wave = line.idle(100)
  cut = wave.size - 1 - rng.below(sample_rate / 5)
  home.hear(wave[..cut])
  home.hear(debris(edit rng, sample_rate, peak, F64(wave[cut])))
  home.hear(line.idle(720 * 60 - 60 * tenths + 200))

  within = if sample_rate >= 2000 or 550 <= tenths <= 650 { 2.0 } else { 3.0 }
  expect home.changes is [off] and (off - 720.0 * 60.0 / hertz).abs() <= within
}

test "many short, noisy outages don't add up to a shift" {
  sample_rate = each(1000, 48_000)
  var home = home_before_outage(sample_rate)
  noise = hiss(60 * sample_rate, 3000.0)
  for outage in 0..60 {
    home.hear(noise[outage * sample_rate..(outage + 1) * sample_rate])
    home.idle_until(13 + 3 * outage)
  }

  home.idle_until(3610)
  home.expect_only_pause(1800.0, 3600.0, within: 0.5)
}

// A minute may cost a tenth of what ten minutes may.
test "a dead line keeps time at the highest sample rate too" {
  sample_rate = 1_000_000
  var home = Home(Settings { ..usual, min_heating_seconds: 1, sample_rate: 1_000_000 })
  marks =
    marks_for_rota(Rota { ..half_hours, turn_seconds: 60 }) else panic("it's within the limits")
  home.send(marks, 0)
  voltage = home.cut_wave(7)
  home.hear(
    List.filled_by(
      sample_rate / 5,
      at => to_sample(ringing(voltage, 300.0, 0.02, F64(at) / F64(sample_rate))),
    )
  )
  home.hear_until(121, hiss(sample_rate, 3000.0))
  home.expect_only_pause(60.0, 120.0, within: 0.2)
}

const ten_minutes_each = Settings { ..usual, max_pause_seconds: 600, min_heating_seconds: 600 }

fn warm_home() -> Home {
  var home = Home(ten_minutes_each)
  home.now = -660 * home.sample_rate
  home
}

test "after an outage that's longer than the maximum, a heater heats before it obeys an order" {
  (dead_seconds, off) = each((610, 620.0), (6 * 3600, 620.0), (590, 20.0))
  var home = warm_home()
  home.idle_until(0)

  // The power comes back at second 0.
  home.now = -dead_seconds * home.sample_rate
  home.hear_until(0, [0; 2000])
  for second in [20, 620] {
    home.send(marks_for(Order { group: 2, serial: 1, pause_seconds: 600 }), second)
  }

  home.idle_until(1900)
  home.expect_only_pause(off, off + 600.0, within: 0.01)
}

test "after an outage that's longer than the maximum, a heater heats before it takes its turn" {
  var home = warm_home()
  home.send_rota(0)
  home.idle_until(1000)
  home.hear_until(1900, [0; 2000])
  home.idle_until(4300)
  home.expect_only_pause(2501.0, 3101.0, within: 2.0)
}
