// README.md's limits on ripple, flicker and random noise.
import math { tau }
import random

import ../helpers { three_groups }
import ../powerline { Order, Rota, Settings }
import ./line { Command, Line, LowRate, marks_of, settings_for }

// A dropout in a command takes whole cycles from any phase, or just enough to miss their crossings.
type Hit = spared | whole_cycles | crossings

// The kind of line on which a command is tried. The four kinds of roughness are fractions of the
// wave's height.
data Conditions {
  sample_rate: Int,
  peak: Int = 20_000,
  // It's negative if the sensor is wired backward.
  height: Int = 20_000,
  hertz: F64 = 60.0,
  drifts_to: F64 = 60.0,
  ripple: F64 = 0.0,
  ripple_hertz: F64 = 0.0,
  flicker: F64 = 0.0,
  even_noise: F64 = 0.0,
  gaussian_noise: F64 = 0.0,
  // The line is dead for this many cycles half a second into the pause, and maybe in the command.
  dead_cycles: Int = 0,
  command_hit: Hit = :spared,
  seed: Int = 0,
}

fn to_count(voltage: F64) -> Int { voltage.round().to_int() else panic("a voltage is finite") }

// A second of plain wave, the command, and then enough wave for its pause.
fn Conditions.line(self, command: [Bool], seconds: Int) -> Line {
  var rng = random.new(@seed), line = Line(@sample_rate, @height, @hertz, noise_percent: 0)
  line.generator.target_hertz = @drifts_to
  marks = List.filled(60, false) + command + List.filled(60 * seconds + 30, false)
  for cycle, is_marked in marks {
    line.generator.peak = F64(@height) * (1.0 + if cycle % 2 == 0 { @flicker } else { -@flicker })
    line.play([is_marked])
  }

  var dropouts: List<Int> = [60 + command.size + 30]
  match @command_hit {
    :spared => {}
    :whole_cycles => dropouts.push(60 + rng.below(command.size - 5))
    :crossings => if @dead_cycles > 0 {
      line.miss_crossings(60 + rng.below(command.size - 4), @dead_cycles)
    }
  }

  for cycle in dropouts {
    into = rng.below(@sample_rate / 70)
    (start, end) = (line.start_of(cycle) + into, line.start_of(cycle + @dead_cycles) + into)
    line.samples[start..end].fill(0)
  }

  @add_noise(edit line.samples, edit rng)
  line
}

fn Conditions.add_noise(self, edit samples: [i16], edit rng: random.Rng) {
  (height, phase) = (F64(@height.abs()), rng.float())
  even = to_count((@even_noise * height).floor())
  for at in 0..samples.size {
    ripple = @ripple * (tau * (phase + @ripple_hertz * F64(at) / F64(@sample_rate))).sin()
    extra =
      to_count(height * (ripple + @gaussian_noise * rng.normal())) + rng.below(2 * even + 1) - even
    samples[at] = i16((Int(samples[at]) + extra).clamp(-32_768, 32_767))
  }
}

// How much too long a pause was, in whole cycles and in samples.
data Error { cycles: Int, samples: Int }

// Sends a command for a pause. Returns none if there wasn't one.
fn Conditions.pause_error(self, command: Command, seconds: Int) -> Error? {
  line = @line(marks_of(command), seconds)
  switches = line.switches(Settings { ..settings_for(1, min_heating_seconds: 1), peak: i16(@peak) })
  if switches.is_empty() { return none }
  [off, on] = switches else panic("there should be one pause")

  // Noise can bring a crossing forward into the cycle before, so this allows a quarter of one.
  early = @sample_rate / 280
  first = line.cycle_at(off + early)
  Error {
    cycles: line.cycle_at(on + early) - first - 60 * seconds,
    samples: on - off - (line.start_of(first + 60 * seconds) - line.start_of(first)),
  }
}

fn Conditions.order_error(self, seconds: u16 = 2) -> Error? {
  @pause_error(:order(Order { group: 1, serial: u8.wrap(@seed), pause_seconds: seconds }), seconds)
}

fn Conditions.rota_error(self) -> Error? {
  @pause_error(:rota(Rota { ..three_groups, serial: @seed % 256, turn_seconds: 2, rounds: 1 }), 2)
}

test "an order is obeyed through a ripple of 1%" {
  conditions = Conditions {
    sample_rate: each(1000, 2000),
    ripple: 0.01,
    ripple_hertz: each(25.0, 30.0, 45.0, 90.0),
  }

  for seed in 0..40 {
    expect Conditions { ..conditions, seed }.order_error()?.cycles == 0
  }
}

test "an order is obeyed through flicker of 0.5%" {
  expect Conditions { sample_rate: 2000, flicker: each(0.005, -0.005) }.order_error()?.cycles == 0
}

test "a rota is taken up through even noise of 1%, on a low wave at the lowest sample rate" {
  for seed in 0..200 {
    expect Conditions {
      sample_rate: 1000,
      height: 10_000,
      even_noise: 0.01,
      seed,
    }.rota_error()?.cycles == 0
  }
}

test "a pause keeps its length through Gaussian noise of 5% and two dead cycles" {
  conditions = Conditions {
    sample_rate: 48_000,
    gaussian_noise: 0.05,
    dead_cycles: 2,
    seed: each(0..10),
  }

  expect conditions.order_error(seconds: 10)?.cycles == 0
}

test "beyond the limits, any pause keeps its length, or at least half of it in loud noise" {
  conditions = each(
    Conditions { sample_rate: 2000, ripple: 0.02, ripple_hertz: 45.0 },
    Conditions { sample_rate: 2000, flicker: 0.011 },
    Conditions { sample_rate: 1000, peak: 100, height: 50, even_noise: 0.02 },
    Conditions { sample_rate: 1000, height: 10_000, even_noise: 0.02 },
    Conditions { sample_rate: 48_000, gaussian_noise: 0.1, dead_cycles: 2 },
  )

  for seed in 0..if conditions.sample_rate == 48_000 { 5 } else { 100 } {
    if Conditions { ..conditions, seed }.rota_error() is some(error) {
      // A clock that takes falling crossings for a while can also come out a cycle behind.
      expect if conditions.gaussian_noise > 0.0 {
        -60 <= error.cycles <= 1
      } else {
        error.cycles == 0
      }
    }
  }
}

// The most of each kind of roughness that README.md allows on a line, if it has no other.
fn Conditions.limits(self) -> Conditions {
  height = @height.abs()
  percent = if height >= 1000 { 0.01 } else if height >= 200 { 0.005 } else { 0.0 }
  is_plain = @hertz == 60.0 and @drifts_to == 60.0 and @dead_cycles == 0
  is_mild = @ripple_hertz <= 30.0 or 45.0 <= @ripple_hertz <= 500.0
  ripple = if height >= @peak and (@sample_rate >= 2000 or is_plain and is_mild) {
    1.0
  } else {
    0.5
  }

  gaussian = if @sample_rate == 48_000 and height <= @peak {
    5.0
  } else if @sample_rate >= 8000 {
    1.5
  } else {
    0.5
  }

  Conditions {
    ..self,
    ripple: ripple * percent,
    flicker: 0.5 * percent,
    even_noise: percent,
    gaussian_noise: gaussian * percent,
  }
}

// Often an end of the range, since that's where a limit is likeliest to be wrong.
fn draw(edit rng: random.Rng, low: Int, high: Int) -> Int {
  match rng.below(4) {
    0 => low
    1 => high
    else => low + rng.below(high - low + 1)
  }
}

// Any wave that README.md allows, with one kind of roughness at its limit, or two that share it.
fn drawn_at_limits(sample_rate: Int, seed: Int) -> Conditions {
  var rng = random.new(seed)
  least_height = if sample_rate >= 2000 { 32 } else { 64 }
  (low, high) = [(64, 399), (400, 1999), (2000, 21_844)][rng.below(3)]
  peak = draw(edit rng, low, high)
  height = if rng.below(3) == 0 {
    peak
  } else {
    draw(edit rng, max(peak.ceil_div(2), least_height), peak * 3 / 2)
  }

  hertz = if rng.below(3) == 0 { 60.0 } else { F64(draw(edit rng, 5000, 7000)) / 100.0 }
  conditions = Conditions {
    sample_rate,
    peak,
    height: if rng.below(2) == 0 { height } else { -height },
    hertz,
    drifts_to: if rng.below(2) == 0 { hertz } else { F64(draw(edit rng, 50, 70)) },
    // A ripple does most harm at a little over half the wave's frequency.
    ripple_hertz: F64(if rng.below(2) == 0 { draw(edit rng, 25, 45) } else { rng.below(1000) }),
    dead_cycles: draw(edit rng, 0, 4),
    seed,
  }

  var shares = [0.0; 4]
  share = rng.float()
  shares[rng.below(4)] += share
  shares[rng.below(4)] += 1.0 - share
  most = conditions.limits()
  Conditions {
    ..conditions,
    ripple: shares[0] * most.ripple,
    flicker: shares[1] * most.flicker,
    even_noise: shares[2] * most.even_noise,
    gaussian_noise: shares[3] * most.gaussian_noise,
    command_hit: if rng.below(2) == 0 { :whole_cycles } else { :crossings },
  }
}

test "within all the limits at once, commands are obeyed and pauses keep their length" (
  sample_rate: LowRate,
  seed: u32,
) {
  conditions = drawn_at_limits(sample_rate, seed)
  for error in [conditions.order_error(), conditions.rota_error()] {
    expect error is some(excess) and excess.cycles == 0 and excess.samples.abs() <= 2
  }
}

test "at higher sample rates too, a rota is followed and its pause keeps its length" {
  (sample_rate, lines) = each((8000, 100), (48_000, 30), (1_000_000, 2))
  for seed in 0..lines {
    expect drawn_at_limits(sample_rate, seed).rota_error()?.cycles == 0
  }
}
