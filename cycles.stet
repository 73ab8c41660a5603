// Finds the wave's cycles in voltage samples, and keeps counting them when crossings go missing.
//
// A crossing is a rise from below -threshold to above +threshold within a quarter of a period, on a
// line that has too much power to be just noise. It's looked for only in a window around the time
// when it's due. If the window closes first, the clock bridges the gap by counting the cycle
// anyway.
//
// The period follows the wave closely, so a spike or ringing as the power fails can throw it out.
// On a dead line, the clock goes back to the mean period of the wave while that was steady.

must not panic

part proofs/cycles

// The periods that the clock can learn.
const slowest_hertz = 50
const fastest_hertz = 70

// Times are in 256ths of a sample, so that bridging doesn't pile up rounding errors.
const one_sample = 256

// The mean period is over about this many cycles.
const mean_cycles = 24

// Powers are in 4096ths of the usual wave's.
const usual_power = 4096

// A live line has at least a ninth of that, as a wave with a third of the usual height does. Noise
// whose deviation is 15% of the peak has a 22nd.
const live_divisor = 9

// No wave has more, so a huge spike can't make a dead line seem live for long.
const most_power = 3 * usual_power

type Power = u16 where it <= most_power

// In samples a second. With fewer, a mark is lost in the error of measuring a cycle. The upper
// limit is what the clock's counters hold.
pub type SampleRate = u32 where 1000 <= it <= 1_000_000

// The height of the unmarked wave, in the samples' units. On a lower wave, rounding hides a mark.
pub type Peak = i16 where it >= 64

// How many samples a cycle had, and the sum of their squares.
pub data Cycle { size: u32, energy: u64 }

// A cycle that just ended, and how many of the given samples it took to find that out.
//
// A cycle is steady if crossings were seen at both its ends, a period apart. Only then is it
// measured.
pub data Tick { samples_used: Size, steady: Cycle? }

// How the last cycle ended.
type Ending = steady | off_beat | bridged

pub type CycleClock {
  pub readonly sample_rate: SampleRate,
  period: u32,
  // The mean period times `mean_cycles`.
  period_total: u32,
  pub readonly elapsed: u32,
  pub readonly energy: u64,
  peak: Peak,
  // A running mean over about eight cycles.
  mean_power: Power,
  // For how many more samples a high one would complete a crossing.
  rise_left: u16,
  last_ending: Ending,
  // Whether the last cycle was steady, and had most of the mean power.
  was_sound: Bool,
}
  claim period_at(@sample_rate, fastest_hertz) <= @period <= period_at(@sample_rate, slowest_hertz)
  claim period_at(@sample_rate, fastest_hertz)
    <= @period_total / mean_cycles
    <= period_at(@sample_rate, slowest_hertz)
  claim @elapsed < @period + reach(@period, @last_ending)
  claim @last_ending == :bridged or @elapsed % one_sample == 0
  claim @energy <= (@elapsed + one_sample) * (1 << 22)

pub fn CycleClock.new(sample_rate: SampleRate, peak: Peak) -> CycleClock {
  CycleClock {
    sample_rate,
    period: period_at(sample_rate, 60),
    period_total: mean_cycles * period_at(sample_rate, 60),
    elapsed: 0,
    energy: 0,
    peak,
    mean_power: usual_power,
    rise_left: 0,
    last_ending: :bridged,
    was_sound: false,
  }
}

// Reads samples until a cycle ends. Returns none if it used them all, and no cycle ended.
pub fn CycleClock.scan(edit self, samples: [i16]) -> Tick? {
  claim if result is some(tick) { 1 <= tick.samples_used <= samples.size }

  // It does just what taking the samples one at a time would.
  claim if result is some(tick) {
    waited(old self, samples, tick.samples_used - 1) is some(clock)
      and clock.step(samples[tick.samples_used - 1])
        == Step { clock: self, tick: Tick { ..tick, samples_used: 1 } }
  } else {
    waited(old self, samples, samples.size) == self
  }

  margin = reach(@period, @last_ending)
  opens = @period - margin
  closes = @period + margin

  // Most samples come before the window opens, where only their energy matters.
  early = min(max(Int(opens) - 1 - Int(@elapsed), 0) / one_sample, samples.size)
  var elapsed = @elapsed + u32(early * one_sample)
  var energy = @energy + energy_of(samples[..early])
  var rise_left = if early > 0 { 0 } else { @rise_left }

  proof early_samples_only_add_up(self, samples, early)
  for at in early..samples.size {
    invariant waited(self, samples, at) is some(clock)
      and is_same_cycle(clock, self)
      and (clock.elapsed, clock.energy, clock.rise_left) == (elapsed, energy, rise_left)

    sample = samples[at]
    elapsed += one_sample
    if sample < -@threshold() {
      rise_left = u16(@period / (4 * one_sample) + 1)
    } else if rise_left > 0 {
      if sample <= @threshold() {
        rise_left -= 1
      } else if @is_live(elapsed, energy) {
        is_steady = @end_at_crossing(elapsed, energy, sample)
        cycle = Cycle { size: elapsed / one_sample, energy }
        return Tick { samples_used: at + 1, steady: if is_steady { cycle } else { none } }
      } else {
        rise_left = 0
      }
    }

    if elapsed >= closes {
      @bridge(elapsed, energy, rise_left)
      return Tick { samples_used: at + 1, steady: none }
    }

    energy += square(sample)
  }

  (@elapsed, @energy, @rise_left) = (elapsed, energy, rise_left)
  none
}

// Learns from a cycle's length, and starts the next with the sample that completed the crossing.
// Returns whether the cycle was steady.
fn CycleClock.end_at_crossing(edit self, length: u32, energy: u64, sample: i16) -> Bool {
  require length >= one_sample, energy < 1 << 46

  error = Int(length) - Int(@period)
  is_steady = @last_ending != :bridged and error.abs() <= Int(@period) / 16 + one_sample
  power = power_of(length, energy, @peak)

  // Ringing can keep time by chance, but it loses its power. The mean takes in a cycle only once
  // another sound one has followed it, since the last before an outage may have ended at a spike.
  is_sound = is_steady and 4 * power >= 3 * @mean_power
  if is_sound and @was_sound { @period_total = total_with(@period_total, @period) }
  @was_sound = is_sound
  @elapsed = 0
  if @last_ending != :bridged {
    shortest = Int(period_at(@sample_rate, fastest_hertz))
    longest = Int(period_at(@sample_rate, slowest_hertz))
    @period = u32((Int(@period) + error / 8).clamp(shortest, longest))
  }

  @mean_power = mean_with(@mean_power, power)
  @energy = square(sample)
  @rise_left = 0
  @last_ending = if is_steady { :steady } else { :off_beat }
  is_steady
}

// Ends a cycle whose window has closed. The next one began when the crossing was due, so it gets
// the last fifth or third of this one's time and energy, and any rise that's under way. Without
// that energy, a crossing just after the window opens would never seem live.
fn CycleClock.bridge(edit self, length: u32, energy: u64, rise_left: u16) {
  require 0 <= length - (@period + reach(@period, @last_ending)) < one_sample
  require energy <= length * (1 << 22)

  is_dead = not @is_live(length, energy)
  @elapsed = length - @period
  if is_dead { @period = @period_total / mean_cycles }
  @energy = energy / if @last_ending == :steady { 5 } else { 3 }
  @mean_power = mean_with(@mean_power, power_of(length, energy, @peak))
  @rise_left = rise_left
  @last_ending = :bridged
  @was_sound = false
}

fn CycleClock.threshold(self) -> i16 { @peak / 8 }

// Whether there's a wave, given the cycle so far. Its own power shows at once that the line has
// died, and the mean keeps out noise that happens to be loud for a cycle. Calling `power_of` here
// would put a division in the scan's loop.
fn CycleClock.is_live(self, length: u32, energy: u64) -> Bool {
  @mean_power >= usual_power / live_divisor and energy >= usual_energy(length, @peak) / live_divisor
}

// The usual wave's samples have a mean square of half the peak's.
fn usual_energy(length: u32, peak: Peak) -> u64 {
  u64(length / one_sample) * u64(peak) * u64(peak) / 2
}

fn power_of(length: u32, energy: u64, peak: Peak) -> Power {
  require length >= one_sample, energy < 1 << 46

  u16(min(usual_power * energy / usual_energy(length, peak), most_power))
}

fn mean_with(mean: Power, latest: Power) -> Power { u16((7 * Int(mean) + Int(latest)) / 8) }

// The mean stays near the period, so that it keeps up with a generator that runs down. The slack is
// more than one stray crossing can move the period, in a cycle that passes for steady.
fn total_with(total: u32, period: u32) -> u32 {
  require total < 1 << 28, one_sample <= period < 1 << 23

  slack = period / 64 + one_sample / 8
  (total - total / mean_cycles + period).clamp(
    mean_cycles * (period - slack),
    mean_cycles * (period + slack),
  )
}

// How early or late a crossing may be. A steady clock ignores more of the spikes between crossings.
// Any other takes a crossing at any phase, so that it can't stay out of step with the wave.
fn reach(period: u32, last_ending: Ending) -> u32 {
  if last_ending == :steady { period / 4 } else { period / 2 }
}

inline fn period_at(sample_rate: SampleRate, hertz: u32) -> u32 {
  require hertz > 0

  sample_rate * one_sample / hertz
}

fn energy_of(samples: [i16]) -> u64 {
  require samples.size < 1 << 32
  claim result <= samples.size * (1 << 30)
  claim result == samples.sum(sample => Int(sample) * Int(sample))

  var energy: u64 = 0
  for sample in samples { energy += square(sample) }

  energy
}

fn square(sample: i16) -> u64 {
  claim result <= 1 << 30

  u64(i32(sample) * i32(sample))
}
