// Finds the wave's cycles in voltage samples, and keeps counting them when crossings go missing.
//
// A crossing is a rise from below -threshold to above +threshold within a quarter of a period, on a
// line that has too much power to be just noise. It's looked for only in a window around the time
// when it's due. If the window closes first, the clock bridges the gap by counting the cycle
// anyway.

must not panic

part proofs/cycles

import ./liveness { Liveness }
import ./period { Period, SampleRate, one_sample }
import ./usual_wave { Peak }

// The threshold is an eighth of the usual height, and a rise may take a quarter of a period.
const threshold_divisor = 8
const rise_divisor = 4

// A steady clock's window reaches a quarter of a period either way, so it ignores more of the
// spikes between crossings. Any other takes a crossing at any phase, so that it can't stay out of
// step.
const steady_reach_divisor = 4
const wide_reach_divisor = 2

// How many samples a cycle had, and the sum of their squares.
pub data Cycle { size: u32, energy: u64 }

// A cycle that just ended, and how many of the given samples it took to find that out.
//
// A cycle is steady if crossings were seen at both its ends, a period apart. Only then is it
// measured.
pub data Tick { samples_used: Size, steady: Cycle? }

// How a cycle ended. A steady one is `sound` unless it was `fading`, as ringing that keeps time by
// chance would be.
type Ending = sound | fading | off_beat | bridged

fn Ending.is_steady(self) -> Bool { self is :sound | :fading }

pub type CycleClock {
  pub readonly period: Period,
  pub readonly elapsed: u32,
  pub readonly energy: u64,
  liveness: Liveness,
  // For how many more samples a high one would complete a crossing.
  rise_left: u16,
  last_ending: Ending,
}
  claim @elapsed < @period.length + reach(@period.length, @last_ending)
  claim @last_ending == :bridged or @elapsed % one_sample == 0
  claim @energy <= (@elapsed + one_sample) * (1 << 22)

pub fn CycleClock.new(sample_rate: SampleRate, peak: Peak) -> CycleClock {
  CycleClock {
    period: Period(sample_rate),
    elapsed: 0,
    energy: 0,
    liveness: Liveness(peak),
    rise_left: 0,
    last_ending: :bridged,
  }
}

// Reads samples until a cycle ends. Returns none if it used them all, and no cycle ended.
pub fn CycleClock.scan(edit self, samples: [i16]) -> Tick? {
  claim if result is some(tick) { 1 <= tick.samples_used <= samples.size }

  // It does just what taking the samples one at a time would.
  claim if result is some(tick) {
    waited(old self, samples, tick.samples_used - 1) is some(clock)
      and clock.step(samples[tick.samples_used - 1])
        == Step { clock: self, tick: Tick { ..tick, samples_used: 1 } }
  } else {
    waited(old self, samples, samples.size) == self
  }

  margin = Int(reach(@period.length, @last_ending))
  opens = @period.length - margin
  closes = @period.length + margin

  // Reading this in the loop would take up to a third more instructions.
  threshold = @threshold()

  // Most samples come before the window opens, where only their energy matters. The times are Ints,
  // since the loop is slower with u32s.
  early = min(max(opens - 1 - Int(@elapsed), 0) / one_sample, samples.size)
  var elapsed = Int(@elapsed) + early * one_sample
  var energy = @energy + energy_of(samples[..early])
  var rise_left = if early > 0 { 0 } else { @rise_left }

  proof early_samples_only_add_up(self, samples, early)
  for at in early..samples.size {
    invariant waited(self, samples, at) is some(clock)
      and is_same_cycle(clock, self)
      and (clock.elapsed, clock.energy, clock.rise_left) == (elapsed, energy, rise_left)

    sample = samples[at]
    elapsed += one_sample
    if sample < -threshold {
      rise_left = @longest_rise()
    } else if rise_left > 0 {
      if sample <= threshold {
        rise_left -= 1
      } else if @is_live(u32(elapsed), energy) {
        is_steady = @end_at_crossing(u32(elapsed), energy, sample)
        cycle = Cycle { size: u32(elapsed) / one_sample, energy }
        return Tick { samples_used: at + 1, steady: if is_steady { cycle } else { none } }
      } else {
        rise_left = 0
      }
    }

    if elapsed >= closes {
      @bridge(u32(elapsed), energy, rise_left)
      return Tick { samples_used: at + 1, steady: none }
    }

    energy += square(sample)
  }

  (@elapsed, @energy, @rise_left) = (u32(elapsed), energy, rise_left)
  none
}

// Learns from a cycle, and starts the next with the sample that completed the crossing. Returns
// whether the cycle was steady.
fn CycleClock.end_at_crossing(edit self, length: u32, energy: u64, sample: i16) -> Bool {
  require length >= one_sample, energy < 1 << 46

  is_whole = @last_ending != :bridged
  is_fading = @liveness.push(length / one_sample, energy)
  ending: Ending = if is_whole and @period.is_on_beat(length) {
    if is_fading { :fading } else { :sound }
  } else {
    :off_beat
  }

  // The mean takes in a sound cycle only once another has followed it, since the last before an
  // outage may have ended at a spike.
  if @last_ending == :sound and ending == :sound { @period.add_to_mean() }
  if is_whole { @period.follow(length) }

  (@elapsed, @energy, @rise_left, @last_ending) = (0, square(sample), 0, ending)
  ending.is_steady()
}

// Ends a cycle whose window has closed. The next one began when the crossing was due, so it gets
// the time since then, that share of the energy, and any rise that's under way. Without that
// energy, a crossing just after the window opens would never seem live.
fn CycleClock.bridge(edit self, length: u32, energy: u64, rise_left: u16) {
  require 0 <= length - (@period.length + reach(@period.length, @last_ending)) < one_sample
  require energy <= length * (1 << 22)

  is_dead = not @is_live(length, energy)
  _ = @liveness.push(length / one_sample, energy)

  overdue = length - @period.length
  if is_dead { @period.go_back_to_mean() }

  carried =
    energy / (1 + if @last_ending.is_steady() { steady_reach_divisor } else { wide_reach_divisor })
  (@elapsed, @energy, @rise_left, @last_ending) = (overdue, carried, rise_left, :bridged)
}

fn CycleClock.threshold(self) -> i16 { @liveness.peak / threshold_divisor }

// In samples.
fn CycleClock.longest_rise(self) -> u16 { u16(@period.length / (rise_divisor * one_sample) + 1) }

fn CycleClock.is_live(self, length: u32, energy: u64) -> Bool {
  @liveness.is_live(length / one_sample, energy)
}

// How early or late a crossing may be.
fn reach(period: u32, last_ending: Ending) -> u32 {
  if last_ending.is_steady() { period / steady_reach_divisor } else { period / wide_reach_divisor }
}

fn energy_of(samples: [i16]) -> u64 {
  require samples.size < 1 << 32
  claim result <= samples.size * (1 << 30)
  claim result == samples.sum(sample => Int(sample) * Int(sample))

  var energy: u64 = 0
  for sample in samples { energy += square(sample) }

  energy
}

fn square(sample: i16) -> u64 {
  claim result <= 1 << 30

  u64(i32(sample) * i32(sample))
}
