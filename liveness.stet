// Judges from its power whether a line has a wave on it, or only noise.

must not panic

import ./usual_wave { Peak, usual_energy }

// Powers are in 4096ths of the usual wave's.
const usual_power = 4096

// A live line has at least a ninth of that, as a wave with a third of the usual height does. Noise
// whose deviation is 15% of the peak has a 22nd.
const live_divisor = 9

// No wave has more, so a huge spike can't make a dead line seem live for long.
const most_power = 3 * usual_power

// The mean power is over about this many cycles.
const mean_cycles = 8

// A cycle is fading if it has lost more than a quarter of the mean power.
const fading_divisor = 4

type Power = u16 where it <= most_power

pub type Liveness { pub readonly peak: Peak, mean_power: Power }

pub fn Liveness.new(peak: Peak) -> Liveness { Liveness { peak, mean_power: usual_power } }

// Whether there's a wave, given the samples of the cycle so far. Their own power shows at once that
// the line has died, and the mean keeps out noise that happens to be loud for a cycle. Calling
// `power_of` here would put a division in the clock's loop.
pub fn Liveness.is_live(self, size: u32, energy: u64) -> Bool {
  @mean_power >= usual_power / live_divisor and energy >= usual_energy(size, @peak, live_divisor)
}

// Takes a cycle that has ended into the mean, and returns whether it was fading.
pub fn Liveness.push(edit self, size: u32, energy: u64) -> Bool {
  require size >= 1, energy < 1 << 46

  (power, mean) = (Int(power_of(size, energy, @peak)), Int(@mean_power))
  @mean_power = u16(((mean_cycles - 1) * mean + power) / mean_cycles)
  fading_divisor * (mean - power) > mean
}

fn power_of(size: u32, energy: u64, peak: Peak) -> Power {
  require size >= 1, energy < 1 << 46

  u16(min(usual_power * energy / usual_energy(size, peak), most_power))
}
