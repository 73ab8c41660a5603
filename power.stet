// Judges which cycles gave the heater enough power to count as heating.
//
// Loud noise on a dead line makes a steady, strong cycle about a third of the time, so no single
// cycle can be believed. The meter keeps a level of trust in the line, which a good cycle raises
// and any other lowers twice as fast. A real wave keeps it up, and noise keeps it near 0.

must not panic

import ./cycles { Cycle }
import ./usual_wave { Peak, usual_energy }

// A strong cycle has at least a fifth of the usual power. That leaves room for a marked cycle at
// half the usual height, which has 23%.
const strong_divisor = 5

// Three simulated days of the worst white noise never raised the trust from 0 to more than 42.
const enough_trust = 48

// The rest lets the line lose six cycles in a row, as four missed crossings can, and be believed.
const full_trust = enough_trust + 12

pub type Trust = u8 where it <= full_trust

pub type PowerMeter { pub readonly peak: Peak, pub readonly trust: Trust }

// The line starts out trusted, so that a good one loses no time. A dead one soon uses that up.
pub fn PowerMeter.new(peak: Peak) -> PowerMeter { PowerMeter { peak, trust: full_trust } }

// Takes the next cycle, which is none if it wasn't steady, and returns whether it had power.
pub fn PowerMeter.push(edit self, cycle: Cycle?) -> Bool {
  claim if result {
    cycle is some(steady) and 10 * steady.energy >= steady.size * (@peak * @peak)
  }

  is_good = cycle is some(steady) and is_strong(steady, @peak)
  had_power = is_good and @trust >= enough_trust
  @trust = if is_good { min(@trust + 1, full_trust) } else { @trust.saturating_sub(2) }
  had_power
}

fn is_strong(cycle: Cycle, peak: Peak) -> Bool {
  cycle.energy >= usual_energy(cycle.size, peak, strong_divisor, :up)
}
