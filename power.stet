// Judges which cycles gave the heater enough power to count as heating.

must not panic

import ./cycles { Cycle, Peak }

pub type PowerMeter { pub readonly peak: Peak }

pub fn PowerMeter.new(peak: Peak) -> PowerMeter { PowerMeter { peak } }

// Takes the next cycle, which is none if it wasn't steady, and returns whether it had power.
pub fn PowerMeter.push(self, cycle: Cycle?) -> Bool {
  cycle is some(steady) and is_strong(steady, @peak)
}

// The floor is a fifth of the usual power, which is half the peak's square. That leaves room for a
// marked cycle at half the usual height, which has 23%.
fn is_strong(cycle: Cycle, peak: Peak) -> Bool {
  cycle.energy >= (Int(cycle.size) * Int(peak) * Int(peak)).ceil_div(10)
}
