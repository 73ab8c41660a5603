// Tells marked cycles from plain ones. A marked cycle has a little less energy than both of its
// neighbors, so a change of voltage or frequency that lasts isn't mistaken for one.

must not panic

// The energies of the last two cycles. A cycle that wasn't steady has 0, which fails both limits
// of a dip.
pub type MarkFinder { before: u64, middle: u64 }

pub fn MarkFinder.new() -> MarkFinder { MarkFinder { before: 0, middle: 0 } }

// Takes a cycle's energy, and returns whether the cycle before it was marked.
pub fn MarkFinder.push(edit self, energy: u64?) -> Bool {
  after = energy else 0
  is_marked = is_dip(@middle, @before) and is_dip(@middle, after)
  (@before, @middle) = (@middle, after)
  is_marked
}

// A mark takes 7.7% of a cycle's energy. Noise takes under 4%, and more than 25% is a fault.
fn is_dip(energy: u64, neighbor: u64) -> Bool {
  energy < neighbor and neighbor / 25 <= neighbor - energy <= neighbor / 4
}
