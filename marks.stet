// Tells marked cycles from plain ones. A marked cycle has a little less energy than both of its
// neighbors, so a change of voltage or frequency that lasts isn't mistaken for one.

must not panic

// The last cycle's energy, and whether that was a dip from the cycle before. A cycle that wasn't
// steady has 0, which fails both limits of a dip. The energy is in two halves, since a u64 would be
// padded, and take a listener over 100 bytes.
pub type MarkFinder { high: u32, low: u32, has_dipped: Bool }

pub fn MarkFinder.new() -> MarkFinder { MarkFinder { high: 0, low: 0, has_dipped: false } }

// Takes a cycle's energy, and returns whether the cycle before it was marked.
pub fn MarkFinder.push(edit self, energy: u64?) -> Bool {
  middle = (u64(@high) << 32) + @low
  after = energy else 0
  is_marked = @has_dipped and is_dip(middle, after)
  (@high, @low, @has_dipped) = (u32(after >> 32), u32.wrap(after), is_dip(after, middle))
  is_marked
}

// A mark takes 7.7% of a cycle's energy. Noise takes under 4%, and more than 25% is a fault.
fn is_dip(energy: u64, neighbor: u64) -> Bool {
  energy < neighbor and neighbor / 25 <= neighbor - energy <= neighbor / 4
}
