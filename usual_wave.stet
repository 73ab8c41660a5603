// The wave that a listener expects, by which it judges the line's power.

must not panic

// The height of the unmarked wave, in the samples' units. On a lower wave, rounding hides a mark.
pub type Peak = i16 where it >= 64

pub type Rounding = down | up

// The sum of the squares of this many samples, if they have the usual power divided by `divisor`. A
// sine's mean square is half the square of its peak.
pub inline fn usual_energy(
  size: u32,
  peak: Peak,
  divisor: u8 = 1,
  rounding: Rounding = :down,
) -> u64 {
  require divisor >= 1

  (doubled, doubled_divisor) = (u64(size) * u64(peak) * u64(peak), 2 * u64(divisor))
  match rounding {
    :down => doubled / doubled_divisor
    :up => doubled.ceil_div(doubled_divisor)
  }
}
