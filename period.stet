// How long the wave's cycles are.
//
// The period follows the wave closely, so a spike or ringing as the power fails can throw it out.
// So there's also its mean while the wave was sound, for the clock to go back to on a dead line.

must not panic

// Times are in 256ths of a sample, so that bridging doesn't pile up rounding errors.
pub const one_sample = 256

// The periods that can be learned, and the one to start from.
const slowest_hertz = 50
const fastest_hertz = 70
const usual_hertz = 60

// A cycle is on the beat if it's within a 16th of the period, give or take a sample.
const beat_divisor = 16

// The period moves an eighth of the way to each cycle's length.
const follow_divisor = 8

// The mean is over about this many cycles.
const mean_cycles = 24

// The mean stays within a 64th of the period and an eighth of a sample, so that it keeps up with a
// generator that runs down. That's more than one stray crossing can move the period, in a cycle
// that passes for steady.
const slack_divisor = 64
const least_slack = one_sample / 8

// In samples a second. With fewer, a mark is lost in the error of measuring a cycle. The upper
// limit is what the clock's counters hold.
pub type SampleRate = u32 where 1000 <= it <= 1_000_000

pub type Period {
  pub readonly sample_rate: SampleRate,
  pub readonly length: u32,
  // The mean length times `mean_cycles`.
  total: u32,
}
  claim length_at(@sample_rate, fastest_hertz) <= @length <= length_at(@sample_rate, slowest_hertz)
  claim length_at(@sample_rate, fastest_hertz)
    <= @total / mean_cycles
    <= length_at(@sample_rate, slowest_hertz)

pub fn Period.new(sample_rate: SampleRate) -> Period {
  length = length_at(sample_rate, usual_hertz)
  Period { sample_rate, length, total: mean_cycles * length }
}

pub fn Period.is_on_beat(self, cycle_length: u32) -> Bool {
  (Int(cycle_length) - Int(@length)).abs() <= Int(@length) / beat_divisor + one_sample
}

// Learns from the time between two crossings.
pub fn Period.follow(edit self, cycle_length: u32) {
  error = Int(cycle_length) - Int(@length)
  shortest = Int(length_at(@sample_rate, fastest_hertz))
  longest = Int(length_at(@sample_rate, slowest_hertz))
  @length = u32((Int(@length) + error / follow_divisor).clamp(shortest, longest))
}

pub fn Period.add_to_mean(edit self) {
  slack = @length / slack_divisor + least_slack
  @total = (@total - @total / mean_cycles + @length).clamp(
    mean_cycles * (@length - slack),
    mean_cycles * (@length + slack),
  )
}

pub fn Period.go_back_to_mean(edit self) { @length = @total / mean_cycles }

inline fn length_at(sample_rate: SampleRate, hertz: u32) -> u32 {
  require hertz > 0

  sample_rate * one_sample / hertz
}
