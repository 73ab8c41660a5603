// A simulated generator and sender, for trying a listener without hardware. It isn't part of the
// decoder, so it uses floats and the heap.

pub module

import math { tau }
import random

import ./powerline { Order, marks_for }

// A mark lowers only the first half of its cycle. It then falls within one of the listener's cycles
// even if the sensor is wired backward, or is on the other leg of a split-phase line.
const mark_depth = 0.08

// How far the frequency moves in one cycle, on its way to a new speed.
const glide_hertz = 0.05

pub type Hertz = F64 where it >= 1.0

// The public fields may be changed between calls. `peak` and `noise` are in the samples' units, and
// each sample is off by up to `noise` either way.
pub type Generator {
  pub target_hertz: Hertz,
  pub peak: F64,
  pub noise: u16,
  hertz: F64,
  sample_rate: F64,
  phase: F64,
  rng: random.Rng,
}

pub fn Generator.new(sample_rate: Int, peak: Int, hertz: Hertz = 60.0, seed: Int = 0) -> Generator {
  require sample_rate > 0

  Generator {
    target_hertz: hertz,
    peak: F64(peak),
    noise: 0,
    hertz,
    sample_rate: F64(sample_rate),
    phase: 0.0,
    rng: random.new(seed),
  }
}

// Returns the samples of some cycles with no marks.
pub fn Generator.idle(edit self, cycles: Size) -> List<i16> { @play(List.filled(cycles, false)) }

// Returns the samples of one copy of a command.
pub fn Generator.send(edit self, order: Order) -> List<i16> { @play(marks_for(order)) }

// Returns the samples of one cycle for each item, which says whether that cycle is marked.
pub fn Generator.play(edit self, marks: [Bool]) -> List<i16> {
  var samples = List<i16>()
  for is_marked in marks {
    while @phase < 1.0 {
      height = if is_marked and @phase < 0.5 { @peak * (1.0 - mark_depth) } else { @peak }
      noise = F64(@rng.below(2 * Int(@noise) + 1) - Int(@noise))

      // A real converter clips too.
      samples.push(
        i16((height * (tau * @phase).sin() + noise).round().to_int_clamped(-32_768, 32_767))
      )
      @phase += @hertz / @sample_rate
    }

    @phase -= 1.0
    @hertz += (@target_hertz - @hertz).clamp(-glide_hertz, glide_hertz)
  }

  samples
}
