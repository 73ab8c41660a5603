// How the tests of a whole listener play a line and read its pauses. A test records a Line, and
// then asks what a new listener with some settings would do on it. There are no tests here.
import random

import ../generator { Generator }
import ../helpers { three_groups }
import ../powerline { Listener, Order, Rota, Settings, marks_for, marks_for_rota }

// Drawn tests use these rates, which are the hardest for the clock and the quickest to simulate.
pub type LowRate = Int where 1000 <= it <= 2500
pub type TenthsOfHertz = Int where 500 <= it <= 700

pub fn settings_for(
  group: u8,
  max_pause_seconds: u16 = 600,
  min_heating_seconds: u16 = 10,
) -> Settings {
  Settings { group, max_pause_seconds, min_heating_seconds, sample_rate: 1920, peak: 20_000 }
}

pub type Command = order(Order) | rota(Rota)

// Each of these pauses group 3 at once, for 2 s.
pub const order_2s = Command.order(Order { group: 3, serial: 0x5a, pause_seconds: 2 })

pub const rota_2s =
  Command.rota(Rota { ..three_groups, first_group: 3, turn_seconds: 2, rounds: 1 })

pub fn marks_of(command: Command) -> List<Bool> {
  match command {
    :order(order) => copy marks_for(order)[..]
    :rota(rota) => {
      marks = marks_for_rota(rota) else panic("a test's rota is within the limits")
      copy marks[..]
    }
  }
}

// A short stretch that's heard over and over, for `size` samples in all. It comes after the first
// `at` of a line's own samples.
type Repeat { at: Int, samples: List<i16>, size: Int }

// A test may change the generator between calls, and may add to the samples or damage them. Those
// leave out what's repeated, so that hours of line take little time and memory.
//
// Seconds and cycles are counted from second 0, and a second is 60 cycles. Samples are counted from
// the first.
pub type Line {
  pub generator: Generator,
  pub samples: List<i16> = [],
  pub readonly marks: List<Bool> = [],
  pub readonly sample_rate: Int,
  first_second: Int,
  // The sample at which each cycle starts.
  starts: List<Int> = [],
  repeats: List<Repeat> = [],
}

// The height is negative if the sensor is wired backward. The noise is a share of the height. A
// line that begins before second 0 lets a heater have its heating time by then.
pub fn Line.new(
  sample_rate: Int = 1920,
  height: Int = 20_000,
  hertz: F64 = 60.0,
  noise_percent: Int = 1,
  seed: Int = 0,
  first_second: Int = 0,
) -> Line {
  var generator = Generator(sample_rate, height, hertz, seed)
  generator.noise = u16(height.abs() * noise_percent / 100)
  Line { generator, sample_rate, first_second }
}

// Adds a cycle for each item, which says whether that cycle is marked.
pub fn Line.play(edit self, marks: [Bool]) {
  for is_marked in marks {
    @starts.push(@size())
    @marks.push(is_marked)
    @samples.append(@generator.play([is_marked]))
  }
}

pub fn Line.idle(edit self, cycles: Size) { @play(List.filled(cycles, false)) }

pub fn Line.send(edit self, command: Command) { @play(marks_of(command)) }

pub fn Line.idle_until(edit self, second: Int) { @idle(60 * second - @now()) }

// Sends a command so that it takes effect at this second, which is one cycle after it ends.
pub fn Line.send_at(edit self, second: Int, command: Command, cycles_early: Int = 0) {
  marks = marks_of(command)
  @idle(60 * second - cycles_early - 1 - marks.size - @now())
  @play(marks)
}

// Repeats the samples until this second, in real time. Their cycles are numbered as if at 60 Hz.
pub fn Line.repeat_until(edit self, second: Int, samples: [i16]) {
  (start, seconds) = (@size(), second - @first_second)
  for cycle in @starts.size..60 * seconds {
    @starts.push(max(cycle * @sample_rate / 60, start))
    @marks.push(false)
  }

  @repeats.push(Repeat { at: @samples.size, samples, size: seconds * @sample_rate - start })
}

pub fn Line.dead_until(edit self, second: Int) { @repeat_until(second, [0; 2000]) }

// This is a quick `idle_until` for a steady 60 Hz wave.
pub fn Line.hold_until(edit self, second: Int) {
  var steady = Generator(@sample_rate, 0)
  (steady.peak, steady.noise) = (@generator.peak, @generator.noise)
  @repeat_until(second, steady.idle(180)[..3 * @sample_rate])
}

pub const lead_cycles = 30

// The line after half a second of plain wave, the commands, and then some more plain wave.
pub fn Line.broadcast(take self, commands: [Command], cycles_after: Size = 130) -> Line {
  @idle(lead_cycles)
  for command in commands { @send(command) }
  @idle(cycles_after)
  self
}

// Wipes out the wave from a quarter of a cycle before this cycle's rising crossing, to half a cycle
// after the last one that's missed.
pub fn Line.miss_crossings(edit self, cycle: Int, count: Int) {
  quarter = (@start_of(cycle + 4) - @start_of(cycle)) / 16

  // A reversed wave rises through 0 half a cycle later.
  delay = if @generator.peak < 0.0 { 2 * quarter } else { 0 }
  (start, end) = (@start_of(cycle) - quarter, @start_of(cycle + count) - 2 * quarter)
  @samples[start + delay..end + delay].fill(0)
}

// The number of the next cycle.
pub fn Line.now(self) -> Int { 60 * @first_second + @starts.size }

pub fn Line.start_of(self, cycle: Int) -> Int { @starts[cycle - 60 * @first_second] }

pub fn Line.cycle_at(self, sample: Int) -> Int {
  60 * @first_second + @starts.partition_point(start => start <= sample) - 1
}

fn Line.size(self) -> Int { @samples.size + @repeats.sum(repeat => repeat.size) }

// All the samples in order, with each repeat spelled out.
fn Line.stretches(self) -> List<[i16]> {
  var stretches = List<[i16]>(), at = 0
  for repeat in @repeats {
    stretches.push(@samples[at..repeat.at])
    at = repeat.at
    for done in 0..repeat.size by repeat.samples.size {
      stretches.push(repeat.samples.first_items(repeat.size - done))
    }
  }

  stretches.push(@samples[at..])
  stretches
}

// The samples at which a new listener switches its heater, which is off first and then by turns.
// The listener has the line's sample rate, whatever the settings say.
pub fn Line.switches(self, settings: Settings, chunk_size: Int = 4000) -> List<Int> {
  var listener = Listener(Settings { ..settings, sample_rate: u32(@sample_rate) })
  var switches = List<Int>(), now = 0
  for stretch in @stretches() {
    for chunk in stretch.chunks(chunk_size) {
      listener.feed(chunk, decision => {
        expect decision.is_on == (switches.size % 2 == 1)
        switches.push(now + decision.at)
      })

      expect listener.is_heater_on() == (switches.size % 2 == 0)
      now += chunk.size
    }
  }

  switches
}

// The cycles in which each pause starts and ends. They all have to end.
pub fn Line.pause_cycles(self, settings: Settings) -> List<(Int, Int)> {
  cycles = @switches(settings).map(at => @cycle_at(at))
  expect cycles.size % 2 == 0
  List.filled_by(cycles.size / 2, n => (cycles[2 * n], cycles[2 * n + 1]))
}

// The same in seconds, which have to be right to the cycle.
pub fn Line.pause_seconds(self, settings: Settings) -> List<(Int, Int)> {
  @pause_cycles(settings).map(((off, on)) => {
    expect off % 60 == 0 and on % 60 == 0
    (off / 60, on / 60)
  })
}

// How many cycles each pause lasts.
pub fn Line.pause_lengths(self, settings: Settings) -> List<Int> {
  @pause_cycles(settings).map(((off, on)) => on - off)
}

// Expects just these pauses, in real seconds.
pub fn Line.expect_pauses(self, settings: Settings, pauses: [(Int, Int)], within: F64) {
  switches = @switches(settings)
  expect switches.size == 2 * pauses.size
  for n, at in switches {
    (off, on) = pauses[n / 2]
    expected = F64(if n % 2 == 0 { off } else { on })
    expect expected - within
      <= F64(@first_second) + F64(at) / F64(@sample_rate)
      <= expected + within
  }
}

// What a sensor picks up on a dead line. With more smoothing, the noise has fewer high frequencies.
pub fn hiss(size: Size, deviation: F64, smoothing: F64 = 0.0, seed: Int = 0) -> List<i16> {
  var rng = random.new(seed), level = 0.0
  List.filled_by(size, _ => {
    level = smoothing * level + (1.0 - smoothing * smoothing).sqrt() * deviation * rng.normal()
    i16(level.to_int_clamped(-32_768, 32_767))
  })
}
