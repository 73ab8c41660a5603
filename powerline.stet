// Switches one heater by commands that are marked on a generator's wave. Make a Listener and turn
// the relay on. Then feed it the voltage samples as they come, and set the relay as it decides.

pub module

// There's no `must not panic` here, since it would bind the caller's closure too. proved.stet shows
// that `feed` itself never panics.

part proofs/powerline

import ./cycles { Cycle, CycleClock }
import ./frame { Reader }
import ./heater { Heater, Policy }
import ./marks { MarkFinder }
import ./order as orders
import ./period
import ./power { PowerMeter }
import ./proofs/layout
import ./rota as rotas
import ./seconds
import ./usual_wave

pub type Order = orders.Order
pub type Rota = rotas.Rota
pub type Seconds = seconds.Seconds
pub type SampleRate = period.SampleRate
pub type Peak = usual_wave.Peak

pub data Settings {
  // The listener obeys only the commands for this group.
  group: u8,
  // A longer pause is cut to this.
  max_pause_seconds: Seconds,
  // No pause starts until the heater has run this long, after a pause or a start.
  min_heating_seconds: Seconds,
  sample_rate: SampleRate,
  // The wave's usual height. The samples have to be centered on 0.
  peak: Peak,
}

// The heater is to be switched, as of the sample at this position in the chunk.
pub data Decision { at: Size, is_on: Bool }

// The small parts come last, where they need no padding.
pub type Listener {
  internal readonly clock: CycleClock,
  internal readonly reader: Reader,
  internal readonly finder: MarkFinder,
  internal readonly heater: Heater,
  internal readonly meter: PowerMeter,
}

// The heater starts on. `feed` reports only changes, so the caller has to turn the relay on now.
pub fn Listener.new(settings: Settings) -> Listener {
  claim result.is_heater_on()
  claim never panics

  Settings { group, max_pause_seconds, min_heating_seconds, sample_rate, peak } = settings
  Listener {
    clock: CycleClock(sample_rate, peak),
    finder: MarkFinder(),
    reader: Reader(),
    heater: Heater(Policy { group, max_pause_seconds, min_heating_seconds }),
    meter: PowerMeter(peak),
  }
}

pub fn Listener.is_heater_on(self) -> Bool { @heater.is_on() }

// Reads the next chunk of samples, and calls `switch` each time that the heater should change. How
// the samples are cut into chunks makes no difference.
//
// The samples are the listener's only clock, so go on feeding it when the line is dead.
//
// It's inline because a call would double the cost of a chunk of one sample.
pub inline fn Listener.feed(edit self, samples: [i16], switch: fn(Decision)) {
  claim self == (old self).after(samples, samples.size)

  var used: Size = 0
  while @read_to_change(samples[used..]) is some(count) {
    // The listener is where the samples so far would have left it, taken one at a time.
    invariant used <= samples.size and self == (old self).after(samples, used)

    proof runs_join(old self, samples, used, count)
    used += count
    switch(Decision { at: used - 1, is_on: @heater.is_on() })
  }

  proof runs_join(old self, samples, used, samples.size - used)
}

// Reads samples until the heater changes, and returns how many that took. Returns none if it used
// them all, and nothing changed. Without `inline`, the clock's loop takes 8% more instructions.
inline fn Listener.read_to_change(edit self, samples: [i16]) -> Size? {
  claim if result is some(count) { 1 <= count <= samples.size }
  claim self == (old self).after(samples, result else samples.size)
  claim (old self).changes(samples, result else samples.size)
    == if result is some(count) { [Decision { at: count - 1, is_on: @heater.is_on() }] } else { [] }
  claim (result is none) == (@heater.is_on() == old @heater.is_on())

  was_on = @heater.is_on()
  var used: Size = 0
  while @heater.is_on() == was_on {
    invariant used <= samples.size and self == (old self).after(samples, used)
    invariant if @heater.is_on() == was_on {
      (old self).changes(samples, used) == []
    } else {
      used >= 1
        and (old self).changes(samples, used) == [Decision { at: used - 1, is_on: @heater.is_on() }]
    }

    tick = @clock.scan(samples[used..]) else {
      proof only_the_clock_moves(old self, samples, used, samples.size - used)
      return none
    }

    proof only_the_clock_moves(old self, samples, used, tick.samples_used - 1)
    used += tick.samples_used
    @end_cycle(tick.steady)
  }

  used
}

fn Listener.end_cycle(edit self, steady: Cycle?) {
  @heater.count_cycle(had_power: @meter.push(steady))
  is_marked = @finder.push(steady?.energy)
  command = @reader.push(is_marked)

  // A new rota replaces this cycle's turn too, and a turn comes before an order.
  if command is some(:rota(rota)) { @heater.take_up(rota) }
  @heater.take_turn()
  if command is some(:order(order)) { @heater.consider(order) }
}

pub const command_cycles = frame.command_cycles

// For a sender: whether to mark each cycle of the order's command. To mark a cycle, lower the first
// half of it by 8%.
pub fn marks_for(order: Order) -> [Bool; command_cycles] {
  claim every at in 0..layout.order_cycles {
    result[at] == frame.is_sent(orders.to_word(order), at)
  }

  frame.marks_for(order)
}

pub const rota_cycles = frame.rota_cycles

// The same for a rota's command, which lasts 18 seconds. Returns none if the rota is outside the
// limits that its fields give.
pub fn marks_for_rota(rota: Rota) -> [Bool; rota_cycles]? {
  claim never panics
  claim (result is not none) == rotas.is_within_limits(rota)
  claim if result is some(marks) {
    every at in 0..layout.rota_cycles {
      marks[at] == frame.is_sent_in_rota(rotas.to_body(rota), at)
    }
  }

  frame.marks_for_rota(try rotas.ValidRota.of(rota))
}
