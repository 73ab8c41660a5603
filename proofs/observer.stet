// Watches the same samples as a listener, so that a rule can speak of the cycles and commands in
// them. It finds cycles, power and marks with the real parts, and keeps every mark.
import ../cycles { CycleClock }
import ../frame { Command, Reader, command_ending, later_marks_change_nothing }
import ../marks { MarkFinder }
import ../power { PowerMeter }
import ../powerline { Listener, Settings }

// A cycle that just ended, and the command that it completed.
pub data Seen { had_power: Bool, command: Command? }

pub type Observer {
  clock: CycleClock,
  meter: PowerMeter,
  finder: MarkFinder,
  reader: Reader,
  marks: List<Bool>,
}
  claim @reader.has_read(@marks, @marks.size)

pub fn Observer.new(settings: Settings) -> Observer {
  Observer {
    clock: CycleClock(settings.sample_rate, settings.peak),
    meter: PowerMeter(settings.peak),
    finder: MarkFinder(),
    reader: Reader(),
    marks: [],
  }
}

// Returns none unless the sample ends a cycle.
pub fn Observer.push(edit self, sample: i16) -> Seen? {
  // It sees a command exactly when the marks so far end with it.
  claim if result is some(seen) { seen.command == command_ending(@marks, @marks.size) }

  step = @clock.step(sample)
  @clock = step.clock
  tick = try step.tick
  is_marked = @finder.push(tick.steady?.energy)
  proof later_marks_change_nothing(@reader, @marks, is_marked)
  @marks.push(is_marked)
  command = @reader.read_next(is_marked, proof_only(@marks), proof_only(@marks.size - 1))
  Seen { had_power: @meter.push(tick.steady), command }
}

pub spec fn Observer.is_in_step(self, listener: Listener) -> Bool {
  @clock == listener.clock
    and @meter == listener.meter
    and @finder == listener.finder
    and @reader == listener.reader
}
