// Commands that are damaged on the line, and noise that might be taken for one.
import random

import ../powerline { Order, Settings, command_cycles }
import ./line { Command, Line, lead_cycles, marks_of, order_2s, rota_2s, settings_for }

const settings = settings_for(3, max_pause_seconds: 30, min_heating_seconds: 1)

// The samples in a cycle at 60 Hz.
const period = 32

test "an order with a bit changed on the line never turns the heater off" {
  for start in 32..command_cycles by 12 {
    var marks = marks_of(order_2s), line = Line()
    for at in start..start + 12 by 2 { marks[at] = not marks[at] }
    line.idle(lead_cycles)
    line.play(marks)
    line.idle(5)
    expect line.switches(settings).is_empty()
  }
}

// What's left is part of another command, 20 cycles later, whose last mark is the next flag's
// first.
test "an order that has only lost marks never turns off another group's heater" {
  command = Command.order(Order { group: 2, serial: 8, pause_seconds: 30 })
  var marks = marks_of(command), line = Line()
  for at in [32, 36, 44, 48, 100, 114, 172, 186, 358, 362] { marks[at] = false }
  for at in [402, 418, 422, 438, 448, 498, 550, 554, 572, 576] { marks[at] = false }
  line.idle(lead_cycles)
  line.play(marks)
  line.idle(12)
  line.send(command)
  line.idle(5)
  expect line.switches(Settings { ..settings, group: 8 }).is_empty()

  // Its own group obeys the copy.
  [off] = line.switches(Settings { ..settings, group: 2 }) else panic("there should be one pause")
  expect line.cycle_at(off) == lead_cycles + 2 * command_cycles + 12 + 1
}

// Each has a position in the command and a size, in samples.
type Damage = dropout(u16, u8) | sag(u16, u8) | static(u16, u8) | cut(u16, u8) | stutter(u16, u8)

fn spoil(edit samples: List<i16>, damage: Damage, cycles: Int) {
  :dropout(place, size)
    | :sag(place, size)
    | :static(place, size)
    | :cut(place, size)
    | :stutter(place, size) = damage
  start = lead_cycles * period + Int(place) * 7919 % (cycles * period)
  if start + size > samples.size { return }
  end = start + size
  var rng = random.new(place)
  match damage {
    :dropout(_, _) => samples[start..end].fill(0)
    :sag(_, _) => for edit sample in samples[start..end] { sample -= sample / 12 }
    :static(_, _) => for edit sample in samples[start..end] { sample = i16.wrap(rng.next()) }
    :cut(_, _) => samples.remove_range(start, end)
    :stutter(_, _) => samples = samples[..end] + samples[start..]
  }
}

fn damaged(command: Command, damages: [Damage]) -> Line {
  var line = Line().broadcast([command])
  for damage in damages { spoil(edit line.samples, damage, marks_of(command).size) }
  line
}

// The other groups ignore the command. Each of its own ignores it too, or pauses for the 2 s that
// were sent, to the nearest second.
fn expect_no_other_meaning(take line: Line, own_groups: [u8], other_groups: [u8]) {
  // Cuts shorten the recording, which has to outlast the pauses.
  line.idle(400)
  for group in other_groups {
    expect line.switches(Settings { ..settings, group }).is_empty()
  }

  for group in own_groups {
    switches = line.switches(Settings { ..settings, group })
    expect switches.is_empty() or switches is [off, on] and (on - off + 960) / 1920 == 2
  }
}

test "no damage makes an order mean something else" (group: u8, damages: List<Damage>) {
  line = damaged(:order(Order { group, serial: 0x5a, pause_seconds: 2 }), damages)
  expect_no_other_meaning(line, [group], List.filled_by(8, bit => group ^ (u8(1) << bit)))
}

test "no damage makes a rota mean something else" (damages: List<Damage>) {
  expect_no_other_meaning(damaged(rota_2s, damages), [3, 4, 5], [1, 2, 6, 7])
}

test "cuts at the very end of a command leave a whole pause, which outlasts the recording" {
  var line = damaged(order_2s, [:cut(484, 104), :cut(968, 168)])
  end = line.samples.size
  expect line.switches(settings).size == 1
  line.idle(130)
  [off, on] = line.switches(settings) else panic("there should be one pause")
  expect on >= end and (on - off + period / 2) / period == 120
}

test "noise alone never turns the heater off" (seed: u8, loudness: u16) {
  var line = Line(noise_percent: 0, seed: seed)

  // The heater has to have had its time, or it would refuse even a good command.
  line.idle(70)
  line.generator.noise = loudness
  line.idle(2000)
  expect line.switches(settings).is_empty()
}
