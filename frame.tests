import random

import ./helpers { RotaSeed, three_groups }
import ./tests/installed { read_as_installed }

const sample = Order { group: 3, serial: 0xa5, pause_seconds: 600 }

// Returns each command, with the cycle that completed it.
fn read_commands(marks: [Bool]) -> List<(Int, Command)> {
  var reader = Reader(), commands = List<(Int, Command)>()
  for at, is_marked in marks {
    if reader.push(is_marked) is some(command) { commands.push((at, command)) }
  }

  commands
}

fn read_all(marks: [Bool]) -> List<Order> {
  read_commands(marks).map(((_, command)) => {
    :order(order) = command else panic("no rota was sent")
    order
  })
}

fn read_rotas(marks: [Bool]) -> List<ValidRota> {
  read_commands(marks).map(((_, command)) => {
    :rota(rota) = command else panic("no order was sent")
    rota
  })
}

fn drawn(marks: [Bool]) -> Text {
  marks.map(is_marked => if is_marked { "M" } else { "." }).join("")
}

test "an order's command begins with the flag and its group" {
  marks = marks_for(Order { ..sample, group: 0b0100_0000 })
  expect drawn(marks[..56]) == "M........M..........M........M..M...M...M.....M...M...M."
  expect marks.size == 608
}

test "orders read back, with no gap between them" (orders: List<Order>) {
  var marks = List<Bool>()
  for order in orders { marks.extend(marks_for(order)) }
  expect read_all(marks) == orders
}

expect command_at_end(marks_for(sample)) == :order(sample)

test "an order is read whatever came before it" (before: List<Bool>, order: Order) {
  var marks = copy before
  marks.extend(marks_for(order))
  expect read_all(marks) == [order]
}

test "an order that's cut short anywhere is dropped, and the next is read" {
  next = Order { ..sample, serial: 7 }
  for size in 0..command_cycles - slot_cycles {
    var marks = copy marks_for(sample)[..size]
    marks.extend(marks_for(next))
    expect read_all(marks) == [next]
  }
}

test "an order survives losing the marks of any eight cycles in a row" (order: Order) {
  for start in 0..=command_cycles - 8 {
    var marks = marks_for(order)
    marks[start..start + 8].fill(false)
    expect read_all(marks) == [order]
  }
}

test "a bit with no marks left spoils an order" {
  for start in flag_cycles..command_cycles by slot_cycles {
    var marks = marks_for(sample)
    marks[start..start + slot_cycles].fill(false)
    expect read_all(marks).is_empty()
  }
}

test "a flag with two marks left isn't one" {
  var marks = marks_for(sample)
  marks[each(0, 9)] = false
  marks[each(20, 29)] = false
  expect read_all(marks).is_empty()
}

test "scattered losses that leave what looks like a later flag drop an order" {
  (group, lost): (u8, List<Int>) = each((128, [20, 34]), (0, [32, 36, 44, 48]))
  var marks = marks_for(Order { ..sample, group })
  for at in lost { marks[at] = false }
  expect read_all(marks).is_empty()
}

test "an order may lose its flag's last mark or two of its last bit's, but not both" {
  (lost_from_flag, lost_from_bit) = (each(0, 9, 20, 29), each(1, 2))
  var marks = marks_for(sample)
  marks[lost_from_flag] = false

  // A bit has one mark in each four cycles.
  marks[command_cycles - 4 * lost_from_bit..].fill(false)
  expect read_all(marks) == if lost_from_flag == 29 and lost_from_bit == 2 { [] } else { [sample] }
}

test "a stray mark anywhere spoils an order" {
  for at in 0..command_cycles {
    var marks = marks_for(sample)
    if marks[at] { continue }
    marks[at] = true
    expect read_all(marks).is_empty()
  }
}

test "an order's bit that's neatly replaced by the other is caught by the CRC" {
  for start in flag_cycles..command_cycles by slot_cycles {
    var marks = marks_for(sample)
    for at in start..start + slot_cycles by 2 { marks[at] = not marks[at] }
    expect read_all(marks).is_empty()
  }
}

test "a miscounted cycle never gives another order" (order: Order) {
  sent = marks_for(order)
  for at in 0..command_cycles - 4 by 5 {
    for slip in 1..=4 {
      expect read_all(sent[..at] + sent[at + slip..] + [false; 4]).all(found => found == order)
      expect read_all(sent[..at + slip] + sent[at..]).all(found => found == order)
    }
  }
}

test "a rota's command is the flag, the preamble, the body and its checksum" {
  blanks = ".".repeat(36)
  bits = "0000000100000001001000010000000101000000001000000000000000000000"
    + checksum(0x0101_2101_4020_0000).to_radix(2, 16)
  expect drawn(marks_for_rota(three_groups))
    == "....M........M..........M........M..{blanks}.M...M...M..{blanks}"
      + bits.replace("0", "M...M...M...").replace("1", "..M...M...M.")
}

// Where a rota's slots begin, and the first that's a bit.
const first_slot = lead_cycles + flag_cycles
const first_bit = first_slot + preamble_slots * slot_cycles

test "a rota is read whatever came before it" (before: List<Bool>, seed: RotaSeed) {
  expect read_rotas(before + marks_for_rota(seed.rota())) == [seed.rota()]
}

test "a rota that's cut short anywhere is dropped, and the next command is read" {
  sent = marks_for_rota(three_groups)
  for size in 0..rota_cycles - slot_cycles {
    expect read_rotas(sent[..size] + sent) == [three_groups]
    expect read_all(sent[..size] + marks_for(sample)) == [sample]
  }
}

test "an order that's cut short anywhere doesn't spoil the rota after it" {
  for size in 0..command_cycles - slot_cycles {
    expect read_rotas(marks_for(sample)[..size] + marks_for_rota(three_groups)) == [three_groups]
  }
}

test "a rota survives losing the marks of any eight cycles in a row" (seed: RotaSeed) {
  sent = marks_for_rota(seed.rota())
  for start in 0..=rota_cycles - 8 {
    var marks = copy sent
    marks[start..start + 8].fill(false)
    expect read_rotas(marks) == [seed.rota()]
  }
}

test "a rota needs just three of its flag's marks, and one of the key's and each bit's" {
  var marks = marks_for_rota(three_groups)
  marks[lead_cycles + each(0, 9, 20, 29)] = false
  kept = each(0..3)
  for at in first_slot..rota_cycles {
    if (at - first_slot) % slot_cycles / 4 != kept { marks[at] = false }
  }

  expect read_rotas(marks) == [three_groups]
}

test "a key or a bit with no marks left spoils a rota" {
  for start in first_slot..rota_cycles by slot_cycles {
    var marks = marks_for_rota(three_groups)
    if not marks[start..start + slot_cycles].has(true) { continue }
    marks[start..start + slot_cycles].fill(false)
    expect read_commands(marks).is_empty()
  }
}

test "a stray mark anywhere from its flag on spoils a rota" {
  for at in lead_cycles..rota_cycles {
    var marks = marks_for_rota(three_groups)
    if marks[at] { continue }
    marks[at] = true
    expect read_commands(marks).is_empty()
  }
}

test "a rota's bit that's neatly replaced by the other is caught by the CRC" {
  for start in first_bit..rota_cycles by slot_cycles {
    var marks = marks_for_rota(three_groups)
    for at in start..start + slot_cycles by 2 { marks[at] = not marks[at] }
    expect read_commands(marks).is_empty()
  }
}

test "a miscounted cycle never gives another rota, or an order" (seed: RotaSeed) {
  rota = seed.rota()
  sent = marks_for_rota(rota)
  for at in 0..rota_cycles - 4 by 5 {
    for slip in 1..=4 {
      expect read_rotas(sent[..at] + sent[at + slip..] + [false; 4]).all(found => found == rota)
      expect read_rotas(sent[..at + slip] + sent[at..]).all(found => found == rota)
    }
  }
}

type Sending = order(Order) | rota(RotaSeed) | gap(u8)

test "on a mixed line, commands are read only where they were sent, and orders just as before" (
  line: List<Sending>,
  losses: u32,
) {
  var whole = List<Bool>(), sent = List<(Int, Command)>(), rng = random.new(losses)
  for sending in line {
    match sending {
      :order(order) => {
        whole.extend(marks_for(order))
        sent.push((whole.size - 1, :order(order)))
      }
      :rota(seed) => {
        whole.extend(marks_for_rota(seed.rota()))
        sent.push((whole.size - 1, :rota(seed.rota())))
      }
      :gap(size) => whole.grow_by(size % 40, false)
    }
  }

  expect read_commands(whole) == sent
  for percent in 0..40 by 5 {
    marks = whole.map(is_marked => is_marked and rng.below(100) >= percent)
    found = read_commands(marks)
    expect found.all(command => sent.has(command))
    expect found.filter(((_, command)) => command is :order(_))
      == read_as_installed(marks).map(((at, order)) => (at, Command.order(order)))
  }
}
