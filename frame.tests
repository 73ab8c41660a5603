import ./helpers { three_groups }

const sample = Order { group: 3, serial: 0xa5, pause_seconds: 600 }

fn read_all(marks: [Bool]) -> List<Order> {
  var reader = Reader()
  var orders = List<Order>()
  for is_marked in marks {
    if reader.push(is_marked) is some(order) { orders.push(order) }
  }

  orders
}

fn drawn(marks: [Bool]) -> Text {
  marks.map(is_marked => if is_marked { "M" } else { "." }).join("")
}

test "a command begins with the flag and its group" {
  marks = marks_for(Order { ..sample, group: 0b0100_0000 })
  expect drawn(marks[..56]) == "M........M..........M........M..M...M...M.....M...M...M."
  expect marks.size == 608
}

test "commands read back, with no gap between them" (orders: List<Order>) {
  var marks = List<Bool>()
  for order in orders { marks.extend(marks_for(order)) }
  expect read_all(marks) == orders
}

expect order_at_end(marks_for(sample)) == sample

test "a command is read whatever came before it" (before: List<Bool>, order: Order) {
  var marks = copy before
  marks.extend(marks_for(order))
  expect read_all(marks) == [order]
}

test "a command that's cut short anywhere is dropped, and the next is read" {
  next = Order { ..sample, serial: 7 }
  for size in 0..command_cycles - bit_cycles {
    var marks = copy marks_for(sample)[..size]
    marks.extend(marks_for(next))
    expect read_all(marks) == [next]
  }
}

test "a command survives losing the marks of any eight cycles in a row" (order: Order) {
  for start in 0..=command_cycles - 8 {
    var marks = marks_for(order)
    marks[start..start + 8].fill(false)
    expect read_all(marks) == [order]
  }
}

test "a bit with no marks left spoils the command" {
  for start in flag_cycles..command_cycles by bit_cycles {
    var marks = marks_for(sample)
    marks[start..start + bit_cycles].fill(false)
    expect read_all(marks).is_empty()
  }
}

test "a flag with two marks left isn't one" {
  var marks = marks_for(sample)
  marks[each(0, 9)] = false
  marks[each(20, 29)] = false
  expect read_all(marks).is_empty()
}

test "scattered losses that leave what looks like a later flag drop the command" {
  (group, lost): (u8, List<Int>) = each((128, [20, 34]), (0, [32, 36, 44, 48]))
  var marks = marks_for(Order { ..sample, group })
  for at in lost { marks[at] = false }
  expect read_all(marks).is_empty()
}

test "a command may lose its flag's last mark or two of its last bit's, but not both" {
  (lost_from_flag, lost_from_bit) = (each(0, 9, 20, 29), each(1, 2))
  var marks = marks_for(sample)
  marks[lost_from_flag] = false

  // A bit has one mark in each four cycles.
  marks[command_cycles - 4 * lost_from_bit..].fill(false)
  expect read_all(marks) == if lost_from_flag == 29 and lost_from_bit == 2 { [] } else { [sample] }
}

test "a stray mark anywhere spoils the command" {
  for at in 0..command_cycles {
    var marks = marks_for(sample)
    if marks[at] { continue }
    marks[at] = true
    expect read_all(marks).is_empty()
  }
}

test "a bit that's neatly replaced by the other is caught by the CRC" {
  for start in flag_cycles..command_cycles by bit_cycles {
    var marks = marks_for(sample)
    for at in start..start + bit_cycles by 2 { marks[at] = not marks[at] }
    expect read_all(marks).is_empty()
  }
}

test "a miscounted cycle never gives another order" (order: Order) {
  sent = marks_for(order)
  for at in 0..command_cycles - 4 by 5 {
    for slip in 1..=4 {
      expect read_all(sent[..at] + sent[at + slip..] + [false; 4]).all(found => found == order)
      expect read_all(sent[..at + slip] + sent[at..]).all(found => found == order)
    }
  }
}

test "a rota's command is the flag, the preamble, the body and its checksum" {
  blanks = ".".repeat(36)
  bits = "0000000100000001001000010000000101000000001000000000000000000000"
    + checksum(0x0101_2101_4020_0000).to_radix(2, 16)
  expect drawn(marks_for_rota(three_groups))
    == "....M........M..........M........M..{blanks}.M...M...M..{blanks}"
      + bits.replace("0", "M...M...M...").replace("1", "..M...M...M.")
}
