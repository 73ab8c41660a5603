part of frame

// Whatever is on the line, an order is read only at the end of 48 runs of 12 cycles that spell its
// word. This drives the real reader, and returns the order that the last cycle gave, if any.
pub fn order_at_end(marks: [Bool]) -> Order? {
  claim if result is some(order) { spells_word(marks, marks.size, to_word(order), 48) }

  var reader = Reader(), found: Order? = none
  for at, is_marked in marks {
    invariant if reader.cycles_left > 0 {
      has_read(reader.word, 576 - reader.cycles_left, marks, at)
    }

    invariant if found is some(order) { spells_word(marks, at, to_word(order), 48) }

    spec before = reader
    found = reader.push(is_marked)
    proof if before.cycles_left % 12 == 1 and last_bit(reader.recent) is some(bit) {
      last_bit_is_spelled(reader.recent, marks, at + 1)
      spells_one_more(marks, at + 1, before.word, bit, (576 - before.cycles_left) / 12)
    }
  }

  found
}

// The 12 cycles before `end` have at least one of the bit's marks, and no other mark.
spec fn spells_bit(marks: [Bool], end: Int, is_one: Bool) -> Bool {
  12 <= end <= marks.size and (any at in 0..12 { marks[end - 12 + at] }) and every at in 0..12 {
    if marks[end - 12 + at] {
      at % 4 == if is_one { 2 } else { 0 }
    }
  }
}

// The cycles before `end` spell the word's lowest bits, with the lowest last.
spec fn spells_word(marks: [Bool], end: Int, word: u64, bits: Int) -> Bool {
  bits <= 48 and every bit in 0..bits { spells_bit(marks, end - 12 * bit, has_bit(word, bit)) }
}

spec fn has_bit(word: u64, bit: Int) -> Bool { 0 <= bit < 64 and (word >> bit) & 1 == 1 }

// The flag ended `cycles` before `end`, and the word has each whole bit that was spelled since.
spec fn has_read(word: u64, cycles: Int, marks: [Bool], end: Int) -> Bool {
  cycles <= end and spells_word(marks, end - cycles % 12, word, cycles / 12)
}

spec fn remembers(recent: u32, marks: [Bool], end: Int) -> Bool {
  end <= marks.size and every age in 0..12 {
    if age < end { has_bit(recent, age) == marks[end - 1 - age] }
  }
}

proof fn last_bit_is_spelled(recent: u32, marks: [Bool], end: Int) {
  require end >= 12, remembers(recent, marks, end)
  claim if last_bit(recent) is some(bit) { spells_bit(marks, end, bit == 1) }
}

proof fn spells_one_more(marks: [Bool], end: Int, word: u64, bit: u64, bits: Int) {
  require bit <= 1, 0 <= bits < 48
  require spells_word(marks, end - 12, word, bits), spells_bit(marks, end, bit == 1)
  claim spells_word(marks, end, (word <<% 1) | bit, bits + 1)
}
