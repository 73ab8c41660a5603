part of frame

// The good command that ends just before `end`, if any.
pub spec fn command_ending(marks: [Bool], end: Int) -> Command? {
  if order_ending(marks, end) is some(order) { return :order(order) }
  :rota(try rota_ending(marks, end))
}

// The rota whose command ends just before `end`, if any. Its flag ended 1044 cycles ago, there's
// been no other since, and the slots after the flag spell a body that's within the limits.
spec fn rota_ending(marks: [Bool], end: Int) -> ValidRota? {
  if since_flag(marks, end) != 1044 { return none }
  from_body(try spelled_body(marks, end, 87))
}

// As much of a body as a rota's first slots spell, if they end at `end`. It's none unless they have
// the preamble, then bits, and after 64 of those, the bits of their checksum.
spec fn spelled_body(marks: [Bool], end: Int, slots: Int) -> u64? {
  if slots <= 0 { return 0 }
  earlier = try spelled_body(marks, end - 12, slots - 1)
  if 7 < slots <= 71 {
    if spells_bit(marks, end, false) { return (earlier <<% 1) | 0 }
    return if spells_bit(marks, end, true) { (earlier <<% 1) | 1 } else { none }
  }

  if spells_slot(marks, end, earlier, slots - 1) { earlier } else { none }
}

// The 12 cycles before `end` spell this slot of the body's command.
spec fn spells_slot(marks: [Bool], end: Int, body: u64, slot: Int) -> Bool {
  if slot == 3 { return spells_key(marks, end) }
  if slot < 7 { is_blank(marks, end) } else { spells_bit(marks, end, slot_is_one(body, slot)) }
}

// Whether this slot of the body's command is a 1. The body starts at slot 7, and its checksum
// at 71.
spec fn slot_is_one(body: u64, slot: Int) -> Bool {
  if slot < 71 { has_bit(body, 70 - slot) } else { has_bit(checksum(body), 86 - slot) }
}

spec fn is_blank(marks: [Bool], end: Int) -> Bool {
  every at in 0..12 { not is_mark(marks, end - 12 + at) }
}

// The 12 cycles before `end` have at least one of the key's marks, and no other mark.
spec fn spells_key(marks: [Bool], end: Int) -> Bool {
  not is_blank(marks, end) and every at in 0..12 {
    if is_mark(marks, end - 12 + at) { at % 4 == 1 }
  }
}

// The order whose command ends just before `end`, if any. Its flag ended 576 cycles ago, there's
// been no other since, it's anchored, and the cycles after the flag spell a word with a good CRC.
pub spec fn order_ending(marks: [Bool], end: Int) -> Order? {
  if since_flag(marks, end) != 576 or not is_anchored(marks, end) { return none }
  from_word(try spelled_word(marks, end, 48))
}

// The command that ends just before `end` has its flag's last mark, or two of its last bit's.
spec fn is_anchored(marks: [Bool], end: Int) -> Bool {
  is_mark(marks, end - 608 + 29) or has_two_marks(marks, end)
}

// At least two of the 12 cycles before `end` are marked.
spec fn has_two_marks(marks: [Bool], end: Int) -> Bool {
  any at in 0..12 {
    any other in 0..12 {
      at != other and is_mark(marks, end - 12 + at) and is_mark(marks, end - 12 + other)
    }
  }
}

// Three or four of the flag's marks are in the 32 cycles before `end`, and no other mark is.
spec fn spells_flag(marks: [Bool], end: Int) -> Bool {
  start = end - 32
  found = Int(is_mark(marks, start))
    + Int(is_mark(marks, start + 9))
    + Int(is_mark(marks, start + 20))
    + Int(is_mark(marks, start + 29))
  found >= 3 and every at in 0..32 {
    if is_mark(marks, start + at) { at == 0 or at == 9 or at == 20 or at == 29 }
  }
}

spec fn is_mark(marks: [Bool], at: Int) -> Bool { 0 <= at < marks.size and marks[at] }

// How many cycles before `end` the last flag ended.
spec fn since_flag(marks: [Bool], end: Int) -> Int? {
  claim if result is some(cycles) { 0 <= cycles < end }

  if end <= 0 { return none }
  if spells_flag(marks, end) { 0 } else { (try since_flag(marks, end - 1)) + 1 }
}

// The word that the cycles before `end` spell, or none if any of its bits is blank or spoiled.
spec fn spelled_word(marks: [Bool], end: Int, bits: Int) -> u64? {
  if bits <= 0 { return 0 }
  earlier = try spelled_word(marks, end - 12, bits - 1)
  if spells_bit(marks, end, false) { return (earlier <<% 1) | 0 }
  if spells_bit(marks, end, true) { (earlier <<% 1) | 1 } else { none }
}

// The reader has been given the marks before `end`.
pub spec fn Reader.has_read(self, marks: [Bool], end: Int) -> Bool {
  0 <= end <= marks.size and remembers(@recent, marks, end) and @is_in_place(marks, end)
}

// The reader is as far into a command as the marks since the last flag spell one.
spec fn Reader.is_in_place(self, marks: [Bool], end: Int) -> Bool {
  cycles = since_flag(marks, end) else return @cycles_left == 0
  (slots, slots_end) = (cycles / 12, end - cycles % 12)
  knows_flag = @may_be_late == not is_mark(marks, end - cycles - 3)
  if slots == 0 {
    @kind == :unknown and @cycles_left == 12 - cycles and @word == 0 and knows_flag
  } else if cycles < 576 and spelled_word(marks, slots_end, slots) is some(word) {
    @kind == :order and @cycles_left == 576 - cycles and @word == word and knows_flag
  } else if cycles < 1044 and spelled_body(marks, slots_end, slots) is some(body) {
    @kind == :rota and @cycles_left == 1044 - cycles and @word == body
  } else {
    @cycles_left == 0
  }
}

// Whatever is on the line, the reader gives a command exactly when it ends. This drives the real
// reader, and returns the command that the last cycle gave, if any.
pub fn command_at_end(marks: [Bool]) -> Command? {
  claim result == command_ending(marks, marks.size)
  claim if result is some(:order(order)) { spells_word(marks, marks.size, to_word(order), 48) }
  claim if result is some(:rota(rota)) { spells_slots(marks, marks.size, to_body(rota), 87) }

  var reader = Reader(), found: Command? = none
  for at, is_marked in marks {
    // The reader's state is just what the marks so far say it should be.
    invariant reader.has_read(marks, at) and found == command_ending(marks, at)

    found = reader.read_next(is_marked, proof_only(marks), proof_only(at))
  }

  proof word_is_spelled(marks, marks.size, 48)
  proof rota_is_spelled(marks, marks.size)
  found
}

// This is `push`, with the marks so far for its claims to speak of.
pub fn Reader.read_next(
  edit self,
  is_marked: Bool,
  marks: ProofOnly<[Bool]>,
  at: ProofOnly<Int>,
) -> Command? {
  proved require @has_read(marks, at) and at < marks.size and is_marked == marks[at]
  claim @has_read(marks, at + 1)
  claim result == command_ending(marks, at + 1)

  found = @push(is_marked)
  proof flag_is_spelled(@recent, marks, at + 1)
  proof last_bit_is_spelled(@recent, marks, at + 1)
  spec cycles = since_flag(marks, at + 1) else 0
  proof no_command_is_both(marks, at + 1 - cycles % 12, cycles / 12)
  proof slot_is_spelled(@recent, marks, at + 1, old @word, cycles / 12 - 1)
  found
}

// The 12 cycles before `end` have at least one of the bit's marks, and no other mark.
spec fn spells_bit(marks: [Bool], end: Int, is_one: Bool) -> Bool {
  12 <= end <= marks.size and (any at in 0..12 { marks[end - 12 + at] }) and every at in 0..12 {
    if marks[end - 12 + at] {
      at % 4 == if is_one { 2 } else { 0 }
    }
  }
}

// The cycles before `end` spell the word's lowest bits, with the lowest last.
spec fn spells_word(marks: [Bool], end: Int, word: u64, bits: Int) -> Bool {
  bits <= 48 and every bit in 0..bits { spells_bit(marks, end - 12 * bit, has_bit(word, bit)) }
}

// The cycles before `end` spell the first slots of the body's command.
spec fn spells_slots(marks: [Bool], end: Int, body: u64, slots: Int) -> Bool {
  every slot in 0..slots {
    spells_slot(marks, end - 12 * (slots - 1 - slot), body, slot)
  }
}

spec fn has_bit(word: u64, bit: Int) -> Bool { 0 <= bit < 64 and (word >> bit) & 1 == 1 }

spec fn remembers(recent: u32, marks: [Bool], end: Int) -> Bool {
  every age in 0..32 { has_bit(recent, age) == is_mark(marks, end - 1 - age) }
}

proof fn flag_is_spelled(recent: u32, marks: [Bool], end: Int) {
  require remembers(recent, marks, end)
  claim is_flag(recent) == spells_flag(marks, end)
  claim (recent & last_flag_mark != 0) == is_mark(marks, end - 3)
}

proof fn last_bit_is_spelled(recent: u32, marks: [Bool], end: Int) {
  require end <= marks.size, remembers(recent, marks, end)
  claim (last_slot_marks(recent).count_ones() >= 2) == has_two_marks(marks, end)
  claim if end >= 12 {
    last_bit(recent)
      == if spells_bit(marks, end, false) {
        0
      } else if spells_bit(marks, end, true) {
        1
      } else {
        none
      }
  }
}

proof fn slot_is_spelled(recent: u32, marks: [Bool], end: Int, body: u64, slot: Int) {
  require end <= marks.size, remembers(recent, marks, end)
  claim (last_slot_marks(recent) == 0) == is_blank(marks, end)
  claim if end >= 12 and 0 <= slot < 87 {
    could_be(last_slot_marks(recent), rota_slot_marks(body, slot))
      == spells_slot(marks, end, body, slot)
  }

  last_bit_is_spelled(recent, marks, end)
  prove (last_slot_marks(recent) == 0) == is_blank(marks, end)
  prove could_be(last_slot_marks(recent), key_marks) == spells_key(marks, end)
  if 7 <= slot < 87 {
    prove rota_slot_marks(body, slot)
      == if slot_is_one(body, slot) { one_marks } else { zero_marks }
  }
}

// The first slot has marks in an order, and none in a rota.
proof fn no_command_is_both(marks: [Bool], end: Int, slots: Int) {
  claim slots <= 0
    or spelled_word(marks, end, slots) is none
    or spelled_body(marks, end, slots) is none

  if slots > 1 { no_command_is_both(marks, end - 12, slots - 1) }
}

proof fn word_is_spelled(marks: [Bool], end: Int, bits: Int) {
  require 0 <= bits <= 48
  claim if spelled_word(marks, end, bits) is some(word) { spells_word(marks, end, word, bits) }

  if bits > 0 and spelled_word(marks, end - 12, bits - 1) is some(earlier) {
    word_is_spelled(marks, end - 12, bits - 1)
  }
}

proof fn rota_is_spelled(marks: [Bool], end: Int) {
  claim if rota_ending(marks, end) is some(rota) { spells_slots(marks, end, to_body(rota), 87) }

  if rota_ending(marks, end) is some(rota) { body_is_spelled(marks, end, 87, to_body(rota)) }
}

proof fn body_is_spelled(marks: [Bool], end: Int, slots: Int, body: u64) {
  require 0 <= slots <= 87, spelled_body(marks, end, slots) == body_so_far(body, slots)
  claim spells_slots(marks, end, body, slots)
  decreases slots

  if slots > 0 {
    body_fits(marks, end - 12, slots - 1)
    if 7 < slots <= 71 { body_grows(body, slots) }
    prove spelled_body(marks, end - 12, slots - 1) == body_so_far(body, slots - 1)
    body_is_spelled(marks, end - 12, slots - 1, body)
  }
}

// No bit is shifted out of a body as it's read.
proof fn body_fits(marks: [Bool], end: Int, slots: Int) {
  require 0 <= slots
  claim if slots < 71 and spelled_body(marks, end, slots) is some(body) {
    body >> max(slots - 7, 0) == 0
  }

  if slots > 0 { body_fits(marks, end - 12, slots - 1) }
}

pub proof fn later_marks_change_nothing(reader: Reader, marks: [Bool], is_marked: Bool) {
  require reader.has_read(marks, marks.size)
  claim reader.has_read(marks + [is_marked], marks.size)

  flag_stays(marks, is_marked, marks.size)
}

proof fn flag_stays(marks: [Bool], is_marked: Bool, end: Int) {
  require end <= marks.size
  claim since_flag(marks + [is_marked], end) == since_flag(marks, end)

  if end > 0 { flag_stays(marks, is_marked, end - 1) }
}
