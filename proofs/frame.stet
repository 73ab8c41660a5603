part of frame

// The good command that ends just before `end`, if any.
pub spec fn command_ending(marks: [Bool], end: Int) -> Command? {
  if order_ending(marks, end) is some(order) { return :order(order) }
  :rota(try rota_ending(marks, end))
}

// The rota whose command ends just before `end`, if any. The last flag ended a rota's slots ago,
// and those slots spell a body that's within the limits.
spec fn rota_ending(marks: [Bool], end: Int) -> ValidRota? {
  if since_flag(marks, end) != layout.rota_cycles_after_flag { return none }
  from_body(try spelled_body(marks, end, layout.rota_slots))
}

// As much of a body as a rota's first slots spell, if they end at `end`. It's none unless they have
// the preamble, then bits, and after a whole body of those, the bits of its checksum.
spec fn spelled_body(marks: [Bool], end: Int, slots: Int) -> u64? {
  if slots <= 0 { return 0 }
  earlier = try spelled_body(marks, end - layout.slot_cycles, slots - 1)
  if layout.first_body_slot < slots <= layout.first_checksum_slot {
    if spells_bit(marks, end, false) { return (earlier <<% 1) | 0 }
    return if spells_bit(marks, end, true) { (earlier <<% 1) | 1 } else { none }
  }

  if spells_slot(marks, end, earlier, slots - 1) { earlier } else { none }
}

// The cycles just before `end` spell this slot of the body's command.
spec fn spells_slot(marks: [Bool], end: Int, body: u64, slot: Int) -> Bool {
  if slot == layout.key_slot { return spells_key(marks, end) }
  if slot < layout.first_body_slot {
    is_blank(marks, end)
  } else {
    spells_bit(marks, end, slot_is_one(body, slot))
  }
}

// Whether this slot of the body's command is a 1. The highest bits come first.
spec fn slot_is_one(body: u64, slot: Int) -> Bool {
  if slot < layout.first_checksum_slot {
    has_bit(body, layout.first_checksum_slot - 1 - slot)
  } else {
    has_bit(checksum(body), layout.rota_slots - 1 - slot)
  }
}

spec fn is_blank(marks: [Bool], end: Int) -> Bool {
  every at in 0..layout.slot_cycles { not is_mark(marks, end - layout.slot_cycles + at) }
}

// The slot before `end` has at least one of the key's marks, and no other mark.
spec fn spells_key(marks: [Bool], end: Int) -> Bool {
  not is_blank(marks, end) and every at in 0..layout.slot_cycles {
    if is_mark(marks, end - layout.slot_cycles + at) {
      at % layout.mark_spacing == layout.key_offset
    }
  }
}

// The order whose command ends just before `end`, if any. The last flag ended an order's slots
// ago, it's anchored, and those slots spell a word with a good CRC.
pub spec fn order_ending(marks: [Bool], end: Int) -> Order? {
  if since_flag(marks, end) != layout.order_cycles_after_flag or not is_anchored(marks, end) {
    return none
  }

  from_word(try spelled_word(marks, end, layout.order_slots))
}

// The command that ends just before `end` has its flag's last mark, or two of its last bit's.
spec fn is_anchored(marks: [Bool], end: Int) -> Bool {
  has_last_flag_mark(marks, end - layout.order_cycles_after_flag) or has_two_marks(marks, end)
}

// The slot before `end` has at least two marks.
spec fn has_two_marks(marks: [Bool], end: Int) -> Bool {
  any at in 0..layout.slot_cycles {
    any other in 0..layout.slot_cycles {
      at != other
        and is_mark(marks, end - layout.slot_cycles + at)
        and is_mark(marks, end - layout.slot_cycles + other)
    }
  }
}

// Three or four of the flag's marks are in a flag that ends at `end`, and no other mark is.
spec fn spells_flag(marks: [Bool], end: Int) -> Bool {
  start = end - layout.flag_cycles
  found = Int(is_mark(marks, start + layout.first_flag_mark))
    + Int(is_mark(marks, start + layout.second_flag_mark))
    + Int(is_mark(marks, start + layout.third_flag_mark))
    + Int(is_mark(marks, start + layout.last_flag_mark))
  found >= 3 and every at in 0..layout.flag_cycles {
    if is_mark(marks, start + at) { layout.is_flag_mark(at) }
  }
}

// A flag that ends at `end` has its last mark.
spec fn has_last_flag_mark(marks: [Bool], end: Int) -> Bool {
  is_mark(marks, end - layout.flag_cycles + layout.last_flag_mark)
}

spec fn is_mark(marks: [Bool], at: Int) -> Bool { 0 <= at < marks.size and marks[at] }

// How many cycles before `end` the last flag ended.
spec fn since_flag(marks: [Bool], end: Int) -> Int? {
  claim if result is some(cycles) { 0 <= cycles < end }

  if end <= 0 { return none }
  if spells_flag(marks, end) { 0 } else { (try since_flag(marks, end - 1)) + 1 }
}

// The word that the cycles before `end` spell, or none if any of its bits is blank or spoiled.
spec fn spelled_word(marks: [Bool], end: Int, bits: Int) -> u64? {
  if bits <= 0 { return 0 }
  earlier = try spelled_word(marks, end - layout.slot_cycles, bits - 1)
  if spells_bit(marks, end, false) { return (earlier <<% 1) | 0 }
  if spells_bit(marks, end, true) { (earlier <<% 1) | 1 } else { none }
}

// The reader has been given the marks before `end`.
pub spec fn Reader.has_read(self, marks: [Bool], end: Int) -> Bool {
  0 <= end <= marks.size and remembers(@recent, marks, end) and @is_in_place(marks, end)
}

// The reader is as far into a command as the marks since the last flag spell one.
spec fn Reader.is_in_place(self, marks: [Bool], end: Int) -> Bool {
  cycles = since_flag(marks, end) else return @cycles_left == 0
  (slots, slots_end) = (cycles / layout.slot_cycles, end - cycles % layout.slot_cycles)
  knows_flag = @may_be_late == not has_last_flag_mark(marks, end - cycles)
  if slots == 0 {
    @kind == :unknown and @cycles_left == layout.slot_cycles - cycles and @word == 0 and knows_flag
  } else if cycles < layout.order_cycles_after_flag
      and spelled_word(marks, slots_end, slots) is some(word) {
    @kind == :order
      and @cycles_left == layout.order_cycles_after_flag - cycles
      and @word == word
      and knows_flag
  } else if cycles < layout.rota_cycles_after_flag
      and spelled_body(marks, slots_end, slots) is some(body) {
    @kind == :rota and @cycles_left == layout.rota_cycles_after_flag - cycles and @word == body
  } else {
    @cycles_left == 0
  }
}

// Whatever is on the line, the reader gives a command exactly when it ends. This drives the real
// reader, and returns the command that the last cycle gave, if any.
pub fn command_at_end(marks: [Bool]) -> Command? {
  claim result == command_ending(marks, marks.size)
  claim if result is some(:order(order)) {
    spells_word(marks, marks.size, to_word(order), layout.order_slots)
  }

  claim if result is some(:rota(rota)) {
    spells_slots(marks, marks.size, to_body(rota), layout.rota_slots)
  }

  var reader = Reader(), found: Command? = none
  for at, is_marked in marks {
    // The reader's state is just what the marks so far say it should be.
    invariant reader.has_read(marks, at) and found == command_ending(marks, at)

    found = reader.read_next(is_marked, proof_only(marks), proof_only(at))
  }

  proof word_is_spelled(marks, marks.size, layout.order_slots)
  proof rota_is_spelled(marks, marks.size)
  found
}

// This is `push`, with the marks so far for its claims to speak of.
pub fn Reader.read_next(
  edit self,
  is_marked: Bool,
  marks: ProofOnly<[Bool]>,
  at: ProofOnly<Int>,
) -> Command? {
  proved require @has_read(marks, at) and at < marks.size and is_marked == marks[at]
  claim @has_read(marks, at + 1)
  claim result == command_ending(marks, at + 1)

  found = @push(is_marked)
  proof flag_is_spelled(@recent, marks, at + 1)
  proof last_bit_is_spelled(@recent, marks, at + 1)
  spec cycles = since_flag(marks, at + 1) else 0
  proof no_command_is_both(marks, at + 1 - cycles % layout.slot_cycles, cycles / layout.slot_cycles)
  proof slot_is_spelled(@recent, marks, at + 1, old @word, cycles / layout.slot_cycles - 1)
  found
}

// The slot before `end` has at least one of the bit's marks, and no other mark.
spec fn spells_bit(marks: [Bool], end: Int, is_one: Bool) -> Bool {
  layout.slot_cycles <= end <= marks.size
    and (any at in 0..layout.slot_cycles { marks[end - layout.slot_cycles + at] })
    and every at in 0..layout.slot_cycles {
      if marks[end - layout.slot_cycles + at] {
        at % layout.mark_spacing == layout.bit_offset(is_one)
      }
    }
}

// The cycles before `end` spell the word's lowest bits, with the lowest last.
spec fn spells_word(marks: [Bool], end: Int, word: u64, bits: Int) -> Bool {
  bits <= layout.order_slots and every bit in 0..bits {
    spells_bit(marks, end - layout.slot_cycles * bit, has_bit(word, bit))
  }
}

// The cycles before `end` spell the first slots of the body's command.
spec fn spells_slots(marks: [Bool], end: Int, body: u64, slots: Int) -> Bool {
  every slot in 0..slots {
    spells_slot(marks, end - layout.slot_cycles * (slots - 1 - slot), body, slot)
  }
}

spec fn has_bit(word: u64, bit: Int) -> Bool { 0 <= bit < 64 and (word >> bit) & 1 == 1 }

spec fn remembers(recent: u32, marks: [Bool], end: Int) -> Bool {
  every age in 0..layout.flag_cycles { has_bit(recent, age) == is_mark(marks, end - 1 - age) }
}

proof fn flag_is_spelled(recent: u32, marks: [Bool], end: Int) {
  require remembers(recent, marks, end)
  claim is_flag(recent) == spells_flag(marks, end)
  claim (recent & last_flag_mark != 0) == has_last_flag_mark(marks, end)
}

proof fn last_bit_is_spelled(recent: u32, marks: [Bool], end: Int) {
  require end <= marks.size, remembers(recent, marks, end)
  claim (last_slot_marks(recent).count_ones() >= 2) == has_two_marks(marks, end)
  claim if end >= layout.slot_cycles {
    last_bit(recent)
      == if spells_bit(marks, end, false) {
        0
      } else if spells_bit(marks, end, true) {
        1
      } else {
        none
      }
  }
}

proof fn slot_is_spelled(recent: u32, marks: [Bool], end: Int, body: u64, slot: Int) {
  require end <= marks.size, remembers(recent, marks, end)
  claim (last_slot_marks(recent) == 0) == is_blank(marks, end)
  claim if end >= layout.slot_cycles and 0 <= slot < layout.rota_slots {
    could_be(last_slot_marks(recent), rota_slot_marks(body, slot))
      == spells_slot(marks, end, body, slot)
  }

  last_bit_is_spelled(recent, marks, end)
  prove (last_slot_marks(recent) == 0) == is_blank(marks, end)
  prove could_be(last_slot_marks(recent), key_marks) == spells_key(marks, end)
  if layout.first_body_slot <= slot < layout.rota_slots {
    prove rota_slot_marks(body, slot)
      == if slot_is_one(body, slot) { one_marks } else { zero_marks }
  }
}

// The first slot has marks in an order, and none in a rota.
proof fn no_command_is_both(marks: [Bool], end: Int, slots: Int) {
  claim slots <= 0
    or spelled_word(marks, end, slots) is none
    or spelled_body(marks, end, slots) is none

  if slots > 1 {
    no_command_is_both(marks, end - layout.slot_cycles, slots - 1)
  }
}

proof fn word_is_spelled(marks: [Bool], end: Int, bits: Int) {
  require 0 <= bits <= layout.order_slots
  claim if spelled_word(marks, end, bits) is some(word) { spells_word(marks, end, word, bits) }

  if bits > 0 and spelled_word(marks, end - layout.slot_cycles, bits - 1) is some(earlier) {
    word_is_spelled(marks, end - layout.slot_cycles, bits - 1)
  }
}

proof fn rota_is_spelled(marks: [Bool], end: Int) {
  claim if rota_ending(marks, end) is some(rota) {
    spells_slots(marks, end, to_body(rota), layout.rota_slots)
  }

  if rota_ending(marks, end) is some(rota) {
    body_is_spelled(marks, end, layout.rota_slots, to_body(rota))
  }
}

proof fn body_is_spelled(marks: [Bool], end: Int, slots: Int, body: u64) {
  require 0 <= slots <= layout.rota_slots,
    spelled_body(marks, end, slots) == body_so_far(body, slots)
  claim spells_slots(marks, end, body, slots)
  decreases slots

  if slots > 0 {
    body_fits(marks, end - layout.slot_cycles, slots - 1)
    if layout.first_body_slot < slots <= layout.first_checksum_slot { body_grows(body, slots) }
    prove spelled_body(marks, end - layout.slot_cycles, slots - 1) == body_so_far(body, slots - 1)
    body_is_spelled(marks, end - layout.slot_cycles, slots - 1, body)
  }
}

// No bit is shifted out of a body as it's read.
proof fn body_fits(marks: [Bool], end: Int, slots: Int) {
  require 0 <= slots
  claim if slots < layout.first_checksum_slot and spelled_body(marks, end, slots) is some(body) {
    body >> max(slots - layout.first_body_slot, 0) == 0
  }

  if slots > 0 { body_fits(marks, end - layout.slot_cycles, slots - 1) }
}

pub proof fn later_marks_change_nothing(reader: Reader, marks: [Bool], is_marked: Bool) {
  require reader.has_read(marks, marks.size)
  claim reader.has_read(marks + [is_marked], marks.size)

  flag_stays(marks, is_marked, marks.size)
}

proof fn flag_stays(marks: [Bool], is_marked: Bool, end: Int) {
  require end <= marks.size
  claim since_flag(marks + [is_marked], end) == since_flag(marks, end)

  if end > 0 { flag_stays(marks, is_marked, end - 1) }
}
