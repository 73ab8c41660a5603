part of frame

// Whether this cycle is marked in a flag that's followed by slots with these marks.
spec fn is_in_frame(at: Int, slot_marks: pure fn(Slot) -> u32) -> Bool {
  if at < layout.flag_cycles { return layout.is_flag_mark(at) }
  (slot, into) =
    ((at - layout.flag_cycles) / layout.slot_cycles, (at - layout.flag_cycles) % layout.slot_cycles)
  has_bit(slot_marks(slot), layout.slot_cycles - 1 - into)
}

// Whether a sender marks this cycle of the word's command.
pub spec fn is_sent(word: u64, at: Int) -> Bool {
  if at < layout.flag_cycles { return layout.is_flag_mark(at) }
  at % layout.mark_spacing == layout.bit_offset(has_bit(word, order_bit_at(at)))
}

// Which bit of its word an order is sending at this cycle. The highest comes first.
spec fn order_bit_at(at: Int) -> Int {
  layout.order_slots - 1 - (at - layout.flag_cycles) / layout.slot_cycles
}

// Which of its slots a rota is sending at this cycle.
spec fn rota_slot_at(at: Int) -> Int { (at - layout.rota_slots_start) / layout.slot_cycles }

// The most cycles in a row whose marks four missed crossings can hide.
const longest_gap = 8

// Whatever came before it, what a sender sends is read, even if the marks of up to eight cycles in
// a row are lost.
pub fn sent_order_is_read(before: [Bool], order: Order, gap_start: u16, gap_size: u8) -> Bool {
  require gap_size <= longest_gap
  claim result

  var command = marks_for(order)
  for at in 0..command_cycles {
    if 0 <= at - gap_start < gap_size { command[at] = false }
  }

  marks = before + command
  proof gap_is_survived(marks, before.size, order, gap_start, gap_size)
  command_at_end(marks) == :order(order)
}

// The bit that starts here has its first mark, whether it's a 0 or a 1.
spec fn has_first_mark(marks: [Bool], start: Int) -> Bool {
  is_mark(marks, start + layout.zero_offset) or is_mark(marks, start + layout.one_offset)
}

// A command is read from three of its flag's marks and one of each bit's, if that includes the
// first bit's first mark. Without that one, it needs the flag's third and the second bit's first.
// Without the flag's last, it needs two of the last bit's.
pub proof fn enough_marks_are_read(marks: [Bool], start: Int, order: Order) {
  require 0 <= start, start + layout.order_cycles <= marks.size
  require spells_flag(marks, start + layout.flag_cycles),
    spells_word(marks, start + layout.order_cycles, to_word(order), layout.order_slots)
  require has_first_mark(marks, start + layout.flag_cycles)
    or marks[start + layout.third_flag_mark]
      and has_first_mark(marks, start + layout.flag_cycles + layout.slot_cycles)
  require is_anchored(marks, start + layout.order_cycles)
  claim order_ending(marks, start + layout.order_cycles) == order

  prove every at in layout.flag_cycles..layout.order_cycles {
    if marks[start + at] { at % 2 == 0 }
  } by {
    prove spells_bit(
      marks,
      start + layout.order_cycles - layout.slot_cycles * order_bit_at(at),
      has_bit(to_word(order), order_bit_at(at)),
    )
  }

  flag_is_the_last(marks, start + layout.flag_cycles, layout.order_cycles_after_flag)
  word_is_read(marks, start + layout.order_cycles, to_word(order), layout.order_slots)
  every_order_reads_back(order)
}

proof fn flag_is_the_last(marks: [Bool], end: Int, cycles: Int) {
  require end > 0, cycles >= 0, spells_flag(marks, end)
  require every late in 1..cycles + 1 { not spells_flag(marks, end + late) }
  claim since_flag(marks, end + cycles) == cycles

  if cycles > 0 { flag_is_the_last(marks, end, cycles - 1) }
}

proof fn word_is_read(marks: [Bool], end: Int, word: u64, bits: Int) {
  require 0 <= bits <= layout.order_slots, word >> bits == 0, spells_word(marks, end, word, bits)
  claim spelled_word(marks, end, bits) == word
  decreases bits

  if bits > 0 {
    prove spells_bit(marks, end, has_bit(word, 0))

    word_is_read(marks, end - layout.slot_cycles, word >> 1, bits - 1)
  }
}

proof fn gap_is_survived(marks: [Bool], start: Int, order: Order, gap_start: Int, gap_size: Int) {
  require 0 <= start, start + layout.order_cycles <= marks.size, gap_size <= longest_gap
  require every at in 0..layout.order_cycles {
    marks[start + at]
      == (is_sent(to_word(order), at) and not gap_start <= at < gap_start + gap_size)
  }

  claim order_ending(marks, start + layout.order_cycles) == order

  enough_marks_are_read(marks, start, order)
}

// Whether a sender marks this cycle of the command for a rota's body.
pub spec fn is_sent_in_rota(body: u64, at: Int) -> Bool {
  if at < layout.body_start { return layout.is_flag_or_key_mark(at) }
  at % layout.mark_spacing == layout.bit_offset(slot_is_one(body, rota_slot_at(at)))
}

// A rota is read as surely as an order is.
pub fn sent_rota_is_read(before: [Bool], rota: ValidRota, gap_start: u16, gap_size: u8) -> Bool {
  require gap_size <= longest_gap
  claim result

  var command = marks_for_rota(rota)
  for at in 0..rota_cycles {
    if 0 <= at - gap_start < gap_size { command[at] = false }
  }

  marks = before + command
  proof rota_survives_gap(marks, before.size, rota, gap_start, gap_size)
  command_at_end(marks) == :rota(rota)
}

// A rota is read from any three of its flag's marks, one of the key's and one of each bit's.
pub proof fn enough_of_a_rota_is_read(marks: [Bool], start: Int, rota: ValidRota) {
  require 0 <= start, start + layout.rota_cycles <= marks.size
  require spells_flag(marks, start + layout.rota_slots_start),
    spells_slots(marks, start + layout.rota_cycles, to_body(rota), layout.rota_slots)
  claim command_ending(marks, start + layout.rota_cycles) == :rota(rota)

  spec body = to_body(rota)
  prove every at in layout.rota_slots_start..layout.rota_cycles {
    if marks[start + at] { may_be_in_rota(at) }
  } by {
    prove spells_slot(
      marks,
      start + layout.rota_cycles - layout.slot_cycles * (layout.rota_slots - 1 - rota_slot_at(at)),
      body,
      rota_slot_at(at),
    )
  }

  flag_is_the_last(marks, start + layout.rota_slots_start, layout.rota_cycles_after_flag)
  body_is_read(marks, start + layout.rota_cycles, body, layout.rota_slots)
  every_rota_reads_back(rota)
}

// Whether any rota's command marks this cycle.
spec fn may_be_in_rota(at: Int) -> Bool {
  layout.is_flag_or_key_mark(at) or layout.body_start <= at < layout.rota_cycles and at % 2 == 0
}

// The part of a body that a rota's first slots hold.
spec fn body_so_far(body: u64, slots: Int) -> u64 {
  if slots <= layout.first_body_slot {
    0
  } else if slots >= layout.first_checksum_slot {
    body
  } else {
    body >> (layout.first_checksum_slot - slots)
  }
}

proof fn body_is_read(marks: [Bool], end: Int, body: u64, slots: Int) {
  require 0 <= slots <= layout.rota_slots, spells_slots(marks, end, body, slots)
  claim spelled_body(marks, end, slots) == body_so_far(body, slots)
  decreases slots

  if slots > 0 {
    body_is_read(marks, end - layout.slot_cycles, body, slots - 1)
    if layout.first_body_slot < slots <= layout.first_checksum_slot { body_grows(body, slots) }
  }
}

proof fn body_grows(body: u64, slots: Int) {
  require layout.first_body_slot < slots <= layout.first_checksum_slot
  claim body_so_far(body, slots)
    == (body_so_far(body, slots - 1) <<% 1) | if slot_is_one(body, slots - 1) { 1 } else { 0 }
}

proof fn rota_survives_gap(
  marks: [Bool],
  start: Int,
  rota: ValidRota,
  gap_start: Int,
  gap_size: Int,
) {
  require 0 <= start, start + layout.rota_cycles <= marks.size, gap_size <= longest_gap
  require every at in 0..layout.rota_cycles {
    marks[start + at]
      == (is_sent_in_rota(to_body(rota), at) and not gap_start <= at < gap_start + gap_size)
  }

  claim command_ending(marks, start + layout.rota_cycles) == :rota(rota)

  enough_of_a_rota_is_read(marks, start, rota)
}
