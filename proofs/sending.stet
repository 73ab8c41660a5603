part of frame

// Whether this cycle is marked in a flag that's followed by slots with these marks.
spec fn is_in_frame(at: Int, slot_marks: pure fn(Slot) -> u32) -> Bool {
  if at < 32 { return at == 0 or at == 9 or at == 20 or at == 29 }
  has_bit(slot_marks((at - 32) / 12), 11 - (at - 32) % 12)
}

// Whether a sender marks this cycle of the word's command.
pub spec fn is_sent(word: u64, at: Int) -> Bool {
  if at < 32 { return at == 0 or at == 9 or at == 20 or at == 29 }
  at % 4 == if has_bit(word, 47 - (at - 32) / 12) { 2 } else { 0 }
}

// Whatever came before it, what a sender sends is read, even if the marks of up to eight cycles in
// a row are lost. That's as many as four missed crossings can hide.
pub fn sent_order_is_read(before: [Bool], order: Order, gap_start: u16, gap_size: u8) -> Bool {
  require gap_size <= 8
  claim result

  var command = marks_for(order)
  for at in 0..command_cycles {
    if 0 <= at - gap_start < gap_size { command[at] = false }
  }

  marks = before + command
  proof gap_is_survived(marks, before.size, order, gap_start, gap_size)
  command_at_end(marks) == :order(order)
}

// A command is read from three of its flag's marks and one of each bit's, if that includes the
// first bit's first mark. Without that one, it needs the flag's third and the second bit's first.
// Without the flag's last, it needs two of the last bit's.
pub proof fn enough_marks_are_read(marks: [Bool], start: Int, order: Order) {
  require 0 <= start, start + 608 <= marks.size
  require spells_flag(marks, start + 32), spells_word(marks, start + 608, to_word(order), 48)
  require marks[start + 32]
    or marks[start + 34]
    or marks[start + 20] and (marks[start + 44] or marks[start + 46])
  require is_anchored(marks, start + 608)
  claim order_ending(marks, start + 608) == order

  prove every at in 32..608 {
    if marks[start + at] { at % 2 == 0 }
  } by {
    prove spells_bit(
      marks,
      start + 608 - 12 * (47 - (at - 32) / 12),
      has_bit(to_word(order), 47 - (at - 32) / 12),
    )
  }

  flag_is_the_last(marks, start + 32, 576)
  word_is_read(marks, start + 608, to_word(order), 48)
  every_order_reads_back(order)
}

proof fn flag_is_the_last(marks: [Bool], end: Int, cycles: Int) {
  require end > 0, cycles >= 0, spells_flag(marks, end)
  require every late in 1..cycles + 1 { not spells_flag(marks, end + late) }
  claim since_flag(marks, end + cycles) == cycles

  if cycles > 0 { flag_is_the_last(marks, end, cycles - 1) }
}

proof fn word_is_read(marks: [Bool], end: Int, word: u64, bits: Int) {
  require 0 <= bits <= 48, word >> bits == 0, spells_word(marks, end, word, bits)
  claim spelled_word(marks, end, bits) == word
  decreases bits

  if bits > 0 {
    prove spells_bit(marks, end, has_bit(word, 0))

    word_is_read(marks, end - 12, word >> 1, bits - 1)
  }
}

proof fn gap_is_survived(marks: [Bool], start: Int, order: Order, gap_start: Int, gap_size: Int) {
  require 0 <= start, start + 608 <= marks.size, gap_size <= 8
  require every at in 0..608 {
    marks[start + at]
      == (is_sent(to_word(order), at) and not gap_start <= at < gap_start + gap_size)
  }

  claim order_ending(marks, start + 608) == order

  enough_marks_are_read(marks, start, order)
}

// Whether a sender marks this cycle of the command for a rota's body.
pub spec fn is_sent_in_rota(body: u64, at: Int) -> Bool {
  if at < 120 { return at is 4 | 13 | 24 | 33 | 73 | 77 | 81 }
  at % 4 == if slot_is_one(body, (at - 36) / 12) { 2 } else { 0 }
}

// A rota is read as surely as an order is.
pub fn sent_rota_is_read(before: [Bool], rota: ValidRota, gap_start: u16, gap_size: u8) -> Bool {
  require gap_size <= 8
  claim result

  var command = marks_for_rota(rota)
  for at in 0..rota_cycles {
    if 0 <= at - gap_start < gap_size { command[at] = false }
  }

  marks = before + command
  proof rota_survives_gap(marks, before.size, rota, gap_start, gap_size)
  command_at_end(marks) == :rota(rota)
}

// A rota is read from any three of its flag's marks, one of the key's and one of each bit's.
pub proof fn enough_of_a_rota_is_read(marks: [Bool], start: Int, rota: ValidRota) {
  require 0 <= start, start + 1080 <= marks.size
  require spells_flag(marks, start + 36), spells_slots(marks, start + 1080, to_body(rota), 87)
  claim command_ending(marks, start + 1080) == :rota(rota)

  spec body = to_body(rota)
  prove every at in 36..1080 {
    if marks[start + at] { may_be_in_rota(at) }
  } by {
    prove spells_slot(marks, start + 1080 - 12 * (86 - (at - 36) / 12), body, (at - 36) / 12)
  }

  flag_is_the_last(marks, start + 36, 1044)
  body_is_read(marks, start + 1080, body, 87)
  every_rota_reads_back(rota)
}

// Whether any rota's command marks this cycle.
spec fn may_be_in_rota(at: Int) -> Bool {
  at is 4 | 13 | 24 | 33 | 73 | 77 | 81 or 120 <= at < 1080 and at % 2 == 0
}

// The part of a body that a rota's first slots hold.
spec fn body_so_far(body: u64, slots: Int) -> u64 {
  if slots <= 7 { 0 } else if slots >= 71 { body } else { body >> (71 - slots) }
}

proof fn body_is_read(marks: [Bool], end: Int, body: u64, slots: Int) {
  require 0 <= slots <= 87, spells_slots(marks, end, body, slots)
  claim spelled_body(marks, end, slots) == body_so_far(body, slots)
  decreases slots

  if slots > 0 {
    body_is_read(marks, end - 12, body, slots - 1)
    if 7 < slots <= 71 { body_grows(body, slots) }
  }
}

proof fn body_grows(body: u64, slots: Int) {
  require 7 < slots <= 71
  claim body_so_far(body, slots)
    == (body_so_far(body, slots - 1) <<% 1) | if slot_is_one(body, slots - 1) { 1 } else { 0 }
}

proof fn rota_survives_gap(
  marks: [Bool],
  start: Int,
  rota: ValidRota,
  gap_start: Int,
  gap_size: Int,
) {
  require 0 <= start, start + 1080 <= marks.size, gap_size <= 8
  require every at in 0..1080 {
    marks[start + at]
      == (is_sent_in_rota(to_body(rota), at) and not gap_start <= at < gap_start + gap_size)
  }

  claim command_ending(marks, start + 1080) == :rota(rota)

  enough_of_a_rota_is_read(marks, start, rota)
}
