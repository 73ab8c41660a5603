part of frame

// A command that was sent, and the cycle at which it began.
pub data Sent { start: Int, command: Command }

// Whatever orders and rotas are sent, with any gaps between them, and whichever of their marks are
// lost, each is only read at the end of its own command.
pub proof fn lost_marks_spell_nothing_else(sent: [Sent], marks: [Bool], end: Int) {
  require is_made_of(marks, sent)
  claim if command_ending(marks, end) is some(command) {
    sent.has(Sent { start: end - cycles_of(command), command })
  }

  only_sent_orders_are_read(sent, marks, end)
  only_sent_rotas_are_read(sent, marks, end)
}

// The commands don't overlap, and every mark is one of theirs.
spec fn is_made_of(marks: [Bool], sent: [Sent]) -> Bool {
  (every one in sent {
    every other in sent {
      one == other or end_of(one) <= other.start or end_of(other) <= one.start
    }
  })
    and every at in 0..marks.size {
      if marks[at] {
        command_over(sent, at) is some(over) and has_mark(over.command, at - over.start)
      }
    }
}

spec fn cycles_of(command: Command) -> Int {
  if command is :rota(_) { layout.rota_cycles } else { layout.order_cycles }
}

spec fn end_of(sent: Sent) -> Int { sent.start + cycles_of(sent.command) }

spec fn has_mark(command: Command, at: Int) -> Bool {
  match command {
    :order(order) => is_sent(to_word(order), at)
    :rota(rota) => is_sent_in_rota(to_body(rota), at)
  }
}

// The command that was being sent at this cycle, if any.
spec fn command_over(sent: [Sent], at: Int) -> Sent? {
  sent.first_where(one => one.start <= at < end_of(one))
}

// Where a command lies, and which kind it is.
spec data Outline { start: Int, is_rota: Bool }

spec fn outline_of(sent: Sent) -> Outline {
  Outline { start: sent.start, is_rota: sent.command is :rota(_) }
}

spec fn Outline.end(self) -> Int {
  @start + if @is_rota { layout.rota_cycles } else { layout.order_cycles }
}

// Whether any command with this outline marks the cycle.
spec fn Outline.may_mark(self, cycle: Int) -> Bool {
  at = cycle - @start
  if @is_rota { return may_be_in_rota(at) }
  layout.is_flag_mark(at) or layout.flag_cycles <= at < layout.order_cycles and at % 2 == 0
}

// Any command that overlaps an order's length of cycles covers the first or the last of them. Where
// there's none, an order just outside them stands in.
spec fn early_outline(sent: [Sent], start: Int) -> Outline {
  over = command_over(sent, start)
    else return Outline { start: start - layout.order_cycles, is_rota: false }
  outline_of(over)
}

spec fn late_outline(sent: [Sent], start: Int) -> Outline {
  over = command_over(sent, start + layout.order_cycles - 1)
    else return Outline { start: start + layout.order_cycles, is_rota: false }
  outline_of(over)
}

spec fn are_all_from(marks: [Bool], start: Int, early: Outline, late: Outline) -> Bool {
  early.start <= start
    and (early == late or start < late.start and early.end() <= late.start)
    and every at in start..start + layout.order_cycles {
      if is_mark(marks, at) { early.may_mark(at) or late.may_mark(at) }
    }
}

proof fn two_commands_are_enough(sent: [Sent], marks: [Bool], start: Int) {
  require is_made_of(marks, sent)
  claim are_all_from(marks, start, early_outline(sent, start), late_outline(sent, start))

  spec (early, late) = (early_outline(sent, start), late_outline(sent, start))
  prove every at in start..start + layout.order_cycles {
    if is_mark(marks, at) { early.may_mark(at) or late.may_mark(at) }
  }
}

// `order_ending` is also what listeners from before rotas were proved to read, so this covers them.
pub proof fn only_sent_orders_are_read(sent: [Sent], marks: [Bool], end: Int) {
  require is_made_of(marks, sent)
  claim if order_ending(marks, end) is some(order) {
    sent.has(Sent { start: end - layout.order_cycles, command: :order(order) })
  }

  if order_ending(marks, end) is some(order) {
    spec start = end - layout.order_cycles
    spec (early, late) = (early_outline(sent, start), late_outline(sent, start))
    word_is_spelled(marks, end, layout.order_slots)
    flag_was_the_last(marks, end, layout.order_cycles_after_flag)
    two_commands_are_enough(sent, marks, start)
    if early.start != start or early.is_rota {
      no_order_is_out_of_place(marks, start, early, late, to_word(order))
    }

    if command_over(sent, start) is some(over) and over.command is :order(sent_order) {
      marks_are_its_own(sent, marks, over)
      word_is_the_one_sent(marks, start, to_word(sent_order), to_word(order))
      every_order_reads_back(order)
      every_order_reads_back(sent_order)
    }
  }
}

proof fn marks_are_its_own(sent: [Sent], marks: [Bool], one: Sent) {
  require is_made_of(marks, sent), sent.has(one)
  claim every at in one.start..end_of(one) {
    if is_mark(marks, at) { has_mark(one.command, at - one.start) }
  }
}

// The marks of two commands can't spell an order anywhere but where one was sent.
proof fn no_order_is_out_of_place(
  marks: [Bool],
  start: Int,
  early: Outline,
  late: Outline,
  word: u64,
) {
  require are_all_from(marks, start, early, late), early.start != start or early.is_rota
  require spells_flag(marks, start + layout.flag_cycles),
    not spells_flag(marks, start + layout.flag_cycles + layout.false_flag_shift)
  require spells_word(marks, start + layout.order_cycles, word, layout.order_slots)
  claim order_ending(marks, start + layout.order_cycles) is none

  // A flag has marks at both odd and even cycles, so it has to borrow from a real one.
  flag_is_near_a_real_one(marks, start, early, late)

  // That can't be a rota's, which has too few marks near it to spell the first two bits.
  spec (first_bit, second_bit) = (layout.order_slots - 1, layout.order_slots - 2)
  prove spells_bit(
    marks,
    start + layout.order_cycles - layout.slot_cycles * first_bit,
    has_bit(word, first_bit),
  )
  prove spells_bit(
    marks,
    start + layout.order_cycles - layout.slot_cycles * second_bit,
    has_bit(word, second_bit),
  )
  prove not early.is_rota and start <= early.start + layout.last_flag_mark
    or not late.is_rota and late.start <= start + layout.last_flag_mark

  // An order's bits are all at even cycles, which leaves two places for the flag.
  prove start == early.start + layout.false_flag_shift
    or start == late.start - layout.false_flag_shift

  // If it's early, its first bit completes the real flag, which starts the reader over.
  prove start == early.start + layout.false_flag_shift

  // If it's late, it lacks its last mark, and its last bit has only one.
  prove spells_bit(marks, start + layout.order_cycles, has_bit(word, 0))
}

proof fn flag_is_near_a_real_one(marks: [Bool], start: Int, early: Outline, late: Outline) {
  require are_all_from(marks, start, early, late), spells_flag(marks, start + layout.flag_cycles)
  claim start
      <= early.start + (if early.is_rota { layout.rota_flag_start } else { layout.last_flag_mark })
    or start < late.start <= start + layout.last_flag_mark
}

proof fn only_sent_rotas_are_read(sent: [Sent], marks: [Bool], end: Int) {
  require is_made_of(marks, sent)
  claim if rota_ending(marks, end) is some(rota) {
    sent.has(Sent { start: end - layout.rota_cycles, command: :rota(rota) })
  }

  if rota_ending(marks, end) is some(rota) {
    spec flag = end - layout.rota_cycles + layout.rota_flag_start
    rota_is_spelled(marks, end)
    flag_was_the_last(marks, end, layout.rota_cycles_after_flag)
    two_commands_are_enough(sent, marks, flag)
    no_rota_is_out_of_place(
      marks,
      flag,
      early_outline(sent, flag),
      late_outline(sent, flag),
      slot_is_one(to_body(rota), layout.first_body_slot),
    )
    if command_over(sent, flag) is some(over) and over.command is :rota(sent_rota) {
      marks_are_its_own(sent, marks, over)
      body_is_the_one_sent(marks, end - layout.rota_cycles, to_body(sent_rota), to_body(rota))
      every_rota_reads_back(rota)
    }
  }
}

// Where a slot ends, if its flag starts at `flag`.
spec fn slot_end(flag: Int, slot: Int) -> Int {
  flag + layout.flag_cycles + layout.slot_cycles * (slot + 1)
}

// Near a real flag, only a rota has a key and a bit at cycles of unlike parity, in just one place.
proof fn no_rota_is_out_of_place(
  marks: [Bool],
  flag: Int,
  early: Outline,
  late: Outline,
  is_one: Bool,
) {
  require are_all_from(marks, flag, early, late)
  require spells_flag(marks, flag + layout.flag_cycles),
    spells_key(marks, slot_end(flag, layout.key_slot)),
    spells_bit(marks, slot_end(flag, layout.first_body_slot), is_one)
  claim early.is_rota and early.start == flag - layout.rota_flag_start
}

proof fn body_is_the_one_sent(marks: [Bool], start: Int, sent: u64, read: u64) {
  require spells_slots(marks, start + layout.rota_cycles, read, layout.rota_slots)
  require every at in start..start + layout.rota_cycles {
    if is_mark(marks, at) { is_sent_in_rota(sent, at - start) }
  }

  claim read == sent

  prove every bit in 0..layout.body_bits { has_bit(read, bit) == has_bit(sent, bit) }
}

proof fn word_is_the_one_sent(marks: [Bool], start: Int, sent: u64, read: u64) {
  require sent >> layout.order_slots == 0,
    read >> layout.order_slots == 0,
    spells_word(marks, start + layout.order_cycles, read, layout.order_slots)
  require every at in start..start + layout.order_cycles {
    if is_mark(marks, at) { is_sent(sent, at - start) }
  }

  claim read == sent
}

proof fn flag_was_the_last(marks: [Bool], end: Int, cycles: Int) {
  require since_flag(marks, end) == cycles
  claim spells_flag(marks, end - cycles)
  claim every later in end - cycles + 1..end + 1 { not spells_flag(marks, later) }
  decreases cycles

  if cycles > 0 { flag_was_the_last(marks, end - 1, cycles - 1) }
}
