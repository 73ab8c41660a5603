part of frame

// A command that was sent, and the cycle at which it began.
pub data Sent { start: Int, order: Order }

// Whatever commands are sent, with any gaps between them, and whichever of their marks are lost, an
// order is only read at the end of its own command.
pub proof fn lost_marks_spell_nothing_else(sent: [Sent], marks: [Bool], end: Int) {
  require every one in sent {
    every other in sent { one == other or (one.start - other.start).abs() >= 608 }
  }

  require every at in 0..marks.size {
    if marks[at] {
      command_over(sent, at) is some(command)
        and is_sent(to_word(command.order), at - command.start)
    }
  }

  claim if order_ending(marks, end) is some(order) { sent.has(Sent { start: end - 608, order }) }

  if order_ending(marks, end) is some(order) {
    // Any command that overlaps these 608 cycles covers the first or the last of them.
    spec start = end - 608
    spec early = command_over(sent, start)?.start else start - 608
    spec late = command_over(sent, end - 1)?.start else end
    word_is_spelled(marks, end, 48)
    flag_was_the_last(marks, end, 576)
    if early != start {
      prove every at in start..end {
        if is_mark(marks, at) { may_be_sent(at - early) or may_be_sent(at - late) }
      }

      no_command_is_out_of_place(marks, start, early, late, to_word(order))
    }

    if command_over(sent, start) is some(command) {
      word_is_the_one_sent(marks, start, to_word(command.order), to_word(order))
      every_order_reads_back(order)
      every_order_reads_back(command.order)
    }
  }
}

// The command that was being sent at this cycle, if any.
spec fn command_over(sent: [Sent], at: Int) -> Sent? {
  sent.first_where(command => command.start <= at < command.start + 608)
}

// Whether any order's command marks this cycle.
spec fn may_be_sent(at: Int) -> Bool {
  at == 0 or at == 9 or at == 20 or at == 29 or 32 <= at < 608 and at % 2 == 0
}

// The marks of two commands can't spell one that begins between their starts.
proof fn no_command_is_out_of_place(marks: [Bool], start: Int, early: Int, late: Int, word: u64) {
  require early < start < late, early + 608 <= late
  require every at in start..start + 608 {
    if is_mark(marks, at) { may_be_sent(at - early) or may_be_sent(at - late) }
  }

  require spells_flag(marks, start + 32), not spells_flag(marks, start + 52)
  require spells_word(marks, start + 608, word, 48)
  claim order_ending(marks, start + 608) is none

  // A flag has marks at both odd and even cycles, so it has to borrow from a real one. The bits are
  // all at even cycles, which leaves two places for it.
  prove spells_bit(marks, start + 608 - 12 * 47, has_bit(word, 47))
  prove start == early + 20 or start == late - 20

  // If it's early, its first bit completes the real flag, which starts the reader over.
  prove start == early + 20

  // If it's late, it lacks its last mark, and its last bit has only one.
  prove spells_bit(marks, start + 608, has_bit(word, 0))
}

proof fn word_is_the_one_sent(marks: [Bool], start: Int, sent: u64, read: u64) {
  require sent >> 48 == 0, read >> 48 == 0, spells_word(marks, start + 608, read, 48)
  require every at in start..start + 608 {
    if is_mark(marks, at) { is_sent(sent, at - start) }
  }

  claim read == sent
}

proof fn flag_was_the_last(marks: [Bool], end: Int, cycles: Int) {
  require since_flag(marks, end) == cycles
  claim spells_flag(marks, end - cycles)
  claim every later in end - cycles + 1..end + 1 { not spells_flag(marks, later) }
  decreases cycles

  if cycles > 0 { flag_was_the_last(marks, end - 1, cycles - 1) }
}
