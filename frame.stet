// Which cycles carry a mark. A command is a flag, and then some slots of 12 cycles. An order's
// slots are its 48 bits:
//
//   flag   M........M..........M........M..
//   0      M...M...M...
//   1      ..M...M...M.
//
// A missed crossing hides marks, so the flag is read from any three of its marks, and a bit from
// any one. A mark anywhere else is damage. The bits' marks are an even number of cycles apart, and
// any three of the flag's have an odd gap, so bits never look like a flag. The end of a flag and
// the first bit or two can, if that bit has lost its first mark and others are lost too. The
// command is then dropped.
//
// Bits can be read after such a false flag only if it's 20 cycles late, and then it lacks its last
// mark. The last bit would lie past the command's end, where it could take one mark from the next
// flag, but never two. So a flag that lacks its last mark needs two of the last bit's.
//
// A rota's command is four plain cycles, the same flag, a preamble and then its 80 bits. The
// preamble has seven slots, which are blank but for the middle one:
//
//   key    .M...M...M..
//
// A blank first bit makes a listener from before rotas drop the command. Lost marks can blank an
// order's bits too, but can't make the key, whose marks are an odd number of cycles from the bits'.
// The blanks also keep the key too far from other marks to make a flag with them.

must not panic

part proofs/frame, proofs/losses, proofs/sending

import ./order { Order, every_order_reads_back, from_word, to_word, word_bits }
import ./proofs/layout
import ./rota {
  ValidRota, body_bits, checksum, checksum_bits, every_rota_reads_back, from_body, to_body,
}

const flag_cycles = 32
const slot_cycles = 12

const order_slots = word_bits
pub const command_cycles = flag_cycles + order_slots * slot_cycles

const preamble_slots = 7
const key_slot = 3
const rota_slots = preamble_slots + body_bits + checksum_bits

// The plain cycles make a rota's command last just 18 seconds. An age is in whole seconds, so its
// copies can then be sent back to back.
const lead_cycles = 4
pub const rota_cycles = lead_cycles + flag_cycles + rota_slots * slot_cycles

// The first cycle is the highest bit.
const flag_marks: u32 = 0b1000_0000_0100_0000_0000_1000_0000_0100
const last_flag_mark: u32 = 0b100
const zero_marks: u32 = 0b1000_1000_1000
const one_marks: u32 = 0b0010_0010_0010
const key_marks: u32 = 0b0100_0100_0100

// Returns whether each cycle of the order's command is marked.
pub fn marks_for(order: Order) -> [Bool; command_cycles] {
  claim every at in 0..layout.order_cycles { result[at] == is_sent(to_word(order), at) }

  word = to_word(order)
  var marks = [false; command_cycles]
  write_frame(edit marks, order_slots, slot => order_slot_marks(word, slot))
  marks
}

// Returns whether each cycle of the rota's command is marked.
pub fn marks_for_rota(rota: ValidRota) -> [Bool; rota_cycles] {
  claim every at in 0..layout.rota_cycles { result[at] == is_sent_in_rota(to_body(rota), at) }

  body = to_body(rota)
  var marks = [false; rota_cycles]
  write_frame(edit marks[lead_cycles..], rota_slots, slot => rota_slot_marks(body, slot))
  marks
}

// Writes the flag, and then each slot's marks.
inline fn write_frame(edit marks: [Bool], slots: Int, slot_marks: pure fn(Slot) -> u32) {
  require 0 <= slots <= rota_slots, marks.size == flag_cycles + slots * slot_cycles
  claim every at in 0..marks.size { marks[at] == is_in_frame(at, slot_marks) }

  for at in 0..flag_cycles { marks[at] = (flag_marks >> (flag_cycles - 1 - at)) & 1 == 1 }
  for slot in 0..slots {
    invariant every done in 0..flag_cycles + slot * slot_cycles {
      marks[done] == is_in_frame(done, slot_marks)
    }

    pattern = slot_marks(slot)
    start = flag_cycles + slot * slot_cycles
    for at in 0..slot_cycles {
      marks[start + at] = (pattern >> (slot_cycles - 1 - at)) & 1 == 1
    }
  }
}

type Slot = Int where 0 <= it < rota_slots

// The marks in one slot after an order's flag.
fn order_slot_marks(word: u64, slot: Slot) -> u32 {
  require slot < order_slots
  claim result == if has_bit(word, layout.order_slots - 1 - slot) { one_marks } else { zero_marks }

  bit_marks(word >> (order_slots - 1 - slot))
}

// The marks in one slot after a rota's flag.
fn rota_slot_marks(body: u64, slot: Slot) -> u32 {
  claim if slot >= layout.first_body_slot {
    result == if slot_is_one(body, slot) { one_marks } else { zero_marks }
  }

  if slot < preamble_slots {
    return if slot == key_slot { key_marks } else { 0 }
  }

  later = rota_slots - 1 - slot
  bits = if later < checksum_bits {
    u64(checksum(body)) >> later
  } else {
    body >> (later - checksum_bits)
  }

  bit_marks(bits)
}

// The marks for the lowest of these bits.
fn bit_marks(bits: u64) -> u32 {
  if bits & 1 == 1 { one_marks } else { zero_marks }
}

pub type Command = order(Order) | rota(ValidRota)

// An optional Kind would take a listener over 100 bytes.
type Kind = unknown | order | rota

type CyclesLeft = u16 where it <= rota_slots * slot_cycles

// `recent` has the last 32 cycles' marks, and `word` the bits read since the flag, each with the
// newest lowest. The flag `may_be_late` if it lacked its last mark.
//
// `cycles_left` counts down to the end of the first slot, which gives the command's `kind`, and
// then to the end of the command. It's 0 between commands.
pub type Reader { word: u64, recent: u32, cycles_left: CyclesLeft, may_be_late: Bool, kind: Kind }

pub fn Reader.new() -> Reader {
  Reader { word: 0, recent: 0, cycles_left: 0, may_be_late: false, kind: :unknown }
}

// Takes the next cycle, and returns the good command that it completes, if any.
pub fn Reader.push(edit self, is_marked: Bool) -> Command? {
  @recent = (@recent <<% 1) | u32(Int(is_marked))

  // A flag always starts over, so a command that was cut short can't swallow the next.
  if is_flag(@recent) {
    (@word, @cycles_left, @kind) = (0, slot_cycles, :unknown)
    @may_be_late = @recent & last_flag_mark == 0
    return none
  }

  if @cycles_left == 0 { return none }
  @cycles_left -= 1
  if @cycles_left % slot_cycles != 0 { return none }
  match @kind {
    :unknown => {
      @end_first_slot()
      none
    }
    :order => :order(try @end_order_slot())
    :rota => :rota(try @end_rota_slot())
  }
}

// The first slot is blank in a rota, and holds a bit in an order.
fn Reader.end_first_slot(edit self) {
  if last_slot_marks(@recent) == 0 {
    (@kind, @cycles_left) = (:rota, (rota_slots - 1) * slot_cycles)
  } else {
    (@kind, @cycles_left) = (:order, (order_slots - 1) * slot_cycles)
    _ = @read_bit()
  }
}

fn Reader.end_order_slot(edit self) -> Order? {
  if not @read_bit() or @cycles_left > 0 { return none }
  if @may_be_late and last_slot_marks(@recent).count_ones() < 2 { return none }
  from_word(@word)
}

// `word` only has room for the body, so the checksum is compared a bit at a time, as it arrives.
fn Reader.end_rota_slot(edit self) -> ValidRota? {
  require @cycles_left < rota_slots * slot_cycles

  slot = rota_slots - 1 - Int(@cycles_left) / slot_cycles
  if preamble_slots <= slot < preamble_slots + body_bits {
    _ = @read_bit()
    return none
  }

  if not could_be(last_slot_marks(@recent), rota_slot_marks(@word, slot)) {
    @cycles_left = 0
    return none
  }

  if @cycles_left > 0 { none } else { from_body(@word) }
}

// Adds the bit in the last slot to the word. If there's none, it drops the command and returns
// false.
fn Reader.read_bit(edit self) -> Bool {
  bit = last_bit(@recent) else {
    @cycles_left = 0
    return false
  }

  @word = (@word <<% 1) | bit
  true
}

// Whether a slot has none but the marks that were sent, and at least one of those if there were
// any.
fn could_be(marks: u32, sent: u32) -> Bool { marks & ~sent == 0 and (marks != 0 or sent == 0) }

fn is_flag(recent: u32) -> Bool { recent & ~flag_marks == 0 and recent.count_ones() >= 3 }

// Returns the bit that the last 12 cycles spell, or none if they're blank or have a stray mark.
fn last_bit(recent: u32) -> u64? {
  marks = last_slot_marks(recent)
  if marks == 0 { return none }
  if marks & ~zero_marks == 0 { 0 } else if marks & ~one_marks == 0 { 1 } else { none }
}

fn last_slot_marks(recent: u32) -> u32 { recent & ((1 << slot_cycles) - 1) }
