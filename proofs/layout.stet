// Where a command's parts lie, as README.md gives them. The proofs use these numbers and not
// frame.stet's, so that a slip in one of those breaks a proof. Don't define one set by the other.

pub const flag_cycles = 32

// The cycles of the flag's marks, from its start.
pub const first_flag_mark = 0
pub const second_flag_mark = 9
pub const third_flag_mark = 20
pub const last_flag_mark = 29

pub spec fn is_flag_mark(at: Int) -> Bool {
  at == first_flag_mark or at == second_flag_mark or at == third_flag_mark or at == last_flag_mark
}

// The flag's last two marks are as far apart as its first two. So with a bit's mark, they can pass
// for a flag that's this many cycles later.
pub const false_flag_shift = third_flag_mark - first_flag_mark

// A slot that isn't blank has a mark every four cycles, from one of these offsets.
pub const slot_cycles = 12
pub const mark_spacing = 4
pub const zero_offset = 0
pub const key_offset = 1
pub const one_offset = 2

pub spec fn bit_offset(is_one: Bool) -> Int {
  if is_one { one_offset } else { zero_offset }
}

// An order is a flag, and then a slot for each bit.
pub const order_slots = 48
pub const order_cycles_after_flag = order_slots * slot_cycles   // 576
pub const order_cycles = flag_cycles + order_cycles_after_flag  // 608

// A rota's slots are a preamble with the key in the middle, a body and a checksum.
pub const key_slot = 3
pub const first_body_slot = 7
pub const body_bits = 64
pub const checksum_bits = 16
pub const first_checksum_slot = first_body_slot + body_bits  // 71
pub const rota_slots = first_checksum_slot + checksum_bits   // 87

// A rota is some plain cycles, a flag, and then those slots. These count from its start.
pub const rota_flag_start = 4
pub const rota_slots_start = rota_flag_start + flag_cycles               // 36
pub const key_start = rota_slots_start + key_slot * slot_cycles          // 72
pub const body_start = rota_slots_start + first_body_slot * slot_cycles  // 120
pub const rota_cycles_after_flag = rota_slots * slot_cycles              // 1,044
pub const rota_cycles = rota_slots_start + rota_cycles_after_flag        // 1,080

// Whether this cycle of a rota has a mark of the flag or the key, which all rotas have.
pub spec fn is_flag_or_key_mark(at: Int) -> Bool {
  is_flag_mark(at - rota_flag_start)
    or key_start <= at < key_start + slot_cycles and (at - key_start) % mark_spacing == key_offset
}
