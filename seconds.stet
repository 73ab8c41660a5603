// Times, as the generator's wave keeps them.

must not panic

// A time on the generator's clock, where a second is 60 cycles however long they take.
pub type Seconds = u16 where it >= 1

pub const cycles_per_second = 60

pub fn cycles_in(seconds: Seconds) -> u32 { u32(seconds) * cycles_per_second }
