// The order in which events fire, on a cycle counter that wraps.

must not panic

// The counter's range is 2^32. Two readings can only be put in order if they're less than half of
// that apart.
pub const half_range = 1 << 31

// How far ahead a deadline can be.
pub type Delay = u32 where it < half_range

// An event's place in the firing order. The high half is its deadline, and the low half is its
// ticket, which counts up as events are scheduled. They share a word so that one subtraction
// compares the deadlines and also breaks a tie.
pub type Rank { bits: u64 }

pub inline fn Rank.new(deadline: u32, ticket: u32) -> Rank {
  claim result.deadline() == deadline and result.ticket() == ticket

  Rank { bits: (u64(deadline) << 32) | u64(ticket) }
}

pub inline fn Rank.deadline(self) -> u32 { u32(@bits >> 32) }

pub inline fn Rank.ticket(self) -> u32 { u32.wrap(@bits) }

// This goes by the sign of the difference, since a plain `<` would be wrong across a wrap.
pub inline fn Rank.is_before(self, other: Rank) -> Bool { Int.wrap(@bits -% other.bits) < 0 }
