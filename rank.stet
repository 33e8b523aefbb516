// A deadline and its ticket, packed into one word for LargeHeap. SmallHeap has key.stet instead.

must not panic

// An event's place in the firing order. The high half is its deadline, and the low half is its
// ticket, which counts up as events are scheduled. They share a word so that one subtraction
// compares the deadlines and also breaks a tie.
pub type Rank { bits: u64 }

pub inline fn Rank.new(deadline: u32, ticket: u32) -> Rank {
  claim result.deadline() == deadline and result.ticket() == ticket

  Rank { bits: (u64(deadline) << 32) | u64(ticket) }
}

pub inline fn Rank.deadline(self) -> u32 { u32(@bits >> 32) }

pub inline fn Rank.ticket(self) -> u32 { u32.wrap(@bits) }

// This goes by the sign of the difference, since a plain `<` would be wrong across a wrap.
pub inline fn Rank.is_before(self, other: Rank) -> Bool { Int.wrap(@bits -% other.bits) < 0 }
