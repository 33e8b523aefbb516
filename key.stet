// A timer and its place in the firing order, packed into one word for SmallHeap. So comparing two
// takes one instruction, and moving one takes one store.

must not panic

const timer_bits = 7
const ticket_bits = 24
pub const timer_limit = 1 << timer_bits
pub const ticket_limit = 1 << ticket_bits

pub type TimerNumber = Int where 0 <= it < timer_limit
pub type Ticket = Int where 0 <= it < ticket_limit

// A deadline's difference from the horizon, which is a reading that the counter will have after all
// the deadlines.
pub type Offset = Int where -(1 << 32) <= it < 0

// From the top, the bits are the offset, the ticket and the timer. The ticket counts up as events
// are scheduled. An idle timer's key is just its number, so only pending keys are negative.
pub type Key { bits: Int }

pub inline fn Key.new(offset: Offset, ticket: Ticket, timer: TimerNumber) -> Key {
  claim result.offset() == offset and result.ticket() == ticket and result.timer() == timer
  claim result.is_pending()

  Key { bits: offset * (ticket_limit * timer_limit) + (ticket * timer_limit + timer) }
}

pub inline fn Key.idle(timer: TimerNumber) -> Key {
  claim result.timer() == timer and not result.is_pending()

  Key { bits: timer }
}

pub inline fn Key.is_pending(self) -> Bool { @bits < 0 }

pub inline fn Key.offset(self) -> Offset {
  require @is_pending()

  @bits >> (ticket_bits + timer_bits)
}

pub inline fn Key.ticket(self) -> Ticket { (@bits >> timer_bits) & (ticket_limit - 1) }

pub inline fn Key.timer(self) -> TimerNumber { @bits & (timer_limit - 1) }

pub inline fn Key.is_before(self, other: Key) -> Bool { @bits < other.bits }
