// A timer and its place in the firing order, packed into one word for SmallHeap. So comparing two
// takes one instruction, and moving one takes one store.

must not panic

pub const timer_limit = 1 << 7
pub const ticket_limit = 1 << 23

pub type TimerNumber = Int where 0 <= it < timer_limit
pub type Ticket = Int where 0 <= it < ticket_limit

const offset_unit = ticket_limit * timer_limit
const idle_flag = (1 << 32) * offset_unit

// From the top, the bits are a flag for an idle timer, the offset, the ticket and the timer. The
// offset is the deadline's difference from an origin, which is a reading that the counter had
// before any of the deadlines. The ticket counts up as events are scheduled.
pub type Key { bits: Int where it >= 0 }

pub inline fn Key.new(offset: u32, ticket: Ticket, timer: TimerNumber) -> Key {
  claim result.offset() == offset and result.ticket() == ticket and result.timer() == timer
  claim result.is_pending()

  Key { bits: Int(offset) * offset_unit + (ticket * timer_limit + timer) }
}

pub inline fn Key.idle(timer: TimerNumber) -> Key {
  claim result.timer() == timer and not result.is_pending()

  Key { bits: idle_flag + timer }
}

pub inline fn Key.is_pending(self) -> Bool { @bits < idle_flag }

pub inline fn Key.offset(self) -> u32 { u32.wrap(@bits / offset_unit) }

pub inline fn Key.ticket(self) -> Ticket { @bits / timer_limit % ticket_limit }

pub inline fn Key.timer(self) -> TimerNumber { @bits % timer_limit }

pub inline fn Key.is_before(self, other: Key) -> Bool { @bits < other.bits }

// Take any two cycles of a clock that never wraps, which are both less than the counter's range
// after the origin. Their keys put the earlier one first, or the lower ticket if they're the same.
pub proof fn agrees_with_an_unbounded_clock(
  a: Key,
  a_cycle: Int,
  b: Key,
  b_cycle: Int,
  origin: Int,
) {
  require a.is_pending(), b.is_pending(), a.ticket() != b.ticket()
  require a.offset() == (a_cycle - origin).floor_mod(1 << 32), 0 <= a_cycle - origin < 1 << 32
  require b.offset() == (b_cycle - origin).floor_mod(1 << 32), 0 <= b_cycle - origin < 1 << 32
  claim a.is_before(b) == (a_cycle < b_cycle or (a_cycle == b_cycle and a.ticket() < b.ticket()))
}

pub proof fn idle_timers_come_last(a: Key, b: Key) {
  require a.is_pending(), not b.is_pending()
  claim a.is_before(b) and not b.is_before(a)
}
