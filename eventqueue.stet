// Keeps an emulator's events in exact order, on a 32-bit cycle counter that can safely wrap.
//
// At setup, add a timer for each thing that can happen. After that, scheduling, canceling and
// firing take O(log n) time and allocate nothing.

pub module

import ./deadlines { Deadlines }
import ./order { half_range }

// The furthest ahead that a deadline can be, which is just under half the counter's range.
pub const max_delay = half_range - 1

// A timer is either idle or pending with one deadline. Nothing ties it to the queue that made it,
// so use it only with that queue or a copy of it.
pub type Timer { index: u32 }

Timer is Equal

// A deadline was refused, since it wasn't 0 to max_delay cycles ahead.
pub data OutOfRange { delay: Int }

OutOfRange is Shown {
  fn text(self) -> Text {
    "a deadline has to be 0 to {max_delay} cycles ahead, not {@delay}"
  }
}

// Event is the caller's own type, which says what has happened. It's Plain so that handing one out
// can't allocate.
pub type EventQueue<Event: Plain> {
  // The cycle counter. It never passes a pending deadline, so they all stay within max_delay of it
  // and of each other, as the heaps need.
  pub readonly now: u32,
  events: List<Event>,
  deadlines: Deadlines,
}
  claim @deadlines.is_valid(@now) and @deadlines.turns().size == @events.size

pub fn EventQueue.new(start: u32 = 0) -> EventQueue<Event> {
  EventQueue { now: start, events: [], deadlines: Deadlines() }
}

// Adds an idle timer, which gives `event` each time that it fires. This is the only call that
// allocates.
pub fn EventQueue.add_timer(edit self, event: Event) -> Timer {
  require @events.size < u32.max_value()

  @events.push(event)
  Timer { index: @deadlines.add_timer(@now) }
}

// Sets a timer to fire `delay` cycles from now, after any that are already due on that cycle. If it
// was pending, its old deadline is forgotten.
pub inline fn EventQueue.schedule_in(edit self, timer: Timer, delay: Int) fails OutOfRange {
  require @has(timer)
  claim fails == (delay < 0 or delay >= 1 << 31)
  claim if fails { identical(self, old self) }
  claim @now == old @now
  claim never allocates

  if not 0 <= delay <= max_delay { fail OutOfRange { delay } }
  @deadlines.set(timer.index, @now, u32(delay))
}

// The same, for when the counter next reads `cycle`. A cycle that has just passed is almost the
// counter's whole range ahead, so it's refused.
pub inline fn EventQueue.schedule_at(edit self, timer: Timer, cycle: u32) fails OutOfRange {
  require @has(timer)
  claim fails == ((Int(cycle) - old @now).floor_mod(1 << 32) >= 1 << 31)
  claim if fails { identical(self, old self) }
  claim @now == old @now
  claim never allocates

  @schedule_in(timer, @cycles_to(cycle))
}

// Makes a timer idle, and returns whether it was pending.
pub fn EventQueue.cancel(edit self, timer: Timer) -> Bool {
  require @has(timer)
  claim result == ((old self).cycles_until(timer) is not none)
  claim @cycles_until(timer) is none
  claim @now == old @now
  claim never allocates

  @deadlines.remove(timer.index)
}

// Runs the clock for up to `cycles`, and takes the cycles that it ran off that number.
//
// If a timer is due in that time, even on the last cycle, the clock stops at its deadline, the
// timer becomes idle and its event is returned. So call this until it returns none, and handle each
// event in between. Whatever a handler schedules or cancels counts at once.
pub inline fn EventQueue.advance(edit self, edit cycles: Int) -> Event? {
  require cycles >= 0

  // The clock moves by exactly the cycles that were spent.
  claim @now == (old @now + (old cycles - cycles)).floor_mod(1 << 32)
  claim 0 <= cycles <= old cycles

  // It stops at the deadline that the heap puts first, if that's in reach.
  claim if (old self).cycles_until_next() is some(due) and due <= old cycles {
    result is not none and cycles == old cycles - due
  } else {
    result is none and cycles == 0
  }

  claim never allocates

  proof deadlines.valid_turns(@deadlines, @now)
  proof deadlines.time_passes(@deadlines, @now, min(@cycles_until_next() else cycles, cycles))

  // This only does what the next case would, but it's the usual one and takes fewer jumps.
  if @deadlines.ready_deadline() is some(deadline) and @cycles_to(deadline) <= cycles {
    cycles -= @cycles_to(deadline)
    @now = deadline
    return @events[@deadlines.pop_ready()]
  }

  if @cycles_until_next() is some(wait) and wait <= cycles {
    cycles -= wait
    @now +%= u32(wait)
    return @events[@deadlines.pop()]
  }

  @now +%= u32.wrap(cycles)
  cycles = 0
  none
}

// Returns none if the timer is idle.
pub fn EventQueue.cycles_until(self, timer: Timer) -> Int? {
  require @has(timer)
  claim never allocates

  @cycles_to(try @deadlines.deadline(timer.index))
}

// How long a processor can run before anything is due. Returns none if every timer is idle.
pub inline fn EventQueue.cycles_until_next(self) -> Int? {
  claim never allocates

  @cycles_to(try @deadlines.first_deadline())
}

pub fn EventQueue.pending_count(self) -> Size {
  claim never allocates

  @deadlines.size()
}

inline fn EventQueue.has(self, timer: Timer) -> Bool { @deadlines.has(timer.index) }

inline fn EventQueue.cycles_to(self, cycle: u32) -> u32 { cycle -% @now }
