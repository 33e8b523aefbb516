// Keeps an emulator's events in exact order, on a 32-bit cycle counter that can safely wrap.
//
// At setup, add a timer for each thing that can happen. After that, scheduling, canceling, pausing,
// resuming and firing take O(log n) time and allocate nothing. The queue can also be saved as bytes
// and loaded again, without allocating.
//
// Each call's claims are proved, and vocabulary.stet defines the words that they use.

pub module

part vocabulary

import ./deadlines { Deadlines }
import ./delay { half_range }
import ./pauses { Pauses }
import ./save_state { counter_in, differs_only_in, paused_in, pending_in, size_of, timer_count_in }
import ./turns { Turn }

// The furthest ahead that a deadline can be, which is just under half the counter's range.
pub const max_delay = half_range - 1

// A timer is idle, paused, or pending with one deadline. It's just a number, tied to no queue, so
// in any queue it names the timer that was added in the same position.
pub type Timer { index: u32 }

Timer is Equal

// A deadline was refused, since it wasn't 0 to max_delay cycles ahead.
pub data OutOfRange { delay: Int }

OutOfRange is Shown {
  fn text(self) -> Text {
    "a deadline has to be 0 to {max_delay} cycles ahead, not {@delay}"
  }
}

// A save was refused, since a state of this size doesn't fit in the buffer at this offset.
pub data NoRoom { size: Int, offset: Int }

NoRoom is Shown {
  fn text(self) -> Text {
    "a save state of {@size} bytes doesn't fit in the buffer at offset {@offset}"
  }
}

// Why a load was refused. It's the first of these that applies.
pub type LoadError =
  // Neither EVQ1 nor EVQ2 is at the offset, or the offset is outside the buffer.
  | not_a_save_state
  // The buffer ends before the state does.
  | cut_short
  // The state has more timers than the queue.
  | too_many_timers
  // No queue could have saved it.
  | damaged

LoadError is Shown {
  fn text(self) -> Text {
    match self {
      :not_a_save_state => "there's no save state at that offset"
      :cut_short => "the save state is cut short"
      :too_many_timers => "the save state has more timers than this queue"
      :damaged => "the save state is damaged"
    }
  }
}

// Event is the caller's own type, which says what has happened. It's Plain so that handing one out
// can't allocate.
pub type EventQueue<Event: Plain> {
  // The cycle counter. It never passes a pending deadline, so they all stay within max_delay of it
  // and of each other, as the heaps need.
  pub readonly now: u32,
  events: List<Event>,
  deadlines: Deadlines,
  pauses: Pauses,
  // Room for `load` to mark a state's pending timers, without allocating or touching the heap. That
  // finds one that's listed again, whether as pending or as paused.
  seen: List<Bool>,
}
  claim @deadlines.is_valid(@now) and @deadlines.turns().size == @events.size
  claim @seen.size == @events.size and every is_seen in @seen { not is_seen }
  claim @pauses.cycles_left.size == @events.size and every index in 0..@events.size {
    @pauses.cycles_left[index] is none or @deadlines.turns()[index] is none
  }

// Short claims: under `must only panic explicitly`, an importer has to show that its calls and its
// indexes are allowed. For that, it can only use a claim that's short, and follows without the
// heaps' proofs. So `add_timer`, `save` and `load` each repeat part of a longer claim in that form.
// test/release.sh fails without them.

// Makes a queue with no timers, whose counter reads `start`.
pub inline fn EventQueue.new(start: u32 = 0) -> EventQueue<Event> {
  claim result.now == start and result.pending_count() == 0
  claim result.timer_count() == 0
  claim never panics

  // With this and `cancel` inlined, the compiler can often see that a program never pauses, and
  // drop the test of `Pauses.is_used`.
  EventQueue { now: start, events: [], deadlines: Deadlines(), pauses: Pauses(), seen: [] }
}

// Whether `add_timer` is allowed, which it is until the queue has 2^32 - 1 timers.
pub fn EventQueue.can_add_timer(self) -> Bool {
  claim result == (@timer_count() < (1 << 32) - 1)
  claim never allocates
  claim never panics

  @events.size < u32.max_value()
}

// Whether the queue has a timer with this number. The other calls that take a timer are allowed
// exactly when it has.
pub fn EventQueue.has_timer(self, timer: Timer) -> Bool {
  claim result == (timer.number() < @timer_count())
  claim never allocates
  claim never panics

  timer.index < @events.size
}

// Adds an idle timer, which gives `event` each time that it fires. This is the only call that
// allocates.
pub fn EventQueue.add_timer(edit self, event: Event) -> Timer {
  require @can_add_timer()
  claim result.number() == (old self).timer_count()
    and @timer_count() == (old self).timer_count() + 1
  claim identical(@event_of(result), event) and @is_idle(result)
  claim @keeps_others(result, old self, 0) and @now == old @now
  claim @pending_count() == (old self).pending_count()
  claim never panics
  claim terminates

  // The short form of the first claim. See "Short claims" above.
  claim result.index == old @events.size and @events.size == old @events.size + 1

  timer = Timer { index: u32(@events.size) }
  @events.push(event)
  @pauses.add_timer()
  @seen.push(false)
  @deadlines.add_timer(@now)
  proof turns.renumbering_keeps_waits(@deadlines.turns(), (old @deadlines).turns() + [none], @now)
  timer
}

// Sets a timer to fire `delay` cycles from now, after any that are already due on that cycle. If it
// was pending or paused, the cycles that it had left are forgotten.
pub inline fn EventQueue.schedule_in(edit self, timer: Timer, delay: Int) fails OutOfRange {
  require @has_timer(timer)
  claim fails == (delay < 0 or delay >= 1 << 31)
  claim if fails OutOfRange(refusal) { refusal.delay == delay }
  claim if fails { identical(self, old self) }
  claim if succeeds { @has_scheduled(timer, delay, old self) }
  claim @now == old @now
  claim never allocates
  claim never panics
  claim terminates

  if not 0 <= delay <= max_delay { fail OutOfRange { delay } }
  @pauses.remove(timer.index)
  @deadlines.set(timer.index, @now, u32(delay))
  proof turns.scheduling_counts_once(
    @deadlines.turns(),
    (old @deadlines).turns(),
    timer.index,
    @now +% u32(delay),
  )
}

// The same, for when the counter next reads `cycle`. A cycle that has just passed is almost the
// counter's whole range ahead, so it's refused.
pub inline fn EventQueue.schedule_at(edit self, timer: Timer, cycle: u32) fails OutOfRange {
  spec delay = (Int(cycle) - old @now).floor_mod(1 << 32)

  require @has_timer(timer)
  claim fails == (delay >= 1 << 31)
  claim if fails OutOfRange(refusal) { refusal.delay == delay }
  claim if fails { identical(self, old self) }
  claim if succeeds { @has_scheduled(timer, delay, old self) }
  claim @now == old @now
  claim never allocates
  claim never panics
  claim terminates

  @schedule_in(timer, @cycles_to(cycle))
}

// Makes a timer idle, and returns whether it was pending.
pub inline fn EventQueue.cancel(edit self, timer: Timer) -> Bool {
  require @has_timer(timer)
  claim result == ((old self).wait_of(timer) is not none)
  claim @has_made_idle(timer, old self, 0)
  claim @now == old @now
  claim never allocates
  claim never panics
  claim terminates

  @pauses.remove(timer.index)
  @deadlines.remove(timer.index)
}

// Stops a pending timer, and keeps the cycles that it has left. Returns false, and changes nothing,
// if it wasn't pending.
pub fn EventQueue.pause(edit self, timer: Timer) -> Bool {
  require @has_timer(timer)
  claim result == ((old self).wait_of(timer) is not none)
  claim if result { @has_paused(timer, old self) } else { identical(self, old self) }
  claim @now == old @now
  claim never allocates
  claim never panics
  claim terminates

  left = @cycles_until(timer) else return false
  _ = @cancel(timer)
  @pauses.set(timer.index, u32(left))
  true
}

// Schedules a paused timer, for the cycles that it has left. Returns false, and changes nothing, if
// it wasn't paused.
pub fn EventQueue.resume(edit self, timer: Timer) -> Bool {
  require @has_timer(timer)
  claim result == ((old self).pause_of(timer) is not none)
  claim if (old self).pause_of(timer) is some(cycles) {
    @has_scheduled(timer, cycles, old self)
  } else {
    identical(self, old self)
  }

  claim @now == old @now
  claim never allocates
  claim never panics
  claim terminates

  left = @pauses.cycles_left[timer.index] else return false
  @schedule_in(timer, left) catch _ { never }
  true
}

// Runs the clock for up to `cycles`, and takes the cycles that it ran off that number.
//
// If a timer is due in that time, even on the last cycle, the clock stops at its deadline, the
// timer becomes idle and its event is returned. So call this until it returns none, and handle each
// event in between. Whatever a handler schedules or cancels counts at once.
pub inline fn EventQueue.advance(edit self, edit cycles: Int) -> Event? {
  require cycles >= 0

  // The clock moves by exactly the cycles that were spent.
  claim @now == (old @now + (old cycles - cycles)).floor_mod(1 << 32)
  claim 0 <= cycles <= old cycles

  // It stops at the earliest deadline, if that's in reach.
  claim if (old self).cycles_until_next() is some(due) and due <= old cycles {
    result is not none and cycles == old cycles - due
  } else {
    result is none and cycles == 0
  }

  // The event is that of the timer that came before all the others, on its exact cycle.
  claim if result is some(event) {
    any timer: Timer {
      @has_fired(timer, old self, old cycles - cycles) and identical(@event_of(timer), event)
    }
  } else {
    @has_waited(old self, old cycles)
  }

  claim never allocates
  claim never panics
  claim terminates

  proof deadlines.valid_turns(@deadlines, @now)
  proof deadlines.time_passes(@deadlines, @now, min(@cycles_until_next() else cycles, cycles))

  // This only does what the next case would, but it's the usual one and takes fewer jumps.
  if @deadlines.ready_deadline() is some(deadline) and @cycles_to(deadline) <= cycles {
    cycles -= @cycles_to(deadline)
    @now = deadline
    timer = Timer { index: @deadlines.pop_ready() }
    prove @has_fired(timer, old self, old cycles - cycles)
    return @events[timer.index]
  }

  if @cycles_until_next() is some(wait) and wait <= cycles {
    cycles -= wait
    @now +%= u32(wait)
    timer = Timer { index: @deadlines.pop() }
    prove @has_fired(timer, old self, old cycles - cycles)
    return @events[timer.index]
  }

  @now +%= u32.wrap(cycles)
  cycles = 0
  none
}

// The cycles until a timer fires, or none if it's idle or paused.
pub fn EventQueue.cycles_until(self, timer: Timer) -> Int? {
  require @has_timer(timer)
  claim result == @wait_of(timer)
  claim never allocates
  claim never panics

  @cycles_to(try @deadlines.deadline(timer.index))
}

// The cycles that a paused timer has left, or none if it's idle or pending.
pub fn EventQueue.paused_cycles_left(self, timer: Timer) -> Int? {
  require @has_timer(timer)
  claim result == @pause_of(timer)
  claim result is none or @wait_of(timer) is none
  claim never allocates
  claim never panics

  Int(try @pauses.cycles_left[timer.index])
}

// How long a processor can run before anything is due, or none if no timer is pending.
pub inline fn EventQueue.cycles_until_next(self) -> Int? {
  claim result is none or any timer: Timer { @wait_of(timer) == result }
  claim every timer: Timer {
    if @wait_of(timer) is some(wait) { result is some(earliest) and earliest <= wait }
  }

  claim never allocates
  claim never panics

  prove every index, turn in @deadlines.turns() {
    @wait_of(Timer { index: u32.wrap(index) }) == turn?.wait(@now)
  }

  @cycles_to(try @deadlines.first_deadline())
}

// How many timers are pending, which leaves out the paused ones.
pub fn EventQueue.pending_count(self) -> Size {
  claim result
    == range_list(0, @timer_count()).count(n => @wait_of(Timer { index: u32.wrap(n) }) is not none)
  claim never allocates
  claim never panics

  @deadlines.size()
}

// How many bytes `save` writes. It only changes when a timer is added.
pub fn EventQueue.save_size(self) -> Size {
  claim result == 16 + 8 * @timer_count()
  claim never allocates
  claim never panics

  save_state.size_for(u32(@events.size))
}

// Writes the counter, the deadlines, their order and the paused timers at `offset`, and returns the
// offset just after them. It rearranges the heap, which is why it edits the queue, but no answer
// changes.
pub fn EventQueue.save(edit self, edit buffer: [u8], offset: Int) -> Int fails NoRoom {
  spec end = offset + 16 + 8 * (old self).timer_count()

  claim fails == (offset < 0 or end > buffer.size)
  claim if fails NoRoom(refusal) { refusal.size == end - offset and refusal.offset == offset }
  claim if fails { identical(self, old self) and buffer == old buffer }
  claim if succeeds { result == end and @is_saved_as(buffer[offset..]) }
  claim differs_only_in(buffer, old buffer, offset, end)
  claim @has_waited(old self, 0) and @now == old @now
  claim never allocates
  claim never panics
  claim terminates

  // This lets an importer index the buffer by the result. See "Short claims" above.
  claim if succeeds { 0 <= result <= buffer.size }

  size = @save_size()
  if not 0 <= offset <= buffer.size - size { fail NoRoom { size, offset } }
  save_state.save(edit @deadlines, @pauses, @now, edit buffer[offset..])
  proof turns.renumbering_keeps_waits(@deadlines.turns(), (old @deadlines).turns(), @now)
  offset + size
}

// Replaces the counter, the deadlines, their order and the paused timers with those that were saved
// at `offset`, and returns the offset just after them. Timers are matched by number and keep their
// events, and any that the state doesn't have become idle. The buffer can hold anything.
pub fn EventQueue.load(edit self, buffer: [u8], offset: Int) -> Int fails LoadError {
  claim if fails LoadError(reason) { (old self).refusal_of(buffer, offset) == reason }
  claim if fails { identical(self, old self) }
  claim if succeeds {
    (old self).refusal_of(buffer, offset) is none
      and result == offset + size_of(buffer[offset..])
      and @matches(buffer[offset..])
  }

  claim identical(@events, old @events)
  claim never allocates
  claim never panics
  claim terminates

  // This lets an importer index the buffer by the result. See "Short claims" above.
  claim if succeeds { 0 <= result <= buffer.size }

  state = buffer.slice(offset, buffer.size) else fail :not_a_save_state
  size = save_state.check(state, edit @seen)
  @now = save_state.load(edit @deadlines, edit @pauses, state)
  offset + size
}

inline fn EventQueue.cycles_to(self, cycle: u32) -> u32 { cycle -% @now }
