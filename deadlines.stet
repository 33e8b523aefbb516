// Keeps the deadlines in the small heap, which is faster, for as long as the timers fit there, and
// then in the large one.
//
// The functions here and in the heaps are `internal`. If they were `pub`, each program that imports
// the package would have to prove their `proved require`s again, which takes most of a minute.

import ./large_heap { LargeHeap }
import ./delay { half_range }
import ./small_heap { SmallHeap }
import ./turns {
  Turn, are_ahead_of, have_own_tickets, is_due_before, is_earliest, is_first, is_partly_moved,
  is_renumbering, is_scheduling, moving_the_first, pending_count,
}

// Once there's a large heap, it has all the timers, and the small one has none. A variant would say
// so, but the busiest calls would then have to test its tag. The box keeps the large heap's fields
// out of the registers of a caller's loop.
pub type Deadlines { small: SmallHeap, large: Box<LargeHeap>? }

internal fn Deadlines.new() -> Deadlines {
  claim result.turns().size == 0 and every now: u32 { result.is_valid(now) }
  claim never panics

  Deadlines { small: SmallHeap(), large: none }
}

// Makes room for another timer. Nothing else here allocates.
internal fn Deadlines.add_timer(edit self, now: u32) {
  proved require @is_valid(now), @turns().size < u32.max_value()
  claim @is_valid(now) and is_renumbering(@turns(), (old self).turns() + [none])
  claim never panics
  claim terminates

  if @small.timer_count == small_heap.capacity { @outgrow(now) }
  if edit @large is some(large) { large.add_timer() } else { @small.add_timer() }
}

// Moving the deadlines in firing order keeps each tie as it was.
fn Deadlines.outgrow(edit self, now: u32) {
  proved require @is_valid(now), @large is none
  claim @is_valid(now) and @large is not none and is_renumbering(@turns(), (old self).turns())
  claim never panics
  claim terminates

  spec all = @small.turns()
  var large = LargeHeap()
  for added in 0..@small.timer_count {
    invariant large.is_sound(), large.turns().size == added
    invariant every turn in large.turns() { turn is none }

    large.add_timer()
  }

  while @small.first_deadline() is some(deadline) {
    invariant @small.is_valid(now), large.is_valid(now)
    invariant is_partly_moved(all, @small.turns(), large.turns(), now)
    decreases @small.size()

    spec left = @small.turns()
    spec moved = large.turns()
    timer = @small.pop()
    large.set(timer, now, deadline -% now)
    proof moving_the_first(all, left, moved, large.turns(), timer, now)
  }

  self = Deadlines { small: SmallHeap(), large: Box.of(large) }
}

internal fn Deadlines.size(self) -> Size {
  proved require @is_sound()
  claim result == pending_count(@turns())
  claim never panics

  @large?.size() else @small.size()
}

internal fn Deadlines.deadline(self, timer: u32) -> u32? {
  proved require @is_sound(), timer < @turns().size
  claim result == @turns()[timer]?.deadline
  claim never panics

  if @large is some(large) { large.deadline(timer) } else { @small.deadline(timer) }
}

internal inline fn Deadlines.first_deadline(self) -> u32? {
  proved require @is_sound()
  claim every now: u32 {
    if @is_valid(now) { is_earliest(@turns(), result, now) }
  }

  claim never panics

  @small.first_deadline() else (try @large).first_deadline()
}

// The first deadline, if it's at hand. When this returns one, `pop_ready` can stand in for `pop`.
internal inline fn Deadlines.ready_deadline(self) -> u32? {
  proved require @is_sound()
  claim result is none or result == @first_deadline()
  claim never panics

  @small.ready_deadline()
}

internal inline fn Deadlines.pop_ready(edit self) -> u32 {
  proved require @is_sound(), @ready_deadline() is not none
  claim @has_popped(result, old self)
  claim never panics
  claim terminates

  @small.pop()
}

// Gives a timer its deadline, in place of any that it had. It goes behind the others that have the
// same one.
internal inline fn Deadlines.set(edit self, timer: u32, now: u32, delay: u32) {
  proved require @is_valid(now), timer < @turns().size, delay < half_range
  claim @is_valid(now)
  claim is_scheduling(@turns(), (old self).turns(), timer, now +% delay)
  claim never panics
  claim terminates

  if timer < @small.timer_count { return @small.set(timer, now, delay) }
  edit large = @large else never
  large.set(timer, now, delay)
}

// Returns false if the timer had no deadline.
internal fn Deadlines.remove(edit self, timer: u32) -> Bool {
  proved require @is_sound(), timer < @turns().size
  claim @has_made_idle(timer, old self) and result == ((old self).turns()[timer] is not none)
  claim never panics
  claim terminates

  if edit @large is some(large) { large.remove(timer) } else { @small.remove(timer) }
}

// Removes the timer that comes first, and returns it. One has to be pending.
internal inline fn Deadlines.pop(edit self) -> u32 {
  proved require @is_sound(), pending_count(@turns()) > 0
  claim @has_popped(result, old self)
  claim never panics
  claim terminates

  if edit @large is some(large) { large.pop() } else { @small.pop() }
}

pub spec fn Deadlines.turns(self) -> [Turn?] {
  if @large is some(large) { large.turns() } else { @small.turns() }
}

pub spec fn Deadlines.is_sound(self) -> Bool {
  @small.is_sound() and if @large is some(large) { @small.timer_count == 0 and large.is_sound() }
}

pub spec fn Deadlines.is_valid(self, now: u32) -> Bool {
  @is_sound() and if @large is some(large) { large.is_valid(now) } else { @small.is_valid(now) }
}

// All that has changed since `before` is that the timer is idle.
pub spec fn Deadlines.has_made_idle(self, timer: u32, before: Deadlines) -> Bool {
  timer < before.turns().size
    and @turns() == before.turns().with_item_at(timer, none)
    and every now: u32 { not before.is_valid(now) or @is_valid(now) }
}

// The same, and that timer came first.
pub spec fn Deadlines.has_popped(self, timer: u32, before: Deadlines) -> Bool {
  @has_made_idle(timer, before) and every now: u32 {
    not before.is_valid(now) or is_first(before.turns(), timer, now)
  }
}

internal proof fn valid_turns(deadlines: Deadlines, now: u32) {
  require deadlines.is_valid(now)
  claim deadlines.is_sound() and are_ahead_of(deadlines.turns(), now)
  claim deadlines.turns().size <= u32.max_value()
  claim have_own_tickets(deadlines.turns(), 1 << 32)
}

// The clock can run as far as the earliest deadline, and the heaps needn't be told.
internal proof fn time_passes(deadlines: Deadlines, now: u32, cycles: Int) {
  require deadlines.is_valid(now), cycles >= 0, not is_due_before(deadlines.turns(), now, cycles)
  claim deadlines.is_valid(u32.wrap(now + cycles))

  if deadlines.large is none { small_heap.time_passes(deadlines.small, now, cycles) }
}

// With nothing pending, the clock can be set to anything.
internal proof fn idle_suits_any_clock(deadlines: Deadlines, now: u32) {
  require deadlines.is_sound(), every turn in deadlines.turns() { turn is none }
  claim deadlines.is_valid(now)
}
