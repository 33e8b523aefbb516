// Keeps the deadlines in the faster heap for as long as the timers fit there, and then in the one
// that grows.

import ./heap { DeadlineHeap }
import ./small_heap { SmallHeap }

// Once there's a large heap, it has all the timers, and the small one has none. A variant would say
// so, but the busiest calls would then have to test its tag. The box keeps the large heap's fields
// out of the registers of a caller's loop.
pub type Deadlines { small: SmallHeap, large: Box<DeadlineHeap>? }

pub fn Deadlines.new() -> Deadlines { Deadlines { small: SmallHeap(), large: none } }

// Makes room for another timer, and returns its number. Nothing else here allocates.
pub fn Deadlines.add_timer(edit self, now: u32) -> u32 {
  if @small.timer_count == small_heap.capacity { @outgrow(now) }
  if edit @large is some(large) { large.add_timer() } else { @small.add_timer() }
}

// Moving the deadlines in firing order keeps each tie as it was.
fn Deadlines.outgrow(edit self, now: u32) {
  var large = DeadlineHeap()
  for _ in 0..@small.timer_count { _ = large.add_timer() }
  while @small.first_deadline() is some(deadline) { large.set(@small.pop(), now, deadline -% now) }
  self = Deadlines { small: SmallHeap(), large: Box.of(large) }
}

pub fn Deadlines.size(self) -> Size { @large?.size() else @small.size() }

pub fn Deadlines.deadline(self, timer: u32) -> u32? {
  if @large is some(large) { large.deadline(timer) } else { @small.deadline(timer) }
}

pub inline fn Deadlines.first_deadline(self) -> u32? {
  @small.first_deadline() else (try @large).first_deadline()
}

// The first deadline, if it's at hand. When this returns one, `pop_ready` can stand in for `pop`.
pub inline fn Deadlines.ready_deadline(self) -> u32? { @small.ready_deadline() }

pub inline fn Deadlines.pop_ready(edit self) -> u32 { @small.pop() }

// Gives a timer its deadline, in place of any that it had. It goes behind the others that have the
// same one.
pub inline fn Deadlines.set(edit self, timer: u32, now: u32, delay: u32) {
  if timer < @small.timer_count { return @small.set(timer, now, delay) }
  edit large = @large else panic("the timer is from another queue")
  large.set(timer, now, delay)
}

// Returns false if the timer had no deadline.
pub fn Deadlines.remove(edit self, timer: u32) -> Bool {
  if edit @large is some(large) { large.remove(timer) } else { @small.remove(timer) }
}

// Removes the timer that comes first, and returns it. One has to be pending.
pub inline fn Deadlines.pop(edit self) -> u32 {
  if edit @large is some(large) { large.pop() } else { @small.pop() }
}

pub spec fn Deadlines.is_valid(self, timer_count: Int, now: u32) -> Bool {
  @small.is_valid(now)
    and if @large is some(large) {
      @small.timer_count == 0 and large.turns().size == timer_count and large.is_valid(now)
    } else {
      @small.timer_count == timer_count
    }
}
