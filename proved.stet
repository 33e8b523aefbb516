// Laws about any sequence of calls, which use only what a caller can. This file is only here for
// its proofs, and has no "pub module" line, so the package's users can't import it.

import ./eventqueue { EventQueue, LoadError, NoRoom, OutOfRange, Timer, numbered }
import ./save_state {
  are_by_number, counter_in, paused_in, pending_in, same_contents_mean_same_bytes,
}

// It's as unlike an Int as an event can be, so that the queue's claims are proved for a second
// type.
pub type Event = interrupt | sample(F64) | blit([u8; 4])

spec data Pending { timer: Timer, cycle: Int }
spec data Paused { timer: Timer, left: Int }

// The model in SPEC.md: a list in the order of scheduling, with a clock that never wraps.
spec data PlainList { now: Int, events: List<Event>, pending: List<Pending>, paused: List<Paused> }

spec fn PlainList.find(self, timer: Timer) -> Int? {
  @pending.find_where(entry => entry.timer == timer)
}

spec fn PlainList.pause_of(self, timer: Timer) -> Int? {
  @paused[try @paused.find_where(entry => entry.timer == timer)].left
}

spec fn PlainList.cancel(self, timer: Timer) -> PlainList {
  paused = @paused.filter(entry => entry.timer != timer)
  at = @find(timer) else return PlainList { ..self, paused }
  PlainList { ..self, pending: @pending.without(at), paused }
}

spec fn PlainList.schedule(self, timer: Timer, cycle: Int) -> PlainList {
  others = @cancel(timer)
  PlainList { ..others, pending: others.pending + [Pending { timer, cycle }] }
}

spec fn PlainList.pause(self, timer: Timer) -> PlainList {
  at = @find(timer) else return self
  left = @pending[at].cycle - @now
  PlainList { ..self, pending: @pending.without(at), paused: @paused + [Paused { timer, left }] }
}

spec fn PlainList.resume(self, timer: Timer) -> PlainList {
  left = @pause_of(timer) else return self
  @schedule(timer, @now + left)
}

// Scans from the start, so the first of a tie wins.
spec fn earliest(pending: [Pending]) -> Int {
  require pending.size > 0
  claim 0 <= result < pending.size
  claim every at, entry in pending {
    pending[result].cycle < entry.cycle or (pending[result].cycle == entry.cycle and result <= at)
  }

  last = pending.size - 1
  if last == 0 { return 0 }
  best = earliest(pending[..last])
  if pending[last].cycle < pending[best].cycle { last } else { best }
}

spec fn PlainList.due_by(self, end: Int) -> Pending? {
  if @pending.size == 0 { return none }
  first = @pending[earliest(@pending)]
  if first.cycle <= end { first } else { none }
}

spec fn PlainList.run_to(self, end: Int) -> PlainList {
  due = @due_by(end) else return PlainList { ..self, now: end }
  PlainList { ..@cancel(due.timer), now: due.cycle }
}

spec fn PlainList.load(self, state: [u8]) -> PlainList {
  now = Int(counter_in(state))
  pending = pending_in(state)
    .map(entry => Pending { timer: numbered(entry.timer), cycle: now + entry.cycles })
  paused =
    paused_in(state).map(entry => Paused { timer: numbered(entry.timer), left: entry.cycles })
  PlainList { ..self, now, pending, paused }
}

// A queue, and a plain list that has been given the same calls. Each method claims that their
// answers are the same, and this type's claim carries that on to the next call.
//
// A call's own `never panics` holds however much it requires, so each method here also says which
// calls the queue has to accept.
pub type Pair { queue: EventQueue<Event>, list: ProofOnly<PlainList> }
  claim agree(@queue, @list)

spec fn agree(queue: EventQueue<Event>, list: PlainList) -> Bool {
  queue.now == list.now.floor_mod(1 << 32)
    and queue.timer_count() == list.events.size
    and queue.pending_count() == list.pending.size
    and (every timer: Timer {
      identical(queue.event_of(timer), list.events.get(timer.number()))
    })
    and (every timer: Timer { queue.wait_of(timer) is none or list.find(timer) is not none })
    and pauses_agree(queue, list.paused)
    and every at, entry in list.pending {
      queue.wait_of(entry.timer) == entry.cycle - list.now and every before in 0..at {
        older = list.pending[before]
        older.timer != entry.timer
          and queue.is_before(older.timer, entry.timer) == (older.cycle <= entry.cycle)
          and queue.is_before(entry.timer, older.timer) == (older.cycle > entry.cycle)
      }
    }
}

spec fn pauses_agree(queue: EventQueue<Event>, paused: [Paused]) -> Bool {
  (every entry in paused { queue.pause_of(entry.timer) == entry.left }) and every timer: Timer {
    queue.pause_of(timer) is none or any entry in paused { entry.timer == timer }
  }
}

proof fn scheduling_agrees(
  queue: EventQueue<Event>,
  before: EventQueue<Event>,
  list: PlainList,
  timer: Timer,
  delay: Int,
) {
  require agree(before, list), queue.has_scheduled(timer, delay, before), queue.now == before.now
  claim agree(queue, list.schedule(timer, list.now + delay))

  others = list.cancel(timer)

  // The other entries are still right.
  prove every entry in others.pending {
    entry.timer != timer and queue.wait_of(entry.timer) == entry.cycle - list.now
  }

  // Every other pending timer is still among them.
  prove every other: Timer {
    other == timer or queue.wait_of(other) is none or others.find(other) is not none
  }
}

proof fn ending_a_pause_agrees(
  queue: EventQueue<Event>,
  before: EventQueue<Event>,
  list: PlainList,
  timer: Timer,
) {
  require pauses_agree(before, list.paused), queue.pause_of(timer) is none
  require every other: Timer {
    other == timer or queue.pause_of(other) == before.pause_of(other)
  }

  claim pauses_agree(queue, list.cancel(timer).paused)
}

pub fn Pair.new(start: u32) -> Pair {
  claim identical(result.list, PlainList { now: start, events: [], pending: [], paused: [] })
  claim never panics

  Pair {
    queue: EventQueue<Event>.new(start),
    list: proof_only(PlainList { now: start, events: [], pending: [], paused: [] }),
  }
}

pub fn Pair.can_add_timer(self) -> Bool {
  claim result == (@list.events.size < (1 << 32) - 1)
  claim never panics

  @queue.can_add_timer()
}

pub fn Pair.has_timer(self, timer: Timer) -> Bool {
  claim result == (timer.number() < @list.events.size)
  claim never panics

  @queue.has_timer(timer)
}

pub fn Pair.add_timer(edit self, event: Event) -> Timer {
  proved require @list.events.size < (1 << 32) - 1
  claim result.number() == (old @list).events.size
  claim never panics

  timer = @queue.add_timer(event)
  @list = proof_only(PlainList { ..@list, events: @list.events + [event] })
  timer
}

pub fn Pair.schedule_in(edit self, timer: Timer, delay: Int) fails OutOfRange {
  proved require timer.number() < @list.events.size
  claim fails == (delay < 0 or delay >= 1 << 31)
  claim never panics

  @queue.schedule_in(timer, delay)
  proof scheduling_agrees(@queue, old @queue, @list, timer, delay)
  @list = proof_only(@list.schedule(timer, @list.now + delay))
}

// `cycle` is on the list's clock, and may be up to the counter's whole range ahead.
pub fn Pair.schedule_at(edit self, timer: Timer, cycle: Int) fails OutOfRange {
  proved require timer.number() < @list.events.size
  proved require 0 <= cycle - @list.now < 1 << 32
  claim fails == (cycle - (old @list).now >= 1 << 31)
  claim never panics

  @queue.schedule_at(timer, u32.wrap(cycle))
  proof scheduling_agrees(@queue, old @queue, @list, timer, cycle - @list.now)
  @list = proof_only(@list.schedule(timer, cycle))
}

pub fn Pair.cancel(edit self, timer: Timer) -> Bool {
  proved require timer.number() < @list.events.size
  claim result == ((old @list).find(timer) is not none)
  claim never panics

  was_pending = @queue.cancel(timer)

  // The other timers are still listed, whether they're paused or pending. It's slow without these.
  proof ending_a_pause_agrees(@queue, old @queue, @list, timer)
  prove every other: Timer {
    @queue.wait_of(other) is none or @list.cancel(timer).find(other) is not none
  }

  @list = proof_only(@list.cancel(timer))
  was_pending
}

pub fn Pair.pause(edit self, timer: Timer) -> Bool {
  proved require timer.number() < @list.events.size
  claim result == ((old @list).find(timer) is not none)
  claim never panics

  was_pending = @queue.pause(timer)
  @list = proof_only(@list.pause(timer))
  was_pending
}

pub fn Pair.resume(edit self, timer: Timer) -> Bool {
  proved require timer.number() < @list.events.size
  claim result == ((old @list).pause_of(timer) is not none)
  claim never panics

  was_paused = @queue.resume(timer)
  if was_paused {
    proof scheduling_agrees(@queue, old @queue, @list, timer, @list.pause_of(timer) else 0)
  }

  @list = proof_only(@list.resume(timer))
  was_paused
}

pub fn Pair.advance(edit self, edit cycles: Int) -> Event? {
  spec end = (old @list).now + old cycles

  proved require cycles >= 0
  claim if (old @list).due_by(end) is some(due) {
    result is not none and identical(result, @list.events.get(due.timer.number()))
  } else {
    result is none
  }

  claim cycles == end - @list.now
  claim never panics

  event = @queue.advance(edit cycles)
  @list = proof_only(@list.run_to(end))
  event
}

pub fn Pair.cycles_until(self, timer: Timer) -> Int? {
  proved require timer.number() < @list.events.size
  claim never panics
  claim if @list.find(timer) is some(at) {
    result == @list.pending[at].cycle - @list.now
  } else {
    result is none
  }

  @queue.cycles_until(timer)
}

pub fn Pair.paused_cycles_left(self, timer: Timer) -> Int? {
  proved require timer.number() < @list.events.size
  claim result == @list.pause_of(timer)
  claim never panics

  @queue.paused_cycles_left(timer)
}

pub fn Pair.cycles_until_next(self) -> Int? {
  claim never panics
  claim if @list.pending.size > 0 {
    result == @list.pending[earliest(@list.pending)].cycle - @list.now
  } else {
    result is none
  }

  @queue.cycles_until_next()
}

pub fn Pair.pending_count(self) -> Size {
  claim result == @list.pending.size
  claim never panics

  @queue.pending_count()
}

// The list is left as it was, so no later answer changes.
pub fn Pair.save(edit self, edit buffer: [u8], offset: Int) -> Int fails NoRoom {
  claim fails == (offset < 0 or offset + 16 + 8 * @list.events.size > buffer.size)
  claim identical(@list, old @list)
  claim never panics

  @queue.save(edit buffer, offset)
}

// Any bytes that load act as if their entries had been scheduled in order, at the saved cycle.
pub fn Pair.load(edit self, buffer: [u8], offset: Int) -> Int fails LoadError {
  claim never panics

  end = @queue.load(buffer, offset)
  @list = proof_only(@list.load(buffer[offset..]))
  end
}

// Whatever the loader held, it then agrees with the saver's own list, and only its events differ.
// So from here on, the same calls give the same answers in both. This doesn't rely on the format.
pub fn Pair.load_from(edit self, edit saver: Pair, edit buffer: [u8], offset: Int) {
  spec end = offset + 16 + 8 * (old saver).list.events.size

  proved require saver.list.events.size <= @list.events.size, 0 <= offset, end <= buffer.size
  claim succeeds
  claim identical(@list, PlainList { ..(old saver).list, events: (old @list).events })
  claim never panics

  saved_to = saver.queue.save(edit buffer, offset)
  loaded_to = @queue.load(buffer, offset)
  prove saved_to == end and loaded_to == end
  proof loading_agrees(@queue, saver.queue, saver.list, @list.events, buffer[offset..])
  @list = proof_only(PlainList { ..saver.list, events: @list.events })
}

proof fn loading_agrees(
  queue: EventQueue<Event>,
  saver: EventQueue<Event>,
  list: PlainList,
  events: [Event],
  state: [u8],
) {
  require agree(saver, list), saver.matches(state), queue.matches(state)
  require queue.timer_count() == events.size
  require every timer: Timer { identical(queue.event_of(timer), events.get(timer.number())) }
  claim agree(queue, PlainList { ..list, events })

  prove every timer: Timer { queue.wait_of(timer) == saver.wait_of(timer) }
  prove every timer: Timer { queue.pause_of(timer) == saver.pause_of(timer) }
  prove every a: Timer {
    every b: Timer { queue.is_before(a, b) == saver.is_before(a, b) }
  }
}

// Two machines that are in step save the same bytes, whatever their histories and their events, and
// whatever was in their buffers.
pub fn save_both(
  edit a: EventQueue<Event>,
  edit b: EventQueue<Event>,
  edit a_state: [u8],
  edit b_state: [u8],
) {
  proved require are_in_step(a, b), a_state.size == a.save_size(), b_state.size == b.save_size()
  claim succeeds and a_state == b_state
  claim never panics

  _ = a.save(edit a_state, 0)
  _ = b.save(edit b_state, 0)
  proof in_step_means_same_entries(a, b, a_state, b_state, a.pending_count())
  proof in_step_means_same_paused(a, b, a_state, b_state)
  proof same_contents_mean_same_bytes(a_state, b_state, a.timer_count())
}

spec fn are_in_step(a: EventQueue<Event>, b: EventQueue<Event>) -> Bool {
  a.now == b.now
    and a.timer_count() == b.timer_count()
    and (every timer: Timer { a.wait_of(timer) == b.wait_of(timer) })
    and (every timer: Timer { a.pause_of(timer) == b.pause_of(timer) })
    and every first: Timer {
      every second: Timer { a.is_before(first, second) == b.is_before(first, second) }
    }
}

proof fn in_step_means_same_entries(
  a: EventQueue<Event>,
  b: EventQueue<Event>,
  a_state: [u8],
  b_state: [u8],
  count: Int,
) {
  require are_in_step(a, b), a.matches_pending(a_state), b.matches_pending(b_state)
  require 0 <= count <= pending_in(a_state).size
  decreases count
  claim pending_in(a_state).size == pending_in(b_state).size
  claim every at in 0..count { pending_in(a_state)[at] == pending_in(b_state)[at] }

  if count > 0 {
    in_step_means_same_entries(a, b, a_state, b_state, count - 1)
    x = numbered(pending_in(a_state)[count - 1].timer)
    y = numbered(pending_in(b_state)[count - 1].timer)
    prove b.wait_of(x) is not none and a.wait_of(y) is not none

    // If the timers differed, each queue would put its own first, but they have the same order.
    prove (x == y or a.is_before(x, y)) and (x == y or b.is_before(y, x))
  }
}

proof fn in_step_means_same_paused(
  a: EventQueue<Event>,
  b: EventQueue<Event>,
  a_state: [u8],
  b_state: [u8],
) {
  require are_in_step(a, b), a.matches_paused(a_state), b.matches_paused(b_state)
  require are_by_number(paused_in(a_state)), are_by_number(paused_in(b_state))
  claim paused_in(a_state) == paused_in(b_state)

  save_state.one_order_by_number(paused_in(a_state), paused_in(b_state))
}

// The harms, stated without the list or any order: an event that's early, late, lost or doubled,
// or that fires while it's paused or once it's been canceled.

pub type Call =
  | add_timer(Int)
  | schedule_in(Timer, Int)
  | schedule_at(Timer, u32)
  | cancel(Timer)
  | pause(Timer)
  | resume(Timer)
  | advance(Size)
  | save(Int)

// What a caller has seen of the watched event.
spec data Log {
  // Whether the caller has paused it, and not resumed it since. This doesn't ask the queue.
  is_paused: Bool,
  // The cycles that have passed while it wasn't paused.
  elapsed: Int,
  // What `elapsed` was each time that it fired.
  firings: List<Int>,
  fired_while_paused: Bool,
}

// No other timer has this event, so the event shows which one has fired.
spec fn has_own_event(queue: EventQueue<Int>, timer: Timer, event: Int) -> Bool {
  every other: Timer { (queue.event_of(other) == event) == (other == timer) }
}

// Any timer may be paused or resumed, including the watched one.
spec fn leaves_alone(call: Call, timer: Timer, event: Int) -> Bool {
  match call {
    :add_timer(other) => other != event
    :schedule_in(other, _) | :schedule_at(other, _) | :cancel(other) => other != timer
    :pause(_) | :resume(_) | :advance(_) | :save(_) => true
  }
}

// An event that was set for `delay` has fired once, on that cycle, or is still waiting for it.
spec fn is_on_time(log: Log, delay: Int, queue: EventQueue<Int>, timer: Timer) -> Bool {
  wait = if log.is_paused { queue.pause_of(timer) } else { queue.wait_of(timer) }
  not log.fired_while_paused
    and if wait is some(left) {
      log.firings == [] and left >= 0 and log.elapsed + left == delay
    } else {
      log.firings == [delay] and queue.is_idle(timer)
    }
}

pub fn schedule_then_call(
  edit queue: EventQueue<Int>,
  timer: Timer,
  event: Int,
  delay: Int,
  calls: [Call],
) -> ProofOnly<Log> fails OutOfRange {
  proved require has_own_event(queue, timer, event)
  proved require every call in calls { leaves_alone(call, timer, event) }
  claim if succeeds { is_on_time(result, delay, queue, timer) }

  queue.schedule_in(timer, delay)
  watch(edit queue, proof_only(timer), event, calls)
}

pub fn cancel_then_call(
  edit queue: EventQueue<Int>,
  timer: Timer,
  event: Int,
  calls: [Call],
) -> ProofOnly<Log> {
  proved require has_own_event(queue, timer, event)
  proved require every call in calls { leaves_alone(call, timer, event) }
  claim result.firings == [] and queue.is_idle(timer)

  _ = queue.cancel(timer)
  watch(edit queue, proof_only(timer), event, calls)
}

fn watch(
  edit queue: EventQueue<Int>,
  timer: ProofOnly<Timer>,
  event: Int,
  calls: [Call],
) -> ProofOnly<Log> {
  spec first_wait = (old queue).wait_of(timer) else (old queue).pause_of(timer)

  proved require has_own_event(queue, timer, event)
  proved require every call in calls { leaves_alone(call, timer, event) }
  claim if first_wait is some(delay) {
    is_on_time(result, delay, queue, timer)
  } else {
    result.firings == [] and queue.is_idle(timer)
  }

  spec var log = Log {
    is_paused: queue.pause_of(timer) is not none,
    elapsed: 0,
    firings: [],
    fired_while_paused: false,
  }

  for call in calls {
    invariant has_own_event(queue, timer, event)
    invariant if first_wait is some(delay) {
      is_on_time(log, delay, queue, timer)
    } else {
      log.firings == [] and queue.is_idle(timer)
    }

    match call {
      :add_timer(other) => _ = queue.add_timer(other)
      :schedule_in(other, delay) => queue.schedule_in(other, delay) catch _ {}
      :schedule_at(other, cycle) => queue.schedule_at(other, cycle) catch _ {}
      :cancel(other) => _ = queue.cancel(other)
      :pause(other) => {
        _ = queue.pause(other)
        spec log.is_paused = log.is_paused or other == timer
      }
      :resume(other) => {
        _ = queue.resume(other)
        spec log.is_paused = log.is_paused and other != timer
      }
      :save(offset) => {
        var buffer = List.filled(queue.save_size(), u8(0))
        _ = queue.save(edit buffer, offset) catch _ { continue }
      }
      :advance(cycles) => {
        var left: Int = cycles
        fired = queue.advance(edit left)
        spec log.elapsed += if log.is_paused { 0 } else { cycles - left }
        spec log.fired_while_paused = log.fired_while_paused or (log.is_paused and fired == event)
        spec log.firings += if fired == event { [log.elapsed] } else { [] }
      }
    }
  }

  proof_only(log)
}
