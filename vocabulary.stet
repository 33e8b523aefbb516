// The words that the claims in eventqueue.stet use, which an importer's own claims can use too.
// Nothing here is compiled.

part of eventqueue

// Timers are numbered from 0, as they're added.
pub spec fn Timer.number(self) -> Int { @index }

pub spec fn EventQueue.timer_count(self) -> Int { @events.size }

pub spec fn EventQueue.event_of(self, timer: Timer) -> Event? { @events.get(timer.index) }

// What `cycles_until` returns, but for any timer at all.
pub spec fn EventQueue.wait_of(self, timer: Timer) -> Int? { (try @turn_of(timer)).wait(@now) }

// What `paused_cycles_left` returns, but for any timer at all.
pub spec fn EventQueue.pause_of(self, timer: Timer) -> Int? {
  left = try @pauses.cycles_left.get(timer.index)
  Int(try left)
}

pub spec fn EventQueue.is_idle(self, timer: Timer) -> Bool {
  @wait_of(timer) is none and @pause_of(timer) is none
}

// Both timers are pending, and `a` will fire first.
pub spec fn EventQueue.is_before(self, a: Timer, b: Timer) -> Bool {
  @turn_of(a) is some(first) and @turn_of(b) is some(second) and first.is_before(second, @now)
}

pub spec fn EventQueue.is_next(self, timer: Timer) -> Bool {
  @wait_of(timer) is not none and every other: Timer {
    other == timer or @wait_of(other) is none or @is_before(timer, other)
  }
}

// Every timer but `changed` has the event, and the deadline or the pause, that it had `cycles` ago,
// and they're in the same order.
pub spec fn EventQueue.keeps_others(
  self,
  changed: Timer?,
  before: EventQueue<Event>,
  cycles: Int,
) -> Bool {
  (every timer: Timer {
    if timer != changed {
      identical(@event_of(timer), before.event_of(timer))
        and @pause_of(timer) == before.pause_of(timer)
        and if before.wait_of(timer) is some(wait) {
          @wait_of(timer) == wait - cycles
        } else {
          @wait_of(timer) is none
        }
    }
  })
    and every a: Timer {
      every b: Timer {
        a == changed or b == changed or @is_before(a, b) == before.is_before(a, b)
      }
    }
}

// The timer is due in `delay` cycles, after exactly those others that are due by then.
pub spec fn EventQueue.has_scheduled(
  self,
  timer: Timer,
  delay: Int,
  before: EventQueue<Event>,
) -> Bool {
  @wait_of(timer) == delay
    and @pause_of(timer) is none
    and identical(@events, before.events)
    and @keeps_others(timer, before, 0)
    and @pending_count() == before.pending_count() + Int(before.wait_of(timer) is none)
    and every other: Timer {
      if other != timer and @wait_of(other) is some(wait) {
        @is_before(other, timer) == (wait <= delay) and @is_before(timer, other) == (wait > delay)
      }
    }
}

pub spec fn EventQueue.has_made_idle(
  self,
  timer: Timer,
  before: EventQueue<Event>,
  cycles: Int,
) -> Bool {
  @is_idle(timer)
    and identical(@events, before.events)
    and @keeps_others(timer, before, cycles)
    and @pending_count() == before.pending_count() - Int(before.wait_of(timer) is not none)
}

pub spec fn EventQueue.has_paused(self, timer: Timer, before: EventQueue<Event>) -> Bool {
  @wait_of(timer) is none
    and @pause_of(timer) == before.wait_of(timer)
    and identical(@events, before.events)
    and @keeps_others(timer, before, 0)
    and @pending_count() == before.pending_count() - 1
}

pub spec fn EventQueue.has_fired(
  self,
  timer: Timer,
  before: EventQueue<Event>,
  cycles: Int,
) -> Bool {
  before.is_next(timer)
    and before.wait_of(timer) == cycles
    and @has_made_idle(timer, before, cycles)
}

pub spec fn EventQueue.has_waited(self, before: EventQueue<Event>, cycles: Int) -> Bool {
  identical(@events, before.events)
    and @keeps_others(none, before, cycles)
    and @pending_count() == before.pending_count()
}

// Why `load` refuses these bytes, or none if it doesn't.
pub spec fn EventQueue.refusal_of(self, buffer: [u8], offset: Int) -> LoadError? {
  if not 0 <= offset < buffer.size { return :not_a_save_state }
  save_state.refusal(buffer[offset..], @timer_count())
}

pub spec fn EventQueue.matches(self, state: [u8]) -> Bool {
  @matches_pending(state) and @matches_paused(state)
}

// The queue has the state's counter, and just the timers that it lists are pending, with those
// waits and in that order.
pub spec fn EventQueue.matches_pending(self, state: [u8]) -> Bool {
  entries = pending_in(state)
  @now == counter_in(state)
    and @pending_count() == entries.size
    and (every timer: Timer {
      @wait_of(timer) is none or any entry in entries { entry.timer == timer.number() }
    })
    and every at, entry in entries {
      not entry.is_paused
        and @wait_of(numbered(entry.timer)) == entry.cycles
        and every earlier in 0..at {
          @is_before(numbered(entries[earlier].timer), numbered(entry.timer))
        }
    }
}

// Just the timers that the state lists as paused are so, with those cycles left.
pub spec fn EventQueue.matches_paused(self, state: [u8]) -> Bool {
  entries = paused_in(state)
  (every entry in entries { @pause_of(numbered(entry.timer)) == entry.cycles })
    and every timer: Timer {
      @pause_of(timer) is none or any entry in entries { entry.timer == timer.number() }
    }
}

pub spec fn EventQueue.is_saved_as(self, state: [u8]) -> Bool {
  save_state.refusal(state, @timer_count()) is none
    and timer_count_in(state) == @timer_count()
    and @matches(state)
}

pub spec fn numbered(number: u32) -> Timer { Timer { index: number } }

spec fn EventQueue.turn_of(self, timer: Timer) -> Turn? { try @deadlines.turns().get(timer.index) }
