// What a save state's bytes mean, in the words that the claims use. This repeats the format's
// numbers, so that a slip in the code's constants can't change the claims too. Nothing here is
// compiled.

part of save_state

// The layout

spec fn number_at(state: [u8], at: Int) -> u32 { state.le32(at) else 0 }

spec fn has_letters(state: [u8]) -> Bool {
  state.size >= 4
    and state[0] == 'E'
    and state[1] == 'V'
    and state[2] == 'Q'
    and state[3] is '1' | '2'
}

pub spec fn counter_in(state: [u8]) -> u32 { number_at(state, 4) }

pub spec fn timer_count_in(state: [u8]) -> Int { number_at(state, 8) }

pub spec fn size_of(state: [u8]) -> Int { 16 + 8 * timer_count_in(state) }

spec fn entry_in(state: [u8], number: Int) -> Entry {
  marked = number_at(state, 20 + 8 * number)
  Entry {
    timer: number_at(state, 16 + 8 * number),
    cycles: marked % (1 << 31),
    is_paused: marked >= 1 << 31,
  }
}

spec fn entries_between(state: [u8], start: Int, end: Int) -> [Entry] {
  opaque

  claim result.size == max(end - start, 0)
  claim every at in 0..result.size { result[at] == entry_in(state, start + at) }

  range_list(start, end).map(number => entry_in(state, number))
}

// The entries that the header says are pending.
pub spec fn pending_in(state: [u8]) -> [Entry] { entries_between(state, 0, number_at(state, 12)) }

// The paused entries that follow those.
pub spec fn paused_in(state: [u8]) -> [Entry] {
  start = pending_in(state).size
  entries_between(state, start, first_unpaused(state, start))
}

// The first entry from `start` on that isn't paused, or that's past the state's last.
spec fn first_unpaused(state: [u8], start: Int) -> Int {
  decreases timer_count_in(state) - start
  claim start <= result <= max(start, timer_count_in(state))
  claim every number in start..result { entry_in(state, number).is_paused }
  claim result >= timer_count_in(state) or not entry_in(state, result).is_paused

  if start >= timer_count_in(state) or not entry_in(state, start).is_paused { return start }
  first_unpaused(state, start + 1)
}

// There are only zeros after this many entries.
spec fn is_padded(state: [u8], listed: Int) -> Bool {
  end = 16 + 8 * listed
  0 <= end <= size_of(state) <= state.size and every at in end..size_of(state) { state[at] == 0 }
}

// Which states can be loaded

// Why a queue with this many timers can't load the state, or none if it can.
pub spec fn refusal(state: [u8], timer_count: Int) -> LoadError? {
  if not has_letters(state) { return :not_a_save_state }
  if state.size < 16 or state.size < size_of(state) { return :cut_short }
  if timer_count_in(state) > timer_count { return :too_many_timers }
  if is_undamaged(state) { none } else { :damaged }
}

spec fn is_undamaged(state: [u8]) -> Bool {
  is_padded(state, pending_in(state).size + paused_in(state).size)
    and can_be_pending(pending_in(state), timer_count_in(state))
    and can_be_paused(paused_in(state), pending_in(state), timer_count_in(state))
    and (state.get(3) == '2') == (paused_in(state).size > 0)
}

spec fn can_be_pending(entries: [Entry], timer_count: Int) -> Bool {
  every at, entry in entries {
    entry.timer < timer_count and not entry.is_paused and every earlier in 0..at {
      entries[earlier].timer != entry.timer and entries[earlier].cycles <= entry.cycles
    }
  }
}

spec fn can_be_paused(paused: [Entry], pending: [Entry], timer_count: Int) -> Bool {
  are_by_number(paused) and every entry in paused {
    entry.timer < timer_count and every other in pending { other.timer != entry.timer }
  }
}

pub spec fn are_by_number(entries: [Entry]) -> Bool {
  every at, entry in entries {
    every earlier in 0..at { entries[earlier].timer < entry.timer }
  }
}

// What a state says of a queue

// The entries are exactly the pending timers, in firing order.
spec fn lists_pending(entries: [Entry], turns: [Turn?], now: u32) -> Bool {
  are_in_order(entries, turns, now)
    and pending_count(turns) == entries.size
    and every timer in 0..turns.size {
      turns[timer] is none or any entry in entries { entry.timer == timer }
    }
}

// Each entry is a timer that's due in that many cycles, and fires after those listed before it.
spec fn are_in_order(entries: [Entry], turns: [Turn?], now: u32) -> Bool {
  (every entry in entries { entry.timer < turns.size and not entry.is_paused })
    and every at, entry in entries {
      turns[entry.timer] is some(turn)
        and turn.wait(now) == entry.cycles
        and every earlier in 0..at {
          turns[entries[earlier].timer] is some(first) and first.is_before(turn, now)
        }
    }
}

// The entries are exactly the paused timers, with the cycles that they have left.
spec fn lists_paused(entries: [Entry], cycles_left: [Delay?]) -> Bool {
  (every entry in entries {
    entry.is_paused
      and entry.timer < cycles_left.size
      and cycles_left[entry.timer] is some(left)
      and left == entry.cycles
  })
    and every timer in 0..cycles_left.size {
      cycles_left[timer] is none or any entry in entries { entry.timer == timer }
    }
}

pub spec fn differs_only_in(after: [u8], before: [u8], start: Int, end: Int) -> Bool {
  after.size == before.size
    and every at in 0..after.size { start <= at < end or after[at] == before[at] }
}
