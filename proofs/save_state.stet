// What's true of a state while it's written or read, and the lemmas about it.

part of save_state

// All of the state is right but its entries.
spec fn has_frame(state: [u8], now: u32, timer_count: Int, pending: Int, listed: Int) -> Bool {
  has_letters(state)
    and (state[3] == '2') == (listed > pending)
    and counter_in(state) == now
    and timer_count_in(state) == timer_count
    and pending_in(state).size == pending
    and is_padded(state, listed)
}

// The earliest of `all` have been listed, in order, and the rest are `left`.
spec fn lists_the_earliest(entries: [Entry], all: [Turn?], left: [Turn?], now: u32) -> Bool {
  left.size == all.size
    and are_in_order(entries, all, now)
    and (every timer in 0..all.size {
      left[timer] == all[timer]
        or (left[timer] is none and any entry in entries { entry.timer == timer })
    })
    and every entry in entries {
      all[entry.timer] is some(turn) and every timer in 0..all.size {
        if left[timer] is some(later) { turn.is_before(later, now) }
      }
    }
}

proof fn listing_the_first(entries: [Entry], entry: Entry, all: [Turn?], left: [Turn?], now: u32) {
  require lists_the_earliest(entries, all, left, now), is_first(left, entry.timer, now)
  require left[entry.timer]?.wait(now) == entry.cycles, not entry.is_paused
  claim lists_the_earliest(entries + [entry], all, left.with_item_at(entry.timer, none), now)
}

proof fn scheduling_the_next(
  entries: [Entry],
  number: Int,
  after: [Turn?],
  before: [Turn?],
  now: u32,
) {
  require 0 <= number < entries.size, can_be_pending(entries, before.size)
  require lists_pending(entries[..number], before, now)

  entry = entries[number]

  require is_scheduling(after, before, entry.timer, now +% entry.cycles)

  claim lists_pending(entries[..number + 1], after, now)

  scheduling_counts_once(after, before, entry.timer, now +% entry.cycles)
}

proof fn one_listing_means_one_order(entries: [Entry], a: [Turn?], b: [Turn?], now: u32) {
  require a.size == b.size, lists_pending(entries, a, now), lists_pending(entries, b, now)
  claim is_renumbering(a, b)
}

spec fn marks_the_timers(marks: [Bool], entries: [Entry]) -> Bool {
  every timer in 0..marks.size {
    marks[timer] == any entry in entries { entry.timer == timer }
  }
}

spec fn paused_count(cycles_left: [Delay?]) -> Int { cycles_left.count(left => left is not none) }

// No timer is both pending and paused.
spec fn are_apart(turns: [Turn?], cycles_left: [Delay?]) -> Bool {
  cycles_left.size == turns.size
    and every timer in 0..turns.size { cycles_left[timer] is none or turns[timer] is none }
}

proof fn paused_timers_fit(turns: [Turn?], cycles_left: [Delay?]) {
  require are_apart(turns, cycles_left)
  claim pending_count(turns) + paused_count(cycles_left) <= turns.size

  if turns.size > 0 {
    paused_timers_fit(turns[..turns.size - 1], cycles_left[..turns.size - 1])
  }
}

proof fn padding_ends_the_paused(state: [u8], listed: Int) {
  pending = pending_in(state).size

  require pending <= listed, is_padded(state, listed)
  require every entry in entries_between(state, pending, listed) { entry.is_paused }

  claim paused_in(state) == entries_between(state, pending, listed)
}

internal proof fn one_order_by_number(a: [Entry], b: [Entry]) {
  require are_by_number(a), are_by_number(b)
  require (every entry in a { b.has(entry) }), every entry in b { a.has(entry) }
  decreases a.size
  claim a == b

  if a.size > 0 {
    // Both end with the highest number.
    prove b.has(a[a.size - 1]) and a.has(b[b.size - 1])
    one_order_by_number(a[..a.size - 1], b[..b.size - 1])
  }
}

// The format has no slack, so what a state says decides every byte of it.
internal proof fn same_contents_mean_same_bytes(a: [u8], b: [u8], timer_count: Int) {
  require refusal(a, timer_count) is none, refusal(b, timer_count) is none
  require a.size == size_of(a), b.size == size_of(b), a.size == b.size
  require counter_in(a) == counter_in(b), pending_in(a) == pending_in(b)
  require paused_in(a) == paused_in(b)
  claim a == b

  pending = pending_in(a).size
  listed = pending + paused_in(a).size
  prove every number in 0..listed { entry_in(a, number) == entry_in(b, number) }

  end = 16 + 8 * listed
  prove every at in 4..end { a[at] == b[at] } by {
    prove at < 16 or entry_in(a, (at - 16) / 8) == entry_in(b, (at - 16) / 8)
  }
}
