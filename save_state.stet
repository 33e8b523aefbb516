// A queue's counter, deadlines and firing order as bytes. README.md gives the formats, which
// mustn't change, since saved files have to stay loadable. saved_pauses.stet adds paused timers.
//
// In this file, a `state` is bytes that begin with a save state, and may go on past its end.

part saved_pauses, proofs/save_state

import ./deadlines { Deadlines, idle_suits_any_clock, valid_turns }
import ./eventqueue { LoadError }
import ./order { Delay, half_range }
import ./pauses { Pauses }
import ./turns {
  Turn, are_ahead_of, going_idle, is_first, is_renumbering, is_scheduling, pending_count,
  scheduling_counts_once,
}

const magic = "EVQ1"

// Where the header's numbers are.
const now_at = 4
const timer_count_at = 8
const pending_count_at = 12
const header_size = 16

// A timer, as it's listed after the header.
pub data Entry { timer: u32, wait: u32 }

const entry_size = 8

// The size of a state with this many timers, which is also where the entry after them would be.
internal fn size_for(entries: u32) -> Size { header_size + entry_size * Int(entries) }

fn read_entry(state: [u8], number: u32) -> Entry {
  proved require size_for(number) + entry_size <= state.size
  claim result == entry_in(state, number)
  claim never panics

  at = size_for(number)
  Entry { timer: state.load_le32(at), wait: state.load_le32(at + 4) }
}

fn write_entry(edit state: [u8], number: u32, entry: Entry) {
  proved require size_for(number) + entry_size <= state.size
  claim entry_in(state, number) == entry
  claim every earlier in 0..number { entry_in(state, earlier) == entry_in(old state, earlier) }
  claim if number < entries_in(old state).size {
    entries_in(state) == entries_in(old state).with_item_at(number, entry)
  }

  claim differs_only_in(state, old state, size_for(number), size_for(number) + entry_size)
  claim never panics

  at = size_for(number)
  state.store_le32(at, entry.timer)
  state.store_le32(at + 4, entry.wait)
}

// A heap only gives its order by being emptied, and a copy of it would allocate. So this takes each
// deadline out as it writes it, and then puts them all back.
internal fn save(edit deadlines: Deadlines, now: u32, timer_count: u32, edit state: [u8]) {
  spec all = (old deadlines).turns()

  proved require deadlines.is_valid(now), deadlines.turns().size == timer_count
  proved require size_for(timer_count) <= state.size
  claim deadlines.is_valid(now) and is_renumbering(deadlines.turns(), all)
  claim refusal(state, timer_count) is none and paused_in(state).size == 0
  claim counter_in(state) == now and timer_count_in(state) == timer_count
  claim is_listing(entries_in(state), all, now)
  claim differs_only_in(state, old state, 0, size_for(timer_count))
  claim never panics
  claim terminates

  proof valid_turns(deadlines, now)
  pending = u32(deadlines.size())
  write_frame(edit state, now, timer_count, pending)
  spec framed = state
  for number in 0..pending {
    invariant deadlines.is_valid(now), pending_count(deadlines.turns()) == pending - number
    invariant differs_only_in(state, framed, header_size, size_for(pending))
    invariant entries_in(state).size == pending
    invariant lists_the_earliest(entries_in(state)[..number], all, deadlines.turns(), now)

    spec left = deadlines.turns()
    spec listed = entries_in(state)[..number]
    deadline = deadlines.first_deadline() else never
    entry = Entry { timer: deadlines.pop(), wait: deadline -% now }
    write_entry(edit state, number, entry)
    proof listing_the_first(listed, entry, all, left, now)
    prove entries_in(state)[..number + 1] == listed + [entry]
  }

  prove every turn in deadlines.turns() { turn is none }
  prove is_listing(entries_in(state), all, now)
  prove has_frame(state, now, timer_count, pending)
  proof a_listing_is_possible(entries_in(state), all, now)
  schedule_entries(edit deadlines, state)
  proof one_listing_means_one_order(entries_in(state), deadlines.turns(), all, now)
}

// Writes all of a state but its entries.
fn write_frame(edit state: [u8], now: u32, timer_count: u32, pending: u32) {
  proved require pending <= timer_count, size_for(timer_count) <= state.size
  claim has_frame(state, now, timer_count, pending)
  claim differs_only_in(state, old state, 0, size_for(timer_count))
  claim never panics

  state[..magic.size].copy_from(magic)
  state.store_le32(now_at, now)
  state.store_le32(timer_count_at, timer_count)
  state.store_le32(pending_count_at, pending)
  state[size_for(pending)..size_for(timer_count)].fill(0)
}

// Returns the state's size, if it can be loaded. `seen` has an item for each of the queue's timers.
// They're all false before the call and after it.
internal fn check(state: [u8], edit seen: [Bool]) -> Size fails LoadError {
  proved require every is_seen in seen { not is_seen }
  claim seen == old seen
  claim if fails LoadError(reason) { refusal(state, seen.size) == reason }
  claim if succeeds {
    refusal(state, seen.size) is none and result == size_of(state)
  }

  // The short claim on `EventQueue.load` needs one here too.
  claim if succeeds { result <= state.size }
  claim never panics
  claim terminates

  has_paused = state.starts_with(paused_magic)
  if not has_paused and not state.starts_with(magic) { fail :not_a_save_state }
  if state.size < header_size { fail :cut_short }
  timer_count = state.load_le32(timer_count_at)
  size = size_for(timer_count)
  if state.size < size { fail :cut_short }
  if timer_count > seen.size { fail :too_many_timers }

  pending = state.load_le32(pending_count_at)
  if pending > timer_count { fail :damaged }
  if not has_paused and state[size_for(pending)..size].any(byte => byte != 0) { fail :damaged }
  is_intact = are_entries_intact(state, pending, timer_count, edit seen)
    and (not has_paused or are_paused_intact(state, pending, timer_count, seen))
  seen.fill(false)
  if not is_intact { fail :damaged }
  size
}

fn are_entries_intact(state: [u8], pending: u32, timer_count: u32, edit seen: [Bool]) -> Bool {
  spec entries = entries_in(state)

  proved require pending == entries.size, size_for(pending) <= state.size, timer_count <= seen.size
  proved require every is_seen in seen { not is_seen }
  claim result == are_possible(entries, timer_count)
  claim if result { marks_the_timers(seen, entries) }
  claim never panics
  claim terminates

  var last_wait: u32 = 0
  for number in 0..pending {
    // The entries so far are intact, and `seen` marks just their timers.
    invariant are_possible(entries[..number], timer_count)
    invariant last_wait == if number == 0 { 0 } else { entries[number - 1].wait }
    invariant every timer in 0..seen.size {
      seen[timer] == any earlier in 0..number { entries[earlier].timer == timer }
    }

    entry = read_entry(state, number)
    if entry.timer >= timer_count or seen[entry.timer] { return false }
    if not last_wait <= entry.wait < half_range { return false }
    seen[entry.timer] = true
    last_wait = entry.wait
  }

  true
}

// Replaces every deadline with those of a state that has passed `check`, and returns its counter.
internal fn load(edit deadlines: Deadlines, timer_count: u32, state: [u8]) -> u32 {
  proved require deadlines.is_sound(), deadlines.turns().size == timer_count
  proved require refusal(state, timer_count) is none
  claim result == counter_in(state) and deadlines.is_valid(result)
  claim deadlines.turns().size == timer_count
  claim is_listing(entries_in(state), deadlines.turns(), result)
  claim never panics
  claim terminates

  // The old deadlines go first, since they may have no order on the saved clock.
  for timer in 0..timer_count {
    invariant deadlines.is_sound(), deadlines.turns().size == timer_count
    invariant every earlier in 0..timer { deadlines.turns()[earlier] is none }

    _ = deadlines.remove(timer)
  }

  schedule_entries(edit deadlines, state)
  state.load_le32(now_at)
}

// Scheduling them in firing order keeps each tie as it was.
fn schedule_entries(edit deadlines: Deadlines, state: [u8]) {
  spec entries = entries_in(state)
  spec timer_count = (old deadlines).turns().size

  proved require deadlines.is_sound(), every turn in deadlines.turns() { turn is none }
  proved require 16 + 8 * entries.size <= state.size, are_possible(entries, timer_count)
  claim deadlines.is_valid(counter_in(state)) and deadlines.turns().size == timer_count
  claim is_listing(entries, deadlines.turns(), counter_in(state))
  claim never panics
  claim terminates

  now = state.load_le32(now_at)

  // With nothing pending, the saved clock is as good as the old one.
  proof idle_suits_any_clock(deadlines, now)
  for number in 0..state.load_le32(pending_count_at) {
    invariant deadlines.is_valid(now), deadlines.turns().size == timer_count

    // Just the entries so far are pending, in their order.
    invariant is_listing(entries[..number], deadlines.turns(), now)

    spec before = deadlines.turns()
    entry = read_entry(state, number)
    deadlines.set(entry.timer, now, entry.wait)
    proof scheduling_the_next(entries, number, deadlines.turns(), before, now)
  }
}

// What the bytes mean. This repeats the format's numbers, so that a slip in the code's constants
// can't change the claims too.

spec fn number_at(state: [u8], at: Int) -> u32 { state.le32(at) else 0 }

pub spec fn counter_in(state: [u8]) -> u32 { number_at(state, 4) }

pub spec fn timer_count_in(state: [u8]) -> Int { number_at(state, 8) }

pub spec fn size_of(state: [u8]) -> Int { 16 + 8 * timer_count_in(state) }

pub spec fn entries_in(state: [u8]) -> [Entry] {
  opaque

  claim result.size == number_at(state, 12)
  claim every number in 0..result.size { result[number] == entry_in(state, number) }

  range_list(0, number_at(state, 12)).map(number => entry_in(state, number))
}

spec fn entry_in(state: [u8], number: Int) -> Entry {
  Entry { timer: number_at(state, 16 + 8 * number), wait: number_at(state, 20 + 8 * number) }
}

spec fn has_magic(state: [u8]) -> Bool {
  state.size >= 4
    and state[0] == 'E'
    and state[1] == 'V'
    and state[2] == 'Q'
    and state[3] is '1' | '2'
}

// Why a queue with this many timers can't load the state, or none if it can.
pub spec fn refusal(state: [u8], timer_count: Int) -> LoadError? {
  if not has_magic(state) { return :not_a_save_state }
  if state.size < 16 or state.size < size_of(state) { return :cut_short }
  if timer_count_in(state) > timer_count { return :too_many_timers }
  if is_undamaged(state) { none } else { :damaged }
}

spec fn is_undamaged(state: [u8]) -> Bool {
  is_padded(state, entries_in(state).size + paused_in(state).size)
    and are_possible(entries_in(state), timer_count_in(state))
    and can_be_paused(paused_in(state), entries_in(state), timer_count_in(state))
    and (state.get(3) == '2') == (paused_in(state).size > 0)
}

// There are only zeros after this many entries.
spec fn is_padded(state: [u8], listed: Int) -> Bool {
  end = 16 + 8 * listed
  0 <= end <= size_of(state) <= state.size and every at in end..size_of(state) { state[at] == 0 }
}

spec fn are_possible(entries: [Entry], timer_count: Int) -> Bool {
  every at, entry in entries {
    entry.timer < timer_count and entry.wait < 1 << 31 and every earlier in 0..at {
      entries[earlier].timer != entry.timer and entries[earlier].wait <= entry.wait
    }
  }
}

// The entries are exactly the pending timers, in firing order.
pub spec fn is_listing(entries: [Entry], turns: [Turn?], now: u32) -> Bool {
  are_in_order(entries, turns, now)
    and pending_count(turns) == entries.size
    and every timer in 0..turns.size {
      turns[timer] is none or any entry in entries { entry.timer == timer }
    }
}

// Each entry is a pending timer with that wait, and fires after those that are listed before it.
spec fn are_in_order(entries: [Entry], turns: [Turn?], now: u32) -> Bool {
  (every entry in entries { entry.timer < turns.size }) and every at, entry in entries {
    turns[entry.timer] is some(turn) and turn.wait(now) == entry.wait and every earlier in 0..at {
      turns[entries[earlier].timer] is some(first) and first.is_before(turn, now)
    }
  }
}

pub spec fn differs_only_in(after: [u8], before: [u8], start: Int, end: Int) -> Bool {
  after.size == before.size
    and every at in 0..after.size { start <= at < end or after[at] == before[at] }
}
