// A queue as bytes. A state has a header, the pending timers in firing order, the paused ones by
// number, and then zeros in place of the idle ones. README.md gives the layout in full. It mustn't
// change, since saved files have to stay loadable.
//
// In this file, a `state` is bytes that begin with a save state, and may go on past its end. A
// helper's sizes are in a `require`, and not a `proved require`, since that takes the guards out of
// its loop.

part state_meaning, proofs/save_state

import ./deadlines { Deadlines, idle_suits_any_clock, valid_turns }
import ./eventqueue { LoadError }
import ./delay { Delay }
import ./pauses { Pauses }
import ./turns {
  Turn, is_first, is_renumbering, is_scheduling, pending_count, scheduling_counts_once,
}

// A state begins with one of these, which says whether any of its timers is paused.
const none_paused = "EVQ1"
const some_paused = "EVQ2"

// Where the header's numbers are.
const now_at = 4
const timer_count_at = 8
const pending_count_at = 12
const header_size = 16

// A pending or paused timer, and the cycles that it has left to run.
pub data Entry { timer: u32, cycles: Delay, is_paused: Bool }

const entry_size = 8

// This is added to a paused timer's cycles in the bytes. Otherwise timer 0 with none left would
// look like padding.
const paused_mark: u32 = 1 << 31

// The size of a state with this many timers, which is also where the entry after them would be.
internal fn size_for(entries: u32) -> Size { header_size + entry_size * Int(entries) }

fn read_entry(state: [u8], number: u32) -> Entry {
  require size_for(number) + entry_size <= state.size
  claim result == entry_in(state, number)
  claim never panics

  at = size_for(number)
  (timer, marked) = (state.load_le32(at), state.load_le32(at + 4))
  Entry { timer, cycles: marked % paused_mark, is_paused: marked >= paused_mark }
}

fn write_entry(edit state: [u8], number: u32, entry: Entry) {
  require size_for(number) + entry_size <= state.size
  claim entry_in(state, number) == entry
  claim every earlier in 0..number { entry_in(state, earlier) == entry_in(old state, earlier) }
  claim differs_only_in(state, old state, size_for(number), size_for(number) + entry_size)
  claim never panics

  at = size_for(number)
  state.store_le32(at, entry.timer)
  state.store_le32(at + 4, if entry.is_paused { entry.cycles + paused_mark } else { entry.cycles })
}

// Saving

// A heap only gives its order by being emptied, and a copy of it would allocate. So this takes each
// deadline out as it writes it, and then puts them all back.
internal fn save(edit deadlines: Deadlines, pauses: Pauses, now: u32, edit state: [u8]) {
  spec all = (old deadlines).turns()

  proved require deadlines.is_valid(now), are_apart(all, pauses.cycles_left)
  proved require 16 + 8 * all.size <= state.size
  claim deadlines.is_valid(now) and is_renumbering(deadlines.turns(), all)
  claim refusal(state, all.size) is none
  claim counter_in(state) == now and timer_count_in(state) == all.size
  claim lists_pending(pending_in(state), all, now)
  claim lists_paused(paused_in(state), pauses.cycles_left)
  claim differs_only_in(state, old state, 0, 16 + 8 * all.size)
  claim never panics
  claim terminates

  // No timer is both pending and paused, so the state has room for all the entries.
  proof paused_timers_fit(all, pauses.cycles_left)

  pending = u32(deadlines.size())
  write_pending(edit state, edit deadlines, now, pending)
  spec pending_entries = entries_between(state, 0, pending)
  listed = write_paused(edit state, pending, pauses)
  spec paused_entries = entries_between(state, pending, listed)
  write_frame(edit state, now, u32(pauses.cycles_left.size), pending, listed)
  prove pending_in(state) == pending_entries
  proof padding_ends_the_paused(state, listed)
  prove paused_in(state) == paused_entries
  schedule_pending(edit deadlines, state, now, pending)
  proof one_listing_means_one_order(pending_in(state), deadlines.turns(), all, now)
}

// Empties the heap into the first entries.
fn write_pending(edit state: [u8], edit deadlines: Deadlines, now: u32, pending: u32) {
  spec all = (old deadlines).turns()

  require size_for(pending) <= state.size
  proved require deadlines.is_valid(now), pending == pending_count(all)
  claim deadlines.is_valid(now) and deadlines.turns().size == all.size
  claim every turn in deadlines.turns() { turn is none }
  claim lists_pending(entries_between(state, 0, pending), all, now)
  claim differs_only_in(state, old state, header_size, size_for(pending))
  claim never panics
  claim terminates

  for number in 0..pending {
    invariant deadlines.is_valid(now), pending_count(deadlines.turns()) == pending - number
    invariant differs_only_in(state, old state, header_size, size_for(pending))
    invariant lists_the_earliest(entries_between(state, 0, number), all, deadlines.turns(), now)

    spec left = deadlines.turns()
    spec listed = entries_between(state, 0, number)
    proof valid_turns(deadlines, now)
    deadline = deadlines.first_deadline() else never
    entry = Entry { timer: deadlines.pop(), cycles: deadline -% now, is_paused: false }
    write_entry(edit state, number, entry)
    proof listing_the_first(listed, entry, all, left, now)
    prove entries_between(state, 0, number + 1) == listed + [entry]
  }

  prove every turn in deadlines.turns() { turn is none }
}

// Lists the paused timers after the pending ones, and returns how many entries that makes in all.
fn write_paused(edit state: [u8], pending: u32, pauses: Pauses) -> u32 {
  spec all = pauses.cycles_left

  require pauses.cycles_left.size <= u32.max_value()
  proved require pending + paused_count(all) <= all.size
  proved require 16 + 8 * all.size <= state.size
  claim pending <= result <= all.size
  claim lists_paused(entries_between(state, pending, result), all)
  claim are_by_number(entries_between(state, pending, result))
  claim every number in 0..pending { entry_in(state, number) == entry_in(old state, number) }
  claim differs_only_in(state, old state, size_for(pending), size_for(result))
  claim never panics
  claim terminates

  if not pauses.is_used { return pending }
  var number = pending
  for timer, left in pauses.cycles_left {
    invariant number == pending + paused_count(all[..timer])
    invariant are_by_number(entries_between(state, pending, number))
    invariant lists_paused(entries_between(state, pending, number), all[..timer])

    entry = Entry { timer: u32(timer), cycles: left else continue, is_paused: true }
    write_entry(edit state, number, entry)
    number += 1
  }

  number
}

// Writes what goes around the entries, which is the header and the padding.
fn write_frame(edit state: [u8], now: u32, timer_count: u32, pending: u32, listed: u32) {
  require pending <= listed <= timer_count, size_for(timer_count) <= state.size
  claim has_frame(state, now, timer_count, pending, listed)
  claim every number in 0..listed { entry_in(state, number) == entry_in(old state, number) }
  claim differs_only_in(state, old state, 0, size_for(timer_count))
  claim never panics

  state[..now_at].copy_from(if listed > pending { some_paused } else { none_paused })
  state.store_le32(now_at, now)
  state.store_le32(timer_count_at, timer_count)
  state.store_le32(pending_count_at, pending)
  state[size_for(listed)..size_for(timer_count)].fill(0)
}

// Checking

// Returns the state's size, if it can be loaded. `seen` has an item for each of the queue's timers.
// The pending ones are marked there during the call, and none is marked before it or after it.
internal fn check(state: [u8], edit seen: [Bool]) -> Size fails LoadError {
  proved require every is_seen in seen { not is_seen }
  claim seen == old seen
  claim if fails LoadError(reason) { refusal(state, seen.size) == reason }
  claim if succeeds {
    refusal(state, seen.size) is none and result == size_of(state)
  }

  // `EventQueue.load` passes this on to importers. See "Short claims" in eventqueue.stet.
  claim if succeeds { result <= state.size }
  claim never panics
  claim terminates

  if not state.starts_with(none_paused) and not state.starts_with(some_paused) {
    fail :not_a_save_state
  }

  if state.size < header_size { fail :cut_short }
  timer_count = state.load_le32(timer_count_at)
  size = size_for(timer_count)
  if state.size < size { fail :cut_short }
  if timer_count > seen.size { fail :too_many_timers }

  is_intact = is_body_intact(state, timer_count, edit seen)
  seen.fill(false)
  if not is_intact { fail :damaged }
  size
}

// Goes through the pending timers, the paused ones and the padding, which have to match the header.
fn is_body_intact(state: [u8], timer_count: u32, edit seen: [Bool]) -> Bool {
  require size_for(timer_count) <= state.size, timer_count <= seen.size
  proved require has_letters(state), timer_count == timer_count_in(state)
  proved require every is_seen in seen { not is_seen }
  claim result == is_undamaged(state)
  claim never panics
  claim terminates

  pending = state.load_le32(pending_count_at)
  if pending > timer_count { return false }
  if not are_pending_intact(state, pending, timer_count, edit seen) { return false }
  listed = end_of_paused(state, pending, timer_count, seen) else return false
  state[size_for(listed)..size_for(timer_count)].all(byte => byte == 0)
    and state.starts_with(some_paused) == (listed > pending)
}

fn are_pending_intact(state: [u8], pending: u32, timer_count: u32, edit seen: [Bool]) -> Bool {
  spec entries = pending_in(state)

  require size_for(pending) <= state.size, timer_count <= seen.size
  proved require pending == entries.size, every is_seen in seen { not is_seen }
  claim result == can_be_pending(entries, timer_count)
  claim if result { marks_the_timers(seen, entries) }
  claim never panics
  claim terminates

  var last_cycles: Delay = 0
  for number in 0..pending {
    // The entries so far are intact, and `seen` marks just their timers.
    invariant can_be_pending(entries[..number], timer_count)
    invariant last_cycles == if number == 0 { 0 } else { entries[number - 1].cycles }
    invariant every timer in 0..seen.size {
      seen[timer] == any earlier in 0..number { entries[earlier].timer == timer }
    }

    entry = read_entry(state, number)
    if entry.timer >= timer_count or seen[entry.timer] { return false }
    if entry.is_paused or entry.cycles < last_cycles { return false }
    seen[entry.timer] = true
    last_cycles = entry.cycles
  }

  true
}

// Returns the number of the entry after the paused timers, or none if they aren't intact. They're
// listed by number, which finds a repeat among them, so they needn't be marked in `seen`.
fn end_of_paused(state: [u8], pending: u32, timer_count: u32, seen: [Bool]) -> u32? {
  spec paused = paused_in(state)

  require pending <= timer_count <= seen.size, size_for(timer_count) <= state.size
  proved require pending == pending_in(state).size, timer_count == timer_count_in(state)
  proved require marks_the_timers(seen, pending_in(state))
  claim (result is not none) == can_be_paused(paused, pending_in(state), timer_count)
  claim if result is some(end) { end == pending + paused.size }
  claim never panics
  claim terminates

  var lowest_timer: u32 = 0
  for number in pending..timer_count {
    invariant can_be_paused(paused[..number - pending], pending_in(state), timer_count)
    invariant lowest_timer
      == if number == pending { 0 } else { paused[number - pending - 1].timer + 1 }

    entry = read_entry(state, number)
    if not entry.is_paused { return number }
    if not lowest_timer <= entry.timer < timer_count or seen[entry.timer] { return none }
    lowest_timer = entry.timer + 1
  }

  timer_count
}

// Loading

// Replaces every deadline and pause with those of a state that has passed `check`, and returns its
// counter.
internal fn load(edit deadlines: Deadlines, edit pauses: Pauses, state: [u8]) -> u32 {
  spec timer_count = (old pauses).cycles_left.size

  proved require deadlines.is_sound(), deadlines.turns().size == timer_count
  proved require timer_count <= u32.max_value(), refusal(state, timer_count) is none
  claim result == counter_in(state) and deadlines.is_valid(result)
  claim deadlines.turns().size == timer_count and pauses.cycles_left.size == timer_count
  claim lists_pending(pending_in(state), deadlines.turns(), result)
  claim lists_paused(paused_in(state), pauses.cycles_left)
  claim never panics
  claim terminates

  // The old deadlines go first, since they may have no order on the saved clock.
  for timer in 0..u32(pauses.cycles_left.size) {
    invariant deadlines.is_sound(), deadlines.turns().size == timer_count
    invariant every earlier in 0..timer { deadlines.turns()[earlier] is none }

    _ = deadlines.remove(timer)
  }

  (now, pending) = (state.load_le32(now_at), state.load_le32(pending_count_at))
  schedule_pending(edit deadlines, state, now, pending)
  replace_paused(edit pauses, state, pending, state.load_le32(timer_count_at))
  now
}

// Scheduling them in firing order keeps each tie as it was.
fn schedule_pending(edit deadlines: Deadlines, state: [u8], now: u32, pending: u32) {
  spec entries = pending_in(state)
  spec timer_count = (old deadlines).turns().size

  require size_for(pending) <= state.size
  proved require deadlines.is_sound(), every turn in deadlines.turns() { turn is none }
  proved require pending == entries.size, can_be_pending(entries, timer_count)
  claim deadlines.is_valid(now) and deadlines.turns().size == timer_count
  claim lists_pending(entries, deadlines.turns(), now)
  claim never panics
  claim terminates

  // With nothing pending, the saved clock is as good as the old one.
  proof idle_suits_any_clock(deadlines, now)
  for number in 0..pending {
    invariant deadlines.is_valid(now), deadlines.turns().size == timer_count

    // Just the entries so far are pending, in their order.
    invariant lists_pending(entries[..number], deadlines.turns(), now)

    spec before = deadlines.turns()
    entry = read_entry(state, number)
    deadlines.set(entry.timer, now, entry.cycles)
    proof scheduling_the_next(entries, number, deadlines.turns(), before, now)
  }
}

fn replace_paused(edit pauses: Pauses, state: [u8], pending: u32, saved_timers: u32) {
  spec timer_count = (old pauses).cycles_left.size

  require size_for(saved_timers) <= state.size
  proved require pending == pending_in(state).size, saved_timers == timer_count_in(state)
  proved require refusal(state, timer_count) is none
  claim pauses.cycles_left.size == timer_count
    and lists_paused(paused_in(state), pauses.cycles_left)
  claim never panics
  claim terminates

  pauses.clear()
  for number in pending..saved_timers {
    invariant pauses.cycles_left.size == timer_count, number - pending <= paused_in(state).size
    invariant lists_paused(paused_in(state)[..number - pending], pauses.cycles_left)

    entry = read_entry(state, number)
    if not entry.is_paused { break }
    pauses.set(entry.timer, entry.cycles)
  }
}
