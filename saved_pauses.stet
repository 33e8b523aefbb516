// The paused timers in a save state. They're listed where EVQ1 has its padding, so a state's size
// doesn't depend on them, and the state is then marked as EVQ2.

part of save_state

const paused_magic = "EVQ2"

// This is added to a paused timer's cycles. Otherwise timer 0 with none left would look like
// padding.
const paused_mark = 1 << 31

// Adds the paused timers to a state that `save` has just written. With none, it stays EVQ1.
internal fn add_paused(cycles_left: [Delay?], edit state: [u8]) {
  proved require refusal(state, cycles_left.size) is none, paused_in(state).size == 0
  proved require timer_count_in(state) == cycles_left.size
  proved require entries_in(state).size + paused_count(cycles_left) <= cycles_left.size
  proved require every entry in entries_in(state) { cycles_left[entry.timer] is none }
  claim refusal(state, cycles_left.size) is none and lists_paused(paused_in(state), cycles_left)
  claim counter_in(state) == counter_in(old state) and timer_count_in(state) == cycles_left.size
  claim entries_in(state) == entries_in(old state)
  claim differs_only_in(state, old state, 0, size_of(old state))
  claim never panics
  claim terminates

  pending = state.load_le32(pending_count_at)
  var number = pending
  spec var listed: List<Entry> = []
  for timer, cycles in cycles_left {
    invariant number == pending + listed.size, listed.size == paused_count(cycles_left[..timer])
    invariant differs_only_in(state, old state, size_for(pending), size_for(number))
    invariant has_marked(state, pending, listed)
    invariant are_by_number(listed), lists_paused(listed, cycles_left[..timer])

    left = cycles else continue
    write_entry(edit state, number, Entry { timer: u32(timer), wait: left + paused_mark })
    spec listed += [Entry { timer: u32(timer), wait: left }]
    number += 1
  }

  if number > pending { state[..paused_magic.size].copy_from(paused_magic) }
  prove entries_in(state) == entries_in(old state)
  proof padding_ends_the_paused(state, listed)
}

// Checks all that follows an EVQ2 state's pending timers.
fn are_paused_intact(state: [u8], pending: u32, timer_count: u32, is_pending: [Bool]) -> Bool {
  spec paused = paused_in(state)

  proved require pending == entries_in(state).size, timer_count == timer_count_in(state)
  proved require pending <= timer_count <= is_pending.size, size_of(state) <= state.size
  proved require marks_the_timers(is_pending, entries_in(state))
  claim result
    == (paused.size > 0
      and can_be_paused(paused, entries_in(state), timer_count)
      and is_padded(state, pending + paused.size))
  claim never panics
  claim terminates

  var number = pending, lowest_timer: u32 = 0
  while number < timer_count {
    invariant can_be_paused(paused[..number - pending], entries_in(state), timer_count)
    invariant lowest_timer
      == if number == pending { 0 } else { paused[number - pending - 1].timer + 1 }
    decreases timer_count - number

    entry = read_entry(state, number)
    if entry.wait < paused_mark { break }
    if not lowest_timer <= entry.timer < timer_count or is_pending[entry.timer] { return false }
    lowest_timer = entry.timer + 1
    number += 1
  }

  number > pending and state[size_for(number)..size_for(timer_count)].all(byte => byte == 0)
}

// Replaces the paused timers with those of a state that has passed `check`.
internal fn load_paused(edit paused: Pauses, state: [u8]) {
  spec timer_count = (old paused).cycles_left.size
  spec pending = entries_in(state).size

  proved require refusal(state, timer_count) is none
  claim paused.cycles_left.size == timer_count
    and lists_paused(paused_in(state), paused.cycles_left)
  claim never panics
  claim terminates

  paused.clear()
  for number in state.load_le32(pending_count_at)..state.load_le32(timer_count_at) {
    invariant paused.cycles_left.size == timer_count, number - pending <= paused_in(state).size
    invariant lists_paused(paused_in(state)[..number - pending], paused.cycles_left)

    entry = read_entry(state, number)
    if entry.wait < paused_mark { break }
    paused.set(entry.timer, entry.wait - paused_mark)
  }
}

// What the bytes mean. As in save_state.stet, this repeats the format's numbers.

// The marked entries that follow the pending ones, each with its cycles left as its wait.
pub spec fn paused_in(state: [u8]) -> [Entry] {
  opaque

  spec pending = entries_in(state).size

  claim result.size == marks_end(state, pending) - pending and has_marked(state, pending, result)

  start = entries_in(state).size
  range_list(start, marks_end(state, start)).map(number => {
    entry = entry_in(state, number)
    Entry { ..entry, wait: u32.wrap(entry.wait - (1 << 31)) }
  })
}

// The first entry from `start` on that has no mark, or that's past the state's last.
spec fn marks_end(state: [u8], start: Int) -> Int {
  decreases timer_count_in(state) - start
  claim start <= result <= max(start, timer_count_in(state))
  claim every number in start..result { entry_in(state, number).wait >= 1 << 31 }
  claim result >= timer_count_in(state) or entry_in(state, result).wait < 1 << 31

  if start >= timer_count_in(state) or entry_in(state, start).wait < 1 << 31 { return start }
  marks_end(state, start + 1)
}

// From `start` on, the state has these entries, with 2^31 added to each wait.
spec fn has_marked(state: [u8], start: Int, paused: [Entry]) -> Bool {
  every at, entry in paused {
    marked = entry_in(state, start + at)
    marked.timer == entry.timer and marked.wait == entry.wait + (1 << 31)
  }
}

spec fn can_be_paused(paused: [Entry], pending: [Entry], timer_count: Int) -> Bool {
  are_by_number(paused) and every entry in paused {
    entry.timer < timer_count and every other in pending { other.timer != entry.timer }
  }
}

pub spec fn are_by_number(entries: [Entry]) -> Bool {
  every at, entry in entries {
    every earlier in 0..at { entries[earlier].timer < entry.timer }
  }
}

// The entries are exactly the paused timers, with the cycles that they have left.
spec fn lists_paused(entries: [Entry], cycles_left: [Delay?]) -> Bool {
  (every entry in entries {
    entry.timer < cycles_left.size and cycles_left[entry.timer] is some(left) and left == entry.wait
  })
    and every timer in 0..cycles_left.size {
      cycles_left[timer] is none or any entry in entries { entry.timer == timer }
    }
}
