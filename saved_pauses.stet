// The paused timers in a save state. They're listed where EVQ1 has its padding, so a state's size
// doesn't depend on them, and the state is then marked as EVQ2.

part of save_state

const paused_magic = "EVQ2"

// This is added to a paused timer's cycles. Otherwise timer 0 with none left would look like
// padding.
const paused_mark = 1 << 31

// Adds the paused timers to a state that `save` has just written. With none, it stays EVQ1.
internal fn add_paused(cycles_left: [Delay?], edit state: [u8]) {
  pending = state.load_le32(pending_count_at)
  var number = pending
  for timer, cycles in cycles_left {
    left = cycles else continue
    write_entry(edit state, number, Entry { timer: u32(timer), wait: left + paused_mark })
    number += 1
  }

  if number > pending { state[..paused_magic.size].copy_from(paused_magic) }
}

// Checks all that follows an EVQ2 state's pending timers.
fn are_paused_intact(state: [u8], pending: u32, timer_count: u32, is_pending: [Bool]) -> Bool {
  var number = pending, lowest_timer: u32 = 0
  while number < timer_count {
    entry = read_entry(state, number)
    if entry.wait < paused_mark { break }
    if not lowest_timer <= entry.timer < timer_count or is_pending[entry.timer] { return false }
    lowest_timer = entry.timer + 1
    number += 1
  }

  number > pending and state[size_for(number)..size_for(timer_count)].all(byte => byte == 0)
}

// Replaces the paused timers with those of a state that has passed `check`.
internal fn load_paused(edit paused: Pauses, state: [u8]) {
  paused.clear()
  for number in state.load_le32(pending_count_at)..state.load_le32(timer_count_at) {
    entry = read_entry(state, number)
    if entry.wait < paused_mark { break }
    paused.set(entry.timer, entry.wait - paused_mark)
  }
}
