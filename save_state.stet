// A queue's counter, deadlines and firing order as bytes. README.md gives the format, which mustn't
// change, since saved files have to stay loadable.
//
// In this file, a `state` is bytes that begin with a save state, and may go on past its end.

import ./deadlines { Deadlines }
import ./order { half_range }

// Why a load was refused. It's the first of these that applies.
pub type LoadError =
  // EVQ1 isn't at the offset, or the offset is outside the buffer.
  | not_a_save_state
  // The buffer ends before the state does.
  | cut_short
  // The state has more timers than the queue.
  | too_many_timers
  // No queue could have saved it.
  | damaged

LoadError is Shown {
  fn text(self) -> Text {
    match self {
      :not_a_save_state => "there's no save state at that offset"
      :cut_short => "the save state is cut short"
      :too_many_timers => "the save state has more timers than this queue"
      :damaged => "the save state is damaged"
    }
  }
}

const magic = "EVQ1"

// Where the header's numbers are.
const now_at = 4
const timer_count_at = 8
const pending_count_at = 12
const header_size = 16

// A pending timer, as it's listed after the header.
data Entry { timer: u32, wait: u32 }

const entry_size = 8

// The size of a state with this many timers, which is also where the entry after them would be.
internal fn size_for(entries: u32) -> Size { header_size + entry_size * Int(entries) }

fn read_entry(state: [u8], number: u32) -> Entry {
  at = size_for(number)
  Entry { timer: state.load_le32(at), wait: state.load_le32(at + 4) }
}

fn write_entry(edit state: [u8], number: u32, entry: Entry) {
  at = size_for(number)
  state.store_le32(at, entry.timer)
  state.store_le32(at + 4, entry.wait)
}

// A heap only gives its order by being emptied, and a copy of it would allocate. So this takes each
// deadline out as it writes it, and then puts them all back.
internal fn save(edit deadlines: Deadlines, now: u32, timer_count: u32, edit state: [u8]) {
  pending = u32(deadlines.size())
  state[..magic.size].copy_from(magic)
  state.store_le32(now_at, now)
  state.store_le32(timer_count_at, timer_count)
  state.store_le32(pending_count_at, pending)
  state[size_for(pending)..size_for(timer_count)].fill(0)
  for number in 0..pending {
    deadline = deadlines.first_deadline() else never
    write_entry(edit state, number, Entry { timer: deadlines.pop(), wait: deadline -% now })
  }

  schedule_entries(edit deadlines, state)
}

// Returns the state's size, if it can be loaded. `seen` has an item for each of the queue's timers.
// They're all false before the call and after it.
internal fn check(state: [u8], edit seen: [Bool]) -> Size fails LoadError {
  if not state.starts_with(magic) { fail :not_a_save_state }
  if state.size < header_size { fail :cut_short }
  timer_count = state.load_le32(timer_count_at)
  size = size_for(timer_count)
  if state.size < size { fail :cut_short }
  if timer_count > seen.size { fail :too_many_timers }

  pending = state.load_le32(pending_count_at)
  if pending > timer_count { fail :damaged }
  if state[size_for(pending)..size].any(byte => byte != 0) { fail :damaged }
  is_intact = are_entries_intact(state, pending, timer_count, edit seen)
  seen.fill(false)
  if not is_intact { fail :damaged }
  size
}

fn are_entries_intact(state: [u8], pending: u32, timer_count: u32, edit seen: [Bool]) -> Bool {
  var last_wait: u32 = 0
  for number in 0..pending {
    entry = read_entry(state, number)
    if entry.timer >= timer_count or seen[entry.timer] { return false }
    if not last_wait <= entry.wait < half_range { return false }
    seen[entry.timer] = true
    last_wait = entry.wait
  }

  true
}

// Replaces every deadline with those of a state that has passed `check`, and returns its counter.
internal fn load(edit deadlines: Deadlines, timer_count: u32, state: [u8]) -> u32 {
  // The old deadlines go first, since they may have no order on the saved clock.
  for timer in 0..timer_count { _ = deadlines.remove(timer) }
  schedule_entries(edit deadlines, state)
  state.load_le32(now_at)
}

// Scheduling them in firing order keeps each tie as it was.
fn schedule_entries(edit deadlines: Deadlines, state: [u8]) {
  now = state.load_le32(now_at)
  for number in 0..state.load_le32(pending_count_at) {
    entry = read_entry(state, number)
    deadlines.set(entry.timer, now, entry.wait)
  }
}
