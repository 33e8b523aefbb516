// A queue's counter, deadlines and firing order as bytes. README.md gives the format, which mustn't
// change, since saved files have to stay loadable.
//
// In this file, a `state` is bytes that begin with a save state, and may go on past its end.

import ./deadlines { Deadlines }

const magic = "EVQ1"

// Where the header's numbers are.
const now_at = 4
const timer_count_at = 8
const pending_count_at = 12
const header_size = 16

// A pending timer, as it's listed after the header.
data Entry { timer: u32, wait: u32 }

const entry_size = 8

// The size of a state with this many timers, which is also where the entry after them would be.
internal fn size_for(entries: u32) -> Size { header_size + entry_size * Int(entries) }

fn read_entry(state: [u8], number: u32) -> Entry {
  at = size_for(number)
  Entry { timer: state.load_le32(at), wait: state.load_le32(at + 4) }
}

fn write_entry(edit state: [u8], number: u32, entry: Entry) {
  at = size_for(number)
  state.store_le32(at, entry.timer)
  state.store_le32(at + 4, entry.wait)
}

// A heap only gives its order by being emptied, and a copy of it would allocate. So this takes each
// deadline out as it writes it, and then puts them all back.
internal fn save(edit deadlines: Deadlines, now: u32, timer_count: u32, edit state: [u8]) {
  pending = u32(deadlines.size())
  state[..magic.size].copy_from(magic)
  state.store_le32(now_at, now)
  state.store_le32(timer_count_at, timer_count)
  state.store_le32(pending_count_at, pending)
  state[size_for(pending)..size_for(timer_count)].fill(0)
  for number in 0..pending {
    deadline = deadlines.first_deadline() else never
    write_entry(edit state, number, Entry { timer: deadlines.pop(), wait: deadline -% now })
  }

  schedule_entries(edit deadlines, state)
}

// Scheduling them in firing order keeps each tie as it was.
fn schedule_entries(edit deadlines: Deadlines, state: [u8]) {
  now = state.load_le32(now_at)
  for number in 0..state.load_le32(pending_count_at) {
    entry = read_entry(state, number)
    deadlines.set(entry.timer, now, entry.wait)
  }
}
