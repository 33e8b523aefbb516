// The spec's own model: a list in the order of scheduling, scanned from the start, with a clock
// that never wraps. It shares no code with the package.

data Pending { event: Int, cycle: i128 }

// `paused` gives the cycles that each paused event has left.
pub type PlainList { pub readonly now: i128, pending: List<Pending>, paused: Map<Int, Int> }

pub fn PlainList.new(start: i128) -> PlainList {
  PlainList { now: start, pending: [], paused: Map() }
}

// Returns false if the deadline is refused.
pub fn PlainList.schedule(edit self, event: Int, cycle: i128) -> Bool {
  if cycle < @now or cycle - @now >= 2_147_483_648 { return false }
  _ = @cancel(event)
  @pending.push(Pending { event, cycle })
  true
}

pub fn PlainList.cancel(edit self, event: Int) -> Bool {
  _ = @paused.swap_remove(event)
  at = @pending.find_where(entry => entry.event == event) else return false
  _ = @pending.remove(at)
  true
}

pub fn PlainList.pause(edit self, event: Int) -> Bool {
  at = @pending.find_where(entry => entry.event == event) else return false
  @paused[event] = Int(@pending.remove(at).cycle - @now)
  true
}

pub fn PlainList.resume(edit self, event: Int) -> Bool {
  left = @paused.swap_remove(event) else return false
  @pending.push(Pending { event, cycle: @now + left })
  true
}

pub fn PlainList.paused_cycles_left(self, event: Int) -> Int? { @paused.get(event) }

// Fires the next event that's due by `end`. If there's none, the clock goes to `end`.
pub fn PlainList.fire_by(edit self, end: i128) -> Int? {
  if @earliest() is some(at) and @pending[at].cycle <= end {
    fired = @pending.remove(at)
    @now = fired.cycle
    return fired.event
  }

  @now = end
  none
}

fn PlainList.earliest(self) -> Int? {
  if @pending.is_empty() { return none }
  var best = 0
  for at, entry in @pending {
    if entry.cycle < @pending[best].cycle { best = at }
  }

  best
}

pub fn PlainList.cycles_until(self, event: Int) -> Int? {
  entry = try @pending.first_where(entry => entry.event == event)
  Int(entry.cycle - @now)
}

pub fn PlainList.cycles_until_next(self) -> Int? { Int(@pending[try @earliest()].cycle - @now) }

pub fn PlainList.pending_count(self) -> Int { @pending.size }

// The bytes that a queue with this many timers should save, if each event is its timer's number.
pub fn PlainList.save(self, timer_count: Int) -> List<u8> {
  letters = if @paused.is_empty() { "EVQ1" } else { "EVQ2" }
  var bytes = copy letters.bytes
  for number in [u32.wrap(@now), u32(timer_count), u32(@pending.size)] { bytes.put_le32(number) }
  for entry in @pending.sorted_by(entry => entry.cycle) {
    bytes.put_le32(u32(entry.event))
    bytes.put_le32(u32(entry.cycle - @now))
  }

  for entry in @paused.entry_list().sorted_by(entry => entry.key) {
    bytes.put_le32(u32(entry.key))
    bytes.put_le32(u32(2_147_483_648 + entry.value))
  }

  bytes + List.filled(8 * (timer_count - @pending.size - @paused.size), u8(0))
}

// Returns the offset after the state, or else the name of the reason for refusing it. A state is
// damaged unless scheduling its entries gives a list that saves the very same bytes.
pub fn PlainList.load(edit self, timer_count: Int, buffer: [u8], offset: Int) -> Text {
  if offset < 0 or offset >= buffer.size { return "not_a_save_state" }
  bytes = buffer[offset..]
  if not bytes.starts_with("EVQ1") and not bytes.starts_with("EVQ2") { return "not_a_save_state" }
  numbers = bytes[4..bytes.size / 4 * 4].load_le32s(number => Int(number))
  [now, timers, pending, ..] = numbers else return "cut_short"
  if numbers.size < 3 + 2 * timers { return "cut_short" }
  if timers > timer_count { return "too_many_timers" }

  var loaded = PlainList(now)
  for entry in numbers[3..3 + 2 * timers].chunks(2) {
    is_paused = entry[1] >= 2_147_483_648
    if entry[0] >= timers or (not is_paused and loaded.pending.size == pending) { continue }
    _ = loaded.schedule(entry[0], now + entry[1] % 2_147_483_648)
    if is_paused { _ = loaded.pause(entry[0]) }
  }

  expected = loaded.save(timers)
  if not bytes.starts_with(expected) { return "damaged" }
  self = loaded
  "{offset + expected.size}"
}
