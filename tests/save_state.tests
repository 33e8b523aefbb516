// Saving and loading, as a caller sees them.

import eventqueue { EventQueue, LoadError, NoRoom }
import ./rig { Rig, hex, state_of }

// Timers 2 and 0 are tied just after a wrap, in that order, and timer 1 is idle.
fn sample_rig() -> Rig {
  var rig = Rig(4_294_967_290, 3)
  rig.schedule([2, 0], 10)
  rig
}

// What that saves. Files like it exist, so these bytes mustn't change.
fn sample() -> List<u8> {
  hex("45565131 faffffff 03000000 02000000 02000000 0a000000 00000000 0a000000 00000000 00000000")
}

test "a state has the counter, and the pending timers in firing order" {
  var rig = sample_rig(), empty = Rig(7, 0)
  expect rig.queue.save_size() == 40 and rig.saved() == sample()
  expect empty.saved() == hex("45565131 07000000 00000000 00000000")
}

test "a save in the middle of a tie has just the rest of it, and the saver goes on" {
  var loaded = Rig(0, 3)
  _ = loaded.queue.load(sample(), 0)
  var saver = each(sample_rig(), loaded), left = 100
  expect saver.queue.advance(edit left) == 2
  bytes = saver.saved()
  expect bytes == state_of([4, 3, 1, 0, 0, 0, 0, 0, 0])
  expect saver.run(left) == "0@4"

  var loader = Rig(0, 3)
  _ = loader.queue.load(bytes, 0)
  expect loader.run(0) == "0@4" and loader.queue.pending_count() == 0
}

test "another history that ends the same way saves the same bytes" {
  var rig = Rig(0, 3)
  expect rig.run(8_589_934_580) == ""
  rig.schedule([0, 1, 2], 16)
  expect rig.run(6) == ""
  expect rig.cancel(1)
  rig.schedule([0], 10)
  expect rig.saved() == sample()
}

test "saving writes no byte outside the state" {
  var rig = sample_rig(), buffer = [u8(0xff); 50]
  offset = each(0, 5, 10)
  expect rig.queue.save(edit buffer, offset) == offset + 40
  expect buffer[offset..offset + 40] == sample()
  expect buffer[..offset].all(byte => byte == 0xff)
  expect buffer[offset + 40..].all(byte => byte == 0xff)
}

test "a save that doesn't fit is refused, and changes nothing" {
  var rig = sample_rig(), buffer = [u8(0xff); 50]
  offset = each(11, 50, 51, Int.max_value(), -1, Int.min_value())
  expect rig.queue.save(edit buffer, offset) fails NoRoom { size: 40, .. }
  expect buffer.all(byte => byte == 0xff)
  expect rig.run(100) == "2@4 0@4"
}

expect "{NoRoom { size: 40, offset: 11 }}"
  == "a save state of 40 bytes doesn't fit in the buffer at offset 11"

test "loading replaces the counter and the deadlines, and later events go behind a loaded tie" {
  var rig = Rig(500, each(3, 90, 91))
  rig.schedule([1], 1)
  expect rig.queue.load(sample(), 0) == 40 and rig.queue.now == 4_294_967_290
  expect rig.run(100) == "2@4 0@4" and rig.queue.now == 94
  expect rig.queue.load(sample(), 0) == 40
  rig.schedule([1], 10)
  expect rig.run(100) == "2@4 0@4 1@4"
}

test "each timer keeps its own event" {
  var queue = EventQueue<Char>.new(), left = 10
  for event in "abc".chars { _ = queue.add_timer(event) }
  _ = queue.load(sample(), 0)
  expect queue.advance(edit left) == 'c' and queue.advance(edit left) == 'a'
}

test "a state can be loaded from the middle of a buffer" {
  var saver = sample_rig(), loader = Rig(0, 3), buffer = [u8(0xff); 50]
  expect saver.queue.save(edit buffer, 5) == 45
  expect loader.queue.load(buffer, 5) == 45 and loader.saved() == sample()
}

test "a state with fewer timers leaves the rest idle, and one with more is refused" {
  var large = Rig(0, 200), small = Rig(0, 3)
  large.schedule(List.filled_by(200, number => number), 3)
  expect large.queue.load(sample(), 0) == 40 and large.queue.pending_count() == 2
  bytes = large.saved()
  expect bytes.size == 1616
  expect large.run(1 << 32) == "2@4 0@4"
  expect small.queue.load(bytes, 0) fails :too_many_timers
  expect small.queue.load(bytes[..1615], 0) fails :cut_short
}

test "a state with no timers sets the clock, and leaves every timer idle" {
  var rig = Rig(500, each(0, 3, 91))
  rig.schedule(List.filled_by(rig.timers.size, number => number), 3)
  expect rig.queue.load(state_of([7, 0, 0]), 0) == 16
  expect rig.queue.now == 7 and rig.run(1 << 32) == ""
}

// The bytes, with the 32-bit number at one offset replaced.
fn with_number(take bytes: List<u8>, at: Int, number: u32) -> List<u8> {
  bytes.store_le32(at, number)
  bytes
}

// Every timer is paused, with this many cycles left.
fn all_paused(timer_count: Int, cycles: Int) -> Rig {
  var rig = Rig(500, timer_count)
  for number in 0..timer_count {
    rig.schedule([number], cycles)
    expect rig.pause(number)
  }

  rig
}

// Why a queue of four timers refuses the bytes. Also expects that this changes nothing, whether the
// queue's own timers are pending or paused, and that it doesn't spoil the next load.
fn refusal_of(buffer: [u8], offset: Int = 0) -> LoadError? {
  var tied = Rig(0, 4)
  tied.schedule([3, 1], 20)
  (loader, firings) = each((tied, "3@20 1@20"), (all_paused(4, 33), ""))
  var rig = loader
  before = rig.saved()
  _ = rig.queue.load(buffer, offset) catch LoadError(reason) {
    expect rig.saved() == before and rig.run(20) == firings
    expect rig.queue.load(sample(), 0) == 40
    return reason
  }

  none
}

test "bytes with neither EVQ1 nor EVQ2 at the offset aren't a save state" {
  var bytes = each(sample(), paused_sample())
  expect refusal_of(bytes[..each(0..4)]) == :not_a_save_state
  bytes[each(0..4)] ^= 1
  expect refusal_of(bytes) == :not_a_save_state
}

test "an offset that's wrong or outside the buffer has no save state" {
  offset = each(-1, 1, 40, 41, Int.min_value(), Int.max_value())
  expect refusal_of(sample(), offset) == :not_a_save_state
}

test "a state without all its bytes is cut short" {
  size = each(4..40)
  expect refusal_of(sample()[..size]) == :cut_short
  expect refusal_of(concat([[u8(0); 50], sample()[..size]]), 50) == :cut_short
}

test "a huge number of timers is cut short, even if its size would wrap in 32 bits" {
  expect refusal_of(with_number(sample(), 8, each(u32(4_294_967_295), 1 << 29))) == :cut_short
}

test "too many timers is reported ahead of damage" {
  expect refusal_of(state_of([0, 5, 6, 9, 9, 9, 9, 9, 9, 9, 9, 9, 9])) == :too_many_timers
}

test "a state that no queue could have saved is damaged" {
  // The number pending. With 1, the second entry is padding, and with 3, the padding is an entry.
  expect refusal_of(with_number(sample(), 12, each(u32(1), 3, 4, 4_294_967_295))) == :damaged

  // The second entry's timer. The queue has a timer 3, but the state doesn't.
  expect refusal_of(with_number(sample(), 24, each(u32(2), 3, 4_294_967_295))) == :damaged

  // The second entry's wait.
  expect refusal_of(with_number(sample(), 28, each(u32(9), 2_147_483_648))) == :damaged
}

test "a state with any padding that isn't zero is damaged" {
  var bytes = sample()
  bytes[each(32..40)] = 1
  expect refusal_of(bytes) == :damaged
}

test "a timer that's listed twice is found with another in between" {
  expect refusal_of(state_of([0, 3, 3, 1, 5, 2, 6, 1, 7])) == :damaged
}

test "the longest wait loads" {
  var rig = Rig(0, each(4, 91))
  expect rig.queue.load(with_number(sample(), 28, 2_147_483_647), 0) == 40
  expect rig.run(1 << 32) == "2@4 0@2147483641"
}

expect LoadError.all.map(reason => "{reason}") == [
  "there's no save state at that offset",
  "the save state is cut short",
  "the save state has more timers than this queue",
  "the save state is damaged",
]

// Timer 2 is pending, timer 3 is paused with 7 left and timer 0 with none, and timer 1 is idle.
fn paused_rig() -> Rig {
  var rig = Rig(4_294_967_290, 4)
  rig.schedule([2], 10)
  rig.schedule([3], 7)
  rig.schedule([0], 0)
  for number in each([3, 0], [0, 3]) { expect rig.pause(number) }
  rig
}

// What that saves. These bytes mustn't change either.
fn paused_sample() -> List<u8> {
  hex("45565132 faffffff 04000000 01000000 02000000 0a000000")
    + hex("00000000 00000080 03000000 07000080 00000000 00000000")
}

test "a state lists the paused timers by number, in the same size, and saving leaves them paused" {
  var rig = paused_rig(), buffer = [u8(0xff); 58]
  expect rig.queue.save_size() == 48 and rig.queue.save(edit buffer, 5) == 53
  expect buffer[..] == concat([[u8(0xff); 5], paused_sample(), [u8(0xff); 5]])
  expect rig.run(100) == "2@4" and rig.left(0) == 0 and rig.left(3) == 7
}

test "once no timer is paused, a queue saves EVQ1 again" {
  var rig = sample_rig()
  rig.schedule([1], 5)
  expect rig.pause(0) and rig.pause(1) and rig.pause(2)
  rig.schedule([2], 10)
  expect rig.resume(0) and not rig.cancel(1)
  expect rig.saved() == sample()
}

test "loading brings back just the timers that were paused" {
  var rig = all_paused(each(4, 90, 91), 33)
  expect rig.resume(3)
  expect rig.queue.load(paused_sample(), 0) == 48
  expect rig.run(100) == "2@4"
  for number in 0..rig.timers.size { expect rig.resume(number) == (number is 0 | 3) }
  expect rig.run(100) == "0@94 3@101"
}

test "loading an EVQ1 state leaves no timer paused" {
  var rig = all_paused(each(3, 91), 33)
  expect rig.queue.load(sample(), 0) == 40 and rig.run(100) == "2@4 0@4"
  for number in 0..rig.timers.size { expect not rig.resume(number) }
}

test "a state can have every timer paused, for the longest delay" {
  var saver = all_paused(each(1, 91), 2_147_483_647), loader = Rig(0, 91)
  _ = loader.queue.load(saver.saved(), 0)
  for number in 0..saver.timers.size { expect loader.left(number) == 2_147_483_647 }
}

test "paused timers that no queue could have saved are damage" {
  // The number pending. With 0, the pending timer is padding, and with 2, a paused one is pending.
  expect refusal_of(with_number(paused_sample(), 12, each(u32(0), 2))) == :damaged

  // The second paused timer is listed twice, is also pending, or isn't in the state.
  expect refusal_of(with_number(paused_sample(), 32, each(u32(0), 2, 4))) == :damaged

  // Either one has lost its mark, or the padding isn't zero.
  expect refusal_of(with_number(paused_sample(), each(28, 36, 40, 44), 1)) == :damaged
}

test "paused timers that are out of order are damage" {
  var bytes = paused_sample()
  bytes.swap(24, 32)
  expect refusal_of(bytes) == :damaged
}

test "a state is EVQ2 exactly when it has a paused timer" {
  var bytes = each(sample(), paused_sample(), state_of([7, 0, 0]))
  bytes[3] = if bytes[3] == '1' { '2' } else { '1' }
  expect refusal_of(bytes) == :damaged
  bytes[3] = '3'
  expect refusal_of(bytes) == :not_a_save_state
}

test "an EVQ2 state can also be cut short, or have too many timers" {
  expect refusal_of(paused_sample()[..each(4..48)]) == :cut_short
  var larger = all_paused(5, 33)
  expect refusal_of(larger.saved()) == :too_many_timers
}

// What's added to a paused timer's cycles.
const mark: u32 = 1 << 31

// An EVQ1 state of two pending timers, and then an EVQ2 one from after the second was paused.
fn two_states() -> List<u8> {
  var rig = Rig(0, 2), buffer = List.filled(64, u8(0xff))
  rig.schedule([0], 10)
  rig.schedule([1], 20)
  expect rig.queue.save(edit buffer, 0) == 32
  expect rig.run(5) == "" and rig.pause(1)
  expect rig.queue.save(edit buffer, 32) == 64
  buffer
}

test "states of both kinds can share a buffer, and be loaded in turn" {
  buffer = two_states()
  expect buffer[..32] == state_of([0, 2, 2, 0, 10, 1, 20])
  expect buffer[32..] == state_of([5, 2, 1, 0, 5, 1, mark + 15], "EVQ2")

  var rig = Rig(0, 2)
  expect rig.queue.load(buffer, 32) == 64 and rig.queue.now == 5
  expect rig.queue.cycles_until(rig.timers[0]) == 5 and rig.left(1) == 15
  expect rig.queue.load(buffer, 0) == 32 and rig.left(0) is none and rig.left(1) is none
  expect rig.run(100) == "0@10 1@20"
}

test "loaded timers stay pending or paused as the queue outgrows the small heap" {
  var rig = Rig(0, 90)
  expect rig.queue.load(two_states(), 32) == 64
  rig.timers.push(rig.queue.add_timer(90))
  rig.schedule([90], 5)
  expect rig.resume(1)
  expect rig.run(100) == "0@10 90@10 1@20"
}

test "a state whose timers are all pending or paused has no padding" {
  var rig = Rig(7, 3)
  for number, delay in [0, 4, 9] { rig.schedule([number], delay) }
  expect rig.pause(2) and rig.pause(0)
  expect rig.saved() == state_of([7, 3, 1, 1, 4, 0, mark, 2, mark + 9], "EVQ2")
}

test "padding can follow the paused timers, but can't come between them" {
  between = state_of([0, 3, 0, 0, mark + 5, 0, 0, 2, mark + 5], "EVQ2")
  after = state_of([0, 3, 0, 0, mark + 5, 2, mark + 5, 0, 0], "EVQ2")
  var rig = Rig(0, 3)
  expect rig.queue.load(between, 0) fails :damaged
  expect rig.queue.load(after, 0) == 40
  expect rig.left(0) == 5 and rig.left(2) == 5
  expect rig.left(1) is none and rig.queue.pending_count() == 0
}
