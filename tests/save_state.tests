// Saving and loading, as a caller sees them.

import codec
import eventqueue { EventQueue, NoRoom, Timer }

// A timer's event is its number.
type Rig { queue: EventQueue<Int>, timers: List<Timer> }

fn Rig.new(start: u32, timer_count: Int) -> Rig {
  var queue = EventQueue<Int>.new(start)
  timers = List.filled_by(timer_count, event => queue.add_timer(event))
  Rig { queue, timers }
}

fn Rig.schedule(edit self, numbers: [Int], delay: Int) {
  for number in numbers { @queue.schedule_in(@timers[number], delay) }
}

// Lists what fires, each with the counter's reading.
fn Rig.run(edit self, cycles: Int) -> Text {
  var left = cycles, fired = List<Text>()
  while @queue.advance(edit left) is some(event) { fired.push("{event}@{@queue.now}") }
  fired.join(" ")
}

// The buffer starts dirty, so that any byte that isn't written shows.
fn Rig.saved(edit self) -> List<u8> {
  var bytes = List.filled(@queue.save_size(), u8(0xff))
  expect @queue.save(edit bytes, 0) == bytes.size
  bytes
}

fn hex(text: Str) -> List<u8> { codec.from_hex(text.replace(" ", "")) else panic("not hex") }

fn state_of(numbers: [u32]) -> List<u8> {
  var bytes = copy "EVQ1".bytes
  for number in numbers { bytes.put_le32(number) }
  bytes
}

// Timers 2 and 0 are tied just after a wrap, in that order, and timer 1 is idle.
fn sample_rig() -> Rig {
  var rig = Rig(4_294_967_290, 3)
  rig.schedule([2, 0], 10)
  rig
}

// What that saves. Files like it exist, so these bytes mustn't change.
fn sample() -> List<u8> {
  hex("45565131 faffffff 03000000 02000000 02000000 0a000000 00000000 0a000000 00000000 00000000")
}

test "a state has the counter, and the pending timers in firing order" {
  var rig = sample_rig(), empty = Rig(7, 0)
  expect rig.queue.save_size() == 40 and rig.saved() == sample()
  expect empty.saved() == hex("45565131 07000000 00000000 00000000")
}

test "a queue can be saved in the middle of a tie, and goes on as it would have" {
  var rig = sample_rig(), left = 100
  expect rig.queue.advance(edit left) == 2
  expect rig.saved() == state_of([4, 3, 1, 0, 0, 0, 0, 0, 0])
  expect rig.run(left) == "0@4"
}

test "another history that ends the same way saves the same bytes" {
  var rig = Rig(0, 3)
  expect rig.run(8_589_934_580) == ""
  rig.schedule([0, 1, 2], 16)
  expect rig.run(6) == ""
  expect rig.queue.cancel(rig.timers[1])
  rig.schedule([0], 10)
  expect rig.saved() == sample()
}

test "saving writes no byte outside the state" {
  var rig = sample_rig(), buffer = [u8(0xff); 50]
  offset = each(0, 5, 10)
  expect rig.queue.save(edit buffer, offset) == offset + 40
  expect buffer[offset..offset + 40] == sample()
  expect buffer[..offset].all(byte => byte == 0xff)
  expect buffer[offset + 40..].all(byte => byte == 0xff)
}

test "a save that doesn't fit is refused, and changes nothing" {
  var rig = sample_rig(), buffer = [u8(0xff); 50]
  offset = each(11, 50, 51, Int.max_value(), -1, Int.min_value())
  expect rig.queue.save(edit buffer, offset) fails NoRoom { size: 40, .. }
  expect buffer.all(byte => byte == 0xff)
  expect rig.run(100) == "2@4 0@4"
}

expect "{NoRoom { size: 40, offset: 11 }}"
  == "a save state of 40 bytes doesn't fit in the buffer at offset 11"
