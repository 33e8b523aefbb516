// A queue with numbered timers, which the tests of its calls share.

import codec
import eventqueue { EventQueue, Timer }

// A timer's event is its number.
pub data Rig { queue: EventQueue<Int>, timers: List<Timer> }

pub fn Rig.new(start: u32, timer_count: Int) -> Rig {
  var queue = EventQueue<Int>.new(start)
  timers = List.filled_by(timer_count, event => queue.add_timer(event))
  Rig { queue, timers }
}

pub fn Rig.schedule(edit self, numbers: [Int], delay: Int) {
  for number in numbers { @queue.schedule_in(@timers[number], delay) }
}

pub fn Rig.cancel(edit self, number: Int) -> Bool { @queue.cancel(@timers[number]) }

pub fn Rig.pause(edit self, number: Int) -> Bool { @queue.pause(@timers[number]) }

pub fn Rig.resume(edit self, number: Int) -> Bool { @queue.resume(@timers[number]) }

pub fn Rig.left(self, number: Int) -> Int? { @queue.paused_cycles_left(@timers[number]) }

// Lists what fires, each with the counter's reading.
pub fn Rig.run(edit self, cycles: Int) -> Text {
  began = @queue.now
  var left = cycles, fired = List<Text>()
  while @queue.advance(edit left) is some(event) {
    expect cycles - left == @queue.now -% began
    fired.push("{event}@{@queue.now}")
  }

  fired.join(" ")
}

// The buffer starts dirty, so that any byte that isn't written shows.
pub fn Rig.saved(edit self) -> List<u8> {
  var bytes = List.filled(@queue.save_size(), u8(0xff))
  expect @queue.save(edit bytes, 0) == bytes.size
  bytes
}

pub fn hex(text: Str) -> List<u8> { codec.from_hex(text.replace(" ", "")) else panic("not hex") }

pub fn state_of(numbers: [u32], letters: Str = "EVQ1") -> List<u8> {
  var bytes = copy letters.bytes
  for number in numbers { bytes.put_le32(number) }
  bytes
}
