// Pauses a million timers, saves and loads them, and resumes them in the opposite order.

import eventqueue { EventQueue }
import random

const timer_count = 1_000_000

fn main() -> u8 {
  var saver = EventQueue<Int>.new(0xffff_fffe), rng = random.new(1)
  timers = List.filled_by(timer_count, event => saver.add_timer(event))
  var loader = copy saver

  // Delays fall on a grid, so hundreds of events are due together.
  delays = List.filled_by(timer_count, _ => rng.below(1 << 11) << 20)
  for event, timer in timers { saver.schedule_in(timer, delays[event]) }

  var buffer = List.filled(saver.save_size(), u8(0xff)), left = 1 << 40
  time("paused", () => {
    for timer in timers { _ = saver.pause(timer) }
  })

  if saver.advance(edit left) is not none { return 1 }
  time("saved", () => { _ = saver.save(edit buffer, 0) })
  time("loaded", () => { _ = loader.load(buffer, 0) })
  time("resumed", () => {
    for timer in reverse timers { _ = loader.resume(timer) }
  })

  resumed = List.filled_by(timer_count, at => timer_count - 1 - at)
  left = 1 << 32
  for event in resumed.sorted_by(event => delays[event]) {
    if loader.advance(edit left) != event or loader.now -% saver.now != delays[event] { return 1 }
  }

  if loader.advance(edit left) is none { 0 } else { 1 }
}

fn time<E>(done: Str, work: fn() fails E) {
  start = Clock.monotonic()
  work()
  Console.print("{done} in {(Clock.monotonic() - start).ms()} ms")
}
