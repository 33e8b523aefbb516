// Saves a million pending timers, and loads them into another queue that has a million of its own.

import eventqueue { EventQueue }
import random

const timer_count = 1_000_000
const start: u32 = 0xffff_fffe

data Firing { event: Int, delay: Int }

// Schedules them in this order, and returns whether both queues then fire as a stable sort says.
fn survives(scheduled: [Firing]) -> Bool {
  var saver = EventQueue<Int>.new(start), loader = EventQueue<Int>.new(500)
  timers = List.filled_by(timer_count, event => saver.add_timer(event))
  for firing in scheduled { saver.schedule_in(timers[firing.event], firing.delay) }
  for event in 0..timer_count { loader.schedule_in(loader.add_timer(event), event % 1000) }

  var buffer = List.filled(saver.save_size(), u8(0xff))
  began = Clock.monotonic()
  saved_size = saver.save(edit buffer, 0)
  saved = Clock.monotonic()
  loaded_size = loader.load(buffer, 0)
  Console.print(
    "saved in {(saved - began).ms()} ms, loaded in {(Clock.monotonic() - saved).ms()} ms"
  )

  expected = scheduled.sorted_by(firing => firing.delay)
  saved_size == 8_000_016
    and loaded_size == 8_000_016
    and firings(edit saver) == expected
    and firings(edit loader) == expected
}

fn firings(edit queue: EventQueue<Int>) -> List<Firing> {
  var left = 1 << 32, fired = List<Firing>()
  while queue.advance(edit left) is some(event) {
    fired.push(Firing { event, delay: queue.now -% start })
  }

  fired
}

fn main() -> u8 {
  tied = List.filled_by(timer_count, at => Firing { event: timer_count - 1 - at, delay: 5 })

  // Delays fall on a grid, so hundreds of events are due together.
  var rng = random.new(1)
  var scattered =
    List.filled_by(timer_count, event => Firing { event, delay: rng.below(1 << 11) << 20 })

  rng.shuffle(edit scattered)
  if survives(tied) and survives(scattered) { 0 } else { 1 }
}
