// Saves a million pending timers, and loads them into another queue that has a million of its own.

import eventqueue { EventQueue }
import random
import ./support/many { Firing, drain, in_firing_order, random_delay, time, timer_count }

const start: u32 = 0xffff_fffe

// Schedules them in this order, and returns whether both queues then fire as a stable sort says.
fn survives(scheduled: [Firing]) -> Bool {
  var saver = EventQueue<Int>.new(start), loader = EventQueue<Int>.new(500)
  timers = List.filled_by(timer_count, event => saver.add_timer(event))
  for firing in scheduled { saver.schedule_in(timers[firing.event], firing.delay) }
  for event in 0..timer_count { loader.schedule_in(loader.add_timer(event), event % 1000) }

  var buffer = List.filled(saver.save_size(), u8(0xff))
  saved_size = time("saved", () => saver.save(edit buffer, 0))
  loaded_size = time("loaded", () => loader.load(buffer, 0))

  expected = in_firing_order(scheduled)
  saved_size == 8_000_016
    and loaded_size == 8_000_016
    and drain(edit saver, start) == expected
    and drain(edit loader, start) == expected
}

fn main() -> u8 {
  tied = List.filled_by(timer_count, at => Firing { event: timer_count - 1 - at, delay: 5 })

  var rng = random.new(1)
  var scattered =
    List.filled_by(timer_count, event => Firing { event, delay: random_delay(edit rng) })

  rng.shuffle(edit scattered)
  if survives(tied) and survives(scattered) { 0 } else { 1 }
}
