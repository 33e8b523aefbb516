// What the scripts with a million timers share.

import eventqueue { EventQueue }
import random

pub const timer_count = 1_000_000

// An event, and how many cycles after some start it's due.
pub data Firing { event: Int, delay: Int }

// Delays fall on a grid, so hundreds of events are due together.
pub fn random_delay(edit rng: random.Rng) -> Int { rng.below(1 << 11) << 20 }

// Runs the clock far past every deadline, and lists what fires, with the cycles since the counter
// read `start`.
pub fn drain(edit queue: EventQueue<Int>, start: u32) -> List<Firing> {
  var left = 1 << 40, fired = List<Firing>()
  while queue.advance(edit left) is some(event) {
    fired.push(Firing { event, delay: queue.now -% start })
  }

  fired
}

// The order in which these should fire, if they were scheduled in this one. The plain list is too
// slow for so many, so it's a stable sort.
pub fn in_firing_order(scheduled: [Firing]) -> List<Firing> {
  scheduled.sorted_by(firing => firing.delay)
}

pub fn time<T, E>(done: Str, work: fn() -> T fails E) -> T {
  began = Clock.monotonic()
  outcome = work()
  Console.print("{done} in {(Clock.monotonic() - began).ms()} ms")
  outcome
}
