// Moves, cancels and fires a million timers across a wrap. The plain list is too slow for that
// many, so a stable sort says what order they should fire in.

import eventqueue { EventQueue }
import random

const timer_count = 1_000_000
const start: u32 = 0xc000_0000

data Firing { event: Int, cycle: Int }

// None cancels the timer.
data Change { event: Int, delay: Int? }

// Delays fall on a grid, so hundreds of events are due together.
fn random_changes() -> List<Change> {
  var rng = random.new(1)
  List.filled_by(3 * timer_count, _ => Change {
    event: rng.below(timer_count),
    delay: if rng.chance(0.2) { none } else { rng.below(1 << 11) << 20 },
  })
}

fn run_queue(changes: [Change]) -> List<Firing> {
  var queue = EventQueue<Int>.new(start)
  timers = List.filled_by(timer_count, event => queue.add_timer(event))
  for change in changes {
    timer = timers[change.event]
    if change.delay is some(delay) {
      queue.schedule_in(timer, delay)
    } else {
      _ = queue.cancel(timer)
    }
  }

  var left = 1 << 32, fired = List<Firing>()
  while queue.advance(edit left) is some(event) {
    fired.push(Firing { event, cycle: queue.now -% start })
  }

  fired
}

// Only the last change to each timer counts.
fn sorted_firings(changes: [Change]) -> List<Firing> {
  var last_change = List.filled(timer_count, -1), pending = List<Firing>()
  for at, change in changes { last_change[change.event] = at }
  for at, change in changes {
    if last_change[change.event] == at and change.delay is some(cycle) {
      pending.push(Firing { event: change.event, cycle })
    }
  }

  pending.sorted_by(firing => firing.cycle)
}

fn main() -> u8 {
  changes = random_changes()
  fired = run_queue(changes)
  expected = sorted_firings(changes)
  Console.print("{fired.size} events fired, and {expected.size} were due")
  if fired == expected { 0 } else { 1 }
}
