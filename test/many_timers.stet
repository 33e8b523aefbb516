// Moves, cancels and fires a million timers across a wrap.

import eventqueue { EventQueue }
import random
import ./support/many { Firing, drain, in_firing_order, random_delay, timer_count }

const start: u32 = 0xc000_0000

// None cancels the timer.
data Change { event: Int, delay: Int? }

fn random_changes() -> List<Change> {
  var rng = random.new(1)
  List.filled_by(3 * timer_count, _ => Change {
    event: rng.below(timer_count),
    delay: if rng.chance(0.2) { none } else { random_delay(edit rng) },
  })
}

fn run_queue(changes: [Change]) -> List<Firing> {
  var queue = EventQueue<Int>.new(start)
  timers = List.filled_by(timer_count, event => queue.add_timer(event))
  for change in changes {
    timer = timers[change.event]
    if change.delay is some(delay) {
      queue.schedule_in(timer, delay)
    } else {
      _ = queue.cancel(timer)
    }
  }

  drain(edit queue, start)
}

// Only the last change to each timer counts.
fn expected_firings(changes: [Change]) -> List<Firing> {
  var last_change = List.filled(timer_count, -1), pending = List<Firing>()
  for at, change in changes { last_change[change.event] = at }
  for at, change in changes {
    if last_change[change.event] == at and change.delay is some(delay) {
      pending.push(Firing { event: change.event, delay })
    }
  }

  in_firing_order(pending)
}

fn main() -> u8 {
  changes = random_changes()
  fired = run_queue(changes)
  expected = expected_firings(changes)
  Console.print("{fired.size} events fired, and {expected.size} were due")
  if fired == expected { 0 } else { 1 }
}
