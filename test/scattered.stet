// Runs a third of the benchmark's scattered load, and checks that the plain list fires the same
// events on the same cycles. That's 20 million firings and 40 million schedulings with 48 events
// pending, and the counter wraps over 100 times.

import /bench/loads { Trace, run_scattered }
import ./model/plain_loads { plain_scattered }

const timer_count = 48
const firings = 20_000_000

pub fn agrees(name: Str, queue: Trace, plain_list: Trace) -> Bool {
  Console.print("{name}: the queue gave {queue}, and the plain list {plain_list}")
  queue == plain_list
}

fn main() -> u8 {
  fired = run_scattered(timer_count, firings)
  if agrees("scattered", fired, plain_scattered(timer_count, firings)) { 0 } else { 1 }
}
