// Times 20 million firings and 40 million schedulings with 48 events pending, and checks that the
// plain list fires the same events on the same cycles. The counter wraps over 100 times.

import eventqueue { EventQueue }
import random
import ./model/plain_list { PlainList }

const timer_count = 48
const firings = 20_000_000

// After each firing, the event that fired is set again, and then `other` is rescheduled.
data Round { delay: u32, other: u8, other_delay: u32 }

// There are too many rounds for a branch predictor to learn. Delays fall on a grid, so some tie.
const round_count = 1 << 18

fn random_rounds() -> List<Round> {
  var rng = random.new(1)
  List.filled_by(round_count, _ => Round {
    delay: u32(rng.below(256) << 13),
    other: u8(rng.below(timer_count)),
    other_delay: u32(rng.below(256) << 13),
  })
}

fn mix(hash: u64, event: Int, cycle: u32) -> u64 {
  (hash.rotate_left(5) ^ (u64(event) << 32) ^ u64(cycle)) *% 0x9e37_79b9_7f4a_7c15
}

fn run_queue(rounds: [Round]) -> u64 {
  var queue = EventQueue<Int>.new(), left = Int.max_value(), hash: u64 = 0
  timers = List.filled_by(timer_count, event => queue.add_timer(event))
  for timer in timers { queue.schedule_in(timer, 0) }
  for n in 0..firings {
    round = rounds[n % round_count]
    event = queue.advance(edit left) else panic("every timer is pending")
    hash = mix(hash, event, queue.now)
    queue.schedule_in(timers[event], round.delay)
    queue.schedule_in(timers[round.other], round.other_delay)
  }

  hash
}

fn run_plain_list(rounds: [Round]) -> u64 {
  var list = PlainList(0), hash: u64 = 0
  for event in 0..timer_count { _ = list.schedule(event, 0) }
  for n in 0..firings {
    round = rounds[n % round_count]
    event = list.fire_by(Int.max_value()) else panic("every event is pending")
    hash = mix(hash, event, u32.wrap(list.now))
    _ = list.schedule(event, list.now + round.delay)
    _ = list.schedule(round.other, list.now + round.other_delay)
  }

  Console.print("the counter wrapped {list.now >> 32} times")
  hash
}

fn main() -> u8 {
  rounds = random_rounds()
  start = Clock.monotonic()
  hash = run_queue(rounds)
  middle = Clock.monotonic()
  expected = run_plain_list(rounds)
  Console.print("queue:      {hash.hex(16)} in {middle - start}")
  Console.print("plain list: {expected.hex(16)} in {Clock.monotonic() - middle}")
  if hash == expected { 0 } else { 1 }
}
