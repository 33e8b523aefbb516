// Two events wait through more than 2^32 reschedulings of a third, and have to keep their order.

import eventqueue { EventQueue }

fn main() -> u8 {
  var queue = EventQueue<Char>.new(0xffff_fff0)
  first = queue.add_timer('a')
  second = queue.add_timer('b')
  busy = queue.add_timer('c')

  queue.schedule_in(first, 100)
  for _ in 0..3 << 30 { queue.schedule_in(busy, 100) }
  queue.schedule_in(second, 100)
  for _ in 0..(1 << 30) + 1000 { queue.schedule_in(busy, 100) }

  var left = 100, fired = ""
  while queue.advance(edit left) is some(name) { fired.push_char(name) }
  Console.print("fired {fired}")
  if fired == "abc" { 0 } else { 1 }
}
