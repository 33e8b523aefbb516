// Two events wait through so many reschedulings of a third that the tickets run out, and have to
// keep their order. A queue of a few timers has 2^24 tickets, and a large one has 2^32, which
// slow/large_tickets.stet uses up.

import eventqueue { EventQueue }

pub fn keeps_order(spare_timers: Int, tickets: Int) -> Bool {
  var queue = EventQueue<Char>.new(0xffff_fff0)
  first = queue.add_timer('a')
  second = queue.add_timer('b')
  busy = queue.add_timer('c')
  for _ in 0..spare_timers { _ = queue.add_timer('-') }

  queue.schedule_in(first, 100)
  for _ in 0..tickets / 4 * 3 { queue.schedule_in(busy, 100) }
  queue.schedule_in(second, 100)
  for _ in 0..tickets / 4 + 1000 { queue.schedule_in(busy, 100) }

  var left = 100, fired = ""
  while queue.advance(edit left) is some(name) { fired.push_char(name) }
  Console.print("fired {fired}")
  fired == "abc"
}

fn main() -> u8 {
  if keeps_order(0, 1 << 24) and keeps_order(0, 1 << 28) { 0 } else { 1 }
}
