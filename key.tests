const last_offset: u32 = 0xffff_ffff
const last_ticket = ticket_limit - 1
const last_timer = timer_limit - 1

fn comes_first(a: Key, b: Key) -> Bool { a.is_before(b) and not b.is_before(a) }

test "the lower offset comes first, whatever the tickets and timers" {
  expect comes_first(Key(5, last_ticket, last_timer), Key(6, 0, 0))
  expect comes_first(Key(0, 1, 1), Key(last_offset, 0, 0))
}

test "a tie goes to the lower ticket, whatever the timers" {
  expect comes_first(Key(7, 3, last_timer), Key(7, 4, 0))
}

test "an idle timer comes after the very last deadline" {
  expect comes_first(Key(last_offset, last_ticket, last_timer), Key.idle(0))
}
