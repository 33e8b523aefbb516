const first_offset = -(1 << 32)
const last_ticket = ticket_limit - 1
const last_timer = timer_limit - 1

fn comes_first(a: Key, b: Key) -> Bool { a.is_before(b) and not b.is_before(a) }

test "the lower offset comes first, whatever the tickets and timers" {
  expect comes_first(Key(-6, last_ticket, last_timer), Key(-5, 0, 0))
  expect comes_first(Key(first_offset, 1, 1), Key(-1, 0, 0))
}

test "a tie goes to the lower ticket, whatever the timers" {
  expect comes_first(Key(-7, 3, last_timer), Key(-7, 4, 0))
}

test "an idle timer comes after the very last deadline" {
  expect comes_first(Key(-1, last_ticket, last_timer), Key.idle(0))
}
