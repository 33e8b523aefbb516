const top: u32 = 0xffff_ffff

// Whether a comes before b, where each is a deadline and a ticket.
fn comes_first(a: (u32, u32), b: (u32, u32)) -> Bool { Rank(a.0, a.1).is_before(Rank(b.0, b.1)) }

test "the earlier deadline comes first, whatever the tickets" {
  expect comes_first((5, top), (6, 0)) and not comes_first((6, 0), (5, top))
}

test "a deadline just before the wrap comes before one just after it" {
  expect comes_first((top, 1), (0, 0)) and not comes_first((0, 0), (top, 1))
}

test "a tie goes to the lower ticket, however far apart the tickets are" {
  expect comes_first((7, 0), (7, top)) and not comes_first((7, top), (7, 0))
  expect not comes_first((7, 3), (7, 3))
}

test "the widest gap that's allowed is still in order" {
  near = (top, each(u32(0), top))
  far = (u32(0x7fff_fffe), each(u32(0), top))
  expect comes_first(near, far) and not comes_first(far, near)
}
