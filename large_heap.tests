// Timer i gets delays[i], in that order.
fn heap_of(delays: [u32], now: u32 = 0) -> LargeHeap {
  var heap = LargeHeap()
  for timer, delay in delays {
    heap.add_timer()
    heap.set(u32(timer), now, delay)
  }

  heap
}

fn drain(edit heap: LargeHeap) -> List<Int> {
  var timers = List<Int>()
  while heap.first_deadline() is not none { timers.push(heap.pop()) }
  timers
}

test "timers come out as a stable sort by deadline would put them" (delays: List<u8>) {
  start = each(u32(0), 0xffff_ff80)
  var heap = heap_of(delays.map(delay => u32(delay)), start)
  expect drain(edit heap) == List.filled_by(delays.size, i => i).sorted_by(i => delays[i])
}

// Each group of four siblings is later than the next group, so the last entry has to move up when
// it takes the place of one in another group. 23 entries make four levels.
const lopsided: [u32] = [
  0, 40, 30, 20, 10, 41, 42, 43, 44, 31, 32, 33, 34, 21, 22, 23, 24, 11, 12, 13, 14, 45, 46,
]

test "an entry can be removed from any position, at any size" {
  for size in 1..=lopsided.size {
    for removed in 0..size {
      var heap = heap_of(lopsided[..size])
      expect heap.remove(u32(removed)) and not heap.remove(u32(removed))
      expect heap.deadline(u32(removed)) is none
      others = List.filled_by(size, i => i).filter(i => i != removed)
      expect drain(edit heap) == others.sorted_by(i => lopsided[i])
    }
  }
}

test "an entry can be moved from any position, and goes behind those that it ties with" {
  deadline = each(u32(0), 10, 25, 43, 99)
  for moved in 0..lopsided.size {
    var heap = heap_of(lopsided)
    heap.set(u32(moved), 0, deadline)
    expect heap.deadline(u32(moved)) == deadline
    timers = List.filled_by(lopsided.size, i => i)
    expect drain(edit heap)
      == timers.sorted_by(i => if i == moved { (deadline, 1) } else { (lopsided[i], 0) })
  }
}

// This is enough for five levels. Checking a heap's tickets takes quadratic time.
type Delays = List<u8> where it.size <= 100

// These tests skip ahead to the last tickets, which is quick. slow/large_tickets.stet uses them all
// up one at a time.
test "ties keep their order when the tickets run out" (delays: Delays, skip_at: u8) {
  start: u32 = 0xffff_fffe
  var heap = LargeHeap()
  for i, delay in delays {
    invariant heap.is_valid(start) and heap.turns().size == i

    if i == Int(skip_at) % delays.size { heap.next_ticket = ticket_limit - delay % 3 }
    heap.add_timer()
    heap.set(u32(i), start, u32(delay % 4))
  }

  expect drain(edit heap) == List.filled_by(delays.size, i => i).sorted_by(i => delays[i] % 4)
}

test "the tickets can run out as an entry is moved" {
  var heap = heap_of([9, 9, 9, 9, 9, 9, 5])
  heap.next_ticket = ticket_limit
  heap.set(0, 0, 9)
  expect heap.next_ticket == 8
  expect drain(edit heap) == [6, 1, 2, 3, 4, 5, 0]
}

test "the tickets can run out while the root is vacant" {
  var heap = heap_of([9, 9, 9, 9, 9, 9, 5])
  expect heap.pop() == 6
  heap.next_ticket = ticket_limit
  heap.set(6, 5, 4)
  expect drain(edit heap) == [0, 1, 2, 3, 4, 5, 6]
}

// The deadline that's left in the vacant root is over half the range behind the new ones.
test "a vacant root takes no part in the order" {
  var heap = heap_of([0, 0x7000_0000, 0x7000_0001, 0x7000_0002])
  expect heap.pop() == 0 and heap.size() == 3 and heap.first_deadline() == 0x7000_0000
  heap.set(1, 0x7000_0000, 0x2000_0000)
  heap.set(1, 0x7000_0000, 0x1000_0001)
  expect drain(edit heap) == [2, 3, 1]
}

test "any entry can be removed while the root is vacant" {
  size = each(2..=lopsided.size)
  for removed in 1..size {
    var heap = heap_of(lopsided[..size])
    expect heap.pop() == 0 and not heap.remove(0) and heap.remove(u32(removed))
    others = List.filled_by(size, i => i).filter(i => i != 0 and i != removed)
    expect drain(edit heap) == others.sorted_by(i => lopsided[i])
  }
}
