import random
import ./large_heap { LargeHeap }

// Timer i gets delays[i], in that order.
fn heap_of(delays: [u32], now: u32 = 0) -> SmallHeap {
  var heap = SmallHeap()
  for timer, delay in delays {
    heap.add_timer()
    heap.set(u32(timer), now, delay)
  }

  heap
}

fn drain(edit heap: SmallHeap) -> List<Int> {
  var timers = List<Int>()
  while heap.first_deadline() is not none { timers.push(heap.pop()) }
  timers
}

// They're out of order, and each is used up to three times.
fn scrambled(size: Size) -> List<u32> { List.filled_by(size, i => u32(1 + i * 17 % 31)) }

// Each level is just full, and then has one key more.
const sizes = [1, 2, 6, 7, 10, 11, 26, 27, 58, 59, 90]

test "timers come out as a stable sort by deadline would put them" (all_delays: List<u8>) {
  delays = all_delays.first_items(capacity).map(delay => u32(delay))
  var heap = heap_of(delays, each(u32(0), 0xffff_ff80))
  expect drain(edit heap) == List.filled_by(delays.size, i => i).sorted_by(i => delays[i])
}

test "a timer can be removed from any position, with or without an idle first key" {
  delays = scrambled(each(sizes))
  var full = heap_of(delays)
  fired = if each(false, true) { Int(full.pop()) } else { -1 }
  for removed in 0..delays.size {
    var heap = copy full
    expect heap.remove(u32(removed)) == (removed != fired) and not heap.remove(u32(removed))
    claim heap.is_valid(0)
    expect heap.deadline(u32(removed)) is none
    others = List.filled_by(delays.size, i => i).filter(i => i != removed and i != fired)
    expect heap.size() == others.size
    expect drain(edit heap) == others.sorted_by(i => delays[i])
  }
}

test "a timer can be moved from any position, and goes behind those that it ties with" {
  delays = scrambled(each(sizes))
  delay = each(u32(0), 2, 8, 25, 99)
  for moved in 0..delays.size {
    var heap = heap_of(delays)
    heap.set(u32(moved), 0, delay)
    claim heap.is_valid(0)
    expect heap.deadline(u32(moved)) == delay
    timers = List.filled_by(delays.size, i => i)
    expect drain(edit heap)
      == timers.sorted_by(i => if i == moved { (delay, 1) } else { (delays[i], 0) })
  }
}

test "a deadline can be just before the horizon, on it or past it" {
  var heap = heap_of([0])
  now = heap.horizon -% 10
  expect heap.pop() == 0
  heap.set(0, now, 9)
  delay = each(u32(9), 10, 11, 0x7fff_ffff)
  heap.add_timer()
  heap.set(1, now, delay)
  claim heap.is_valid(now)
  expect heap.deadline(0) == now +% 9 and heap.deadline(1) == now +% delay
  expect drain(edit heap) == [0, 1]
}

// These tests skip ahead to the last tickets, which is quick. test/tickets.stet uses them all up
// one at a time.
test "the tickets can run out while the first key is idle" {
  var heap = heap_of([9, 9, 9, 9, 9, 9, 9, 9, 5])
  expect heap.pop() == 8
  heap.next_ticket = ticket_limit
  heap.set(0, 5, 4)
  expect heap.next_ticket == capacity + 1 and heap.size() == 8
  expect drain(edit heap) == [1, 2, 3, 4, 5, 6, 7, 0]
}

// Delays fall on a coarse grid, so ties are common. With the wider one, the horizon moves often.
test "any steps agree with the large heap, as tickets run out" (seed: u64) {
  var rng = random.new(seed), small = SmallHeap(), large = LargeHeap()
  var now = u32.wrap(rng.next())
  grid = [1, 1 << 28][rng.below(2)]
  for _ in 0..rng.between(1, capacity) {
    small.add_timer()
    large.add_timer()
  }

  for _ in 0..300 {
    timer = u32(rng.below(small.timer_count))
    match rng.below(20) {
      0..=10 => {
        delay = u32(rng.below(8) * grid)
        small.set(timer, now, delay)
        large.set(timer, now, delay)
      }
      11..=12 => expect small.remove(timer) == large.remove(timer)
      13 => small.next_ticket = max(small.next_ticket, ticket_limit - rng.below(3))
      else => if large.first_deadline() is some(deadline) {
        now = deadline
        expect small.pop() == large.pop()
      }
    }

    expect small.first_deadline() == large.first_deadline() and small.size() == large.size()
    expect small.deadline(timer) == large.deadline(timer)
    claim small.is_valid(now)
  }
}
