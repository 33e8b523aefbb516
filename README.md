# eventqueue

Keeps an emulator's events in exact order, on a 32-bit cycle counter that can safely wrap. It's a
four-ary heap of deadlines, with an index of where each one sits, so an event is moved or canceled
in place. Nothing is allocated after setup.

## Using it
Add the package to your project with `stet add PATH/TO/THIS/FOLDER handheld/eventqueue`. Give the
queue your own type of event, add a timer for each thing that can happen, and then run the clock.

```stet
import handheld/eventqueue { EventQueue }

type Event = scanline | sample

fn main() {
  var queue = EventQueue<Event>.new()
  scanline = queue.add_timer(:scanline)
  sample = queue.add_timer(:sample)
  queue.schedule_in(scanline, 100)
  queue.schedule_in(sample, 200)

  var cycles_left = 250
  while queue.advance(edit cycles_left) is some(event) {
    Console.print("{queue.now} {event}")
    if event is :scanline { queue.schedule_in(scanline, 100) }
  }
}
```

That prints `100 scanline`, `200 sample` and `200 scanline`. The sample wins the tie, because it was
scheduled first.

| Call | What it does |
|-|-|
| `EventQueue<Event>.new(start = 0)` | Makes a queue whose counter reads `start`. An Event can't own or borrow memory, so it holds no Text or List. |
| `add_timer(event)` | Returns a new, idle `Timer`. This is the setup, and it allocates. |
| `schedule_in(timer, delay)` | Sets the timer to fire `delay` cycles from now. If it was pending, it's moved, and counts as newly added. |
| `schedule_at(timer, cycle)` | The same, for when the counter next reads `cycle`. |
| `cancel(timer)` | Makes the timer idle, and says whether it was pending. |
| `advance(edit cycles)` | Runs the clock to the next event and returns it, or returns none once the cycles are spent. It takes what it spent off `cycles`. |
| `now` | The counter. While you handle an event, it's that event's exact cycle. |
| `cycles_until(timer)` | How far off the timer is, or none if it's idle. |
| `cycles_until_next()` | How long a processor can run before anything is due, or none if nothing is pending. |
| `pending_count()` | How many timers are pending. |

- A deadline has to be 0 to `max_delay` (2^31 - 1) cycles ahead. Otherwise the call fails with
  `OutOfRange`, and the timer keeps any deadline that it had.
- A timer has one deadline at most, and is idle again once it fires. Add one for each event that
  can be pending at the same time.
- Use a timer only with the queue that made it, or with a copy, which serves as a save state in
  memory. In another queue it would name a different timer, or panic.

demo/ has a processor, a sound chip and a blitter that share a queue across a wrap. Build it with
`stet build demo/main.stet -o tmp/demo`, and run `tmp/demo` to see each event and the final screen.

## Speed
Scheduling, canceling and firing take O(log n) time. A queue is fastest with up to 90 timers,
pending or not. Its heap then has a fixed shape, which is put in order with few branches, and the
six earliest events wait in a line above the root (small_heap.stet). The 91st timer moves them all
to a heap that grows (heap.stet), where a firing takes about twice as long. The answers are the
same.

| Load, on one core of a 2.4 GHz Xeon | Firings | Time |
|-|-|-|
| 1,200 frames of a processor and 39 periodic devices, with 12 million moves and cancellations | 131 million | 1.7 s |
| 48 timers at random deadlines, where each firing sets two | 60 million | 1.5 s |

To time those and some other loads, run `stet build bench/main.stet -o tmp/bench && tmp/bench`.

- A queue takes about 900 bytes, and a list of its events. Past 90 timers, it also takes 16 bytes
  for each timer, in lists that grow by doubling.
- For speed, each call of `schedule_in`, `schedule_at` and `advance` is inlined. If you have a great
  many that seldom run, put them behind one function of your own, to keep your program small.
- Now and then, a scheduling also passes over the whole heap. A small queue does that about once in
  16 million schedulings, and also once in every 2^31 cycles or more. A large one sorts its pending
  events about once in four billion schedulings.

## What's proved
- In the large heap, comparing two events gives the same answer as a clock that never wraps, with a
  tie going to the lower scheduling number, whenever their deadlines are less than half the range
  apart.
- The small heap holds each deadline as its difference from a later cycle. If two differences are
  right, comparing them gives that same answer, and an idle timer comes after both. That they're
  kept right as the counter wraps is only tested.
- A deadline is refused exactly when it's in the past or at least half the range ahead, and a
  refusal changes nothing.
- Scheduling and canceling don't move the clock. `advance` moves it by exactly the cycles that it
  spends. It stops with an event exactly where `cycles_until_next()` said, if that's in reach, and
  otherwise spends them all. That this is the earliest deadline is only tested.
- Scheduling, canceling, advancing and the three queries never allocate.

The queue is generic, and these proofs are checked with Int as its type of event.

## What's only tested
Neither heap is proved, and nor is the move from one to the other. So it's tests that show that
events fire on their exact cycle and in the right order, that none is lost or fired twice, and that
a canceled one never fires.
- tests/model.tests compares each answer with a plain list that has an unbounded clock, over
  generated steps with many ties and wraps, and as a queue grows past 90 timers.
  test/bench_loads.stet compares both of the loads above in full, and test/load.stet another 20
  million firings.
- small_heap.tests compares the two heaps with each other.
- Each heap's shape, its index, and that the clock hasn't passed a deadline are checked after a
  sample of the tests' calls.
- test/tickets.stet has a tie keep its order through more than 2^32 reschedulings in a large queue,
  and 2^28 in a small one.

Indexes and sums inside the heaps are checked at run time, unless the compiler proves them safe. So
is that `advance` isn't given a negative number of cycles, which panics.
