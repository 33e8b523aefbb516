# eventqueue

Keeps an emulator's events in exact order, on a 32-bit cycle counter that can safely wrap. It's a
four-ary heap of deadlines, with an index of where each one sits, so an event is moved or canceled
in place. Nothing is allocated after setup.

## Using it
Add the package to your project with `stet add PATH/TO/THIS/FOLDER handheld/eventqueue`. Give the
queue your own type of event, add a timer for each thing that can happen, and then run the clock.

```stet
import handheld/eventqueue { EventQueue }

type Event = scanline | sample

fn main() {
  var queue = EventQueue<Event>.new()
  scanline = queue.add_timer(:scanline)
  sample = queue.add_timer(:sample)
  queue.schedule_in(scanline, 100)
  queue.schedule_in(sample, 200)

  var cycles_left = 250
  while queue.advance(edit cycles_left) is some(event) {
    Console.print("{queue.now} {event}")
    if event is :scanline { queue.schedule_in(scanline, 100) }
  }
}
```

That prints `100 scanline`, `200 sample` and `200 scanline`. The sample wins the tie, because it was
scheduled first.

| Call | What it does |
|-|-|
| `EventQueue<Event>.new(start = 0)` | Makes a queue whose counter reads `start`. An Event can't own or borrow memory, so it holds no Text or List. |
| `add_timer(event)` | Returns a new, idle `Timer`. This is the setup, and it allocates. |
| `schedule_in(timer, delay)` | Sets the timer to fire `delay` cycles from now. If it was pending, it's moved, and counts as newly added. |
| `schedule_at(timer, cycle)` | The same, for when the counter next reads `cycle`. |
| `cancel(timer)` | Makes the timer idle, and says whether it was pending. |
| `advance(edit cycles)` | Runs the clock to the next event and returns it, or returns none once the cycles are spent. It takes what it spent off `cycles`. |
| `now` | The counter. While you handle an event, it's that event's exact cycle. |
| `cycles_until(timer)` | How far off the timer is, or none if it's idle. |
| `cycles_until_next()` | How long a processor can run before anything is due, or none if nothing is pending. |
| `pending_count()` | How many timers are pending. |

- A deadline has to be 0 to `max_delay` (2^31 - 1) cycles ahead. Otherwise the call fails with
  `OutOfRange`, and the timer keeps any deadline that it had.
- A timer has one deadline at most, and is idle again once it fires. Add one for each event that
  can be pending at the same time.
- Use a timer only with the queue that made it, or with a copy, which serves as a save state in
  memory. In another queue it would name a different timer, or panic.

demo/ has a processor, a sound chip and a blitter that share a queue across a wrap. Build it with
`stet build demo/main.stet -o tmp/demo`, and run `tmp/demo` to see each event and the final screen.

## Speed
Scheduling, canceling and firing take O(log n) time. With 48 events pending at random deadlines,
test/load.stet does 20 million firings and 40 million schedulings in about 0.7 s on one core of an
AMD EPYC, where a plain list takes 1.9 s. Build it with `stet build test/load.stet -o tmp/load`.
About once in four billion schedulings, a call also sorts the pending events in place.

## What's proved
- Comparing two events gives the same answer as a clock that never wraps, with a tie going to the
  lower scheduling number, whenever their deadlines are less than half the range apart.
- A deadline is refused exactly when it's in the past or at least half the range ahead, and a
  refusal changes nothing.
- Scheduling and canceling don't move the clock. `advance` moves it by exactly the cycles that it
  spends. It stops with an event exactly where `cycles_until_next()` said, if that's in reach, and
  otherwise spends them all. That this is the earliest deadline is only tested.
- Scheduling, canceling, advancing and the three queries never allocate.

The queue is generic, and these proofs are checked with Int as its type of event.

## What's only tested
The heap itself isn't proved. So it's tests that show that events fire on their exact cycle and in
the right order, that none is lost or fired twice, and that a canceled one never fires.
- tests/model.tests compares each answer with a plain list that has an unbounded clock, over
  generated steps with many ties and wraps. test/load.stet compares 20 million firings.
- The heap's shape, its index, and that the clock hasn't passed a deadline are checked after a
  sample of the tests' calls.
- test/tickets.stet has a tie keep its order through more than 2^32 reschedulings.

Indexes and sums inside the heap are checked at run time. So is that `advance` isn't given a
negative number of cycles, which panics.
