# eventqueue

Keeps an emulator's events in exact order, on a 32-bit cycle counter that can safely wrap. It's a
four-ary heap of deadlines, with an index of where each one sits, so an event is moved or canceled
in place. Nothing is allocated after setup.

## Using it
Add the package to your project with `stet add PATH/TO/THIS/FOLDER handheld/eventqueue`. Give the
queue your own type of event, add a timer for each thing that can happen, and then run the clock.

```stet
import handheld/eventqueue { EventQueue }

type Event = scanline | sample

fn main() {
  var queue = EventQueue<Event>.new()
  scanline = queue.add_timer(:scanline)
  sample = queue.add_timer(:sample)
  queue.schedule_in(scanline, 100)
  queue.schedule_in(sample, 200)

  var cycles_left = 250
  while queue.advance(edit cycles_left) is some(event) {
    Console.print("{queue.now} {event}")
    if event is :scanline { queue.schedule_in(scanline, 100) }
  }
}
```

That prints `100 scanline`, `200 sample` and `200 scanline`. The sample wins the tie, because it was
scheduled first.

| Call | What it does |
|-|-|
| `EventQueue<Event>.new(start = 0)` | Makes a queue whose counter reads `start`. An Event can't own or borrow memory, so it holds no Text or List. |
| `add_timer(event)` | Returns a new, idle `Timer`. This is the setup, and it allocates. |
| `schedule_in(timer, delay)` | Sets the timer to fire `delay` cycles from now. If it was pending, it's moved, and counts as newly added. |
| `schedule_at(timer, cycle)` | The same, for when the counter next reads `cycle`. |
| `cancel(timer)` | Makes the timer idle, and says whether it was pending. |
| `advance(edit cycles)` | Runs the clock to the next event and returns it, or returns none once the cycles are spent. It takes what it spent off `cycles`. |
| `now` | The counter. While you handle an event, it's that event's exact cycle. |
| `cycles_until(timer)` | How far off the timer is, or none if it's idle. |
| `cycles_until_next()` | How long a processor can run before anything is due, or none if nothing is pending. |
| `pending_count()` | How many timers are pending. |

- A deadline has to be 0 to `max_delay` (2^31 - 1) cycles ahead. Otherwise the call fails with
  `OutOfRange`, and the timer keeps any deadline that it had.
- A timer has one deadline at most, and is idle again once it fires. Add one for each event that
  can be pending at the same time.
- Use a timer only with the queue that made it, or with a later copy, which serves as a save state
  in memory. In another queue, or a copy from before the timer was added, it would name a different
  timer, or panic. So add all your timers before you save. Making a copy allocates.

demo/ has a processor, a sound chip and a blitter that share a queue across a wrap. Build it with
`stet build demo/main.stet -o tmp/demo`, and run `tmp/demo` to see each event and the final screen.

## Speed
Scheduling, canceling and firing take O(log n) time. A queue is fastest with up to 90 timers,
pending or not. Its heap then has a fixed shape, which is put in order with few branches, and the
six earliest events wait in a line above the root (small_heap.stet). The 91st timer moves them all
to a heap that grows (heap.stet), where a firing takes about twice as long. The answers are the
same.

| Load, on one core of a 2.4 GHz Xeon | Firings | Time |
|-|-|-|
| 1,200 frames of a processor and 39 periodic devices, with 12 million moves and cancellations | 131 million | 1.7 s |
| 48 timers at random deadlines, where each firing sets two | 60 million | 1.5 s |

To time those and some other loads, run `stet build bench/main.stet -o tmp/bench && tmp/bench`.

- A queue takes about 900 bytes, and a list of its events. Past 90 timers, it also takes 16 bytes
  for each timer, in lists that grow by doubling.
- For speed, each call of `schedule_in`, `schedule_at` and `advance` is inlined. If you have a great
  many that seldom run, put them behind one function of your own, to keep your program small.
- Now and then, a scheduling also passes over the whole heap. A small queue does that about once in
  16 million schedulings, and also once in every 2^31 cycles or more. A large one sorts its pending
  events about once in four billion schedulings.

## What's proved
These hold for any sequence of calls, with any number of timers, however often the counter wraps.
They cover both heaps, the move from one to the other, and the rare passes over a whole heap.
- **The queue gives the same answers as a plain list with an unbounded clock,** which is kept in the
  order of scheduling and scanned from the start. So events fire in the order of their deadlines,
  a tie goes to the one that was scheduled first, and a rescheduled one counts as new.
- **An event that you schedule fires once, on exactly its cycle.** Until then it's pending and the
  clock doesn't pass it, whatever you do with other timers. One that you cancel doesn't fire until
  you schedule it again.
- A deadline is refused exactly when it isn't 0 to 2^31 - 1 cycles ahead. A refusal changes nothing,
  and holds the delay that was asked for. `schedule_at` takes its cycle to be the next time that the
  counter reads it, so one in the past is refused if it's up to 2^31 cycles back. An older one may
  pass as a future one.
- Scheduling, canceling, firing or adding a timer leaves the other timers' events, deadlines and
  order alone. Only `advance` moves the clock, by exactly the cycles that it spends.
- `cycles_until`, `cycles_until_next`, `pending_count` and the result of `cancel` are exact.
- No call panics, apart from the three misuses below. Adding a timer, scheduling, canceling and
  advancing always finish.
- Scheduling, canceling, advancing and the three queries never allocate.

The first two are in proved.stet, and the rest are on the calls in eventqueue.stet. turns.stet says
what a heap means, and proofs/ has each heap's invariants and lemmas.

### Where the proofs stop
- The heaps never see an event, so their proofs don't depend on its type. eventqueue.stet is
  generic. All its claims are checked with a variant that holds a float or an array, and those on
  the calls that change a queue are checked with Int too. The comparison with the list uses that
  variant, and the law that an event fires once uses Int. Stet proves the queue's claims again for
  your type if a claim of yours relies on them, which takes most of a minute the first time.
- Nothing shows that a timer came from this queue. One from another queue acts as the timer here
  that has the same number, if there is one.
- To prove that your own calls don't panic, put `claim never panics` on the function that makes
  them. Stet doesn't use the queue's claims for an importer's `must not panic` or `must only panic
  explicitly`, so under those lines it rejects even a correct call.
- They assume that memory doesn't run out as timers are added.

## What's checked at run time
A call panics if it's given a timer with a number that this queue hasn't reached, if `advance` is
given a negative number of cycles, or if a queue that has 2^32 - 1 timers is given another. Tests
try the first two. The build also keeps some guards on the heaps' indexes and sums, though those are
proved never to fail.

## What's only tested
The speed, the O(log n) time and the memory are measured or reasoned, and not proved. The text of
`OutOfRange` and the demo's devices are only tested.

The tests also run the built code, against a second plain list that's written apart from the
proofs' one.
- tests/model.tests compares each answer with it, over generated steps with many ties and wraps,
  and as a queue grows past 90 timers. test/bench_loads.stet compares both of the loads above in
  full, and test/load.stet another 20 million firings.
- test/many_timers.stet compares a million timers' firings with a stable sort.
- small_heap.tests compares the two heaps with each other.
- test/tickets.stet has a tie keep its order through more than 2^32 reschedulings in a large queue,
  and 2^28 in a small one.
