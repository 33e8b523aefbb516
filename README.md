# eventqueue

Keeps an emulator's events in exact order, on a 32-bit cycle counter that can safely wrap. It's a
four-ary heap of deadlines, with an index of where each one sits, so an event is moved, paused or
canceled in place. It can be saved as bytes and loaded again. Nothing is allocated after setup.

## Using it
Add the package to your project with `stet add PATH/TO/THIS/FOLDER handheld/eventqueue`. Give the
queue your own type of event, add a timer for each thing that can happen, and then run the clock.

```stet
import handheld/eventqueue { EventQueue }

type Event = scanline | sample

fn main() {
  var queue = EventQueue<Event>.new()
  scanline = queue.add_timer(:scanline)
  sample = queue.add_timer(:sample)
  queue.schedule_in(scanline, 100)
  queue.schedule_in(sample, 200)

  var cycles_left = 250
  while queue.advance(edit cycles_left) is some(event) {
    Console.print("{queue.now} {event}")
    if event is :scanline { queue.schedule_in(scanline, 100) }
  }
}
```

That prints `100 scanline`, `200 sample` and `200 scanline`. The sample wins the tie, because it was
scheduled first.

| Call | What it does |
|-|-|
| `EventQueue<Event>.new(start = 0)` | Makes a queue whose counter reads `start`. An Event can't own or borrow memory, so it holds no Text or List. |
| `add_timer(event)` | Returns a new, idle `Timer`. This is the setup, and it allocates. |
| `schedule_in(timer, delay)` | Sets the timer to fire `delay` cycles from now. If it was pending, it's moved, and counts as newly added. |
| `schedule_at(timer, cycle)` | The same, for when the counter next reads `cycle`. |
| `cancel(timer)` | Makes the timer idle, and says whether it was pending. |
| `pause(timer)` | Stops a pending timer, and keeps the cycles that it has left. Says whether it did. |
| `resume(timer)` | Makes a paused timer due that many cycles from now, as if newly scheduled. Says whether it did. |
| `advance(edit cycles)` | Runs the clock to the next event and returns it, or returns none once the cycles are spent. It takes what it spent off `cycles`. |
| `now` | The counter. While you handle an event, it's that event's exact cycle. |
| `cycles_until(timer)` | How far off the timer is, or none if it's idle or paused. |
| `paused_cycles_left(timer)` | The cycles that a paused timer has left, or none for any other. |
| `cycles_until_next()` | How long a processor can run before anything is due, or none if nothing is pending. |
| `pending_count()` | How many timers are pending. |
| `has_timer(timer)` | Whether this queue has a timer with that number, and so whether the calls that take it are allowed. |
| `can_add_timer()` | Whether `add_timer` is allowed, which it is until the queue has 2^32 - 1 timers. |
| `save_size()` | How many bytes a state takes, which is 16, and 8 for each timer. |
| `save(edit buffer, offset)` | Writes the queue's state at `offset`, and returns the offset just after it. |
| `load(buffer, offset)` | Takes on the state that's at `offset`, and returns the offset just after it. |

- A deadline has to be 0 to `max_delay` (2^31 - 1) cycles ahead. Otherwise the call fails with
  `OutOfRange`, and the timer keeps any deadline or pause that it had.
- A timer has one deadline at most, and is idle again once it fires. Add one for each event that
  can be pending at the same time.
- A paused timer isn't pending, so it doesn't fire or hold back the clock, even with 0 cycles left.
  Scheduling it ends the pause. So does canceling it, which says that it wasn't pending.
- Pausing a timer that isn't pending changes nothing, and nor does resuming one that isn't paused.
- A timer is a plain number, from 0 in the order of adding, and is tied to no queue. In another
  queue, or a copy, it names the timer with that number, and the call panics if there's none.

demo/ has a processor, a sound chip and a blitter that share a queue across a wrap. Build it with
`stet build demo/main.stet -o tmp/demo`, and run `tmp/demo` to see each event and the final screen.

## Saving and loading
A state holds the counter, the deadlines, their order and the paused timers, but not the events. So
add the same timers in the same order before you load, and add any new ones after those.

```stet
import handheld/eventqueue { EventQueue, Timer }
import io

type Event = scanline | sample

data Machine { queue: EventQueue<Event>, scanline: Timer, sample: Timer }

fn set_up() -> Machine {
  var queue = EventQueue<Event>.new()
  scanline = queue.add_timer(:scanline)
  sample = queue.add_timer(:sample)
  Machine { queue, scanline, sample }
}

fn main() {
  var machine = set_up()
  var buffer = List.filled(machine.queue.save_size(), u8(0))
  machine.queue.schedule_in(machine.sample, 100)
  machine.queue.schedule_in(machine.scanline, 100)
  end = machine.queue.save(edit buffer, 0)
  io.save("game.state", buffer[..end])

  // This could be in another run.
  var restored = set_up()
  file = io.read("game.state")
  _ = restored.queue.load(file, 0) catch reason {
    Log.line("can't load game.state: {reason}")
    return
  }

  var cycles_left = 100
  while restored.queue.advance(edit cycles_left) is some(event) {
    Console.print("{restored.queue.now} {event}")
  }
}
```

That prints `100 sample` and `100 scanline`, so the tie has kept its order. If your package.stet
limits files, `stet needs src/main.stet --fix` adds game.state to it.

- You can save at any time, even while you handle one event of a tie. It changes none of the queue's
  answers, but it rearranges the heap, so it needs a queue that you can edit.
- If the offset is negative or the state doesn't fit there, `save` fails with `NoRoom`, and writes
  nothing.
- Two queues with the same counter, number of timers, deadlines, firing order and pauses save the
  same bytes. So comparing those shows whether two machines' queues are in step.
- Loading forgets whatever was pending or paused, and may turn the clock back. Each timer keeps its
  own event, and any that the state doesn't have become idle. What you schedule or resume afterward
  goes behind the loaded events that it ties with.

A refused load changes nothing. It fails with the first `LoadError` that applies:

| Reason | When |
|-|-|
| `:not_a_save_state` | Neither EVQ1 nor EVQ2 is at the offset, or the offset is outside the buffer. |
| `:cut_short` | From the offset, there are fewer than 16 bytes, or fewer than the state's own number of timers calls for. |
| `:too_many_timers` | It has more timers than this queue. |
| `:damaged` | It has more pending than timers, a timer that's listed twice or isn't below its own number of timers, a pending timer whose wait is 2^31 or more or is shorter than the one before, or padding that isn't zero. Or it's EVQ2, and its paused timers are out of order, or there are none. |

A library of yours can export a call that fails with `LoadError`, `NoRoom` or `OutOfRange` to any
host language.

### The format
Every number is unsigned, 32 bits and little-endian. With T timers, of which P are pending and Q
are paused:

| Offset | Bytes | What's there |
|-|-|-|
| 0 | 4 | The ASCII letters `EVQ1` if Q is 0, and otherwise `EVQ2` |
| 4 | 4 | The counter |
| 8 | 4 | T |
| 12 | 4 | P |
| 16 | 8P | For each pending timer, in firing order: its number, and then its cycles until due |
| 16 + 8P | 8Q | For each paused timer, from the lowest number: its number, and then 2^31 plus its cycles left |
| 16 + 8(P + Q) | 8(T - P - Q) | Zeros |

A build from before timers could be paused reads and writes the same EVQ1, and refuses EVQ2 as not a
save state.

There's no checksum, so damage that leaves a possible state goes unnoticed.

## Under `must only panic explicitly`
With that line at the top of your program, a release has to see that each of your calls is allowed.
The first example releases as it is, since it makes the queue and its timers where it uses them.
Elsewhere, ask first, and panic yourself if the answer is no.

| Before | Test that |
|-|-|
| `add_timer` | `queue.can_add_timer()` |
| `schedule_in`, `schedule_at`, `cancel`, `pause`, `resume`, `cycles_until` or `paused_cycles_left` | `queue.has_timer(timer)` |
| `advance` | `cycles >= 0` |

```stet
must only panic explicitly

import handheld/eventqueue { EventQueue, Timer }

type Event = scanline | sample

fn add(edit queue: EventQueue<Event>, event: Event) -> Timer {
  if not queue.can_add_timer() { panic("too many timers") }
  queue.add_timer(event)
}

fn run(edit queue: EventQueue<Event>, scanline: Timer, edit cycles_left: Int) {
  if not queue.has_timer(scanline) { panic("the scanline's timer is from another queue") }
  if cycles_left < 0 { panic("the clock can't run backward") }

  queue.schedule_in(scanline, 100)
  while queue.advance(edit cycles_left) is some(event) {
    Console.print("{queue.now} {event}")
    if event is :scanline { queue.schedule_in(scanline, 100) }
  }
}

fn main() {
  var queue = EventQueue<Event>.new(), cycles_left = 250
  scanline = add(edit queue, :scanline)
  run(edit queue, scanline, edit cycles_left)
}
```

That prints `100 scanline` and `200 scanline`. Asking changes nothing and allocates nothing, and one
yes from `has_timer` covers the queue's later calls in that function. The other calls are always
allowed. A call that's allowed can still be refused, as a deadline that's too far ahead is.

## Speed
Scheduling, canceling, pausing, resuming and firing take O(log n) time. A queue is fastest with up
to 90 timers, pending or not. Its heap then has a fixed shape, which is put in order with few
branches, and the six earliest events wait in a line above the root (small_heap.stet). The 91st
timer moves them all to a heap that grows (large_heap.stet), where a firing takes about twice as long. The
answers are the same.

| Load, on one core of a 2.4 GHz Xeon | Firings | Time |
|-|-|-|
| 1,200 frames of a processor and 39 periodic devices, with 12 million moves and cancellations | 131 million | 1.7 s |
| 48 timers at random deadlines, where each firing sets two | 60 million | 1.5 s |

To time those and some other loads, run `stet build bench/main.stet -o tmp/bench && tmp/bench`.

- Saving and loading take O(n log n) time. With a million timers pending, a save takes about 0.3 s,
  and a load under 0.1 s. Both count as scheduling each pending timer once.
- Until you pause a timer, scheduling and canceling only test a flag for it. In both loads above,
  the compiler sees that nothing is ever paused, and drops the test. Where it can't, as in a program
  that loads states, the test adds 1 to 2% to their time.
- A queue takes about 900 bytes, a list of its events, and 6 bytes for each timer. Past 90 timers, it
  takes another 16 bytes for each. Its lists grow by doubling.
- For speed, each call of `schedule_in`, `schedule_at` and `advance` is inlined. If you have a great
  many, that makes your program large and your build slow. With a scheduling in each of 1,000 arms,
  as in a table of opcodes, a build has taken from 13 to 36 s. With those behind one function of
  your own, it takes under a second.
- Now and then, a scheduling also passes over the whole heap. A small queue does that about once in
  16 million schedulings, and also once in every 2^31 cycles or more. A large one sorts its pending
  events about once in four billion schedulings.

## What's proved
These hold for any sequence of calls, with any number of timers, however often the counter wraps.
A load replaces every deadline and pause, so a rule about one timer starts afresh from there.
- **The queue gives the same answers as a plain list with an unbounded clock.** So events fire in
  the order of their deadlines, a tie goes to the one that was scheduled first, and a rescheduled or
  resumed one counts as new.
- **An event that you schedule fires once, on exactly its cycle,** unless you move, pause or cancel
  it. The clock doesn't pass it, whatever you do with other timers. One that you cancel doesn't fire
  until you schedule it again.
- **A paused timer never fires, and keeps its cycles however long the clock runs.** One that you
  only pause and resume, however often, fires once, when it has been pending for exactly its delay.
- **A queue that loads a state goes on as the one that saved it would,** apart from having its own
  events. A queue with at least as many timers as the saver always accepts the state.
- **Two queues with the same counter, number of timers, deadlines, firing order and pauses save the
  same bytes.**
- A save is refused exactly when it doesn't fit. Otherwise it writes the format above, and changes
  none of the queue's answers and no byte outside the state.
- A load is refused exactly as the table above says. Otherwise it takes on just what the bytes say.
  Like a save, it returns the offset after the state.
- A deadline is refused exactly when it isn't 0 to 2^31 - 1 cycles ahead, and the failure says how
  far ahead it was. `schedule_at` counts forward to the next time that the counter reads its cycle.
  So it refuses a cycle that's up to 2^31 back, but may take an older one for a future one.
- A refused call changes nothing, and nor does a pause or resume that says no.
- Scheduling, canceling, pausing, resuming, firing or adding a timer leaves the other timers'
  events, deadlines, pauses and order alone. Apart from `load`, only `advance` moves the clock, by
  exactly the cycles that it spends.
- `cycles_until`, `paused_cycles_left`, `cycles_until_next`, `pending_count`, `save_size` and the
  results of `cancel`, `pause` and `resume` are exact.
- `can_add_timer` says yes exactly when the queue has fewer than 2^32 - 1 timers, and `has_timer`
  exactly when it has reached the timer's number. Neither changes the queue.
- No call panics, apart from the three misuses under "What's checked at run time". So `load` doesn't
  panic for any bytes or offset.
- Each call that changes a queue finishes. Your loop around `advance` won't, if a handler always
  sets itself again with no delay.
- Once the timers are added, no call on the queue allocates.

The first five are in proved.stet, and the rest are on the calls in eventqueue.stet. They cover both
heaps, the move from one to the other, and the rare passes over a whole heap. turns.stet says what a
heap means, and state_meaning.stet what the bytes mean. proofs/ has the invariants and lemmas.

### Where the proofs stop
- The rules are proved for sample types of event: Int, or a variant that holds a float or an array,
  and most for both. The heaps never see an event, so its type can't affect the order. If a claim of
  yours relies on the queue's, Stet proves those again for your type, which takes most of a minute
  the first time.
- That no call allocates is checked in this package's own builds, and not in your program. To check
  it there, put `claim never allocates` on the function that makes your calls. A JavaScript build
  never checks it.
- To prove that your own calls don't panic, put `claim never panics` on the function that makes
  them. `must not panic` also covers the guards inside the queue, and Stet doesn't use the queue's
  claims for those, so it rejects even a correct program.
- The proofs assume that memory doesn't run out as timers are added.

## What's checked at run time
A call panics if it's given a timer with a number that this queue hasn't reached, if `advance` is
given a negative number of cycles, or if a queue that has 2^32 - 1 timers is given another. The
calls check the first and the last by `has_timer` and `can_add_timer` themselves. Tests try the
first two. The build also keeps some guards on the heaps' indexes and sums, though those are proved
never to fail.

## What's only tested
The speed, the O(log n) time and the memory are measured or reasoned, and not proved. The texts of
the failures and the demo's devices are only tested. demo/main.tests runs generated programs, none
of which may crash the handheld or stop its clock, and checks the screen for a blit at every column.

The tests also run the built code, against a second plain list that's written apart from the
proofs' one.
- tests/model.tests compares each answer with it, over generated steps with many ties, pauses and
  wraps, and as a queue grows past 90 timers. test/scattered.stet compares 20 million firings.
  `stet run slow/bench_loads.stet` compares both of the loads above in full. It can take over a
  minute, so it's run by hand.
- tests/model.tests also compares saved bytes, rewinds, and the answers to damaged states.
  tests/save_state.tests has fixed bytes, which would show a change to the format.
- test/many_timers.stet compares a million timers' firings with a stable sort, and
  test/many_saved.stet does so after a save and a load. test/many_paused.stet saves them paused.
- small_heap.tests compares the two heaps with each other.
- test/tickets.stet has a tie keep its order through more than 2^28 reschedulings in a small queue.
  `stet run slow/large_tickets.stet` does so through 2^32 in a large one. It can take over a minute,
  so it's run by hand.

test/release.sh adds the package to a project of its own, and releases programs that make every call
under `must only panic explicitly`. test/hosts.sh builds a library that passes each failure on, for
all eight host languages, and calls it from Python.
