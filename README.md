# eventqueue

This package tells an emulator which of its devices acts next. You say in how many cycles each event
is due, and the queue hands the events back in order, each on its exact cycle. Its 32-bit cycle
counter can safely wrap. You can move, pause or cancel an event, and save the whole queue as bytes.
Nothing is allocated after setup.

## Running events
Add the package to your project with `stet add PATH/TO/THIS/FOLDER handheld/eventqueue`. Give the
queue your own type of event, add a timer for each thing that can happen, and then run the clock.

```stet
import handheld/eventqueue { EventQueue }

type Event = scanline | sample

fn main() {
  var queue = EventQueue<Event>.new()
  scanline = queue.add_timer(:scanline)
  sample = queue.add_timer(:sample)
  queue.schedule_in(scanline, 100)
  queue.schedule_in(sample, 200)

  var cycles_left = 250
  while queue.advance(edit cycles_left) is some(event) {
    Console.print("{queue.now} {event}")
    if event is :scanline { queue.schedule_in(scanline, 100) }
  }
}
```

Put that in src/main.stet, and `stet run src/main.stet` prints `100 scanline`, `200 sample` and
`200 scanline`. The sample wins the tie, because it was scheduled first.

A timer is idle, pending or paused. It has one deadline at most, and is idle again once it fires, so
add one for each event that can be pending at the same time. A paused timer doesn't fire or hold
back the clock, even with 0 cycles left. Scheduling or canceling it ends the pause.

| Call | What it does |
|-|-|
| `EventQueue<Event>.new(start = 0)` | Makes a queue whose counter reads `start`. |
| `add_timer(event)` | Returns a new, idle `Timer`. This is the setup, and it allocates. |
| `schedule_in(timer, delay)` | Sets the timer to fire `delay` cycles from now. If it was pending, it's moved, and counts as newly added. |
| `schedule_at(timer, cycle)` | The same, for when the counter next reads `cycle`. |
| `cancel(timer)` | Makes the timer idle, and says whether it was pending, which a paused one isn't. |
| `pause(timer)` | Stops a pending timer, and keeps the cycles that it has left. Says whether it did. |
| `resume(timer)` | Makes a paused timer due that many cycles from now, as if newly scheduled. Says whether it did. |
| `advance(edit cycles)` | Runs the clock to the next event and returns it, or returns none once the cycles are spent. It takes what it spent off `cycles`. |
| `now` | The counter. While you handle an event, it's that event's exact cycle. |
| `cycles_until(timer)` | How far off the timer is, or none if it's idle or paused. |
| `paused_cycles_left(timer)` | The cycles that a paused timer has left, or none for any other. |
| `cycles_until_next()` | How long a processor can run before anything is due, or none if nothing is pending. |
| `pending_count()` | How many timers are pending. |
| `has_timer(timer)` | Whether this queue has a timer with that number, and so whether the calls that take it are allowed. |
| `can_add_timer()` | Whether `add_timer` is allowed, which it is until the queue has 2^32 - 1 timers. |
| `save_size()` | How many bytes a state takes, which is 16, and 8 for each timer. |
| `save(edit buffer, offset)` | Writes the queue's state at `offset`, and returns the offset just after it. |
| `load(buffer, offset)` | Takes on the state that's at `offset`, and returns the offset just after it. |

For a larger example, demo/ has a processor, a sound chip and a blitter that share a queue across a
wrap. In this folder, `stet run demo/main.stet` prints each event and the final screen.

## Saving and loading
A save state holds the counter, the deadlines, their order and the paused timers, but not the
events. So add the same timers in the same order before you load, and add any new ones after those.

```stet
import handheld/eventqueue { EventQueue, Timer }
import io

type Event = scanline | sample

data Machine { queue: EventQueue<Event>, scanline: Timer, sample: Timer }

fn set_up() -> Machine {
  var queue = EventQueue<Event>.new()
  scanline = queue.add_timer(:scanline)
  sample = queue.add_timer(:sample)
  Machine { queue, scanline, sample }
}

fn main() {
  var machine = set_up()
  var buffer = List.filled(machine.queue.save_size(), u8(0))
  machine.queue.schedule_in(machine.sample, 100)
  machine.queue.schedule_in(machine.scanline, 100)
  end = machine.queue.save(edit buffer, 0)
  io.save("game.state", buffer[..end])

  // This could be in another run.
  var restored = set_up()
  file = io.read("game.state")
  _ = restored.queue.load(file, 0) catch reason {
    Log.line("can't load game.state: {reason}")
    return
  }

  var cycles_left = 100
  while restored.queue.advance(edit cycles_left) is some(event) {
    Console.print("{restored.queue.now} {event}")
  }
}
```

Run `stet needs src/main.stet --fix` first, so that the program may use game.state. It then prints
`100 sample` and `100 scanline`, so the tie has kept its order.

You can save at any time, even while you handle one event of a tie. Saving rearranges the queue
inside, so you need one that you can edit. If the offset is negative or the state doesn't fit there,
`save` fails with `NoRoom`.

Loading forgets whatever was pending or paused, and may turn the clock back. Each timer keeps its
own event, and any that the state doesn't have become idle. What you schedule or resume afterward
goes behind the loaded events that it ties with. Bytes that can't be loaded fail with a `LoadError`,
whose reasons are under [The byte format](#the-byte-format).

## What's proved
These hold for any sequence of calls, with any number of timers, however often the counter wraps.
A load replaces every deadline and pause, so a rule about one timer starts afresh from there.
- **The queue gives the same answers as a plain list with an unbounded clock.** So events fire in
  the order of their deadlines, a tie goes to the one that was scheduled first, and a rescheduled or
  resumed one counts as new.
- **An event that you schedule fires once, on exactly its cycle,** unless you move, pause or cancel
  it. The clock doesn't pass it, whatever you do with other timers. One that you cancel doesn't fire
  until you schedule it again.
- **A paused timer never fires, and keeps its cycles however long the clock runs.** One that you
  only pause and resume, however often, fires once, when it has been pending for exactly its delay.
- **A queue that loads a state goes on as the one that saved it would,** apart from having its own
  events. A queue with at least as many timers as the saver always accepts the state.
- **Two queues with the same counter, number of timers, deadlines, firing order and pauses save the
  same bytes.** So you can compare those to see whether two machines are in step.

These are proved of each call.
- Every result in the table of calls is exact.
- A deadline, a save or a load is refused exactly when this page says so. A refused call changes
  nothing, and nor does a pause or a resume that says no.
- A call on one timer leaves the others' events, deadlines, pauses and order alone. Apart from
  `load`, only `advance` moves the clock, by exactly the cycles that it spends.
- A save writes the format below. It changes none of the queue's answers, and no byte outside the
  state. A load takes on just what the bytes say.
- No call panics, apart from the three misuses under [Limits](#limits). So `load` doesn't panic for
  any bytes or offset.
- Each call that changes a queue finishes, and once the timers are added, no call allocates.

The proofs assume that memory doesn't run out as timers are added. They're made for sample types of
event, which are Int and a variant that holds a float or an array, and most are made for both. The
code that orders the timers never sees an event. If a claim of yours relies on the queue's, Stet
proves those again for your type, which takes most of a minute the first time.

That no call allocates is checked in this package's own builds, and not in your program. To check it
there, put `claim never allocates` on the function that makes your calls. A JavaScript build never
checks it.

## What's only tested
- The speed, the O(log n) time and the memory are measured or reasoned, and not proved.
- Each misuse is checked at run time. Tests try a timer that the queue doesn't have and a negative
  run, but not a full queue.
- The texts of the failures are only tested, and so are the demo's devices. Those run generated
  programs, none of which may crash the handheld or stop its clock.
- Scripts release programs that import the package, including both examples above. One builds a
  library that passes `OutOfRange`, `NoRoom` and `LoadError` on to all eight host languages, and
  calls it from Python.

The tests also check the proved rules on the built code. They compare its answers and saved bytes
with a second plain list, which is written apart from the proofs' one, and a million timers' firings
with a stable sort.

## Limits
- A deadline has to be 0 to `max_delay` (2^31 - 1) cycles ahead. Otherwise the call fails with
  `OutOfRange`, which says how far ahead it was.
- `schedule_at` counts forward to the next time that the counter reads its cycle. So it refuses a
  cycle that's up to 2^31 back, but may take an older one for a future one.
- A handler that always sets itself again with no delay keeps the clock from moving, so your loop
  around `advance` never ends.
- An event can't own or borrow memory, so it holds no Text or List.
- A timer is just a number, from 0 in the order of adding, and is tied to no queue. In another
  queue, or a copy, it names the timer with that number.

Three misuses are panics, and you can test for each one first. Asking changes nothing.

| Misuse | The call is allowed if |
|-|-|
| A call is given a timer with a number that this queue hasn't reached. | `queue.has_timer(timer)` |
| `add_timer` is called on a queue that has 2^32 - 1 timers. | `queue.can_add_timer()` |
| `advance` is given a negative number of cycles. | `cycles >= 0` |

If your program says `must only panic explicitly`, its release has to see that each call is allowed.
The first example releases as it is, since it makes the queue and its timers where it uses them.
Elsewhere, ask first, as in `if not queue.has_timer(timer) { panic("not set up") }`. One yes covers
that timer for the rest of the function, and test/release.sh has whole programs that do this.

`must not panic` rejects even a correct program. The build keeps some guards inside the queue, and
although those are proved never to fail, that line can't use the queue's proofs. Put
`claim never panics` on the function that makes your calls instead.

### Speed and memory
Scheduling, canceling, pausing, resuming and firing take O(log n) time, in a four-ary heap. A queue
is fastest with up to 90 timers, pending or not. The 91st moves them all from a small heap to a
large one, where a firing takes about twice as long.

| Load, on one core of a 2.4 GHz Xeon | Firings | Time |
|-|-|-|
| 1,200 frames of a processor and 39 periodic devices, with 12 million moves and cancellations | 131 million | 1.7 s |
| 48 timers at random deadlines, where each firing sets two | 60 million | 1.5 s |

- Saving and loading take O(n log n) time. With a million timers pending, a save takes about 0.3 s,
  and a load under 0.1 s.
- A program that never pauses a timer pays nothing for pausing, if the compiler can see that. Where
  it can't, as in one that loads states, work like that above takes 1 to 2% longer.
- Now and then, a scheduling also passes over the whole heap. The small heap does that about once in
  16 million schedulings, and also once in every 2^31 cycles or more. The large one sorts its
  pending events about once in four billion. A save or a load counts as scheduling each pending
  timer once.
- A queue takes about 900 bytes, a list of its events, and 6 bytes for each timer. Past 90 timers,
  it takes another 16 bytes for each. Its lists grow by doubling.
- Each call of `schedule_in`, `schedule_at` and `advance` is inlined, so a great many make your
  program large and your build slow. A table of opcodes with a scheduling in each of 1,000 arms has
  taken 13 to 36 s to build. With those behind one function of your own, it takes under a second.

## The byte format
Every number is unsigned, 32 bits and little-endian. A state of T timers, of which P are pending and
Q are paused, has this layout.

| Offset | Bytes | What's there |
|-|-|-|
| 0 | 4 | The ASCII letters `EVQ1` if Q is 0, and otherwise `EVQ2` |
| 4 | 4 | The counter |
| 8 | 4 | T |
| 12 | 4 | P |
| 16 | 8P | For each pending timer, in firing order: its number, and then its cycles until due |
| 16 + 8P | 8Q | For each paused timer, from the lowest number: its number, and then 2^31 plus its cycles left |
| 16 + 8(P + Q) | 8(T - P - Q) | Zeros |

A refused load fails with the first `LoadError` that applies.

| Reason | When |
|-|-|
| `:not_a_save_state` | Neither EVQ1 nor EVQ2 is at the offset, or the offset is outside the buffer. |
| `:cut_short` | From the offset, there are fewer than 16 bytes, or fewer than the state's own number of timers calls for. |
| `:too_many_timers` | It has more timers than this queue. |
| `:damaged` | It has more pending than timers, a timer that's listed twice or isn't below its own number of timers, a pending timer whose wait is 2^31 or more or is shorter than the one before, or padding that isn't zero. Or it's EVQ2, and its paused timers are out of order, or there are none. |

There's no checksum, so damage that leaves a possible state goes unnoticed. A build from before
timers could be paused reads and writes the same EVQ1, and refuses EVQ2 as not a save state.

## Working on the package
| Where | What's there |
|-|-|
| eventqueue.stet, vocabulary.stet | The public calls and their claims, and the words that those claims use |
| deadlines.stet, small_heap.stet, large_heap.stet | The two heaps, and the move from one to the other |
| pauses.stet, save_state.stet | The paused timers, and the bytes |
| turns.stet, state_meaning.stet | What a heap and a state mean, for the claims |
| proved.stet, proofs/ | The five rules in bold above, and the invariants and lemmas |
| tests/, test/, and the .tests files | The tests and scripts, with their plain list in test/model |

A change has to pass `stet prove --thorough` and `stet test --thorough --scripts`, and keep the
rules in NOTES.md. Two more scripts can take over a minute each, so they're run by hand.
`stet run slow/bench_loads.stet` compares both of the loads above with the plain list in full, and
`stet run slow/large_tickets.stet` has a tie keep its order through 2^32 reschedulings. To time the
loads, run `stet build bench/main.stet -o tmp/bench && tmp/bench`.
