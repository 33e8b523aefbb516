# Reviews

## 2027-01-07, after pausing was added (10d63a7)
**No bug was found.**

### What I tried
Unless it says otherwise, this was from a separate project that added the package with `stet add`.
- 6.2 million random calls against a plain list written in Python, in development, optimized and
  release builds. They began with 0 to 200 timers, grew past 90, and had many ties, wraps, pauses,
  the longest delay, and delays, runs and offsets at the limits of Int. Every answer and saved byte
  matched.
- Among those were 154,000 loads: rewinds, other queues' states, one state after another in a
  buffer, and states that were cut short, had a bit flipped or two entries swapped, or had EVQ1 and
  EVQ2 exchanged.
- Ties of 3, 40, 90 and 91 timers kept their order through 40 million pauses and resumes, and
  through as many reschedulings by saves and loads. slow/large_tickets.stet passes.
- Two million timers that were tied, ascending, descending or random, with half of them paused, then
  saved, loaded and resumed. All fired in the right order, in 0.5 to 1.3 s. Memory is as README.md
  says.
- Events that are optional, empty, NaN or 4 KB. An event that is itself none still fires.
- A timer that the queue hasn't reached panics in `pause`, `resume`, `paused_cycles_left` and
  `cancel`, with either heap.
- An importer's own `claim never panics` and `claim never allocates` both pass.
- Both examples in README.md, and the package's own demo and benchmarks. The two main loads took
  2.0 and 1.9 s here.

### For the owner to decide
These are gaps that README.md or NOTES.md names. Each behaves as written, but could hurt a user.

Still open:
1. **An older build calls a state with a pause "not a save state".** The build from before pausing
   loads EVQ1, but answers EVQ2 with "there's no save state at that offset". So between two versions
   of an emulator, a save works or not by whether a timer was paused on that frame. This belongs to
   the open question in NOTES.md.
2. **A handler that always sets itself again with no delay stops the clock.** After a million
   firings, a run of 10 cycles still had all 10 left. The demo's sound chip would do that if it were
   given a half period of 0, so a game could hang an emulator that copies it.

Already accepted in the ticket on saving, so listed only to show their cost:

3. **Damage can load without warning.** With one bit flipped, an event that was due in 100 cycles
   loaded, and fired at 65636.
4. **Timers are matched by number alone.** I saved a scanline due at 100 and a sample due at 70, and
   loaded them into a queue whose timers were added in the other order. It fired the scanline at 70
   and the sample at 100. Pausing the first queue's scanline timer in it paused the sample.
5. **A cycle that's long past is taken for a future one.** At 3000000000, `schedule_at` accepts
   852516351, which is 2^31 + 1 back, and sets the timer 2147483647 ahead. One that's a single cycle
   back is refused, but as "not 4294967295" cycles ahead.

## 2027-01-07, a second look at the same code (c2d87bb)
**No bug was found.** This looked where the review above didn't, and its list for the owner stands.

### What I tried
- **Rewinding by a copy.** 2 million calls from an importing program matched a new plain list in
  Python, in optimized and `--min` builds. They went back to plain and `Frozen` copies of a queue as
  well as to saved states, and grew queues past 58 timers, where the small heap starts to use more
  leaves, and past 90.
- **The rare passes over a whole heap, in the middle of other work.** 1,500 of those runs began a
  few hundred schedulings short of a small queue's 2^24, and 1,000 more as near to a large one's
  2^32. So the pass came among pauses, saves, loads, wraps and the longest delays. All matched.
- **Other targets.** 317,000 such calls matched as JavaScript, with numbers past 2^53. The package's
  tests pass as JavaScript, and as Wasm but for two that can't run there. My own caller couldn't run
  as Wasm here. A wrapper works from C and Python, and builds for Rust and Go, but see 6 below.
- **Allocation, counted from C.** There was none in 20 million calls after setup, saves and loads
  included, for each of 1, 40, 90, 91 and 5,000 timers, even in a copy of a queue. valgrind found no
  error or leak in a shorter run.
- **Odd callers.** A queue that's a `const`, an event that holds a `Timer`, a `Timer` as a Map's key,
  and a handler that saves and rewinds all work. An importer can't forge a timer, set the clock or
  reach a heap. `stet prove deps` passes there, though `stet add` leaves out proofs/found.
- **A program that never pauses.** All 15 benchmark loads give the same hashes as the build from
  before pausing (fade604), and take the same time, within this machine's noise.
- The demo's devices, with an empty program, a blit restarted partway, and notes of length 0 or that
  end on an edge.

### For the owner to decide
None of these gives a wrong answer. They're numbered on from the list above.

6. **`LoadError` can't be passed on to Python, Rust or Go.** An importer's `export fn` that calls
   `load` and says `fails LoadError` doesn't build for those: "It fails with a type that isn't pub,
   or that's in a private module." It builds for C, JavaScript and Wasm, and `NoRoom` and
   `OutOfRange` build for all six. Catching the failure and failing with the importer's own type
   works. SPEC.md only asks for a package that others import, and README.md doesn't mention this.
7. **Under `must only panic explicitly`, a correct call stops an importer's release.** With just
   `add_timer` and then `schedule_in` on that timer, `stet prove` says "Can't prove
   `t.index < q.events.size`". README.md names this gap, and its advice to use `claim never panics`
   works. But Stet's guide recommends that line wherever a crash would be costly.
8. **Many calls of `schedule_in` make a slow build.** With one in each arm of a `match`, as in a
   table of opcodes, 50 arms built in 2 s, 250 in 7 s and 1,000 in 36 s, at about 1.6 KB of program
   each. README.md warns of the size, and not of the time.
