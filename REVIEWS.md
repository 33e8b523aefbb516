# Reviews

## 2027-01-07, after pausing was added (10d63a7)
**No bug was found.**

### What I tried
Unless it says otherwise, this was from a separate project that added the package with `stet add`.
- 6.2 million random calls against a plain list written in Python, in development, optimized and
  release builds. They began with 0 to 200 timers, grew past 90, and had many ties, wraps, pauses,
  the longest delay, and delays, runs and offsets at the limits of Int. Every answer and saved byte
  matched.
- Among those were 154,000 loads: rewinds, other queues' states, one state after another in a
  buffer, and states that were cut short, had a bit flipped or two entries swapped, or had EVQ1 and
  EVQ2 exchanged.
- Ties of 3, 40, 90 and 91 timers kept their order through 40 million pauses and resumes, and
  through as many reschedulings by saves and loads. slow/large_tickets.stet passes.
- Two million timers that were tied, ascending, descending or random, with half of them paused, then
  saved, loaded and resumed. All fired in the right order, in 0.5 to 1.3 s. Memory is as README.md
  says.
- Events that are optional, empty, NaN or 4 KB. An event that is itself none still fires.
- A timer that the queue hasn't reached panics in `pause`, `resume`, `paused_cycles_left` and
  `cancel`, with either heap.
- An importer's own `claim never panics` and `claim never allocates` both pass.
- Both examples in README.md, and the package's own demo and benchmarks. The two main loads took
  2.0 and 1.9 s here.

### For the owner to decide
These are gaps that README.md or NOTES.md names. Each behaves as written, but could hurt a user.

Still open:
1. **An older build calls a state with a pause "not a save state".** The build from before pausing
   loads EVQ1, but answers EVQ2 with "there's no save state at that offset". So between two versions
   of an emulator, a save works or not by whether a timer was paused on that frame. This belongs to
   the open question in NOTES.md.
2. **A handler that always sets itself again with no delay stops the clock.** After a million
   firings, a run of 10 cycles still had all 10 left. The demo's sound chip would do that if it were
   given a half period of 0, so a game could hang an emulator that copies it.

Already accepted in the ticket on saving, so listed only to show their cost:

3. **Damage can load without warning.** With one bit flipped, an event that was due in 100 cycles
   loaded, and fired at 65636.
4. **Timers are matched by number alone.** I saved a scanline due at 100 and a sample due at 70, and
   loaded them into a queue whose timers were added in the other order. It fired the scanline at 70
   and the sample at 100. Pausing the first queue's scanline timer in it paused the sample.
5. **A cycle that's long past is taken for a future one.** At 3000000000, `schedule_at` accepts
   852516351, which is 2^31 + 1 back, and sets the timer 2147483647 ahead. One that's a single cycle
   back is refused, but as "not 4294967295" cycles ahead.
