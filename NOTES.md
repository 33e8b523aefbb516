# Notes

## Rules that must always hold
1. An event fires once, on exactly the cycle that I set, and the clock never runs past one that's
   pending. None is lost, and one that I canceled never fires. Only loading a state undoes any of
   that: it forgets what was pending or paused, and brings back what was saved.
2. Events fire in the order that a plain scan of a list with an unbounded clock would give, even
   across a wrap. So a tie goes to the one that I scheduled first, however long ago that was. One
   that I resumed or rescheduled, even for the same deadline, counts as newly added, and goes behind
   any loaded ones that it ties with.
3. A paused timer never fires, and keeps its remaining cycles however long the clock runs. So one
   that I only pause and resume, however often, fires once, when it has been pending for exactly the
   delay that I set.
4. A deadline that's half the counter's range or more ahead is refused, and every nearer one is
   accepted.
5. A refused deadline, save or load changes nothing.
6. Once my queue is set up, no call on it allocates, even to save or load.
7. Saving changes none of the queue's answers, and no byte outside the state. After I load that
   state, the same calls on its timers give the same answers as on the queue that saved it.
8. Two queues with the same counter, number of timers, deadlines and firing order, and the same
   timers paused with the same cycles left, save the same bytes, whatever their histories.
9. Loading never panics, whatever the bytes and the offset are.
10. A state that I've saved stays loadable, so the EVQ1 and EVQ2 formats never change.
11. Under `must only panic explicitly`, I can make every call and still release. Asking whether a
    call is allowed changes nothing, and says yes exactly when it is. One that isn't allowed panics.
12. No instruction, whatever its numbers, crashes the demo's handheld or keeps its clock from moving
    on.

## Other rules
- An event that's due on the last cycle given to `advance` fires in that run, and not in the next.
- One run of `advance` can be longer than the counter's range.
- A timer can't be removed, only left idle.
- Loading ignores any bytes that follow the state.
- In the demo, a note with a half period of 0 is silent until it ends, after its length. The wave
  goes low at once, with no line in the trace, and has no edges, even if another note was playing.
- In the demo, a blit can start at any column from 0 to 255, and takes four rows of 10 cycles.
  Pixels past the right edge are dropped.
