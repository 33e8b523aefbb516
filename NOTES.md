# Notes

## Rules that must always hold
1. An event fires on exactly the cycle that I set, and the clock never runs past one that's pending.
2. Events fire in the order that a plain scan of a list with an unbounded clock would give, even
   across a wrap.
3. Events that are due together fire in the order that I scheduled them, however long ago that was.
   One that I rescheduled or resumed counts as newly added, and goes behind any loaded ones that it
   ties with.
4. No event is lost or fired twice, and one that I cancelled never fires. Only loading a state
   undoes any of that: it forgets what was pending or paused, and brings back what was saved.
5. A deadline that's half the counter's range or more ahead is refused, and the refusal changes
   nothing. Every nearer one is accepted.
6. Once my queue is set up, it allocates nothing, even to save or load.
7. After I load a state, the same calls on its timers give the same answers as on the queue that
   saved it.
8. Two queues with the same counter, number of timers, deadlines and firing order, and the same
   timers paused with the same cycles left, save the same bytes, whatever their histories.
9. Saving changes none of the queue's answers, and no byte outside the state. A refused save or load
   changes nothing.
10. Loading never panics, whatever the bytes and the offset are.
11. A state that I've saved stays loadable, so the EVQ1 and EVQ2 formats never change.
12. A paused timer never fires, and keeps its remaining cycles however long the clock runs.
13. A timer that I only pause and resume, however often, fires once, when it has been pending for
    exactly the delay that I set.
14. Under `must only panic explicitly`, I can make every call and still release. Asking whether a
    call is allowed changes nothing, allocates nothing, and says yes exactly when it is. A misuse
    still panics.
15. No instruction, whatever its numbers, crashes the demo's handheld or keeps its clock from moving
    on.

## Other rules
- The counter is 32 bits, so a deadline can be up to 2^31 - 1 cycles ahead.
- A cycle means the next time that the counter reads it. So `schedule_at` refuses one that's up to
  2^31 cycles back, and takes an older one for a future one.
- A timer is a plain number, tied to no queue. In any queue, it names the timer with that number.
- An event that's due on the last cycle given to `advance` fires in that run, and not in the next.
- A delay of 0 is allowed. The event fires on the current cycle, behind those already due, so a
  handler that always sets itself again with no delay keeps the clock from moving.
- Rescheduling an event for the deadline that it already has still sends it to the back of a tie.
- One run of `advance` can be longer than the counter's range.
- A queue holds at most 2^32 - 1 timers, and a timer can't be removed, only left idle.
- Loading counts a state's bytes from the offset, and ignores any that follow the state. With only
  one to three letters of EVQ1 left in the buffer, it's not a save state, rather than cut short.
- In the demo, a note with a half period of 0 is silent. The wave goes low at once, with no line in
  the trace, and has no edges, even if another note was playing. It still ends after its length.
- In the demo, a blit can start at any column from 0 to 255. Pixels past the right edge are dropped,
  and it still takes four rows of 10 cycles.
