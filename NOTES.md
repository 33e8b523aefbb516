# Notes

## Open questions
- **How wide is the cycle counter?** SPEC.md doesn't say. It's 32 bits here, so a deadline can be up
  to 2^31 - 1 cycles ahead.
- **What about a deadline that has already passed?** On a counter that wraps, it can't be told from
  one that's ahead. Up to 2^31 cycles back, it reads as too far ahead, so it's refused and isn't
  fired late. An older one can read as a near one, and then `schedule_at` accepts it, as it does a
  cycle that's a whole range or more ahead. Refusing those would take a 64-bit cycle from the caller.
- **Will a program have more than one queue?** SPEC.md describes one, so a timer is only a number.
  Given to another queue, it can silently move or cancel that queue's event. So can one that was
  added after a save state, once that's restored and gains a timer. To catch the first, `new` could
  take an id that each timer carries, at the cost of a comparison in each call. The second would
  need an id for each timer.

## Rules that must always hold
1. An event fires on exactly the cycle that I set, and the clock never runs past one that's pending.
2. Events fire in the order that a plain scan of a list with an unbounded clock would give, even
   across a wrap.
3. Events that are due together fire in the order that I scheduled them, however long ago that was.
   One that I rescheduled counts as newly added.
4. No event is lost or fired twice, and one that I cancelled never fires.
5. A deadline that's half the counter's range or more ahead is refused, and the refusal changes
   nothing. Every nearer one is accepted.
6. Once my queue is set up, it allocates nothing.

## Other rules
- An event that's due on the last cycle given to `advance` fires in that run, and not in the next.
- A delay of 0 is allowed. The event fires on the current cycle, behind those already due, so a
  handler that always sets itself again with no delay keeps the clock from moving.
- Rescheduling an event for the deadline that it already has still sends it to the back of a tie.
- One run of `advance` can be longer than the counter's range.
- A queue holds at most 2^32 - 1 timers, and a timer can't be removed, only left idle.
