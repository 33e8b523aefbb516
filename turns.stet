// What a heap means, whatever its layout: a list with an item for each timer, which is none if it's
// idle. Both heaps' claims are in these terms. Nothing here is compiled.

// A pending timer's place in the firing order. The deadline is a reading of the counter, and the
// lower ticket wins a tie.
pub spec data Turn { deadline: u32, ticket: Int }

// How many cycles the counter has to run from `now` to reach the deadline.
pub spec fn Turn.wait(self, now: u32) -> Int { (Int(@deadline) - now).floor_mod(1 << 32) }

pub spec fn Turn.is_before(self, other: Turn, now: u32) -> Bool {
  @wait(now) < other.wait(now) or (@deadline == other.deadline and @ticket < other.ticket)
}

pub spec fn pending_count(turns: [Turn?]) -> Int { turns.count(turn => turn is not none) }

// The clock hasn't passed any deadline.
pub spec fn are_ahead_of(turns: [Turn?], now: u32) -> Bool {
  every timer in 0..turns.size {
    if turns[timer] is some(turn) { turn.wait(now) < 1 << 31 }
  }
}

pub spec fn is_due_before(turns: [Turn?], now: u32, cycles: Int) -> Bool {
  any timer in 0..turns.size { turns[timer] is some(turn) and turn.wait(now) < cycles }
}

// No two timers have the same ticket, and all would win a tie against `next_ticket`.
pub spec fn have_own_tickets(turns: [Turn?], next_ticket: Int) -> Bool {
  every a in 0..turns.size {
    if turns[a] is some(turn) {
      turn.ticket < next_ticket and every b in 0..turns.size {
        if turns[b] is some(other) { a == b or turn.ticket != other.ticket }
      }
    }
  }
}

// The timer is pending, and comes before every other that is.
pub spec fn is_first(turns: [Turn?], timer: Int, now: u32) -> Bool {
  0 <= timer < turns.size and turns[timer] is some(turn) and every other in 0..turns.size {
    if turns[other] is some(later) { other == timer or turn.is_before(later, now) }
  }
}

// Some timer has this deadline, and none has an earlier one. It's none only if they're all idle.
pub spec fn is_earliest(turns: [Turn?], deadline: u32?, now: u32) -> Bool {
  (deadline is none or any timer in 0..turns.size { turns[timer]?.deadline == deadline })
    and every timer in 0..turns.size {
      if turns[timer] is some(turn) { deadline is some(cycle) and cycle -% now <= turn.wait(now) }
    }
}

// The tickets may have changed, but every deadline is the same, and so is the order of every tie.
pub spec fn is_renumbering(after: [Turn?], before: [Turn?]) -> Bool {
  after.size == before.size
    and (every timer in 0..after.size { after[timer]?.deadline == before[timer]?.deadline })
    and every a in 0..after.size {
      every b in 0..after.size {
        wins_tie(after[a], after[b]) == wins_tie(before[a], before[b])
      }
    }
}

pub spec fn wins_tie(a: Turn?, b: Turn?) -> Bool {
  a is some(first)
    and b is some(second)
    and first.deadline == second.deadline
    and first.ticket < second.ticket
}

// The timer has the deadline, and loses any tie for it. The others are as they were.
pub spec fn is_scheduling(after: [Turn?], before: [Turn?], timer: Int, deadline: u32) -> Bool {
  after.size == before.size
    and 0 <= timer < after.size
    and after[timer]?.deadline == deadline
    and (every other in 0..after.size {
      if other != timer {
        after[other]?.deadline == before[other]?.deadline
          and wins_tie(after[other], after[timer]) == (after[other]?.deadline == deadline)
          and not wins_tie(after[timer], after[other])
      }
    })
    and every a in 0..after.size {
      every b in 0..after.size {
        a == timer or b == timer or wins_tie(after[a], after[b]) == wins_tie(before[a], before[b])
      }
    }
}

// The earliest of `all` have been moved to another heap, in order, and the rest are `left`.
pub spec fn is_partly_moved(all: [Turn?], left: [Turn?], moved: [Turn?], now: u32) -> Bool {
  left.size == all.size and moved.size == all.size and every a in 0..all.size {
    if moved[a] is some(turn) {
      left[a] is none
        and all[a] is some(was)
        and was.deadline == turn.deadline
        and every b in 0..all.size {
          (if left[b] is some(later) { was.is_before(later, now) })
            and (moved[b] is none or wins_tie(moved[a], moved[b]) == wins_tie(all[a], all[b]))
        }
    } else {
      left[a] == all[a]
    }
  }
}

// Lemmas

internal proof fn going_idle(turns: [Turn?], timer: Int, next_ticket: Int) {
  require 0 <= timer < turns.size, have_own_tickets(turns, next_ticket)
  claim have_own_tickets(turns.with_item_at(timer, none), next_ticket)
  claim pending_count(turns.with_item_at(timer, none))
    == pending_count(turns) - Int(turns[timer] is not none)
}

internal proof fn renumbering_keeps_waits(after: [Turn?], before: [Turn?], now: u32) {
  require is_renumbering(after, before)
  claim pending_count(after) == pending_count(before)
  claim are_ahead_of(after, now) == are_ahead_of(before, now)
}

internal proof fn newest_ticket_loses_ties(turns: [Turn?], timer: Int, turn: Turn) {
  require 0 <= timer < turns.size, have_own_tickets(turns, turn.ticket)

  after = turns.with_item_at(timer, turn)
  claim is_scheduling(after, turns, timer, turn.deadline)
  claim have_own_tickets(after, turn.ticket + 1)
  claim pending_count(after) == pending_count(turns) + Int(turns[timer] is none)
}

internal proof fn moving_the_first(
  all: [Turn?],
  left: [Turn?],
  moved: [Turn?],
  after: [Turn?],
  timer: Int,
  now: u32,
) {
  require is_partly_moved(all, left, moved, now), is_first(left, timer, now)
  require left[timer] is some(turn) and is_scheduling(after, moved, timer, turn.deadline)
  claim is_partly_moved(all, left.with_item_at(timer, none), after, now)
}

internal proof fn scheduling_counts_once(
  after: [Turn?],
  before: [Turn?],
  timer: Int,
  deadline: u32,
) {
  require is_scheduling(after, before, timer, deadline)
  claim pending_count(after) == pending_count(before) + Int(before[timer] is none)
}
