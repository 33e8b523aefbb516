// What's true of a LargeHeap partway through a change, and the lemmas about it.

part of large_heap

spec fn turn_of(rank: Rank) -> Turn { Turn { deadline: rank.deadline(), ticket: rank.ticket() } }

spec fn LargeHeap.turn(self, timer: Int) -> Turn? {
  at = try @positions.get(timer)
  if at == idle { none } else { turn_of((try @entries.get(at)).rank) }
}

spec fn is_ahead_of(rank: Rank, base: u32) -> Bool { rank.deadline() -% base < half_range }

spec fn is_no_later(a: Rank, b: Rank) -> Bool { not b.is_before(a) }

spec fn LargeHeap.top(self) -> Int { Int(@is_root_vacant) }

spec fn LargeHeap.has_sizes(self) -> Bool {
  @top() <= @used <= @entries.size and @entries.size == @positions.size and @positions.size <= idle
}

// The index and the entries agree, apart from the entry at `gap` and the position of `loose`.
spec fn LargeHeap.is_indexed_except(self, gap: Int, loose: Int) -> Bool {
  @has_sizes()
    and (every at in @top()..@used {
      timer = @entries[at].timer
      at == gap or (timer != loose and timer < @positions.size and @positions[timer] == at)
    })
    and every timer in 0..@positions.size {
      at = @positions[timer]
      timer == loose
        or at == idle
        or (at != gap and @top() <= at < @used and @entries[at].timer == timer)
    }
}

spec fn LargeHeap.is_indexed(self) -> Bool { @is_indexed_except(-1, -1) }

spec fn LargeHeap.is_ordered(self) -> Bool {
  @has_sizes()
    and every at in 1..@used { is_no_later(@entries[(at - 1) / 4].rank, @entries[at].rank) }
}

spec fn LargeHeap.is_all_ahead_of(self, base: u32) -> Bool {
  @has_sizes() and every at in 0..@used { is_ahead_of(@entries[at].rank, base) }
}

spec fn LargeHeap.fits_below_parent(self, gap: Int, rank: Rank) -> Bool {
  gap == 0 or (0 < gap < @entries.size and is_no_later(@entries[(gap - 1) / 4].rank, rank))
}

spec fn LargeHeap.fits_above_children(self, gap: Int, rank: Rank) -> Bool {
  @has_sizes()
    and every at in 1..@used { (at - 1) / 4 != gap or is_no_later(rank, @entries[at].rank) }
}

// The heap is in order around a gap, and `entry` is waiting to go in.
spec fn LargeHeap.has_gap(self, gap: Int, entry: Entry, base: u32) -> Bool {
  @is_indexed_except(gap, entry.timer)
    and @top() <= gap < @used
    and entry.timer < @positions.size
    and is_ahead_of(entry.rank, base)
    and (not @is_root_vacant or is_no_later(@entries[0].rank, entry.rank))
    and (every at in 0..@used { at == gap or is_ahead_of(@entries[at].rank, base) })
    and (every at in 1..@used {
      at == gap
        or (at - 1) / 4 == gap
        or is_no_later(@entries[(at - 1) / 4].rank, @entries[at].rank)
    })
    and (gap == 0 or @fits_above_children(gap, @entries[(gap - 1) / 4].rank))
}

// All that has changed since `before` is where the entries are, and the turn of `timer`.
spec fn LargeHeap.keeps_others(self, timer: Int, before: LargeHeap) -> Bool {
  @used == before.used
    and @is_root_vacant == before.is_root_vacant
    and @next_ticket == before.next_ticket
    and @positions.size == before.positions.size
    and @entries.size == before.entries.size
    and (every at in @used..@entries.size { @entries[at] == before.entries[at] })
    and every other in 0..@positions.size { other == timer or @turn(other) == before.turn(other) }
}

spec fn LargeHeap.has_taken(self, entry: Entry, before: LargeHeap, base: u32) -> Bool {
  @is_indexed()
    and @is_ordered()
    and @is_all_ahead_of(base)
    and @keeps_others(entry.timer, before)
    and @turn(entry.timer) == turn_of(entry.rank)
}

// The root's deadline, which no other is behind, even if the root is vacant.
spec fn LargeHeap.base(self) -> u32 { @entries.first()?.rank.deadline() else 0 }

proof fn root_is_first(heap: LargeHeap, base: u32) {
  require heap.is_ordered(), heap.is_all_ahead_of(base)
  claim every at in 0..heap.used { is_no_later(heap.entries[0].rank, heap.entries[at].rank) }
  claim heap.is_all_ahead_of(heap.base())

  prove every at in 0..heap.used { is_no_later(heap.entries[0].rank, heap.entries[at].rank) } by {
    root_is_before(heap, base, at)
  }
}

proof fn root_is_before(heap: LargeHeap, base: u32, at: Int) {
  require heap.is_ordered(), heap.is_all_ahead_of(base), 0 <= at < heap.used
  decreases at
  claim is_no_later(heap.entries[0].rank, heap.entries[at].rank)

  if at > 0 { root_is_before(heap, base, (at - 1) / 4) }
}

proof fn root_fires_first(heap: LargeHeap, now: u32) {
  require heap.is_valid(now), heap.used > 0, not heap.is_root_vacant
  claim is_first(heap.turns(), heap.entries[0].timer, now)

  prove every at in 0..heap.used {
    heap.turns()[heap.entries[at].timer] == turn_of(heap.entries[at].rank)
  }

  root_is_first(heap, now)
}

// The earliest entry is the root, or if that's vacant, the earliest of its children.
proof fn top_is_earliest(heap: LargeHeap, top: Int, now: u32) {
  require heap.is_valid(now), heap.top() <= top < heap.used
  require every at in heap.top()..min(4 * heap.top() + 1, heap.used) {
    is_no_later(heap.entries[top].rank, heap.entries[at].rank)
  }

  claim is_earliest(heap.turns(), heap.entries[top].rank.deadline(), now)

  prove every at in heap.top()..heap.used {
    heap.turns()[heap.entries[at].timer] == turn_of(heap.entries[at].rank)
  }

  prove every at in heap.top()..heap.used { is_ahead_of(heap.entries[at].rank, now) }
  prove every at in heap.top()..heap.used {
    is_no_later(heap.entries[top].rank, heap.entries[at].rank)
  }
}

// Of the `count` turns that there were, the earliest have gone behind the heap, in reverse order.
spec fn LargeHeap.has_taken_out(self, turns: [Turn?], count: Int, base: u32) -> Bool {
  @has_sizes()
    and @used <= count <= @entries.size
    and turns.size == @positions.size
    and (every timer in 0..turns.size {
      @turns()[timer] == turns[timer]
        or (@turns()[timer] is none and any at in @used..count { @entries[at].timer == timer })
    })
    and every at in @used..count {
      entry = @entries[at]
      entry.timer < turns.size
        and turns[entry.timer] == turn_of(entry.rank)
        and is_ahead_of(entry.rank, base)
        and (every later in @used..at {
          turn_of(entry.rank).is_before(turn_of(@entries[later].rank), base)
        })
        and every timer in 0..turns.size {
          if @turns()[timer] is some(turn) { turn_of(entry.rank).is_before(turn, base) }
        }
    }
}

proof fn one_more_is_taken_out(
  heap: LargeHeap,
  before: LargeHeap,
  turns: [Turn?],
  count: Int,
  base: u32,
) {
  require before.has_taken_out(turns, count, base), heap.has_sizes(), heap.used == before.used - 1
  require heap.entries.size == before.entries.size

  first = before.entries[0]

  require is_first(before.turns(), first.timer, base), is_ahead_of(first.rank, base)
  require before.turns()[first.timer] == turn_of(first.rank)
  require heap.turns() == before.turns().with_item_at(first.timer, none)
  require heap.entries[heap.used] == first
  require every at in before.used..count { heap.entries[at] == before.entries[at] }

  claim heap.has_taken_out(turns, count, base)
}

// The entries are those turns in firing order, and the index is empty.
spec fn LargeHeap.is_listing_of(self, turns: [Turn?], base: u32) -> Bool {
  @is_all_ahead_of(base)
    and not @is_root_vacant
    and turns.size == @positions.size
    and (every timer in 0..turns.size {
      @positions[timer] == idle
        and (turns[timer] is none or any at in 0..@used { @entries[at].timer == timer })
    })
    and every at in 0..@used {
      entry = @entries[at]
      entry.timer < turns.size
        and turns[entry.timer] == turn_of(entry.rank)
        and every earlier in 0..at {
          turn_of(@entries[earlier].rank).is_before(turn_of(entry.rank), base)
        }
    }
}

proof fn reversing_gives_a_listing(heap: LargeHeap, taken: LargeHeap, turns: [Turn?], base: u32) {
  require taken.has_taken_out(turns, heap.used, base), taken.used == 0, taken.is_indexed()
  require heap.has_sizes(), not heap.is_root_vacant, heap.positions == taken.positions
  require every at in 0..heap.used { heap.entries[at] == taken.entries[heap.used - 1 - at] }
  claim heap.is_listing_of(turns, base)
}

// The first `done` entries of `sorted` have been indexed, and given their positions as tickets.
spec fn LargeHeap.has_numbered(self, done: Int, sorted: LargeHeap) -> Bool {
  @has_sizes()
    and not @is_root_vacant
    and 0 <= done <= @used
    and @used == sorted.used
    and @entries.size == sorted.entries.size
    and (every at in done..@used { @entries[at] == sorted.entries[at] })
    and (every at in 0..done {
      entry = @entries[at]
      entry.timer == sorted.entries[at].timer
        and entry.rank.deadline() == sorted.entries[at].rank.deadline()
        and entry.rank.ticket() == at
        and @positions.get(entry.timer) == u32(at)
    })
    and every timer in 0..@positions.size {
      at = @positions[timer]
      at == idle or (at < done and @entries[at].timer == timer)
    }
}

proof fn numbering_keeps_order(heap: LargeHeap, sorted: LargeHeap, turns: [Turn?], base: u32) {
  require sorted.is_listing_of(turns, base), heap.has_numbered(heap.used, sorted)
  require pending_count(turns) == heap.used, heap.next_ticket == heap.used
  claim heap.is_sound() and is_renumbering(heap.turns(), turns)

  prove heap.is_indexed()
  prove heap.is_all_ahead_of(base)
  prove heap.is_ordered()

  root_is_first(heap, base)
  prove every timer in 0..turns.size {
    at = heap.positions[timer]
    if at == idle {
      turns[timer] is none and heap.turns()[timer] is none
    } else {
      turns[timer] == turn_of(sorted.entries[at].rank)
        and heap.turns()[timer] == Turn { deadline: sorted.entries[at].rank.deadline(), ticket: at }
    }
  }

  prove is_renumbering(heap.turns(), turns)
  renumbering_keeps_waits(heap.turns(), turns, base)
  prove have_own_tickets(heap.turns(), heap.next_ticket)
}
