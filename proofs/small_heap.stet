// What's true of a SmallHeap partway through a change, and the lemmas about it.

part of small_heap

// Idle keys all count as equal here.
spec fn is_no_later(a: Key, b: Key) -> Bool { not b.is_pending() or not b.is_before(a) }

// The index

// Where a timer's key is in the front, or 0 if it isn't there. This has to match `front_size`. As a
// loop, it takes the proofs past the search's limit.
spec fn SmallHeap.front_slot(self, timer: Int) -> Position {
  if @keys[5].timer() == timer { return 5 }
  if @keys[4].timer() == timer { return 4 }
  if @keys[3].timer() == timer { return 3 }
  if @keys[2].timer() == timer { return 2 }
  if @keys[1].timer() == timer { return 1 }
  0
}

spec fn SmallHeap.slot(self, timer: TimerNumber) -> Position {
  if @positions[timer] >= front_size { @positions[timer] } else { @front_slot(timer) }
}

spec fn SmallHeap.key_of(self, timer: TimerNumber) -> Key { @keys[@slot(timer)] }

spec fn SmallHeap.tree_key(self, timer: TimerNumber) -> Key? {
  if @positions[timer] >= front_size { @keys[@positions[timer]] } else { none }
}

spec fn SmallHeap.is_tree_indexed(self) -> Bool {
  (every at in upper..capacity {
    @keys[at].timer() < capacity and @positions[@keys[at].timer()] == at
  })
    and every timer in 0..capacity {
      @positions[timer] < front_size or @keys[@positions[timer]].timer() == timer
    }
}

spec fn SmallHeap.is_front_indexed(self) -> Bool {
  (every at in 0..front_size {
    timer = @keys[at].timer()
    timer < capacity and @positions[timer] < front_size and @front_slot(timer) == at
  })
    and every timer in 0..capacity {
      @positions[timer] >= front_size or @keys[@front_slot(timer)].timer() == timer
    }
}

// The order

spec fn SmallHeap.is_tree_ordered(self) -> Bool {
  (every at in middle..leaves { is_no_later(@keys[upper + (at - middle) % 4], @keys[at]) })
    and (every at in leaves..capacity {
      is_no_later(@keys[middle + (at - leaves) % 16], @keys[at])
    })
    // The leaves that aren't looked at are as they began.
    and (@timer_count > half_full
      or every at in half_full..capacity { @keys[at].timer() == at and not @keys[at].is_pending() })
}

spec fn SmallHeap.is_above_tree(self, key: Key) -> Bool {
  every at in upper..middle { is_no_later(key, @keys[at]) }
}

// An idle first key takes no part in the order.
spec fn SmallHeap.is_front_ordered(self, end: Int) -> Bool {
  (not @keys[0].is_pending() or is_no_later(@keys[0], @keys[1]))
    and every at in 2..min(end, front_size) { is_no_later(@keys[at - 1], @keys[at]) }
}

spec fn SmallHeap.is_arranged(self) -> Bool {
  @is_tree_indexed()
    and @is_front_indexed()
    and @is_tree_ordered()
    and @is_above_tree(@keys[root])
    and @is_front_ordered(front_size)
}

// The changes

spec fn SmallHeap.with_root(self, key: Key) -> SmallHeap {
  var heap = copy self
  heap.keys[root] = key
  heap
}

spec fn SmallHeap.has_keys_of(self, other: SmallHeap) -> Bool {
  every timer in 0..capacity { @key_of(timer) == other.key_of(timer) }
}

// Since `before`, `key` has gone into the tree, and then `removed` has come out of it.
spec fn SmallHeap.has_traded(self, key: Key, removed: Key, before: SmallHeap) -> Bool {
  every timer in 0..capacity {
    kept = if timer == key.timer() { key } else { before.tree_key(timer) }
    @tree_key(timer) == if timer == removed.timer() { none } else { kept }
  }
}

// Since `before`, `key` has taken the place of its timer's last one, and the rest have only moved.
spec fn SmallHeap.has_swapped(self, key: Key, before: SmallHeap) -> Bool {
  @is_tree_indexed() and @is_front_indexed() and every timer in 0..capacity {
    @key_of(timer) == if timer == key.timer() { key } else { before.key_of(timer) }
  }
}

// The same, and the heap is back in order.
spec fn SmallHeap.has_taken(self, key: Key, before: SmallHeap) -> Bool {
  @is_arranged() and @has_swapped(key, before)
}

// The turns

spec fn SmallHeap.turn_of(self, key: Key) -> Turn? {
  if key.is_pending() {
    Turn { deadline: @horizon +% u32.wrap(key.offset()), ticket: key.ticket() }
  } else {
    none
  }
}

proof fn taking_a_key_sets_a_turn(heap: SmallHeap, before: SmallHeap, key: Key) {
  require heap.has_taken(key, before),
    heap.timer_count == before.timer_count,
    heap.horizon == before.horizon
  claim heap.turns()
    == if key.timer() < heap.timer_count {
      before.turns().with_item_at(key.timer(), heap.turn_of(key))
    } else {
      before.turns()
    }
}

proof fn going_idle_keeps_it_valid(heap: SmallHeap, before: SmallHeap, timer: TimerNumber) {
  require before.is_sound(), timer < before.timer_count, before.key_of(timer).is_pending()
  require heap.has_taken(Key.idle(timer), before), heap.size() == before.size() - 1
  require heap.timer_count == before.timer_count,
    heap.horizon == before.horizon,
    heap.next_ticket == before.next_ticket
  claim heap.is_still_valid(before) and heap.turns() == before.turns().with_item_at(timer, none)

  taking_a_key_sets_a_turn(heap, before, Key.idle(timer))
}

proof fn size_counts_the_first_two(heap: SmallHeap, timer: TimerNumber) {
  require heap.is_sound(), timer < heap.timer_count, heap.key_of(timer).is_pending()
  claim timer == heap.keys[0].timer() or heap.pending_behind > 0

  going_idle(heap.turns(), timer, heap.next_ticket)
  prove if timer != heap.keys[0].timer() and heap.keys[0].is_pending() {
    heap.turns().with_item_at(timer, none)[heap.keys[0].timer()] is not none
  }
}

proof fn size_is_zero_when_all_are_idle(heap: SmallHeap) {
  require heap.is_sound()
  claim (heap.size() == 0) == every at in 0..capacity { not heap.keys[at].is_pending() }

  prove every at in 0..capacity { heap.key_of(heap.keys[at].timer()) == heap.keys[at] }
  prove every at in 0..capacity {
    not heap.keys[at].is_pending() or heap.turns()[heap.keys[at].timer()] is not none
  }
}

// The first key, or the second if that one is idle.
spec fn SmallHeap.head(self) -> Key {
  if @keys[0].is_pending() { @keys[0] } else { @keys[1] }
}

proof fn head_is_least(heap: SmallHeap) {
  require heap.is_arranged()
  claim every at in 0..capacity { is_no_later(heap.head(), heap.keys[at]) }

  // It goes down a level at a time, from each parent to its children.
  prove every at in 0..front_size { is_no_later(heap.head(), heap.keys[at]) }

  // The upper keys' parent is the root, which is in the front.
  prove every at in upper..middle { is_no_later(heap.head(), heap.keys[at]) }

  // Each middle key has an upper parent, and the leaves follow in the same way.
  prove every at in middle..leaves { is_no_later(heap.head(), heap.keys[at]) }
}

proof fn head_fires_first(heap: SmallHeap, now: u32) {
  require heap.is_valid(now)
  claim if heap.head().is_pending() { is_first(heap.turns(), heap.head().timer(), now) }
  claim is_earliest(heap.turns(), heap.turn_of(heap.head())?.deadline, now)

  head_is_least(heap)
  prove heap.key_of(heap.head().timer()) == heap.head()
}

internal proof fn time_passes(heap: SmallHeap, now: u32, cycles: Int) {
  require heap.is_valid(now), cycles >= 0, not is_due_before(heap.turns(), now, cycles)
  claim heap.is_valid(u32.wrap(now + cycles))
}

// The rare steps that rewrite every pending key

spec fn renumbered(keys: [Key; capacity], key: Key) -> Key {
  if key.is_pending() {
    Key(key.offset(), keys.count(other => other.is_before(key)), key.timer())
  } else {
    key
  }
}

proof fn count_is_a_ticket(keys: [Key; capacity], at: Position) {
  claim keys.count(other => other.is_before(keys[at])) < capacity
}

proof fn later_keys_count_more(keys: [Key], a: Key, b: Key) {
  require a.is_before(b)
  claim keys.count(other => other.is_before(a)) + Int(keys.has(a))
    <= keys.count(other => other.is_before(b))
}

// Every key is where it was, and the pending ones are in the same order.
proof fn rewriting_keeps_the_arrangement(heap: SmallHeap, before: SmallHeap) {
  require before.is_arranged(),
    heap.positions == before.positions,
    heap.timer_count == before.timer_count
  require every at in 0..capacity {
    heap.keys[at].timer() == before.keys[at].timer()
      and heap.keys[at].is_pending() == before.keys[at].is_pending()
  }

  require every a in 0..capacity {
    every b in 0..capacity {
      is_no_later(heap.keys[a], heap.keys[b]) == is_no_later(before.keys[a], before.keys[b])
    }
  }

  claim heap.is_arranged() and every timer in 0..capacity { heap.slot(timer) == before.slot(timer) }
}

proof fn renumbering_keeps_order(heap: SmallHeap, before: SmallHeap) {
  require before.is_sound(), heap == SmallHeap { ..before, keys: heap.keys, next_ticket: capacity }
  require every at in 0..capacity { heap.keys[at] == renumbered(before.keys, before.keys[at]) }
  claim heap.is_still_valid(before) and is_renumbering(heap.turns(), before.turns())

  prove every at in 0..capacity {
    key = heap.keys[at]
    was = before.keys[at]
    key.timer() == was.timer()
      and key.is_pending() == was.is_pending()
      and (not was.is_pending()
        or (key.offset() == was.offset()
          and key.ticket() == before.keys.count(other => other.is_before(was))
          and key.ticket() < capacity))
  } by {
    count_is_a_ticket(before.keys, at)
  }

  prove every a in 0..capacity {
    every b in 0..capacity {
      if before.keys[b].is_pending() and before.keys[a].is_before(before.keys[b]) {
        heap.keys[a].ticket() < heap.keys[b].ticket() and heap.keys[a].is_before(heap.keys[b])
      }
    }
  } by {
    later_keys_count_more(before.keys, before.keys[a], before.keys[b])
  }

  rewriting_keeps_the_arrangement(heap, before)
  prove is_renumbering(heap.turns(), before.turns())
  renumbering_keeps_waits(heap.turns(), before.turns(), 0)
  prove have_own_tickets(heap.turns(), capacity)
}

spec fn is_shifted(key: Key, before: Key, distance: Int) -> Bool {
  if before.is_pending() {
    key.is_pending()
      and key.offset() == before.offset() - distance
      and key.ticket() == before.ticket()
      and key.timer() == before.timer()
  } else {
    key == before
  }
}

proof fn shifting_keeps_turns(heap: SmallHeap, before: SmallHeap, now: u32) {
  require before.is_valid(now), heap == SmallHeap { ..before, keys: heap.keys, horizon: now -% 1 }
  require every at in 0..capacity {
    is_shifted(heap.keys[at], before.keys[at], heap.horizon -% before.horizon)
  }

  claim heap.is_valid(now) and heap.turns() == before.turns()

  rewriting_keeps_the_arrangement(heap, before)
  prove every timer in 0..capacity {
    is_shifted(heap.key_of(timer), before.key_of(timer), heap.horizon -% before.horizon)
  }

  prove heap.turns() == before.turns()
}
