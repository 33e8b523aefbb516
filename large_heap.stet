// A four-ary heap of deadlines, with an index of where each timer sits in it, so that one can be
// moved or removed in place. It holds any number of timers, and is used when SmallHeap can't.
//
// The caller mustn't let the clock pass a deadline. That keeps them all less than half the
// counter's range apart, and they have no order otherwise.

part proofs/large_heap

import ./delay { half_range }
import ./rank { Rank }
import ./turns {
  Turn, are_ahead_of, going_idle, have_own_tickets, is_earliest, is_first, is_renumbering,
  is_scheduling, newest_ticket_loses_ties, pending_count, renumbering_keeps_waits,
}

// The position of a timer that has no deadline. Storing a `u32?` in its place is about 5% slower.
const idle: u32 = 0xffff_ffff

// There's one more ticket than there can be timers, so renumbering always frees one.
const ticket_limit = 1 << 32

type Entry { rank: Rank, timer: u32 }

// Carrying a child's rank with its position saves loading it again after each comparison.
type Child { at: Size, rank: Rank }

pub type LargeHeap {
  // There's room for every timer. The first `used` entries are the heap, and the children of the
  // one at i are at 4i + 1 to 4i + 4.
  entries: List<Entry> = [],
  used: Size = 0,
  // `pop` leaves the root vacant, since a device that has fired usually sets its next deadline at
  // once. That can go in at the root, for one sift in place of two. A vacant root keeps its old
  // rank, which comes before those that are left. A new rank may be too far from it to compare, so
  // `set` never leaves the root vacant.
  is_root_vacant: Bool = false,
  // Where each timer is in `entries`, or `idle`.
  positions: List<u32> = [],
  // Tickets break ties. They can't wrap as deadlines do, since one event may wait while any number
  // of others are scheduled.
  next_ticket: Int where 0 <= it <= ticket_limit = 0,
}

internal fn LargeHeap.new() -> LargeHeap {
  claim result.is_sound() and result.turns().size == 0

  LargeHeap {}
}

// Makes room for another timer. Nothing else here allocates.
internal fn LargeHeap.add_timer(edit self) {
  require @positions.size < idle
  proved require @is_sound()
  claim @is_sound()
  claim @turns() == (old self).turns() + [none]

  timer = u32(@positions.size)
  @positions.push(idle)
  @entries.push(Entry { rank: Rank(0, 0), timer })
}

internal fn LargeHeap.size(self) -> Size { @used - Int(@is_root_vacant) }

internal fn LargeHeap.deadline(self, timer: u32) -> u32? {
  proved require @is_sound(), timer < @turns().size
  claim result == @turns()[timer]?.deadline
  claim never panics

  at = @positions[timer]
  if at == idle { none } else { @entries[at].rank.deadline() }
}

internal fn LargeHeap.first_deadline(self) -> u32? {
  proved require @is_sound()
  claim every now: u32 {
    if @is_valid(now) { is_earliest(@turns(), result, now) }
  }

  claim never panics

  if @size() == 0 { return none }
  first = if @is_root_vacant {
    earliest_child(@entries[..@used], 0)
  } else {
    Child { at: 0, rank: @entries[0].rank }
  }

  prove every now: u32 {
    if @is_valid(now) { is_earliest(@turns(), first.rank.deadline(), now) }
  } by {
    top_is_earliest(self, first.at, now)
  }

  first.rank.deadline()
}

// Gives a timer its deadline, in place of any that it had. It goes behind the others that have the
// same one.
internal fn LargeHeap.set(edit self, timer: u32, now: u32, delay: u32) {
  proved require @is_valid(now), timer < @turns().size, delay < half_range
  claim @is_valid(now)
  claim is_scheduling(@turns(), (old self).turns(), timer, now +% delay)
  claim never panics
  claim terminates

  if @next_ticket == ticket_limit { @renumber() }
  spec turns = @turns()
  entry = Entry { rank: Rank(now +% delay, u32(@next_ticket)), timer }
  proof newest_ticket_loses_ties(turns, timer, turn_of(entry.rank))
  @next_ticket += 1
  @insert(entry, proof_only(now))
  proof root_is_first(self, now)
}

// Puts an entry in place of any that its timer has.
inline fn LargeHeap.insert(edit self, entry: Entry, now: ProofOnly<u32>) {
  proved require @is_valid(now), entry.timer < @turns().size, is_ahead_of(entry.rank, now)
  claim @is_indexed() and @is_ordered() and @is_all_ahead_of(now)
  claim not @is_root_vacant and @next_ticket == old @next_ticket
  claim @used == (old self).size() + Int((old self).turn(entry.timer) is none)
  claim @turns() == (old self).turns().with_item_at(entry.timer, turn_of(entry.rank))
  claim never panics
  claim terminates

  if @positions[entry.timer] != idle {
    if @is_root_vacant { @fill_root() }
    @replace_at(@positions[entry.timer], entry, now)
  } else if @is_root_vacant {
    @is_root_vacant = false
    @sift_down(0, entry, now)
  } else {
    @used += 1
    @sift_up(@used - 1, entry, now)
  }
}

// Returns false if the timer had no deadline.
internal fn LargeHeap.remove(edit self, timer: u32) -> Bool {
  proved require @is_sound(), timer < @turns().size
  claim @is_sound()
  claim result == ((old self).turns()[timer] is not none)
  claim @turns() == (old self).turns().with_item_at(timer, none)
  claim never panics
  claim terminates

  spec base = @base()
  proof root_is_first(self, base)
  proof going_idle(@turns(), timer, @next_ticket)
  at = replace(edit @positions[timer], idle)
  if at == idle { return false }
  @used -= 1
  if at < @used { @replace_at(at, @entries[@used], proof_only(base)) }
  proof root_is_first(self, base)
  prove @turns() == (old self).turns().with_item_at(timer, none)
  true
}

// Removes the timer that comes first, and returns it.
internal fn LargeHeap.pop(edit self) -> u32 {
  require @size() > 0
  proved require @is_sound()
  claim @is_sound() and result < @turns().size
  claim @turns() == (old self).turns().with_item_at(result, none)
  claim every now: u32 {
    if (old self).is_valid(now) { is_first((old self).turns(), result, now) }
  }

  claim never panics
  claim terminates

  if @is_root_vacant { @fill_root() }
  prove every now: u32 {
    if @is_valid(now) { is_first(@turns(), @entries[0].timer, now) }
  } by {
    root_fires_first(self, now)
  }

  @vacate_root()
}

inline fn LargeHeap.vacate_root(edit self) -> u32 {
  proved require @is_sound(), @used > 0, not @is_root_vacant
  claim result == (old @entries)[0].timer
  claim @is_sound() and @turns() == (old self).turns().with_item_at(result, none)

  timer = @entries[0].timer
  @positions[timer] = idle
  @is_root_vacant = true
  proof going_idle((old self).turns(), timer, @next_ticket)
  timer
}

// Gives the entries the lowest tickets, in the same order, which frees all the rest. It runs once
// in about four billion calls of `set`. A sorted list is also a valid heap.
fn LargeHeap.renumber(edit self) {
  proved require @is_sound()
  claim @is_sound() and @next_ticket == (old self).size()
  claim is_renumbering(@turns(), (old self).turns())
  claim never panics
  claim terminates

  if @is_root_vacant { @fill_root() }
  spec turns = @turns()
  spec base = @base()
  @sort_and_unindex()
  spec sorted = self
  for at in 0..@used {
    invariant @has_numbered(at, sorted)

    entry = @entries[at]
    @put(at, Entry { rank: Rank(entry.rank.deadline(), u32(at)), timer: entry.timer })
  }

  proof numbering_keeps_order(LargeHeap { ..self, next_ticket: @used }, sorted, turns, base)
  @next_ticket = @used
}

// Puts the entries in firing order, and leaves the index empty. It's a heapsort of our own, since
// std's stable sorts allocate, and `sort_unstable` makes no claim about the order.
fn LargeHeap.sort_and_unindex(edit self) {
  proved require @is_sound(), not @is_root_vacant
  claim @used == old @used and @is_listing_of((old self).turns(), (old self).base())
  claim never panics
  claim terminates

  spec turns = @turns()
  spec base = @base()
  count = @used
  while @used > 0 {
    invariant @is_valid(base), not @is_root_vacant, @has_taken_out(turns, count, base)
    decreases @used

    spec before = self
    proof root_fires_first(self, base)
    first = @entries[0]
    _ = @vacate_root()
    @fill_root()
    spec filled = self
    @entries[@used] = first
    prove @turns() == filled.turns()
    proof one_more_is_taken_out(self, before, turns, count, base)
  }

  spec taken = self
  @used = count
  @entries[..count].reverse()
  proof reversing_gives_a_listing(self, taken, turns, base)
}

// This moves entries, so read a position after it and not before.
fn LargeHeap.fill_root(edit self) {
  proved require @is_sound(), @is_root_vacant
  claim @is_sound() and not @is_root_vacant and @used == old @used - 1
  claim @turns() == (old self).turns() and @next_ticket == old @next_ticket
  claim every at in old @used..@entries.size { @entries[at] == (old @entries)[at] }
  claim never panics
  claim terminates

  spec base = @base()
  @is_root_vacant = false
  @used -= 1
  if @used > 0 { @sift_down(0, @entries[@used], proof_only(base)) }
  proof root_is_first(self, base)
}

// `base` is a reading of the counter that no entry is behind, which is what gives them an order.
inline fn LargeHeap.replace_at(edit self, at: Size, entry: Entry, base: ProofOnly<u32>) {
  proved require @has_gap(at, entry, base), @is_ordered(), is_ahead_of(@entries[at].rank, base)
  claim @has_taken(entry, old self, base)
  claim never panics
  claim terminates

  if entry.rank.is_before(@entries[at].rank) {
    @sift_up(at, entry, base)
  } else {
    @sift_down(at, entry, base)
  }
}

// Both sifts treat `start` as empty. They shift other entries into the gap until `entry` fits it.
inline fn LargeHeap.sift_up(edit self, start: Size, entry: Entry, base: ProofOnly<u32>) {
  proved require @has_gap(start, entry, base), @fits_above_children(start, entry.rank)
  claim @has_taken(entry, old self, base)
  claim never panics
  claim terminates

  var at = start
  while at > 0 {
    invariant @has_gap(at, entry, base), @fits_above_children(at, entry.rank)

    // Moving an entry doesn't change its timer's turn.
    invariant @keeps_others(entry.timer, old self)

    parent = (at - 1) / 4
    if not entry.rank.is_before(@entries[parent].rank) { break }
    @put(at, @entries[parent])
    at = parent
  }

  @put(at, entry)
}

inline fn LargeHeap.sift_down(edit self, start: Size, entry: Entry, base: ProofOnly<u32>) {
  proved require @has_gap(start, entry, base), @fits_below_parent(start, entry.rank)
  claim @has_taken(entry, old self, base)
  claim never panics
  claim terminates

  var at = start
  while 4 * at + 1 < @used {
    invariant @has_gap(at, entry, base), @fits_below_parent(at, entry.rank)

    // Moving an entry doesn't change its timer's turn.
    invariant @keeps_others(entry.timer, old self)
    decreases @used - at

    child = earliest_child(@entries[..@used], at)
    if not child.rank.is_before(entry.rank) { break }
    @put(at, @entries[child.at])
    at = child.at
  }

  @put(at, entry)
}

inline fn LargeHeap.put(edit self, at: Size, entry: Entry) {
  @entries[at] = entry
  @positions[entry.timer] = u32(at)
}

// If there are fewer than four children, the last one stands in for those that are missing.
inline fn earliest_child(entries: [Entry], parent: Size) -> Child {
  spec first = 4 * parent + 1
  spec end = min(first + 4, entries.size)

  proved require first < end
  claim first <= result.at < end and result.rank == entries[result.at].rank
  claim every base: u32 {
    if every at in first..end { is_ahead_of(entries[at].rank, base) } {
      every at in first..end { is_no_later(result.rank, entries[at].rank) }
    }
  }

  last = entries.size - 1
  a = 4 * parent + 1
  if a + 3 <= last { return earliest_of(entries, a, a + 1, a + 2, a + 3) }
  earliest_of(entries, a, min(a + 1, last), last, last)
}

// Which one comes first is unpredictable, so this plays them off in pairs, without a branch.
inline fn earliest_of(entries: [Entry], a: Size, b: Size, c: Size, d: Size) -> Child {
  left = earlier(Child { at: a, rank: entries[a].rank }, Child { at: b, rank: entries[b].rank })
  right = earlier(Child { at: c, rank: entries[c].rank }, Child { at: d, rank: entries[d].rank })
  earlier(left, right)
}

inline fn earlier(a: Child, b: Child) -> Child {
  if b.rank.is_before(a.rank) { b } else { a }
}

// What the heap means. See turns.stet.
pub spec fn LargeHeap.turns(self) -> [Turn?] {
  opaque

  claim result.size == @positions.size
  claim every timer in 0..result.size { result[timer] == @turn(timer) }

  range_list(0, @positions.size).map(timer => @turn(timer))
}

// All that the heap relies on, apart from where the clock is.
pub spec fn LargeHeap.is_sound(self) -> Bool {
  @is_indexed()
    and @is_ordered()
    and @is_all_ahead_of(@base())
    and pending_count(@turns()) == @used - @top()
    and have_own_tickets(@turns(), @next_ticket)
}

pub spec fn LargeHeap.is_valid(self, now: u32) -> Bool {
  @is_sound() and are_ahead_of(@turns(), now)
}
