// A four-ary heap of deadlines, with an index of where each timer sits in it, so that one can be
// moved or removed in place. It holds any number of timers, and is used when SmallHeap can't.
//
// The caller has to keep all the deadlines less than half the counter's range apart, since they
// have no order otherwise.

import sorted
import ./order { Rank, half_range }

// The position of a timer that has no deadline. Storing a `u32?` in its place is about 5% slower.
const idle: u32 = 0xffff_ffff

type Entry { rank: Rank, timer: u32 }

// Carrying a child's rank with its position saves loading it again after each comparison.
type Child { at: Size, rank: Rank }

pub type DeadlineHeap {
  // There's room for every timer. The first `used` entries are the heap, and the children of the
  // one at i are at 4i + 1 to 4i + 4.
  entries: List<Entry> = [],
  used: Size = 0,
  // `pop` leaves the root vacant, since a device that has fired usually sets its next deadline at
  // once. That can go in at the root, for one sift in place of two. A vacant root keeps its old
  // rank, which comes before those that are left. A new rank may be too far from it to compare, so
  // `set` never leaves the root vacant.
  is_root_vacant: Bool = false,
  // Where each timer is in `entries`, or `idle`.
  positions: List<u32> = [],
  // Tickets break ties. They can't wrap as deadlines do, since one event may wait while any number
  // of others are scheduled.
  next_ticket: u32 = 0,
}

pub fn DeadlineHeap.new() -> DeadlineHeap { DeadlineHeap {} }

// Makes room for another timer, and returns its number. Nothing else here allocates.
pub fn DeadlineHeap.add_timer(edit self) -> u32 {
  require @positions.size < idle

  timer = u32(@positions.size)
  @positions.push(idle)
  @entries.push(Entry { rank: Rank(0, 0), timer })
  timer
}

pub fn DeadlineHeap.size(self) -> Size { @used - Int(@is_root_vacant) }

pub fn DeadlineHeap.deadline(self, timer: u32) -> u32? {
  at = @positions[timer]
  if at == idle { none } else { @entries[at].rank.deadline() }
}

pub fn DeadlineHeap.first_deadline(self) -> u32? {
  if @size() == 0 { return none }
  rank = if @is_root_vacant { earliest_child(@entries[..@used], 0).rank } else { @entries[0].rank }
  rank.deadline()
}

// Gives a timer its deadline, in place of any that it had. It goes behind the others that have the
// same one.
pub fn DeadlineHeap.set(edit self, timer: u32, deadline: u32) {
  if @next_ticket == u32.max_value() { @renumber() }
  entry = Entry { rank: Rank(deadline, @next_ticket), timer }
  @next_ticket += 1
  if @positions[timer] != idle {
    if @is_root_vacant { @fill_root() }
    @replace_at(@positions[timer], entry)
  } else if @is_root_vacant {
    @is_root_vacant = false
    @sift_down(0, entry)
  } else {
    @used += 1
    @sift_up(@used - 1, entry)
  }
}

// Returns false if the timer had no deadline.
pub fn DeadlineHeap.remove(edit self, timer: u32) -> Bool {
  at = replace(edit @positions[timer], idle)
  if at == idle { return false }
  @used -= 1
  if at < @used { @replace_at(at, @entries[@used]) }
  true
}

// Removes the timer that comes first, and returns it.
pub fn DeadlineHeap.pop(edit self) -> u32 {
  require @size() > 0

  if @is_root_vacant { @fill_root() }
  timer = @entries[0].timer
  @positions[timer] = idle
  @is_root_vacant = true
  timer
}

// Gives the entries the lowest tickets, in the same order, which frees all the rest. It runs once
// in about four billion calls of `set`. A sorted list is also a valid heap.
fn DeadlineHeap.renumber(edit self) {
  if @is_root_vacant { @fill_root() }
  sorted.sort_unstable(edit @entries[..@used], (a, b) => a.rank.is_before(b.rank))
  for at in 0..@used {
    entry = @entries[at]
    @put(at, Entry { rank: Rank(entry.rank.deadline(), u32(at)), timer: entry.timer })
  }

  @next_ticket = u32(@used)
}

// This moves entries, so read a position after it and not before.
fn DeadlineHeap.fill_root(edit self) {
  @is_root_vacant = false
  @used -= 1
  if @used > 0 { @sift_down(0, @entries[@used]) }
}

inline fn DeadlineHeap.replace_at(edit self, at: Size, entry: Entry) {
  if entry.rank.is_before(@entries[at].rank) { @sift_up(at, entry) } else { @sift_down(at, entry) }
}

// Both sifts treat `start` as empty. They shift other entries into the gap until `entry` fits it.
inline fn DeadlineHeap.sift_up(edit self, start: Size, entry: Entry) {
  var at = start
  while at > 0 {
    parent = (at - 1) / 4
    if not entry.rank.is_before(@entries[parent].rank) { break }
    @put(at, @entries[parent])
    at = parent
  }

  @put(at, entry)
}

inline fn DeadlineHeap.sift_down(edit self, start: Size, entry: Entry) {
  var at = start
  while 4 * at + 1 < @used {
    child = earliest_child(@entries[..@used], at)
    if not child.rank.is_before(entry.rank) { break }
    @put(at, @entries[child.at])
    at = child.at
  }

  @put(at, entry)
}

inline fn DeadlineHeap.put(edit self, at: Size, entry: Entry) {
  @entries[at] = entry
  @positions[entry.timer] = u32(at)
}

// If there are fewer than four children, the last one stands in for those that are missing.
inline fn earliest_child(entries: [Entry], parent: Size) -> Child {
  last = entries.size - 1
  a = 4 * parent + 1
  if a + 3 <= last { return earliest_of(entries, a, a + 1, a + 2, a + 3) }
  earliest_of(entries, a, min(a + 1, last), last, last)
}

// Which one comes first is unpredictable, so this plays them off in pairs, without a branch.
inline fn earliest_of(entries: [Entry], a: Size, b: Size, c: Size, d: Size) -> Child {
  left = earlier(Child { at: a, rank: entries[a].rank }, Child { at: b, rank: entries[b].rank })
  right = earlier(Child { at: c, rank: entries[c].rank }, Child { at: d, rank: entries[d].rank })
  earlier(left, right)
}

inline fn earlier(a: Child, b: Child) -> Child {
  if b.rank.is_before(a.rank) { b } else { a }
}

pub spec fn DeadlineHeap.is_valid(self, timer_count: Int, now: u32) -> Bool {
  top = Int(@is_root_vacant)
  top <= @used <= timer_count
    and @entries.size == timer_count
    and @positions.size == timer_count
    and @positions.count(position => position != idle) == @used - top
    and every at in top..@used {
      entry = @entries[at]

      // The index knows where it is.
      entry.timer < timer_count
        and @positions[entry.timer] == at
        // It comes after its parent, and would come before a new entry with the same deadline.
        and (at == 0 or @entries[(at - 1) / 4].rank.is_before(entry.rank))
        and entry.rank.ticket() < @next_ticket
        // The clock hasn't passed it.
        and entry.rank.deadline() -% now < half_range
    }
}
