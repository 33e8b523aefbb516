// A four-ary heap of deadlines, with an index of where each timer sits in it, so that one can be
// moved or removed in place.
//
// The caller has to keep all the deadlines less than half the counter's range apart, since they
// have no order otherwise.

import hint
import sorted
import ./order { Rank, half_range }

// The position of a timer that has no deadline. Storing a `u32?` in its place is about 5% slower.
const idle: u32 = 0xffff_ffff

type Entry { rank: Rank, timer: u32 }

// Carrying a child's rank with its position saves loading it again after each comparison.
type Child { at: Size, rank: Rank }

pub type DeadlineHeap {
  // There's room for every timer. The first `size` entries are the heap, and the children of the
  // one at i are at 4i + 1 to 4i + 4.
  entries: List<Entry> = [],
  pub readonly size: Size = 0,
  // Where each timer is in `entries`, or `idle`.
  positions: List<u32> = [],
  // Tickets break ties. They can't wrap as deadlines do, since one event may wait while any number
  // of others are scheduled.
  next_ticket: u32 = 0,
}

pub fn DeadlineHeap.new() -> DeadlineHeap { DeadlineHeap {} }

// Makes room for another timer, and returns its number. Nothing else here allocates.
pub fn DeadlineHeap.add_timer(edit self) -> u32 {
  require @positions.size < idle

  timer = u32(@positions.size)
  @positions.push(idle)
  @entries.push(Entry { rank: Rank(0, 0), timer })
  timer
}

pub fn DeadlineHeap.deadline(self, timer: u32) -> u32? {
  @entries[try @position(timer)].rank.deadline()
}

pub fn DeadlineHeap.first_deadline(self) -> u32? {
  if @size == 0 { none } else { @entries[0].rank.deadline() }
}

// Gives a timer its deadline, in place of any that it had. It goes behind the others that have the
// same one.
pub fn DeadlineHeap.set(edit self, timer: u32, deadline: u32) {
  if @next_ticket == u32.max_value() { @renumber() }
  entry = Entry { rank: Rank(deadline, @next_ticket), timer }
  @next_ticket += 1
  if @position(timer) is some(at) {
    @replace_at(at, entry)
  } else {
    @size += 1
    @sift_up(@size - 1, entry)
  }
}

// Returns false if the timer had no deadline.
pub fn DeadlineHeap.remove(edit self, timer: u32) -> Bool {
  at = @position(timer) else return false
  @positions[timer] = idle
  @size -= 1
  if at < @size { @replace_at(at, @entries[@size]) }
  true
}

// Removes the timer that comes first, and returns it.
pub fn DeadlineHeap.pop(edit self) -> u32 {
  require @size > 0

  timer = @entries[0].timer
  _ = @remove(timer)
  timer
}

// Gives the entries the lowest tickets, in the same order, which frees all the rest. It runs once
// in about four billion calls of `set`. A sorted list is also a valid heap.
fn DeadlineHeap.renumber(edit self) {
  hint.no_inline()

  sorted.sort_unstable(edit @entries[..@size], (a, b) => a.rank.is_before(b.rank))
  for at in 0..@size {
    entry = @entries[at]
    @put(at, Entry { rank: Rank(entry.rank.deadline(), u32(at)), timer: entry.timer })
  }

  @next_ticket = u32(@size)
}

inline fn DeadlineHeap.position(self, timer: u32) -> u32? {
  if @positions[timer] == idle { none } else { @positions[timer] }
}

inline fn DeadlineHeap.replace_at(edit self, at: Size, entry: Entry) {
  if entry.rank.is_before(@entries[at].rank) { @sift_up(at, entry) } else { @sift_down(at, entry) }
}

// Both sifts treat `start` as empty. They shift other entries into the gap until `entry` fits it.
inline fn DeadlineHeap.sift_up(edit self, start: Size, entry: Entry) {
  var at = start
  while at > 0 {
    parent = (at - 1) / 4
    if not entry.rank.is_before(@entries[parent].rank) { break }
    @put(at, @entries[parent])
    at = parent
  }

  @put(at, entry)
}

inline fn DeadlineHeap.sift_down(edit self, start: Size, entry: Entry) {
  var at = start
  while 4 * at + 1 < @size {
    child = earliest_child(@entries[..@size], at)
    if not child.rank.is_before(entry.rank) { break }
    @put(at, @entries[child.at])
    at = child.at
  }

  @put(at, entry)
}

inline fn DeadlineHeap.put(edit self, at: Size, entry: Entry) {
  @entries[at] = entry
  @positions[entry.timer] = u32(at)
}

// Which child comes first is unpredictable, so this plays them off in pairs, without a branch. If
// there are fewer than four, the last one stands in for those that are missing.
inline fn earliest_child(entries: [Entry], parent: Size) -> Child {
  last = entries.size - 1
  a = 4 * parent + 1
  (b, c, d) = (min(a + 1, last), min(a + 2, last), min(a + 3, last))
  left = earlier(Child { at: a, rank: entries[a].rank }, Child { at: b, rank: entries[b].rank })
  right = earlier(Child { at: c, rank: entries[c].rank }, Child { at: d, rank: entries[d].rank })
  earlier(left, right)
}

inline fn earlier(a: Child, b: Child) -> Child {
  if b.rank.is_before(a.rank) { b } else { a }
}

pub spec fn DeadlineHeap.is_valid(self, timer_count: Int, now: u32) -> Bool {
  @size <= timer_count
    and @entries.size == timer_count
    and @positions.size == timer_count
    and @positions.count(position => position != idle) == @size
    and every at, entry in @entries[..@size] {
      // The index knows where it is.
      entry.timer < timer_count
        and @positions[entry.timer] == at
        // It comes after its parent, and would come before a new entry with the same deadline.
        and (at == 0 or @entries[(at - 1) / 4].rank.is_before(entry.rank))
        and entry.rank.ticket() < @next_ticket
        // The clock hasn't passed it.
        and entry.rank.deadline() -% now < half_range
    }
}
