// A four-ary heap of deadlines for a few dozen timers, with an index of where each one sits, so
// that it can be moved or canceled in place.
//
// At this size, most of LargeHeap's time goes on branches that can't be predicted. So this
// heap has a fixed shape, and every timer is always in it, with the idle ones last. A change
// replaces one key, and puts one path from the root to a leaf back in order with few branches.
//
// The earliest keys wait in a sorted line above the root, called the front. A busy device sets
// itself again so soon that it stays there, and the tree isn't touched.
//
//   0 to 5    the front, which ends with the root
//   6 to 9    the upper level, which is the root's children
//   10 to 25  the middle level. The children of an upper key at i are at i + 4, 8, 12 and 16
//   26 to 89  the leaves. The children of a middle key at i are at i + 16, 32, 48 and 64
//
// Siblings are spread out like that so that the leaves fill evenly.

part proofs/small_heap

import ./key { Key, Offset, TimerNumber, ticket_limit, timer_limit }
import ./delay { half_range }
import ./turns {
  Turn, going_idle, have_own_tickets, is_due_before, is_earliest, is_first, is_renumbering,
  is_scheduling, newest_ticket_loses_ties, pending_count, renumbering_keeps_waits,
}

// A longer front suits busy devices, and a shorter one suits scattered deadlines.
const front_size = 6
const root = front_size - 1
const upper = front_size
const middle = upper + 4
const leaves = middle + 16
pub const capacity = leaves + 64

// Until there are more timers than this, only the first two leaves of each middle key are used.
const half_full = leaves + 32

type Position = Int where 0 <= it < capacity
type StoredPosition = u8 where it < capacity

// Carrying a child's key with its position saves loading it again after each comparison.
type Child { at: Position, key: Key }

pub type SmallHeap {
  // Idle keys come after the pending ones, but in no order among themselves. The timers that
  // haven't been added yet are here too, as idle ones.
  //
  // The first key is the exception, and may be idle when others aren't. `pop` leaves it so, since a
  // device that has fired usually sets its next deadline at once, for one change in place of two.
  keys: [Key; capacity],
  // Where each timer is in `keys`. Any position in the front only means that it's somewhere there,
  // so that the front can shift without updating this. It has room for any number that fits in a
  // key, which saves a guard on each store.
  positions: [StoredPosition; timer_limit],
  pub readonly timer_count: Int where 0 <= it <= capacity = 0,
  // How many keys are pending, apart from the first. So firing a timer and setting it again doesn't
  // change this.
  pending_behind: Size = 0,
  // Keys hold each deadline as its difference from this reading of the counter.
  horizon: u32 = 0,
  next_ticket: Int where 0 <= it <= ticket_limit = 0,
}

internal fn SmallHeap.new() -> SmallHeap {
  claim result.timer_count == 0 and result.is_sound()
  claim every now: u32 { result.is_valid(now) }

  var heap = SmallHeap { keys: [Key.idle(0); capacity], positions: [0; timer_limit] }
  for timer in 0..capacity {
    invariant every at in 0..timer { heap.keys[at] == Key.idle(at) and heap.positions[at] == at }

    heap.put(timer, Key.idle(timer))
  }

  heap
}

// The next timer is already here as an idle one, so this only counts it.
internal fn SmallHeap.add_timer(edit self) {
  require @timer_count < capacity
  proved require @is_sound()
  claim @is_still_valid(old self)
  claim @turns() == (old self).turns() + [none]
  claim never panics

  @timer_count += 1
}

internal fn SmallHeap.size(self) -> Size { @pending_behind + Int(@keys[0].is_pending()) }

internal fn SmallHeap.deadline(self, timer: u32) -> u32? {
  require timer < @timer_count
  claim result == @turns()[timer]?.deadline
  claim never panics

  @deadline_of(@keys[@find(timer)])
}

internal inline fn SmallHeap.first_deadline(self) -> u32? {
  proved require @is_sound()
  claim every now: u32 {
    if @is_valid(now) { is_earliest(@turns(), result, now) }
  }

  claim never panics

  prove every now: u32 {
    if @is_valid(now) { is_earliest(@turns(), @turn_of(@head())?.deadline, now) }
  } by {
    head_fires_first(self, now)
  }

  @ready_deadline() else @deadline_of(@keys[1])
}

// The first deadline, unless there's an idle key ahead of it.
internal inline fn SmallHeap.ready_deadline(self) -> u32? { @deadline_of(@keys[0]) }

// Gives a timer its deadline, in place of any that it had. It goes behind the others that have the
// same one. `now` mustn't have passed a pending deadline.
internal inline fn SmallHeap.set(edit self, timer: u32, now: u32, delay: u32) {
  require timer < @timer_count
  proved require @is_valid(now), delay < half_range
  claim @is_valid(now)
  claim is_scheduling(@turns(), (old self).turns(), timer, now +% delay)
  claim never panics

  offset = @offset_of(now, delay)
  if offset >= 0 or @next_ticket == ticket_limit { return @make_room_and_set(timer, now, delay) }
  @set_offset(timer, offset, proof_only(now))
}

// Returns false if the timer had no deadline.
internal fn SmallHeap.remove(edit self, timer: u32) -> Bool {
  require timer < @timer_count
  proved require @is_sound()
  claim @is_still_valid(old self)
  claim result == ((old self).turns()[timer] is not none)
  claim @turns() == (old self).turns().with_item_at(timer, none)
  claim never panics

  at = @find(timer)
  if not @keys[at].is_pending() { return false }
  proof size_counts_the_first_two(self, timer)
  if at == 0 {
    @keys[0] = Key.idle(timer)
  } else {
    @replace_behind(Key.idle(timer))
    @pending_behind -= 1
  }

  proof going_idle_keeps_it_valid(self, old self, timer)
  true
}

// Removes the timer that comes first, and returns it. One has to be pending.
internal inline fn SmallHeap.pop(edit self) -> u32 {
  proved require @is_sound(), @size() > 0
  claim @is_still_valid(old self)
  claim result < @timer_count and @turns() == (old self).turns().with_item_at(result, none)
  claim every now: u32 {
    if (old self).is_valid(now) { is_first((old self).turns(), result, now) }
  }

  claim never panics

  if not @keys[0].is_pending() { @retire_first() }
  timer = @keys[0].timer()
  prove every now: u32 {
    if @is_valid(now) { is_first(@turns(), timer, now) }
  } by {
    head_fires_first(self, now)
  }

  spec before = self
  @keys[0] = Key.idle(timer)
  proof going_idle_keeps_it_valid(self, before, timer)
  u32(timer)
}

inline fn SmallHeap.deadline_of(self, key: Key) -> u32? {
  if key.is_pending() { @horizon +% u32.wrap(key.offset()) } else { none }
}

inline fn SmallHeap.offset_of(self, now: u32, delay: u32) -> Int {
  Int(delay) - Int(@horizon -% now)
}

inline fn SmallHeap.find(self, timer: TimerNumber) -> Position {
  claim result == @slot(timer)

  if @positions[timer] >= front_size { return @positions[timer] }
  var found: Position = 0
  for at in 1..front_size {
    found = if @keys[at].timer() == timer { at } else { found }
  }

  found
}

// This is rare. The horizon lasts for 2^31 cycles or more, and the tickets for about 2^24 calls.
fn SmallHeap.make_room_and_set(edit self, timer: TimerNumber, now: u32, delay: u32) {
  proved require @is_valid(now), timer < @timer_count, delay < half_range
  claim @is_valid(now)
  claim is_scheduling(@turns(), (old self).turns(), timer, now +% delay)
  claim never panics

  if @next_ticket == ticket_limit { @renumber() }
  @move_horizon(now)
  @set_offset(timer, @offset_of(now, delay), proof_only(now))
}

inline fn SmallHeap.set_offset(edit self, timer: TimerNumber, offset: Offset, now: ProofOnly<u32>) {
  spec turn = Turn { deadline: old @horizon +% u32.wrap(offset), ticket: old @next_ticket }

  proved require @is_valid(now), timer < @timer_count, @next_ticket < ticket_limit
  proved require 0 <= offset + Int(@horizon -% now) < half_range
  claim @is_valid(now) and is_scheduling(@turns(), (old self).turns(), timer, turn.deadline)
  claim never panics

  key = Key(offset, @next_ticket, timer)
  @next_ticket += 1
  proof newest_ticket_loses_ties((old self).turns(), timer, turn)
  spec before = self
  prove before.turns() == (old self).turns()
  @replace(key)
  proof taking_a_key_sets_a_turn(self, before, key)
}

// Gives the keys the lowest tickets, in the same order, which frees all the rest. No key moves, so
// the heap and its index stay valid.
fn SmallHeap.renumber(edit self) {
  proved require @is_sound()
  claim @is_still_valid(old self) and @next_ticket == capacity
  claim is_renumbering(@turns(), (old self).turns())
  claim never panics

  keys = @keys
  for at, key in keys {
    if key.is_pending() {
      @keys[at] = Key(key.offset(), count_before(keys, key), key.timer())
    }
  }

  @next_ticket = capacity
  proof renumbering_keeps_order(self, old self)
}

fn count_before(keys: [Key; capacity], key: Key) -> Int {
  keys.count(other => other.is_before(key))
}

// Puts the horizon as far ahead as it can be, which leaves room for any delay.
fn SmallHeap.move_horizon(edit self, now: u32) {
  proved require @is_valid(now)
  claim @is_valid(now) and @turns() == (old self).turns()
  claim @horizon -% now == u32.max_value()
  claim never panics

  proof size_is_zero_when_all_are_idle(self)
  horizon = now +% u32.max_value()
  distance = horizon -% @horizon
  @horizon = horizon
  if @size() > 0 {
    for at in 0..capacity {
      invariant every i in 0..capacity {
        if i < at {
          is_shifted(@keys[i], (old @keys)[i], distance)
        } else {
          @keys[i] == (old @keys)[i]
        }
      }

      key = @keys[at]
      if key.is_pending() {
        @keys[at] = Key(key.offset() - distance, key.ticket(), key.timer())
      }
    }
  }

  proof shifting_keeps_turns(self, old self, now)
}

// Moves an idle first key behind the pending ones.
fn SmallHeap.retire_first(edit self) {
  proved require @is_sound(), @size() > 0, not @keys[0].is_pending()
  claim @is_still_valid(old self) and @turns() == (old self).turns() and @keys[0].is_pending()
  claim never panics

  proof size_is_zero_when_all_are_idle(self)
  proof head_is_least(self)
  @pending_behind -= 1
  @replace_first(@keys[0])
  proof taking_a_key_sets_a_turn(self, old self, (old @keys)[0])
}

// Puts a pending key in place of the one that its timer has.
inline fn SmallHeap.replace(edit self, key: Key) {
  proved require @is_arranged(), @pending_behind <= capacity
  proved require key.is_pending(), key.timer() < @timer_count
  claim @has_taken(key, old self)
  claim @size() == (old self).size() + Int(not (old self).key_of(key.timer()).is_pending())
  claim never panics

  if @keys[0].timer() == key.timer() { @replace_first(key) } else { @replace_behind(key) }
}

inline fn SmallHeap.replace_first(edit self, key: Key) {
  proved require @is_arranged(), @keys[0].timer() == key.timer()
  claim @has_taken(key, old self)
  claim @keys[0].is_pending() == (key.is_pending() or (old @keys)[1].is_pending())

  // With this as a branch, the processor can start on the next event before it has the new key.
  if key.is_before(@keys[1]) {
    @keys[0] = key
  } else if @belongs_in_front(key) {
    @keys[0] = @keys[1]
    var carried = key
    for at in 1..root - 1 { (@keys[at], carried) = in_order(carried, @keys[at + 1]) }
    @keys[root - 1] = carried
  } else {
    for at in 0..root { @keys[at] = @keys[at + 1] }
    @keys[root] = @sink(key)
  }
}

// Replaces a key that isn't the first. If the new one is idle, the old one has to be pending.
fn SmallHeap.replace_behind(edit self, key: Key) {
  spec was_pending = (old self).key_of(key.timer()).is_pending()

  proved require @is_arranged(), key.timer() < @timer_count, @pending_behind <= capacity
  proved require key.timer() != @keys[0].timer(), key.is_pending() or was_pending
  claim @has_taken(key, old self)
  claim @size() == (old self).size() + Int(not was_pending)
  claim @keys[0].is_pending() == (old @keys)[0].is_pending() or not was_pending
  claim never panics

  at = @find(key.timer())
  if not @keys[at].is_pending() {
    if not @keys[0].is_pending() {
      // The two timers trade places, since one idle key is as good as another.
      @put(at, @keys[0])
      @put(0, Key.idle(key.timer()))
      return @replace_first(key)
    }

    @pending_behind += 1
  }

  if at < front_size { @replace_in_front(at, key) } else { @replace_in_tree(at, key) }
}

inline fn SmallHeap.replace_in_front(edit self, gap: Position, key: Key) {
  proved require @is_arranged(), 0 < gap < front_size, @keys[gap].timer() == key.timer()
  claim @has_taken(key, old self)
  claim @keys[0].is_pending() == (old @keys)[0].is_pending()

  joining = if @belongs_in_front(key) { key } else { @sink(key) }
  for at in 1..root { @keys[at] = @keys[at + Int(at >= gap)] }
  prove @with_root(joining).has_swapped(key, old self)
  @join_front(joining)
}

// Take the path that goes down to the gap, and on through the earliest child at each level. Its
// other two keys are in order, and sorting the new one in among them keeps the heap valid, whether
// that has to rise or sink.
inline fn SmallHeap.replace_in_tree(edit self, gap: Position, key: Key) {
  require gap >= upper
  proved require @is_arranged(), @keys[gap].timer() == key.timer(), key.timer() < @timer_count
  claim @has_taken(key, old self)
  claim @keys[0].is_pending() == (old @keys)[0].is_pending()

  upper_at = upper + ((gap - upper) & 3)
  (middle_at, leaf_at, first, second) = if gap < middle {
    child = @earliest_of_four(gap + 4, 4)
    leaf = @earliest_leaf(child.at)
    (child.at, leaf.at, child.key, leaf.key)
  } else {
    // The gap is as likely to be a leaf as not, so this works out both answers and picks one.
    at = middle + ((gap - middle) & 15)
    if_middle = @earliest_leaf(at)
    if_leaf = Child { at: gap, key: @keys[at] }
    picked = if gap < leaves { if_middle } else { if_leaf }
    (at, picked.at, @keys[upper_at], picked.key)
  }

  if key.is_before(@keys[root]) {
    @put(leaf_at, second)
    @put(middle_at, first)
    @put(upper_at, @keys[root])
    @positions[key.timer()] = root
    prove @with_root(key).has_swapped(key, old self)
    @join_front(key)
  } else {
    (rising, leaf_key) = in_order(key, second)
    @put(leaf_at, leaf_key)
    (upper_key, middle_key) = in_order(rising, first)
    @put(middle_at, middle_key)
    @put(upper_at, upper_key)
    prove @has_swapped(key, old self)
  }
}

inline fn SmallHeap.belongs_in_front(self, key: Key) -> Bool {
  key.is_before(@keys[root]) or not @keys[root].is_pending()
}

// Treats the root as empty, and sorts `key` into the front. An idle first key stays where it is.
inline fn SmallHeap.join_front(edit self, key: Key) {
  proved require @with_root(key).is_tree_indexed(), @with_root(key).is_front_indexed()
  proved require @is_tree_ordered(), @is_front_ordered(root)
  proved require @is_above_tree(key), @is_above_tree(@keys[root - 1])
  claim @is_arranged() and @has_keys_of((old self).with_root(key))
  claim @keys[0].is_pending() == (old @keys)[0].is_pending()

  var carried = key
  for at in reverse 1..root { (carried, @keys[at + 1]) = in_order(carried, @keys[at]) }
  if @keys[0].is_pending() {
    (@keys[0], @keys[1]) = in_order(carried, @keys[0])
  } else {
    @keys[1] = carried
  }
}

// Adds `key` to the tree below the root, and takes out the earliest one there, for the front.
inline fn SmallHeap.sink(edit self, key: Key) -> Key {
  proved require @is_tree_indexed(), @is_tree_ordered()
  proved require key.timer() < capacity, @tree_key(key.timer()) is none
  claim @is_tree_indexed() and @is_tree_ordered() and @is_above_tree(result)
  claim every at in 0..front_size { @keys[at] == (old @keys)[at] }
  claim result == key or any at in upper..middle { result == (old @keys)[at] }
  claim @has_traded(key, result, old self)

  child = @earliest_of_four(upper, 1)
  (earliest, past_root) = in_order(key, child.key)
  @positions[earliest.timer()] = root
  grandchild = @earliest_of_four(child.at + 4, 4)
  (upper_key, past_upper) = in_order(past_root, grandchild.key)
  leaf = @earliest_leaf(grandchild.at)
  @put(child.at, upper_key)
  (middle_key, leaf_key) = in_order(past_upper, leaf.key)
  @put(grandchild.at, middle_key)
  @put(leaf.at, leaf_key)
  earliest
}

inline fn SmallHeap.put(edit self, at: Position, key: Key) {
  @keys[at] = key
  @positions[key.timer()] = u8(at)
}

inline fn SmallHeap.earliest_leaf(self, parent: Position) -> Child {
  pair = @earliest_of_two(parent + 16, 16)
  if @timer_count <= half_full { return pair }
  earlier(pair, @earliest_of_two(parent + 48, 16))
}

inline fn SmallHeap.earliest_of_four(self, first: Position, stride: Int) -> Child {
  earlier(@earliest_of_two(first, stride), @earliest_of_two(first + 2 * stride, stride))
}

inline fn SmallHeap.earliest_of_two(self, first: Position, stride: Int) -> Child {
  second = first + stride
  earlier(Child { at: first, key: @keys[first] }, Child { at: second, key: @keys[second] })
}

inline fn earlier(a: Child, b: Child) -> Child {
  if b.key.is_before(a.key) { b } else { a }
}

inline fn in_order(a: Key, b: Key) -> (Key, Key) {
  if b.is_before(a) { (b, a) } else { (a, b) }
}

// What the heap means. See turns.stet.
pub spec fn SmallHeap.turns(self) -> [Turn?] {
  opaque

  claim result.size == @timer_count
  claim every timer in 0..result.size { result[timer] == @turn_of(@key_of(timer)) }

  range_list(0, @timer_count).map(timer => @turn_of(@key_of(timer)))
}

// All that the heap relies on, apart from where the clock is.
pub spec fn SmallHeap.is_sound(self) -> Bool {
  @is_arranged()
    and (every timer in @timer_count..capacity { not @key_of(timer).is_pending() })
    and pending_count(@turns()) == @size()
    and have_own_tickets(@turns(), @next_ticket)
}

// The clock hasn't passed a deadline, and so it hasn't passed the horizon if any is pending.
pub spec fn SmallHeap.is_valid(self, now: u32) -> Bool {
  @is_sound() and every timer in 0..capacity {
    key = @key_of(timer)
    not key.is_pending() or 0 <= key.offset() + Int(@horizon -% now) < half_range
  }
}

// A change since `before` has left the heap valid for any reading of the clock that it was valid
// for.
pub spec fn SmallHeap.is_still_valid(self, before: SmallHeap) -> Bool {
  @is_sound() and every now: u32 { not before.is_valid(now) or @is_valid(now) }
}
