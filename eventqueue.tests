import sim
import tasks
import ./tests/rig { Rig }

type Device = cpu | sound | blitter

// Each test runs far from the wrap, across it, and across the middle of the range.
fn each_start() -> u32 { each(u32(0), 0xffff_fff0, 0x7fff_fff0) }

test "events fire once, on their exact cycle" {
  start = each_start()
  var rig = Rig(start, 3)
  rig.schedule([0], 30)
  rig.schedule([1], 10)
  rig.queue.schedule_at(rig.timers[2], start +% 20)
  expect rig.queue.cycles_until_next() == 10 and rig.queue.pending_count() == 3
  expect rig.run(9) == ""
  expect rig.run(1) == "1@{start +% 10}"
  expect rig.queue.cycles_until(rig.timers[1]) is none
  expect rig.queue.cycles_until(rig.timers[0]) == 20
  expect rig.run(100) == "2@{start +% 20} 0@{start +% 30}"
  expect rig.queue.now == start +% 110 and rig.queue.cycles_until_next() is none
}

test "events that are due together fire in the order that they were scheduled" {
  var rig = Rig(each_start(), 3)
  due = rig.queue.now +% 40
  rig.schedule([2], 40)
  expect rig.run(25) == ""
  rig.schedule([0, 1], 15)
  expect rig.run(15) == "2@{due} 0@{due} 1@{due}"
}

test "a rescheduled event counts as new, even if its deadline is the same" {
  var rig = Rig(each_start(), 3)
  due = rig.queue.now +% 20
  rig.schedule([0, 1, 2, 0], 20)
  expect rig.run(99) == "1@{due} 2@{due} 0@{due}"
}

test "a handler can cancel an event that's due on the same cycle, or add one behind it" {
  var rig = Rig(each_start(), 3), left = 20
  due = rig.queue.now +% 20
  rig.schedule([0, 1, 2], 20)
  expect rig.queue.advance(edit left) == 0
  expect not rig.cancel(0)
  rig.schedule([0], 0)
  expect rig.cancel(1) and not rig.cancel(1)
  expect rig.run(0) == "2@{due} 0@{due}"
  expect rig.run(1 << 33) == ""
}

test "a refused deadline leaves the old one, and its place in a tie" {
  var rig = Rig(each_start(), 3)
  (timer, due) = (rig.timers[0], rig.queue.now +% 20)
  rig.schedule([0, 1], 20)
  delay = each(1 << 31, (1 << 32) + 5, Int.max_value(), -1, Int.min_value())
  expect rig.queue.schedule_in(timer, delay) fails OutOfRange { .. }
  expect rig.queue.schedule_at(timer, rig.queue.now +% 0x8000_0000) fails OutOfRange { .. }
  expect rig.queue.schedule_at(timer, rig.queue.now -% 1) fails OutOfRange { delay: 0xffff_ffff }
  expect rig.run(99) == "0@{due} 1@{due}"
}

expect "{OutOfRange { delay: -1 }}" == "a deadline has to be 0 to 2147483647 cycles ahead, not -1"

test "the furthest deadline is accepted, and comes after one that's due now" {
  start = each_start()
  furthest = start +% 0x7fff_ffff
  var rig = Rig(start, 3)
  rig.schedule([0], max_delay)
  rig.queue.schedule_at(rig.timers[2], furthest)
  rig.schedule([1], 0)
  expect rig.run(Int.max_value()) == "1@{start} 0@{furthest} 2@{furthest}"
}

test "a past cycle is refused up to half the range back, and then reads as a future one" {
  start = each_start()
  half_back = start -% 0x8000_0000
  var rig = Rig(start, 3)
  expect rig.queue.schedule_at(rig.timers[0], half_back) fails OutOfRange { delay: 0x8000_0000 }
  rig.queue.schedule_at(rig.timers[0], half_back -% 1)
  expect rig.run(1 << 32) == "0@{start +% 0x7fff_ffff}"
}

test "a queue with no timers still keeps time" {
  var queue = EventQueue<Device>.new(), left = (5 << 32) + 7
  expect queue.advance(edit left) is none
  expect left == 0 and queue.now == 7
}

test "a queue can be rewound to a copy, with few timers or many" {
  var rig = Rig(each_start(), each(3, 103))
  due = rig.queue.now +% 20
  rig.schedule([1, 0], 20)
  copied = rig.queue
  expect rig.run(50) == "1@{due} 0@{due}"
  rig.queue = copied
  expect rig.run(50) == "1@{due} 0@{due}"
}

test "a queue has just the timers whose numbers it has reached, whatever they're doing" {
  var queue = EventQueue<Device>.new(), larger = EventQueue<Device>.new()
  timers = List.filled_by(100, _ => larger.add_timer(:sound))
  for added, timer in timers {
    for number, other in timers { expect queue.has_timer(other) == (number < added) }
    expect queue.can_add_timer()
    expect queue.add_timer(:cpu) == timer
    if added % 3 > 0 { queue.schedule_in(timer, 5) }
    if added % 3 > 1 { expect queue.pause(timer) }
  }
}

type Misuse =
  | schedule_in
  | schedule_at
  | cancel
  | pause
  | resume
  | cycles_until
  | paused_cycles_left

// The small heap has room for timers that haven't been added, so no index would catch these.
test "a timer that this queue hasn't reached is a panic, with few timers or many" {
  sim.allow_panics(1)
  var queue = EventQueue<Device>.new()
  for _ in 0..each(0, 3, 90, 91) { _ = queue.add_timer(:cpu) }
  var larger = copy queue
  foreign = larger.add_timer(:sound)
  expect not queue.has_timer(foreign)
  misuse = each(Misuse.all)
  expect tasks.isolated(() => {
    var misused = copy queue
    match misuse {
      :schedule_in => misused.schedule_in(foreign, 1)
      :schedule_at => misused.schedule_at(foreign, 1)
      :cancel => _ = misused.cancel(foreign)
      :pause => _ = misused.pause(foreign)
      :resume => _ = misused.resume(foreign)
      :cycles_until => _ = misused.cycles_until(foreign)
      :paused_cycles_left => _ = misused.paused_cycles_left(foreign)
    }
  }) fails tasks.StopReport { reason: :panic, .. }
}

test "running the clock backward is a panic" {
  sim.allow_panics(1)
  cycles = each(-1, Int.min_value())
  expect tasks.isolated(() => {
    var queue = EventQueue<Device>.new(), left = cycles
    _ = queue.advance(edit left)
  }) fails tasks.StopReport { reason: :panic, .. }
}
