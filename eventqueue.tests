import sim
import tasks

type Device = cpu | sound | blitter

data Rig { queue: EventQueue<Device>, cpu: Timer, sound: Timer, blitter: Timer }

// Each test runs far from the wrap, across it, and across the middle of the range.
fn new_rig() -> Rig {
  var queue = EventQueue<Device>.new(each(u32(0), 0xffff_fff0, 0x7fff_fff0))
  cpu = queue.add_timer(:cpu)
  sound = queue.add_timer(:sound)
  blitter = queue.add_timer(:blitter)
  Rig { queue, cpu, sound, blitter }
}

// Lists what fires, each with the cycles since this call began.
fn Rig.run(edit self, cycles: Int) -> Text {
  var left = cycles, fired = List<Text>()
  while @queue.advance(edit left) is some(device) { fired.push("{device.name}@{cycles - left}") }
  fired.join(" ")
}

test "events fire once, on their exact cycle" {
  var rig = new_rig()
  start = rig.queue.now
  rig.queue.schedule_in(rig.cpu, 30)
  rig.queue.schedule_in(rig.sound, 10)
  rig.queue.schedule_at(rig.blitter, start +% 20)
  expect rig.queue.cycles_until_next() == 10 and rig.queue.pending_count() == 3
  expect rig.run(9) == ""
  expect rig.run(1) == "sound@1"
  expect rig.queue.cycles_until(rig.sound) is none and rig.queue.cycles_until(rig.cpu) == 20
  expect rig.run(100) == "blitter@10 cpu@20"
  expect rig.queue.now == start +% 110 and rig.queue.cycles_until_next() is none
}

test "events that are due together fire in the order that they were scheduled" {
  var rig = new_rig()
  rig.queue.schedule_in(rig.blitter, 40)
  expect rig.run(25) == ""
  rig.queue.schedule_in(rig.cpu, 15)
  rig.queue.schedule_in(rig.sound, 15)
  expect rig.run(15) == "blitter@15 cpu@15 sound@15"
}

test "a rescheduled event counts as new, even if its deadline is the same" {
  var rig = new_rig()
  for timer in [rig.cpu, rig.sound, rig.blitter, rig.cpu] { rig.queue.schedule_in(timer, 20) }
  expect rig.run(99) == "sound@20 blitter@20 cpu@20"
}

test "a handler can cancel an event that's due on the same cycle, or add one behind it" {
  var rig = new_rig(), left = 20
  for timer in [rig.cpu, rig.sound, rig.blitter] { rig.queue.schedule_in(timer, 20) }
  expect rig.queue.advance(edit left) == :cpu
  expect not rig.queue.cancel(rig.cpu)
  rig.queue.schedule_in(rig.cpu, 0)
  expect rig.queue.cancel(rig.sound) and not rig.queue.cancel(rig.sound)
  expect rig.run(0) == "blitter@0 cpu@0"
  expect rig.run(1 << 33) == ""
}

test "a refused deadline leaves the old one, and its place in a tie" {
  var rig = new_rig()
  rig.queue.schedule_in(rig.cpu, 20)
  rig.queue.schedule_in(rig.sound, 20)
  delay = each(1 << 31, (1 << 32) + 5, Int.max_value(), -1, Int.min_value())
  expect rig.queue.schedule_in(rig.cpu, delay) fails OutOfRange { .. }
  expect rig.queue.schedule_at(rig.cpu, rig.queue.now +% 0x8000_0000) fails OutOfRange { .. }
  expect rig.queue.schedule_at(rig.cpu, rig.queue.now -% 1) fails OutOfRange { delay: 0xffff_ffff }
  expect rig.run(99) == "cpu@20 sound@20"
}

expect "{OutOfRange { delay: -1 }}" == "a deadline has to be 0 to 2147483647 cycles ahead, not -1"

test "the furthest deadline is accepted, and comes after one that's due now" {
  var rig = new_rig()
  rig.queue.schedule_in(rig.cpu, max_delay)
  rig.queue.schedule_at(rig.blitter, rig.queue.now +% 0x7fff_ffff)
  rig.queue.schedule_in(rig.sound, 0)
  expect rig.run(Int.max_value()) == "sound@0 cpu@2147483647 blitter@2147483647"
}

test "a past cycle is refused up to half the range back, and then reads as a future one" {
  var rig = new_rig()
  half_back = rig.queue.now -% 0x8000_0000
  expect rig.queue.schedule_at(rig.cpu, half_back) fails OutOfRange { delay: 0x8000_0000 }
  rig.queue.schedule_at(rig.cpu, half_back -% 1)
  expect rig.run(1 << 32) == "cpu@2147483647"
}

test "a queue with no timers still keeps time" {
  var queue = EventQueue<Device>.new(), left = (5 << 32) + 7
  expect queue.advance(edit left) is none
  expect left == 0 and queue.now == 7
}

test "a copy of a queue is a save state, with few timers or many" {
  var rig = new_rig()
  for _ in 0..each(0, 100) { _ = rig.queue.add_timer(:blitter) }
  for timer in [rig.sound, rig.cpu] { rig.queue.schedule_in(timer, 20) }
  saved = rig.queue
  expect rig.run(50) == "sound@20 cpu@20"
  rig.queue = saved
  expect rig.run(50) == "sound@20 cpu@20"
}

test "a queue has just the timers whose numbers it has reached, whatever they're doing" {
  var queue = EventQueue<Device>.new(), larger = EventQueue<Device>.new()
  timers = List.filled_by(100, _ => larger.add_timer(:sound))
  for added, timer in timers {
    for number, other in timers { expect queue.has_timer(other) == (number < added) }
    expect queue.can_add_timer()
    expect queue.add_timer(:cpu) == timer
    if added % 3 > 0 { queue.schedule_in(timer, 5) }
    if added % 3 > 1 { expect queue.pause(timer) }
  }
}

type Misuse =
  | schedule_in
  | schedule_at
  | cancel
  | pause
  | resume
  | cycles_until
  | paused_cycles_left

// The small heap has room for timers that haven't been added, so no index would catch these.
test "a timer that this queue hasn't reached is a panic, with few timers or many" {
  sim.allow_panics(1)
  var queue = EventQueue<Device>.new()
  for _ in 0..each(0, 3, 90, 91) { _ = queue.add_timer(:cpu) }
  var larger = copy queue
  foreign = larger.add_timer(:sound)
  expect not queue.has_timer(foreign)
  misuse = each(Misuse.all)
  expect tasks.isolated(() => {
    var misused = copy queue
    match misuse {
      :schedule_in => misused.schedule_in(foreign, 1)
      :schedule_at => misused.schedule_at(foreign, 1)
      :cancel => _ = misused.cancel(foreign)
      :pause => _ = misused.pause(foreign)
      :resume => _ = misused.resume(foreign)
      :cycles_until => _ = misused.cycles_until(foreign)
      :paused_cycles_left => _ = misused.paused_cycles_left(foreign)
    }
  }) fails tasks.StopReport { reason: :panic, .. }
}

test "running the clock backward is a panic" {
  sim.allow_panics(1)
  cycles = each(-1, Int.min_value())
  expect tasks.isolated(() => {
    var queue = EventQueue<Device>.new(), left = cycles
    _ = queue.advance(edit left)
  }) fails tasks.StopReport { reason: :panic, .. }
}
