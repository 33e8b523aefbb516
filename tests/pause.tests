// Pausing and resuming, as a caller sees them.

import eventqueue { OutOfRange }
import ./rig { Rig }

// Each test runs with the small heap, and with the large one.
fn new_rig(start: u32 = 0) -> Rig { Rig(start, each(3, 91)) }

test "a paused timer isn't pending, and goes on from where it stopped" {
  var rig = new_rig()
  rig.schedule([0], 100)
  expect rig.run(30) == "" and rig.left(0) is none
  expect rig.pause(0) and rig.left(0) == 70
  expect rig.queue.pending_count() == 0 and rig.queue.cycles_until_next() is none
  expect rig.queue.cycles_until(rig.timers[0]) is none
  expect rig.run(1000) == ""
  expect rig.resume(0) and rig.left(0) is none
  expect rig.run(1000) == "0@1100"
}

test "a resumed timer goes behind a tie, but resuming a pending one changes nothing" {
  var rig = new_rig()
  rig.schedule([0, 1, 2], 50)
  expect rig.pause(0) and rig.resume(0)
  expect not rig.resume(1)
  expect rig.run(100) == "1@50 2@50 0@50"
}

test "a handler can pause a timer that's due on the same cycle" {
  var rig = new_rig(), cycles = 25
  rig.schedule([0, 1, 2], 10)
  expect rig.queue.advance(edit cycles) == 0
  expect rig.pause(1) and rig.left(1) == 0
  expect rig.run(cycles) == "2@10" and rig.queue.now == 25
  expect rig.resume(1)
  expect rig.run(0) == "1@25"
}

test "the longest delay is kept while the counter wraps" {
  var rig = new_rig(4_294_967_290)
  rig.schedule([0], 2_147_483_647)
  expect rig.pause(0)
  expect rig.run(10_000_000_000) == "" and rig.queue.now == 1_410_065_402
  expect rig.resume(0)
  expect rig.run(1 << 32) == "0@3557549049"
}

test "only the time that a timer is pending counts, and an idle one can't be paused or resumed" {
  var rig = new_rig()
  expect not rig.pause(0) and not rig.resume(0)
  rig.schedule([0], 100)
  expect rig.run(10) == "" and rig.pause(0) and rig.run(5) == ""
  expect not rig.pause(0) and rig.left(0) == 90
  expect rig.resume(0) and rig.run(20) == ""
  expect rig.pause(0) and rig.run(7) == "" and rig.resume(0)
  expect rig.run(1000) == "0@112"
  expect not rig.pause(0) and not rig.resume(0) and rig.left(0) is none
}

test "scheduling or canceling ends a pause, but a refused deadline doesn't" {
  var rig = new_rig()
  rig.schedule([0, 1], 40)
  expect rig.pause(0) and rig.pause(1)
  expect rig.schedule([0], -1) fails OutOfRange { .. }
  expect rig.queue.schedule_at(rig.timers[0], 1 << 31) fails OutOfRange { .. }
  expect rig.left(0) == 40
  if each(true, false) { rig.schedule([0], 5) } else { rig.queue.schedule_at(rig.timers[0], 5) }
  expect not rig.resume(0)
  expect not rig.cancel(1) and not rig.resume(1)
  expect rig.run(100) == "0@5"
  expect not rig.resume(0)
}

test "timers stay paused as the queue outgrows the small heap" {
  var rig = Rig(0, 90)
  numbers = List.filled_by(90, number => number)
  rig.schedule(numbers, 20)
  expect rig.run(5) == "" and rig.pause(3) and rig.pause(7)
  for event in 90..200 { rig.timers.push(rig.queue.add_timer(event)) }
  expect rig.pause(50) and rig.queue.pending_count() == 87

  paused: List<Int> = [50, 7, 3]
  for number in paused { expect rig.left(number) == 15 and rig.resume(number) }
  order = numbers.filter(number => not paused.has(number)) + paused
  expect rig.run(100) == order.map(number => "{number}@20").join(" ")
}

test "a copy of a queue keeps its own clock and pauses" {
  var rig = new_rig()
  rig.schedule([0], 100)
  expect rig.run(30) == "" and rig.pause(0)
  copied = copy rig
  expect rig.resume(0) and rig.run(1000) == "0@100"
  expect copied.queue.now == 30 and copied.left(0) == 70
}
