#!/bin/sh
# Releases programs that import the package and say `must only panic explicitly`, and runs them.
set -eu
. test/importer/project.sh
enter_project tool empty

# Releases the program that's on standard input, which has to print the lines that are given.
expect_release() {
  cat >src/main.stet
  stet release
  out/main >printed
  printf '%s\n' "$@" | diff - printed
}

# Prints the README's example that has this number.
readme_example() {
  awk -v wanted="$1" '/^```/ { shown = /stet/ && ++seen == wanted; next } shown' \
    "$package/README.md"
}

{ echo 'must only panic explicitly'; echo; readme_example 1; } |
  expect_release '100 scanline' '200 sample' '200 scanline'

# Functions that are given the queue ask first, as the README says to.
expect_release '100 scanline' '200 scanline' <<'END'
must only panic explicitly

import handheld/eventqueue { EventQueue, Timer }

type Event = scanline | sample

fn add(edit queue: EventQueue<Event>, event: Event) -> Timer {
  if not queue.can_add_timer() { panic("too many timers") }
  queue.add_timer(event)
}

fn run(edit queue: EventQueue<Event>, scanline: Timer, edit cycles_left: Int) {
  if not queue.has_timer(scanline) { panic("the scanline's timer is from another queue") }
  if cycles_left < 0 { panic("the clock can't run backward") }

  queue.schedule_in(scanline, 100)
  while queue.advance(edit cycles_left) is some(event) {
    Console.print("{queue.now} {event}")
    if event is :scanline { queue.schedule_in(scanline, 100) }
  }
}

fn main() {
  var queue = EventQueue<Event>.new(), cycles_left = 250
  scanline = add(edit queue, :scanline)
  run(edit queue, scanline, edit cycles_left)
}
END

# The example of saving runs as it's shown, once the project may use its file.
readme_example 2 >src/main.stet
stet needs src/main.stet --fix
readme_example 2 | expect_release '100 sample' '100 scanline'

# The queue and its timers travel in a record, so the function that's given it has to ask.
expect_release '100 sample' <<'END'
must only panic explicitly

import handheld/eventqueue { EventQueue, Timer }

type Event = scanline | sample

data Machine { queue: EventQueue<Event>, scanline: Timer, sample: Timer }

fn start(edit machine: Machine) {
  edit queue = machine.queue
  scanline = machine.scanline
  if not queue.has_timer(scanline) or not queue.has_timer(machine.sample) { panic("not set up") }

  queue.schedule_in(machine.sample, 100)
  queue.schedule_at(scanline, 100)
  if not queue.pause(scanline) { panic("it was pending") }
  if queue.paused_cycles_left(scanline) != 100 { panic("it has 100 left") }
  if queue.cycles_until(scanline) is not none { panic("it isn't pending") }
  if not queue.resume(scanline) { panic("it was paused") }
  if not queue.cancel(scanline) { panic("it was pending again") }
}

fn main() {
  var queue = EventQueue<Event>.new()
  scanline = queue.add_timer(:scanline)
  sample = queue.add_timer(:sample)
  var machine = Machine { queue, scanline, sample }
  start(edit machine)

  var buffer = List.filled(machine.queue.save_size(), u8(0))
  end = machine.queue.save(edit buffer, 0)
  _ = machine.queue.load(buffer[..end], 0)

  var cycles_left = 100
  while machine.queue.advance(edit cycles_left) is some(event) {
    Console.print("{machine.queue.now} {event}")
  }
}
END

# Every call is made by a function that knows nothing of its arguments, and relies only on what an
# importer can ask. An offset that comes back is used on the buffer, with no test.
expect_release '1 pending, due in 7 and 7' 'paused with 7' '24 saved, 0 after' 'fired 1' <<'END'
must only panic explicitly

import handheld/eventqueue { EventQueue, Timer }

fn add(edit queue: EventQueue<Int>) -> Timer {
  if not queue.can_add_timer() { panic("misuse") }
  queue.add_timer(1)
}

fn set(edit queue: EventQueue<Int>, timer: Timer, delay: Int, cycle: u32) {
  if not queue.has_timer(timer) { panic("misuse") }
  queue.schedule_in(timer, delay)
  _ = queue.cancel(timer)
  queue.schedule_at(timer, cycle)
  due = queue.cycles_until(timer) else panic("idle")
  next = queue.cycles_until_next() else panic("idle")
  Console.print("{queue.pending_count()} pending, due in {due} and {next}")

  _ = queue.pause(timer)
  left = queue.paused_cycles_left(timer) else panic("not paused")
  Console.print("paused with {left}")
  _ = queue.resume(timer)
}

fn rewind(edit queue: EventQueue<Int>, edit buffer: [u8], offset: Int) {
  saved_to = queue.save(edit buffer, offset)
  loaded_to = queue.load(buffer, offset)
  Console.print("{buffer[..saved_to].size} saved, {buffer[loaded_to..].size} after")
}

fn run(edit queue: EventQueue<Int>, edit cycles: Int) {
  if cycles < 0 { panic("misuse") }
  while queue.advance(edit cycles) is some(event) { Console.print("fired {event}") }
}

fn main() {
  var queue = EventQueue<Int>.new(), cycles = 10
  timer = add(edit queue)
  set(edit queue, timer, 5, 7)
  var buffer = List.filled(queue.save_size(), u8(0))
  rewind(edit queue, edit buffer, 0)
  run(edit queue, edit cycles)
}
END

# A call that's added to the package has to join that program.
calls=$(sed -En 's/^pub (inline )?fn [A-Za-z]+\.([a-z_]+)\(.*/\2/p' "$package/eventqueue.stet")
for call in $calls; do
  grep -q "\.$call(" src/main.stet || { echo "the last program doesn't call $call"; exit 1; }
done
