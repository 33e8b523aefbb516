// Pauses a million timers, saves and loads them, and resumes them in the opposite order.

import eventqueue { EventQueue }
import random
import ./support/many { Firing, drain, in_firing_order, random_delay, time, timer_count }

const start: u32 = 0xffff_fffe

fn main() -> u8 {
  var saver = EventQueue<Int>.new(start), rng = random.new(1)
  timers = List.filled_by(timer_count, event => saver.add_timer(event))
  var loader = copy saver
  scheduled = List.filled_by(timer_count, event => Firing { event, delay: random_delay(edit rng) })
  for firing in scheduled { saver.schedule_in(timers[firing.event], firing.delay) }

  time("paused", () => {
    for timer in timers { _ = saver.pause(timer) }
  })

  if not drain(edit saver, start).is_empty() { return 1 }
  var buffer = List.filled(saver.save_size(), u8(0xff))
  _ = time("saved", () => saver.save(edit buffer, 0))
  _ = time("loaded", () => loader.load(buffer, 0))
  time("resumed", () => {
    for timer in reverse timers { _ = loader.resume(timer) }
  })

  if drain(edit loader, saver.now) == in_firing_order(scheduled.reversed()) { 0 } else { 1 }
}
