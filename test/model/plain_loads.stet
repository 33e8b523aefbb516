// The benchmark's two main loads, run on the plain list in place of a queue.

import random
import /bench/loads { Trace, periods, processor }
import ./plain_list { PlainList }

pub fn plain_frames(frames: Int) -> Trace {
  var list = PlainList(loads.first_cycle), rng = random.new(1), trace = Trace {}
  for device, period in periods { _ = list.schedule(device, list.now + period) }
  _ = list.schedule(processor, list.now)
  for _ in 0..frames {
    end = list.now + loads.frame_cycles
    while list.fire_by(end) is some(event) {
      trace.record(event, u32.wrap(list.now))
      if event != processor {
        _ = list.schedule(event, list.now + periods[event])
        continue
      }

      instruction = loads.random_instruction(edit rng)
      _ = list.schedule(processor, list.now + instruction.cycles)
      if not instruction.touches_device { continue }
      _ = if instruction.stops_it {
        list.cancel(instruction.device)
      } else {
        list.schedule(instruction.device, list.now + periods[instruction.device] - list.now % 8)
      }
    }
  }

  trace
}

pub fn plain_scattered(timer_count: u32, firings: Int) -> Trace {
  var list = PlainList(0), rng = random.new(1), trace = Trace {}
  for event in 0..timer_count { _ = list.schedule(event, 0) }
  for _ in 0..firings {
    event = list.fire_by(Int.max_value()) else panic("every event is pending")
    trace.record(event, u32.wrap(list.now))
    round = loads.random_round(edit rng, timer_count)
    _ = list.schedule(event, list.now + round.delay)
    _ = list.schedule(round.other, list.now + round.other_delay)
  }

  trace
}
