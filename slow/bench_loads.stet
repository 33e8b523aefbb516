// Runs the benchmark's two loads at full size, and checks that the plain list fires the same events
// on the same cycles.

import random
import ../bench/loads { Trace, periods, processor }
import ../test/model/plain_list { PlainList }

fn plain_frames(frames: Int) -> Trace {
  var list = PlainList(loads.first_cycle), rng = random.new(1), trace = Trace {}
  for device, period in periods { _ = list.schedule(device, list.now + period) }
  _ = list.schedule(processor, list.now)
  for _ in 0..frames {
    end = list.now + loads.frame_cycles
    while list.fire_by(end) is some(event) {
      trace.record(event, u32.wrap(list.now))
      if event != processor {
        _ = list.schedule(event, list.now + periods[event])
        continue
      }

      instruction = loads.random_instruction(edit rng)
      _ = list.schedule(processor, list.now + instruction.cycles)
      if not instruction.touches_device { continue }
      _ = if instruction.stops_it {
        list.cancel(instruction.device)
      } else {
        list.schedule(instruction.device, list.now + periods[instruction.device] - list.now % 8)
      }
    }
  }

  trace
}

fn plain_scattered(timer_count: u32, firings: Int) -> Trace {
  var list = PlainList(0), rng = random.new(1), trace = Trace {}
  for event in 0..timer_count { _ = list.schedule(event, 0) }
  for _ in 0..firings {
    event = list.fire_by(Int.max_value()) else panic("every event is pending")
    trace.record(event, u32.wrap(list.now))
    round = loads.random_round(edit rng, timer_count)
    _ = list.schedule(event, list.now + round.delay)
    _ = list.schedule(round.other, list.now + round.other_delay)
  }

  trace
}

fn agrees(name: Str, queue: Trace, plain_list: Trace) -> Bool {
  Console.print("{name}: the queue gave {queue}, and the plain list {plain_list}")
  queue == plain_list
}

fn main() -> u8 {
  frames_agree = agrees("frames", loads.run_frames(1200), plain_frames(1200))
  scattered_agree =
    agrees("scattered", loads.run_scattered(48, 60_000_000), plain_scattered(48, 60_000_000))
  if frames_agree and scattered_agree { 0 } else { 1 }
}
