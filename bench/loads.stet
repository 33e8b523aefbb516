// An emulator's main loop in several shapes, written as any caller would write it. Each returns a
// hash of what fired and when.

import eventqueue { EventQueue }
import random

pub data Trace { firings: Int = 0, hash: u64 = 0 }

pub inline fn Trace.record(edit self, event: Int, cycle: u32) {
  @firings += 1
  @hash = (@hash.rotate_left(5) ^ (u64(event) << 32) ^ u64(cycle)) *% 0x9e37_79b9_7f4a_7c15
}

pub const frame_cycles = 280_896

// The counter wraps in the 356th frame.
pub const first_cycle: u32 = 0xffff_ffff - 100_000_000

// The periods of the sound, blitter, video and slow timers. They're all multiples of 8, so they're
// often due together. A device's event is its position here.
pub const periods: [u32; 39] = [
  8, 16, 32, 32, 64, 128, 256, 456, 512, 960, 1024, 1232, 2048, 4096, 8192, 16_384, 32_768, 65_536,
  70_224, 131_072, 197_120, 262_144, 280_896, 524_288, 1_048_576, 2_097_152, 4_194_304, 8_388_608,
  16_777_216, 25_000_000, 33_554_432, 50_000_000, 67_108_864, 100_000_000, 134_217_728, 268_435_456,
  400_000_000, 536_870_912, 1_000_000_000,
]

pub const processor = periods.size

// What one of the processor's instructions does.
pub data Instruction { cycles: Int, touches_device: Bool, stops_it: Bool, device: Int }

pub inline fn random_instruction(edit rng: random.Rng) -> Instruction {
  bits = rng.next()
  Instruction {
    cycles: 2 + scale(bits, 11),
    touches_device: (bits >> 16) % 4 == 0,
    stops_it: (bits >> 18) % 8 == 0,
    device: scale(bits >> 32, periods.size),
  }
}

// A processor and 39 periodic devices. 1,200 frames have about 130 million firings.
pub fn run_frames(frames: Int) -> Trace {
  var queue = EventQueue<Int>.new(first_cycle), rng = random.new(1), trace = Trace {}
  timers = List.filled_by(processor + 1, event => queue.add_timer(event))
  for device, period in periods { queue.schedule_in(timers[device], period) }
  queue.schedule_in(timers[processor], 0)
  for _ in 0..frames {
    var left = frame_cycles
    while queue.advance(edit left) is some(event) {
      trace.record(event, queue.now)
      if event != processor {
        queue.schedule_in(timers[event], periods[event])
        continue
      }

      instruction = random_instruction(edit rng)
      queue.schedule_in(timers[processor], instruction.cycles)
      if not instruction.touches_device { continue }
      if instruction.stops_it {
        _ = queue.cancel(timers[instruction.device])
      } else {
        queue.schedule_in(timers[instruction.device], periods[instruction.device] - queue.now % 8)
      }
    }
  }

  trace
}

// After each firing, the event that fired is set again, and then `other` is rescheduled.
pub data Round { delay: Int, other: Int, other_delay: Int }

// Delays fall on a grid, so some tie.
pub inline fn random_round(edit rng: random.Rng, timer_count: u32) -> Round {
  bits = rng.next()
  Round {
    delay: scale(bits, 256) << 13,
    other: Int(((bits >> 32) * u64(timer_count)) >> 32),
    other_delay: scale(bits >> 16, 256) << 13,
  }
}

// Timers at unpredictable deadlines, up to two million cycles ahead.
pub fn run_scattered(timer_count: u32, firings: Int) -> Trace {
  var queue = EventQueue<Int>.new(), rng = random.new(1), trace = Trace {}, left = Int.max_value()
  timers = List.filled_by(timer_count, event => queue.add_timer(event))
  for timer in timers { queue.schedule_in(timer, 0) }
  for _ in 0..firings {
    event = queue.advance(edit left) else panic("every timer is pending")
    trace.record(event, queue.now)
    round = random_round(edit rng, timer_count)
    queue.schedule_in(timers[event], round.delay)
    queue.schedule_in(timers[round.other], round.other_delay)
  }

  trace
}

// No timer sets itself again. Each firing starts the one that has been idle for longest.
pub fn run_relay(timer_count: Size, pending: Size, max_span: u32, firings: Int) -> Trace {
  require 0 < pending < timer_count

  var queue = EventQueue<Int>.new(), rng = random.new(1), trace = Trace {}, left = Int.max_value()
  timers = List.filled_by(timer_count, event => queue.add_timer(event))
  for timer in timers[..pending] { queue.schedule_in(timer, 0) }
  var idle = copy timers[pending..], oldest = 0
  for _ in 0..firings {
    event = queue.advance(edit left) else panic("some timers are always pending")
    trace.record(event, queue.now)
    queue.schedule_in(replace(edit idle[oldest], timers[event]), Int(rng.next().mul_high(max_span)))
    oldest = if oldest + 1 == idle.size { 0 } else { oldest + 1 }
  }

  trace
}

// Turns the low 16 bits into a number below `limit`.
inline fn scale(bits: u64, limit: u16) -> Int { (Int(u16.wrap(bits)) * limit) >> 16 }
