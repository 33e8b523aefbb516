// Gives the same steps to a queue and to the plain list, and compares all that a caller can see.

import eventqueue { EventQueue, LoadError, Timer }
import random
import ../test/model/plain_list { PlainList }

// Each `pick` chooses among the timers that there are, or for `rewind`, among the saved states.
type Step =
  | add_timer
  | schedule_in(pick: u8, delay: Int)
  | schedule_at(pick: u8, ahead: u32)
  | cancel(pick: u8)
  | pause(pick: u8)
  | resume(pick: u8)
  | advance(Size)
  | save
  | rewind(pick: u8)

// A timer's event is its position in `timers`.
type Pair { queue: EventQueue<Int>, timers: List<Timer>, model: PlainList, saves: List<Save> = [] }

// The model is rewound by a copy, so that doesn't depend on its reading the bytes.
data Save { bytes: List<u8>, model: PlainList }

fn Pair.new(start: u32, timer_count: Int) -> Pair {
  var pair = Pair { queue: EventQueue<Int>.new(start), timers: [], model: PlainList(start) }
  for _ in 0..timer_count { pair.add_timer() }
  pair
}

fn Pair.add_timer(edit self) { @timers.push(@queue.add_timer(@timers.size)) }

fn Pair.save(edit self) -> List<u8> {
  var bytes = List.filled(@queue.save_size(), u8(0xff))
  expect @queue.save(edit bytes, 0) == bytes.size
  expect bytes == @model.save(@timers.size)
  bytes
}

fn Pair.apply(edit self, step: Step) {
  match step {
    :add_timer => @add_timer()
    :schedule_in(pick, delay) => {
      event = Int(pick) % @timers.size
      accepted = {
        @queue.schedule_in(@timers[event], delay)
        true
      } catch _ {
        false
      }

      expect accepted == @model.schedule(event, @model.now + delay)
    }
    :schedule_at(pick, ahead) => {
      event = Int(pick) % @timers.size
      cycle = @model.now + ahead
      accepted = {
        @queue.schedule_at(@timers[event], u32.wrap(cycle))
        true
      } catch _ {
        false
      }

      expect accepted == @model.schedule(event, cycle)
    }
    :cancel(pick) => {
      event = Int(pick) % @timers.size
      expect @queue.cancel(@timers[event]) == @model.cancel(event)
    }
    :pause(pick) => {
      event = Int(pick) % @timers.size
      expect @queue.pause(@timers[event]) == @model.pause(event)
    }
    :resume(pick) => {
      event = Int(pick) % @timers.size
      expect @queue.resume(@timers[event]) == @model.resume(event)
    }
    :advance(cycles) => {
      end = @model.now + cycles
      var left: Int = cycles
      expect @queue.advance(edit left) == @model.fire_by(end)
      expect end - left == @model.now
    }
    :save => {
      bytes = @save()
      @saves.push(Save { bytes, model: @model })
    }
    :rewind(pick) => if not @saves.is_empty() {
      save = @saves[Int(pick) % @saves.size]
      expect @queue.load(save.bytes, 0) == save.bytes.size
      @model = save.model
    }
  }

  expect @queue.now == u32.wrap(@model.now)
  expect @queue.pending_count() == @model.pending_count()
  expect @queue.cycles_until_next() == @model.cycles_until_next()
}

// Compares every timer, and then resumes and fires all that's left.
fn Pair.finish(edit self) {
  for event, timer in @timers {
    expect @queue.cycles_until(timer) == @model.cycles_until(event)
    expect @queue.paused_cycles_left(timer) == @model.paused_cycles_left(event)
    expect @queue.resume(timer) == @model.resume(event)
  }

  for _ in 0..=@model.pending_count() { @apply(:advance(1 << 32)) }
}

test "any steps agree with the plain list" (start: u32, steps: List<Step>) {
  var pair = Pair(start, 3)
  for step in steps { pair.apply(step) }
  pair.finish()
}

test "rewinding to before a pause ends it" {
  var pair = Pair(0, 3)
  steps: List<Step> = [:schedule_in(1, 0), :save, :pause(1), :rewind(0)]
  for step in steps { pair.apply(step) }
  pair.finish()
}

// How often a long run takes each kind of step, compared with the others.
data Mix {
  schedule_in: Size = 0,
  schedule_at: Size = 0,
  cancel: Size = 0,
  advance: Size = 0,
  add_timer: Size = 0,
  save: Size = 0,
  rewind: Size = 0,
  pause: Size = 0,
  resume: Size = 0,
}

fn Mix.random_step(self, edit rng: random.Rng, grid: Int) -> Step {
  pick = u8.wrap(rng.next())
  span = max(rng.below(9) * grid - Int(rng.chance(0.2)), 0)
  shares: List<(Size, Step)> = [
    (@schedule_in, :schedule_in(pick, span)),
    (@schedule_at, :schedule_at(pick, u32(span))),
    (@cancel, :cancel(pick)),
    (@advance, :advance(span)),
    (@add_timer, :add_timer),
    (@save, :save),
    (@rewind, :rewind(pick)),
    (@pause, :pause(pick)),
    (@resume, :resume(pick)),
  ]

  steps = shares.flat_map(((share, step)) => List.filled(share, step))
  steps[rng.below(steps.size)]
}

// Generated lists are too short to fill the heap, so these runs are long. Their spans fall on a
// coarse grid, which makes ties common. With the widest grid, the counter wraps every few firings
// and deadlines land on both sides of the limit.
fn long_run(seed: u64, mix: Mix) {
  var rng = random.new(seed)
  grid = [1, 1000, 1 << 28][rng.below(3)]
  var pair = Pair(0 -% u32(rng.below(8 * grid)), rng.between(1, 120))
  for _ in 0..600 { pair.apply(mix.random_step(edit rng, grid)) }
  pair.finish()
}

test "long runs with many ties and wraps agree with the plain list" (seed: u64) {
  mix = Mix { schedule_in: 4, schedule_at: 2, cancel: 1, advance: 3 }
  long_run(seed, each(mix, Mix { ..mix, pause: 2, resume: 2 }))
}

// Timers are added on the way, so a state from the small heap is often loaded into the large one.
test "long runs with saves and rewinds agree with the plain list" (seed: u64) {
  mix = Mix { schedule_in: 25, cancel: 3, advance: 7, add_timer: 2, save: 2, rewind: 1 }
  long_run(seed, each(mix, Mix { ..mix, pause: 6, resume: 6 }))
}

// The queue moves to the large heap at its 91st timer, and starts on more leaves at its 59th.
test "timers can be added while others are pending, tied or have just fired" (seed: u64) {
  var rng = random.new(seed)
  grid = [1, 1 << 28][rng.below(2)]
  var pair = Pair(0 -% u32(rng.below(8 * grid)), 1)
  for _ in 0..100 {
    for _ in 0..rng.below(6) {
      pair.apply(:schedule_in(u8.wrap(rng.next()), rng.below(8) * grid))
    }

    if rng.chance(0.5) { pair.apply(:advance(grid)) }
    pair.apply(:add_timer)
  }

  pair.finish()
}

fn random_pair(edit rng: random.Rng, timer_count: Int) -> Pair {
  grid = [1, 1 << 28][rng.below(2)]
  var pair = Pair(u32.wrap(rng.next()), timer_count)
  for _ in 0..rng.below(3 * timer_count) {
    pair.apply(:schedule_in(u8.wrap(rng.next()), rng.below(8) * grid))
  }

  pair.apply(:advance(grid))
  if rng.chance(0.5) {
    for _ in 0..=rng.below(timer_count) { pair.apply(:pause(u8.wrap(rng.next()))) }
  }

  pair
}

// Random bytes would never get past the letters, so this changes a few numbers of a real state.
test "another queue's state, changed or not, loads or is refused as the plain list says" (
  seed: u64,
) {
  var rng = random.new(seed)
  timer_count = [1, 2, 4, 8, 89, 90][rng.below(6)]
  var saver = random_pair(edit rng, timer_count)
  var loader = random_pair(edit rng, max(timer_count + rng.between(-1, 3), 1))
  for _ in 0..10 {
    var state = saver.save()
    for _ in 0..rng.below(3) {
      at = 4 * rng.below(state.size / 4)
      was = state.load_le32(at)
      other = state.load_le32(4 * rng.below(state.size / 4))
      state.store_le32(at, [was +% 1, was -% 1, was ^ (1 << 31), 0, other][rng.below(5)])
    }

    if rng.chance(0.1) {
      state[3] = if state[3] == '1' { '2' } else { '1' }
    }

    offset = rng.below(4)
    var buffer = concat([List.filled(offset, u8(9)), state, [u8(9); 8]])
    if rng.chance(0.1) { buffer.truncate(rng.below(buffer.size)) }
    answer = "{loader.queue.load(buffer, offset)}" catch LoadError(reason) { copy reason.name }
    expect answer == loader.model.load(loader.timers.size, buffer, offset)
    _ = loader.save()
    loader.apply(:schedule_in(u8.wrap(rng.next()), rng.below(8)))
  }

  loader.finish()
}
