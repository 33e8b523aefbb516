// The three devices of an imaginary handheld. Each keeps its own timers, and has a method for each
// of its events. The methods return a few words on what happened, for the trace.

import eventqueue { EventQueue, Timer }

pub type Event = instruction | wave_edge | note_end | blit_row
pub type Queue = EventQueue<Event>

pub type Instruction = play(half_period: u16, length: u16) | blit(column: u8) | halt

// Takes 8 cycles for each instruction. After `halt`, it sleeps until it's woken.
pub type Processor { timer: Timer, program: List<Instruction>, next: Size = 0 }

pub fn Processor.new(edit queue: Queue, program: [Instruction]) -> Processor {
  Processor { timer: queue.add_timer(:instruction), program }
}

// Returns the instruction to carry out, or none at the end of the program.
pub fn Processor.fetch(edit self, edit queue: Queue) -> Instruction? {
  instruction = try @program.get(@next)
  @next += 1
  if instruction is not :halt { queue.schedule_in(@timer, 8) }
  instruction
}

// A sleeping processor acts on this very cycle. One that's running keeps its pace.
pub fn Processor.wake(self, edit queue: Queue) {
  if queue.cycles_until(@timer) is none { queue.schedule_in(@timer, 0) }
}

// Plays a square wave, one note at a time.
pub type SoundChip { edge: Timer, end: Timer, half_period: u16 = 0, is_high: Bool = false }

pub fn SoundChip.new(edit queue: Queue) -> SoundChip {
  SoundChip { edge: queue.add_timer(:wave_edge), end: queue.add_timer(:note_end) }
}

// If a note is still playing, this takes its place. A half period of 0 makes a silent note, since
// edges that were no time apart would keep the clock from moving.
pub fn SoundChip.play(edit self, edit queue: Queue, half_period: u16, length: u16) {
  @half_period = half_period
  if half_period == 0 { @silence(edit queue) } else { queue.schedule_in(@edge, half_period) }
  queue.schedule_in(@end, length)
}

pub fn SoundChip.flip(edit self, edit queue: Queue) -> Text {
  @is_high = not @is_high
  queue.schedule_in(@edge, @half_period)
  if @is_high { "wave high" } else { "wave low" }
}

pub fn SoundChip.stop(edit self, edit queue: Queue) -> Text {
  @silence(edit queue)
  "note over"
}

fn SoundChip.silence(edit self, edit queue: Queue) {
  @is_high = false
  _ = queue.cancel(@edge)
}

const sprite: [u32; 4] = [0b01101100, 0b11111110, 0b01111100, 0b00010000]

// Copies the sprite to a screen of 32 by 4 pixels, taking 10 cycles for each row.
pub type Blitter { timer: Timer, screen: [u32; 4] = [0; 4], column: u8 = 0, row: Size = 0 }

pub fn Blitter.new(edit queue: Queue) -> Blitter { Blitter { timer: queue.add_timer(:blit_row) } }

pub fn Blitter.start(edit self, edit queue: Queue, column: u8) {
  @column = column
  @row = 0
  queue.schedule_in(@timer, 10)
}

pub fn Blitter.draw_row(edit self, edit queue: Queue) -> Text {
  // Column 0 is the top bit, so pixels past the right edge are shifted out.
  if @column < 32 { @screen[@row] |= (sprite[@row] << 24) >> @column }
  @row += 1
  if not @is_done() { queue.schedule_in(@timer, 10) }
  "row {@row} of {sprite.size}"
}

pub fn Blitter.is_done(self) -> Bool { @row == sprite.size }

pub fn Blitter.picture(self) -> Text {
  @screen.map(row => row.to_radix(2, 32).replace("0", ".").replace("1", "#")).join("\n")
}
