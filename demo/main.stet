// A program that uses the package. An imaginary handheld draws two sprites and plays two notes,
// while its cycle counter wraps.

import ./devices { Blitter, Event, Instruction, Processor, Queue, SoundChip }

const program: [Instruction] = [
  :play(24, 200),
  :blit(4),
  :halt,
  :play(9, 31),  // This cuts the first note short.
  :blit(20),
  :halt,
]

type Handheld { queue: Queue, processor: Processor, sound: SoundChip, blitter: Blitter }

fn Handheld.new(start: u32, instructions: [Instruction] = program) -> Handheld {
  var queue = Queue.new(start)
  processor = Processor(edit queue, instructions)
  sound = SoundChip(edit queue)
  blitter = Blitter(edit queue)
  processor.wake(edit queue)
  Handheld { queue, processor, sound, blitter }
}

// The emulator's main loop. It calls `report` with the counter and a line for each event.
fn Handheld.run(edit self, cycles: Int, report: fn(u32, Str)) {
  var left = cycles
  while @queue.advance(edit left) is some(event) {
    line = @handle(event)
    report(@queue.now, line)
  }
}

fn Handheld.handle(edit self, event: Event) -> Text {
  match event {
    :instruction => "processor  {@execute()}"
    :wave_edge => "sound      {@sound.flip(edit @queue)}"
    :note_end => "sound      {@sound.stop(edit @queue)}"
    :blit_row => {
      drawn = @blitter.draw_row(edit @queue)
      if @blitter.is_done() { @processor.wake(edit @queue) }
      "blitter    {drawn}"
    }
  }
}

fn Handheld.execute(edit self) -> Text {
  instruction = @processor.fetch(edit @queue) else return "end of program"
  match instruction {
    :play(half_period, length) => @sound.play(edit @queue, half_period, length)
    :blit(column) => @blitter.start(edit @queue, column)
    :halt => {}
  }

  "{instruction}"
}

fn main() {
  var handheld = Handheld(0xffff_ffd0)
  handheld.run(1000, (now, line) => Console.print("{now.hex(8)}  {line}"))
  Console.print("\n{handheld.blitter.picture()}")
}
