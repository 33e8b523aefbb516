const near_wrap: u32 = 0xffff_fff0

// Runs the handheld for `cycles`, a number of times over, and lists its events with their cycles
// from the start of the first run.
fn Handheld.trace(edit self, cycles: Int, runs: Int = 1) -> List<Text> {
  start = @queue.now
  var lines = List<Text>(), last = start, in_this_cycle = 0
  for _ in 0..runs {
    @run(cycles, (now, line) => {
      in_this_cycle = if now == last { in_this_cycle + 1 } else { 1 }
      last = now

      // Each of the four timers fires once in a cycle at most, except that a blit that ends can
      // wake the processor again, and it can then play a note of no length.
      if in_this_cycle > 6 { panic("the clock is stuck at {now -% start}, on {line}") }
      lines.push("{now -% start} {line}")
    })
  }

  expect @queue.now == start +% u32(cycles * runs)
  lines
}

const expected_trace = """
  0 processor  play(24, 200)
  8 processor  blit(4)
  16 processor  halt
  18 blitter    row 1 of 4
  24 sound      wave high
  28 blitter    row 2 of 4
  38 blitter    row 3 of 4
  48 sound      wave low
  48 blitter    row 4 of 4
  48 processor  play(9, 31)
  56 processor  blit(20)
  57 sound      wave high
  64 processor  halt
  66 blitter    row 1 of 4
  66 sound      wave low
  75 sound      wave high
  76 blitter    row 2 of 4
  79 sound      note over
  86 blitter    row 3 of 4
  96 blitter    row 4 of 4
  96 processor  end of program
  """

test "the devices act alike wherever the wrap falls, and however the run is sliced" {
  var handheld = Handheld(0 -% u32(each(0..100)))
  slice = each(1, 7, 48, 255)
  expect handheld.trace(slice, runs: 200 / slice + 1).join("\n") == expected_trace
}

test "both sprites are drawn, and then nothing is left pending" {
  var handheld = Handheld(0)
  handheld.run(96, (_, _) => {})
  expect handheld.queue.pending_count() == 0
  expect handheld.blitter.picture() == """
    .....##.##...........##.##......
    ....#######.........#######.....
    .....#####...........#####......
    .......#...............#........
    """
}

test "a silent first note only takes its two edges out of the demo" {
  var instructions = copy program
  instructions[0] = :play(0, 200)
  var silent = Handheld(0, instructions), usual = Handheld(0)
  expected = usual.trace(1000)
    .filter(line => line != "24 sound      wave high" and line != "48 sound      wave low")
    .map(line => line.replace("play(24, 200)", "play(0, 200)"))
  expect silent.trace(1000) == expected and expected.size == 19
  expect silent.blitter.picture() == usual.blitter.picture()
}

test "a silent note takes the wave low, with no line in the trace" {
  var handheld = Handheld(near_wrap, [:play(5, 200), :play(0, 30), :play(5, 7)])
  expect handheld.trace(1000).join("\n") == """
    0 processor  play(5, 200)
    5 sound      wave high
    8 processor  play(0, 30)
    16 processor  play(5, 7)
    21 sound      wave high
    23 sound      note over
    24 processor  end of program
    """
}

test "a silent note still ends after its length" {
  var handheld = Handheld(near_wrap, [:play(0, 30)])
  expect handheld.trace(1000).join("\n") == """
    0 processor  play(0, 30)
    8 processor  end of program
    30 sound      note over
    """

  handheld = Handheld(near_wrap, [:play(0, 0)])
  expect handheld.trace(1000).join("\n") == """
    0 processor  play(0, 0)
    0 sound      note over
    8 processor  end of program
    """
}

test "no program crashes the handheld or stops its clock" (instructions: List<Instruction>) {
  var handheld = Handheld(near_wrap, instructions)

  // An instruction holds the processor for 40 cycles at most, and then the last note has to end.
  _ = handheld.trace(40 * instructions.size + u16.max_value())
  expect handheld.queue.pending_count() == 0
}

test "a silent note has no edges, whatever was playing" (earlier: List<(u8, u8)>, length: u16) {
  var instructions = earlier.map(((half_period, cycles)) => Instruction.play(half_period, cycles))
  instructions.push(:play(0, length))
  var handheld = Handheld(0, instructions)
  lines = handheld.trace(8 * instructions.size + length)

  start = 8 * earlier.size
  played = lines.find("{start} processor  play(0, {length})") else panic("it wasn't played")
  expect lines[played..].filter(line => line.contains("sound"))
    == ["{start + length} sound      note over"]
}

test "a blit that runs off the right edge takes its usual time" {
  column = each(u8(25), 28, 32, 255)
  var handheld = Handheld(near_wrap, [:blit(column), :halt])
  expect handheld.trace(1000).join("\n") == """
    0 processor  blit({column})
    8 processor  halt
    10 blitter    row 1 of 4
    20 blitter    row 2 of 4
    30 blitter    row 3 of 4
    40 blitter    row 4 of 4
    40 processor  end of program
    """
}

fn picture_after_blit(column: u8) -> Text {
  var handheld = Handheld(0, [:blit(column), :halt])
  _ = handheld.trace(40)
  handheld.blitter.picture()
}

test "pixels past the right edge are dropped" {
  expect picture_after_blit(25) == """
    ..........................##.##.
    .........................#######
    ..........................#####.
    ............................#...
    """
  expect picture_after_blit(28) == """
    .............................##.
    ............................####
    .............................###
    ...............................#
    """
  expect not picture_after_blit(each(u8(32), 255)).contains("#")
}

test "at any column, the screen shows just the part of the sprite that's on it" {
  column = each(0..256)
  rows = [".##.##..", "#######.", ".#####..", "...#...."].map(
    row => copy (".".repeat(column) + row).pad_end(32, '.')[..32]
  )
  expect picture_after_blit(u8(column)) == rows.join("\n")
}

test "a blit that starts during another takes its place" {
  var handheld = Handheld(near_wrap, [:blit(0), :play(0, 0), :blit(8), :halt])
  expect handheld.trace(1000).join("\n") == """
    0 processor  blit(0)
    8 processor  play(0, 0)
    8 sound      note over
    10 blitter    row 1 of 4
    16 processor  blit(8)
    24 processor  halt
    26 blitter    row 1 of 4
    36 blitter    row 2 of 4
    46 blitter    row 3 of 4
    56 blitter    row 4 of 4
    56 processor  end of program
    """
  expect handheld.blitter.picture() == """
    .##.##...##.##..................
    ........#######.................
    .........#####..................
    ...........#....................
    """
}

test "a note that ends on an edge ends first, so the edge never comes" {
  var handheld = Handheld(near_wrap, [:play(5, 10)])
  expect handheld.trace(1000).join("\n") == """
    0 processor  play(5, 10)
    5 sound      wave high
    8 processor  end of program
    10 sound      note over
    """
}

test "a processor that halts with no blit to wake it goes no further" {
  var handheld = Handheld(near_wrap, [:halt, :blit(0)])
  expect handheld.trace(1000) == ["0 processor  halt"]
  expect not handheld.blitter.picture().contains("#")
}
