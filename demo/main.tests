// Runs the handheld for at least 200 cycles, `slice` at a time. The trace counts from `start`.
fn trace_of(start: u32, slice: u8) -> List<Text> {
  require slice > 0

  var handheld = Handheld(start), lines = List<Text>()
  for _ in 0..200 / Int(slice) + 1 {
    handheld.run(slice, (now, line) => lines.push("{now -% start} {line}"))
  }

  lines
}

const expected_trace = """
  0 processor  play(24, 200)
  8 processor  blit(4)
  16 processor  halt
  18 blitter    row 1 of 4
  24 sound      wave high
  28 blitter    row 2 of 4
  38 blitter    row 3 of 4
  48 sound      wave low
  48 blitter    row 4 of 4
  48 processor  play(9, 31)
  56 processor  blit(20)
  57 sound      wave high
  64 processor  halt
  66 blitter    row 1 of 4
  66 sound      wave low
  75 sound      wave high
  76 blitter    row 2 of 4
  79 sound      note over
  86 blitter    row 3 of 4
  96 blitter    row 4 of 4
  96 processor  end of program
  """

test "the devices act alike wherever the wrap falls, and however the run is sliced" {
  expect trace_of(0 -% u32(each(0..100)), each(u8(1), 7, 48, 255)).join("\n") == expected_trace
}

test "both sprites are drawn, and then nothing is left pending" {
  var handheld = Handheld(0)
  handheld.run(96, (_, _) => {})
  expect handheld.queue.pending_count() == 0
  expect handheld.blitter.picture() == """
    .....##.##...........##.##......
    ....#######.........#######.....
    .....#####...........#####......
    .......#...............#........
    """
}
