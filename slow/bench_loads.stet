// Runs the benchmark's two loads at full size, and checks that the plain list fires the same events
// on the same cycles.

import /bench/loads
import /test/model/plain_loads { plain_frames, plain_scattered }
import /test/scattered { agrees }

fn main() -> u8 {
  frames_agree = agrees("frames", loads.run_frames(1200), plain_frames(1200))
  scattered_agree =
    agrees("scattered", loads.run_scattered(48, 60_000_000), plain_scattered(48, 60_000_000))
  if frames_agree and scattered_agree { 0 } else { 1 }
}
