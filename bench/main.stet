// Times the loads that the package is tuned for, and then some that it isn't. An argument picks the
// ones whose names start with it.

import ./loads { Trace, run_frames, run_relay, run_scattered }

fn time<E>(name: Str, load: fn() -> Trace fails E) {
  if Env.args().first() is some(prefix) and not name.bytes.starts_with(prefix) { return }
  start = Clock.monotonic()
  trace = load()
  elapsed = Clock.monotonic() - start
  each_ns = elapsed.float_seconds() * 1e9 / F64(trace.firings)
  Console.print("{name}: {trace.firings} firings, hash {trace.hash.hex(16)}")
  Log.line("  {elapsed.ms()} ms, {each_ns.to_fixed(1)} ns a firing")
}

fn main() {
  time("frames", () => run_frames(1200))
  time("scattered", () => run_scattered(48, 60_000_000))
  for timer_count in [1, 3, 12, 24, 80, 200, 5000, 1_000_000] {
    time("other size, {timer_count} timers", () => run_scattered(u32(timer_count), 10_000_000))
  }

  for (timer_count, pending) in [(2, 1), (40, 2), (80, 40), (200, 40)] {
    time("relay, {pending} of {timer_count}", () => run_relay(timer_count, pending, 99, 10_000_000))
  }

  time("far relay, 1 of 80", () => run_relay(80, 1, 1 << 31, 10_000_000))
}
