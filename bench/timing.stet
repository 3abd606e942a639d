// The benchmarks' timer.

pub fn milliseconds(work: fn()) -> F64 {
  start = Clock.monotonic()
  work()
  1000.0 * (Clock.monotonic() - start).float_seconds()
}
