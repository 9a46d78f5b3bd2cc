// Helps the scripts compare one time with another.

pub fn time<E>(work: fn() fails E) -> Duration {
  start = Clock.monotonic()
  work()
  Clock.monotonic() - start
}

// Panics with the complaint unless one of the tries passes. A comparison of times that fails is
// repeated, in case something else had the processor.
pub fn check_timing<E>(tries: Int, complaint: Str, passes: fn() -> Bool fails E) {
  for _ in 0..tries {
    if passes() { return }
  }

  panic("{complaint}")
}
