// Times a piece of work, for the benchmarks.

pub fn timed(work: fn()) -> Duration {
  start = Clock.monotonic()
  work()
  Clock.monotonic() - start
}
