// The limits in this folder are for optimized builds, so only test/optimized.sh runs its programs.

// Prints how long the work took, and panics unless that's under the limit.
pub fn check_time(name: Str, limit: Duration, work: fn()) {
  took = time_of(work)
  Console.print("{name}: {took}")
  if took >= limit { panic("{name} took {took}, and the limit is {limit}") }
}

pub fn time_of(work: fn()) -> Duration {
  start = Clock.monotonic()
  work()
  Clock.monotonic() - start
}
