// The programs in this folder only keep to their limits in an optimized build, so scripts build and
// run them. test/upkeep.sh runs upkeep.stet, and test/optimized.sh runs the others.

// Prints how long the work took, and panics unless that's under the limit.
pub fn check_time(name: Str, limit: Duration, work: fn()) {
  took = time_of(work)
  Console.print("{name}: {took}")
  if took >= limit { panic("{name} took {took}, and the limit is {limit}") }
}

pub fn time_of(work: fn()) -> Duration {
  start = Clock.monotonic()
  work()
  Clock.monotonic() - start
}
