// What the scripts in this folder share. They build and run whole programs, to check what the tests
// in tests/ can't see, such as time and memory. `stet test --scripts` runs them.

pub fn confirm(holds: Bool, rule: Str) {
  if not holds { panic("broken: {rule}") }
}

// Times `work` five times, since a busy machine can hold up any one run. `check` isn't timed. It
// should use the answer, which keeps the work from being optimized away.
pub fn shortest_of_five<R: Owned, E>(work: fn() -> R fails E, check: fn(R)) -> Duration fails E {
  var shortest = 1h
  for _ in 0..5 {
    start = Clock.monotonic()
    answer = work()
    shortest = min(shortest, Clock.monotonic() - start)
    check(answer)
  }

  shortest
}
