// What the scripts in this folder share. It has no main, so it isn't run as one.

import hungtest { Condition, Task }

pub data WrongAnswer { shape: Text }
pub data TooSlow { check: Text }

pub fn waiter(name: Str, take conditions: List<Condition>) -> Task {
  Task { name, state: :all_of(conditions) }
}

// The best of several runs, since a busy machine can hold up any one.
pub fn time_of<E>(runs: Size, work: fn() -> Int fails E) -> Duration {
  var best = 1h
  for _ in 0..runs {
    start = Clock.monotonic()
    if work() == 0 { panic("each run has some output") }
    best = min(best, Clock.monotonic() - start)
  }

  best
}
