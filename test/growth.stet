// Checks that no work is repeated for each root, unless the answer grows by as much. Each check
// compares two times, so the machine's speed doesn't matter.

import hungtest { Condition, Event, Snapshot, Task, explain }

data TooSlow { check: Text }

// Each pair is deadlocked, and so is a root of its own, but they all await one more condition.
fn pairs_awaiting(size: Size, shared: Condition) -> List<Task> {
  List.filled_by(size, n => Task { name: "t{n}", state: :all_of([:end_of("t{n ^ 1}"), shared]) })
}

// The best of three runs, since a busy machine can hold up any one.
fn time_of<E>(work: fn() -> Int fails E) -> Duration {
  var best = 1h
  for _ in 0..3 {
    start = Clock.monotonic()
    if work() == 0 { panic("each run has some output") }
    best = min(best, Clock.monotonic() - start)
  }

  best
}

fn expect_within(check: Str, taken: Duration, allowed: Duration) {
  Console.print("{check}: {taken.micros()} µs, of {allowed.micros()} allowed")
  if taken > allowed { fail TooSlow { check } }
}

// Each root has a thousand signals, and the report shows ten roots of the five hundred.
fn check_report() {
  jobs = Condition.message("jobs")
  snapshot = Snapshot {
    tasks: pairs_awaiting(1000, jobs),
    history: List.filled_by(1000, at => Event {
      at,
      task: "p",
      action: :signaled,
      condition: jobs,
    }),
  }

  found = explain(snapshot)
  explaining = time_of(() => explain(snapshot).roots.size)
  expect_within("a short report of many roots", time_of(() => found.report().size), explaining / 10)
}

// Every root awaits a wait group that has one stuck member, and perhaps a crowd of running ones.
fn busy_group(crowd_holds: Str) -> Snapshot {
  lost = Task { name: "lost", state: :all_of([:message("never")]), holds: ["group"] }
  crowd = List.filled_by(30_000, n => Task { name: "c{n}", state: :running, holds: [crowd_holds] })
  Snapshot { tasks: pairs_awaiting(30_000, :lock("group")) + crowd + [lost] }
}

fn check_crowd() {
  near = busy_group("group")
  apart = busy_group("another")
  expect_within(
    "a lock with many running holders",
    time_of(() => explain(near).roots.size),
    time_of(() => explain(apart).roots.size) * 3,
  )
}

fn main() {
  check_report()
  check_crowd()
}
