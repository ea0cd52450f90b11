// Checks that no work is repeated for each root, unless the answer grows by as much. Each check
// compares two times, so the machine's speed doesn't matter.

import hungtest { Condition, Event, Snapshot, Task, explain }
import ./common { TooSlow, time_of }

const runs = 3

// Each pair is deadlocked, and so is a root of its own, but they all await one more condition.
fn pairs_awaiting(size: Size, shared: Condition) -> List<Task> {
  List.filled_by(size, n => Task { name: "t{n}", state: :all_of([:end_of("t{n ^ 1}"), shared]) })
}

fn expect_within(check: Str, taken: Duration, allowed: Duration) {
  Console.print("{check}: {taken.micros()} µs, of {allowed.micros()} allowed")
  if taken > allowed { fail TooSlow { check } }
}

// Each root has a thousand signals, and the report shows ten roots of the five hundred.
fn check_report() {
  jobs = Condition.message("jobs")
  snapshot = Snapshot {
    tasks: pairs_awaiting(1000, jobs),
    history: List.filled_by(1000, at => Event {
      at,
      task: "p",
      action: :signaled,
      condition: jobs,
    }),
  }

  found = explain(snapshot)
  explaining = time_of(runs, () => explain(snapshot).roots.size)
  expect_within(
    "a short report of many roots",
    time_of(runs, () => found.report().size),
    explaining / 10,
  )
}

const crowd_size = 30_000

fn conditions_named(name: Str) -> List<Condition> {
  [:lock(name), :permit(name), :message(name), :room(name), :wake_up(name), :end_of(name)]
}

// A stuck task, which has a part in meeting each condition of its own name.
fn provider(name: Str) -> Task {
  could_signal = conditions_named(name).filter(each => each is not :lock(_) | :end_of(_))
  Task { name, state: :all_of([:message("never")]), holds: [name], could_signal }
}

// Many roots await one condition. Beside them are crowds of all that a root doesn't list: running
// holders, other waiters and receipts. Those are for the condition of that kind with this name.
fn crowded(kind: Size, name: Str) -> Snapshot {
  condition = conditions_named(name)[kind]
  var tasks = pairs_awaiting(crowd_size, conditions_named("shared")[kind])
  tasks.extend([provider("shared"), provider("apart")])
  var history = List<Event>()
  for n in 0..crowd_size {
    tasks.push(Task { name: "holder {n}", state: :running, holds: [name] })
    tasks.push(Task { name: "waiter {n}", state: :all_of([condition]) })
    history.push(Event { at: n, task: "waiter {n}", action: :received, condition })
  }

  Snapshot { tasks, history }
}

// The crowds should cost about the same, whether or not they're about what the roots await.
fn check_crowds() {
  for kind, condition in conditions_named("shared") {
    near = crowded(kind, "shared")
    apart = crowded(kind, "apart")
    expect_within(
      "crowds around {condition}",
      time_of(runs, () => explain(near).roots.size),
      time_of(runs, () => explain(apart).roots.size) * 3,
    )
  }
}

fn main() {
  check_report()
  check_crowds()
}
