// When a missed wake-up is just one of a task's alternatives.

import hungtest { Condition, Diagnosis, Event, Snapshot, State, Task, explain }
import ./helpers { awaits, groups, names_behind, task }

const cancel_wake_up: Condition = :wake_up("cancel")
const jobs: Condition = :message("jobs")
const acks: Condition = :message("acks")

fn cancellation() -> Event {
  Event { at: 1, task: "main", action: :broadcast, condition: cancel_wake_up }
}

// The producer and the logger are deadlocked, and the worker has missed its cancellation.
fn pipeline(take worker: State = :any_of([jobs, cancel_wake_up])) -> Snapshot {
  tasks = [
    task("producer", awaits(:lock("y")), holds: ["x"], could_signal: [jobs, acks]),
    task("logger", awaits(:lock("x")), holds: ["y"]),
    task("worker", worker),
    task("main", awaits(:end_of("worker"))),
  ]

  Snapshot { tasks, history: [cancellation()] }
}

fn named(snapshot: Snapshot, name: Str) -> edit Task {
  snapshot.tasks.first_where(task => task.name == name) else panic("no task is named {name}")
}

fn obstacles_of(found: Diagnosis, root: Size) -> List<Condition> {
  found.roots[root].obstacles.map(obstacle => obstacle.condition)
}

test "a missed alternative is a root cause, however many the task needs" {
  found = explain(
    pipeline(
      each(State.any_of([jobs, cancel_wake_up]), State.at_least(2, [jobs, acks, cancel_wake_up]))
    )
  )
  expect groups(found) == [(:deadlock, ["logger", "producer"]), (:missed_wake_up, ["worker"])]
  expect obstacles_of(found, 1) == [cancel_wake_up]
  expect names_behind(found) == [[], ["main"]]
}

type Excuse = never_sent | received | could_come_again

test "an alternative is no root cause if it wasn't missed, or could come again" {
  var snapshot = pipeline()
  match each(Excuse.all) {
    :never_sent => snapshot.history.clear()
    :received => snapshot.history.push(Event {
      at: 2,
      task: "worker",
      action: :received,
      condition: cancel_wake_up,
    })
    :could_come_again => named(edit snapshot, "logger").could_signal.push(cancel_wake_up)
  }

  found = explain(snapshot)
  expect groups(found) == [(:deadlock, ["logger", "producer"])]
  expect names_behind(found) == [["worker", "main"]]
}

test "a missed alternative is no root cause if it's ready" {
  found = explain(Snapshot {
    ..pipeline(:at_least(2, [jobs, acks, cancel_wake_up])),
    ready: [cancel_wake_up],
  })

  expect groups(found) == [(:deadlock, ["logger", "producer"])]
}

test "a finished task can't send a missed alternative again" {
  var snapshot = pipeline()
  snapshot.tasks.push(task("canceler", :finished, could_signal: [cancel_wake_up]))
  found = explain(snapshot)
  expect groups(found) == [(:deadlock, ["logger", "producer"]), (:missed_wake_up, ["worker"])]
  expect found.roots[1].obstacles[0].abandoned_by == ["canceler"]
}

test "an unused alternative isn't blamed along with a missed one" {
  found = explain(pipeline(:any_of([jobs, cancel_wake_up, :wake_up("pause"), :message("urgent")])))
  expect groups(found) == [(:deadlock, ["logger", "producer"]), (:missed_wake_up, ["worker"])]
  expect obstacles_of(found, 1) == [cancel_wake_up]
}

test "the tasks that missed a wake-up share a root, whether or not they have alternatives" {
  var snapshot = pipeline()
  snapshot.tasks.push(task("watcher", awaits(cancel_wake_up)))
  expect groups(explain(snapshot))
    == [(:deadlock, ["logger", "producer"]), (:missed_wake_up, ["watcher", "worker"])]
}

test "a deadlock keeps a task that has missed an alternative" {
  tasks = [
    task("a", :any_of([:lock("y"), cancel_wake_up]), holds: ["x"]),
    task("b", :all_of([:lock("x"), :lock("z")]), holds: ["y"]),
    task("c", awaits(:lock("y")), holds: ["z"]),
  ]

  expect groups(explain(Snapshot { tasks, history: [cancellation()] }))
    == [(:deadlock, ["a", "b", "c"]), (:missed_wake_up, ["a"])]
}

test "an impossible wait isn't blamed for a missed alternative as well" {
  expect groups(explain(pipeline(:at_least(3, [jobs, cancel_wake_up]))))
    == [(:deadlock, ["logger", "producer"]), (:impossible_wait, ["worker"])]
}

test "a missed alternative doesn't matter if the task isn't stuck" {
  var snapshot = pipeline()
  named(edit snapshot, "producer") = task("producer", :running, could_signal: [jobs, acks])
  found = explain(snapshot)
  expect found.stuck.is_empty() and found.roots.is_empty()
}
