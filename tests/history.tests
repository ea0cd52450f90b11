// What a history adds to a diagnosis.

import hungtest { Action, Cause, Condition, Diagnosis, Event, Snapshot, Task, explain }
import ./helpers { awaits, groups, task }
import ./model

fn event(at: Int, name: Str, action: Action, take condition: Condition) -> Event {
  Event { at, task: name, action, condition }
}

test "a root comes with the earlier signals of what it awaits, and no others" {
  first = event(1, "producer", :signaled, :message("jobs"))
  second = event(7, "producer", :signaled, :message("jobs"))
  history = [
    second,
    event(2, "worker", :received, :message("jobs")),
    event(3, "worker", :signaled, :message("results")),
    first,
  ]

  found = explain(Snapshot { tasks: [task("worker", awaits(:message("jobs")))], history })
  expect found.roots.map(root => root.signals) == [[first, second]]
}

const go: Condition = :wake_up("go")

fn groups_after(take history: List<Event>, take tasks: List<Task>) -> List<(Cause, List<Text>)> {
  groups(explain(Snapshot { tasks, history }))
}

fn cause_after(take history: List<Event>) -> Cause {
  groups_after(history, [task("worker", awaits(go))])[0].0
}

test "a signal that nobody received was missed" {
  expect cause_after([event(1, "main", :signaled, go)]) == :missed_wake_up
  expect cause_after([event(1, "worker", :received, go), event(2, "main", :signaled, go)])
    == :missed_wake_up
}

test "a wake-up isn't missed without evidence" {
  expect cause_after([]) == :abandoned_wake_up
  expect cause_after([event(1, "worker", :signaled, go)]) == :abandoned_wake_up
  expect cause_after([event(1, "main", :signaled, :wake_up("other"))]) == :abandoned_wake_up
}

test "a signal that any task received wasn't missed, even at the same time" {
  time = each(Int.min_value(), 0, Int.max_value())
  receipt = event(time, each("worker", "other"), :received, go)
  expect cause_after([receipt, event(time, "main", :signaled, go)]) == :abandoned_wake_up
}

test "another task's receipt answers just one signal" {
  twice = [event(1, "main", :signaled, go), event(2, "main", :signaled, go)]
  receipt = event(3, "first", :received, go)
  expect cause_after(twice + [receipt]) == :missed_wake_up
  expect cause_after(twice + [receipt, event(3, "second", :received, go)]) == :abandoned_wake_up
}

test "a task's own receipt answers every signal up to its time, and no later one" {
  twice = [event(1, "main", :signaled, go), event(3, "main", :signaled, go)]
  expect cause_after(twice + [event(each(3, 4), "worker", :received, go)]) == :abandoned_wake_up
  expect cause_after(twice + [event(2, "worker", :received, go)]) == :missed_wake_up
}

test "only a task's last receipt of the wake-up that it awaits counts" {
  history = [
    event(1, "worker", :received, go),
    event(2, "main", :signaled, go),
    event(3, "main", :signaled, go),
  ]

  expect cause_after(history + [event(4, "worker", :received, go)]) == :abandoned_wake_up
  expect cause_after(history + [event(4, "worker", :received, :wake_up("other"))])
    == :missed_wake_up
}

test "signals from before one task woke were still missed by another" {
  history = [
    event(1, "main", :signaled, go),
    event(2, "main", :signaled, go),
    event(3, "early", :received, go),
  ]

  expect groups_after(history, [task("early", awaits(go)), task("late", awaits(go))])
    == [(:missed_wake_up, ["late"]), (:abandoned_wake_up, ["early"])]
}

const cv: Condition = :wake_up("cv")

// The consumer sleeps with a lock that the producer needs. It was signaled twice, and woke once.
fn nested_monitor(later: [Event]) -> Diagnosis {
  tasks = [
    task("consumer", awaits(cv), holds: ["outer"]),
    task("producer", awaits(:lock("outer")), could_signal: [cv]),
  ]

  history = [
    event(1, "producer", :signaled, cv),
    event(2, "producer", :signaled, cv),
    event(3, "consumer", :received, cv),
  ]

  explain(Snapshot { tasks, history: history + later })
}

test "signals from before a task last woke don't hide its deadlock, which still lists them" {
  found = nested_monitor([])
  expect groups(found) == [(:deadlock, ["consumer", "producer"])]
  expect found.roots[0].signals
    == [event(1, "producer", :signaled, cv), event(2, "producer", :signaled, cv)]
}

test "a signal is missed only if it's later than the last receipt, and no other task got it" {
  expect groups(nested_monitor([event(3, "producer", :signaled, cv)]))
    == [(:deadlock, ["consumer", "producer"])]

  later = event(4, "producer", :signaled, cv)
  found = nested_monitor([later])
  expect groups(found) == [(:missed_wake_up, ["consumer"])]
  expect found.behind(found.roots[0]).map(link => link.task) == ["producer"]
  expect groups(nested_monitor([later, event(5, "other", :received, cv)]))
    == [(:deadlock, ["consumer", "producer"])]
}

test "a spare receipt doesn't answer a later signal" {
  receipts = [event(1, "first", :received, go), event(2, "second", :received, go)]
  signals = [event(0, "main", :signaled, go), event(3, "main", :signaled, go)]
  expect cause_after(receipts[..] + signals) == :missed_wake_up
}

test "a task's own signal is no evidence, even if it might have been the one that was received" {
  history = [
    event(each(1, 2, 3), "worker", :signaled, go),
    event(2, "main", :signaled, go),
    event(4, "other", :received, go),
  ]

  expect groups_after(history, [task("worker", awaits(go)), task("late", awaits(go))])
    == [(:missed_wake_up, ["late"]), (:abandoned_wake_up, ["worker"])]
}

test "a task's receipt answers every earlier broadcast, and no later one" {
  history = [event(1, "main", :broadcast, go), event(3, "main", :broadcast, go)]
  expect cause_after(history + [event(3, "worker", :received, go)]) == :abandoned_wake_up
  expect cause_after(history + [event(2, "worker", :received, go)]) == :missed_wake_up
}

test "a broadcast was missed by each task that didn't receive it" {
  history = [event(1, "main", :broadcast, go), event(2, "early", :received, go)]
  expect groups_after(history, [task("early", awaits(go)), task("late", awaits(go))])
    == [(:missed_wake_up, ["late"]), (:abandoned_wake_up, ["early"])]
}

test "a missed wake-up doesn't matter if it could come again" {
  tasks = [task("worker", awaits(go)), task("main", :running, could_signal: [go])]
  expect groups_after([event(1, "main", :signaled, go)], tasks).is_empty()
}

test "a cycle that a missed wake-up would have broken is put down to that" {
  tasks = [
    task("worker", awaits(go), could_signal: [:message("done")]),
    task("main", awaits(:message("done")), could_signal: [go]),
  ]

  expect groups_after([], tasks) == [(:deadlock, ["main", "worker"])]
  found = explain(Snapshot { tasks, history: [event(1, "main", :signaled, go)] })
  expect groups(found) == [(:missed_wake_up, ["worker"])]
  expect found.behind(found.roots[0]).map(link => link.task) == ["main"]
}

test "a missed wake-up doesn't hide a deadlock that would outlast it" {
  tasks = [
    task("a", :all_of([go, :lock("y")]), holds: ["x"]),
    task("b", awaits(:lock("x")), holds: ["y"], could_signal: [go]),
  ]

  expect groups_after([event(1, "b", :signaled, go)], tasks) == [(:deadlock, ["a", "b"])]
}

test "an abandoned lock doesn't hide a wake-up that another of its holders missed" {
  tasks = [
    task("main", awaits(:lock("group")), could_signal: [go]),
    task("worker", awaits(go), holds: ["group"]),
    task("crashed", :finished, holds: ["group"]),
  ]

  expect groups_after([event(1, "main", :broadcast, go)], tasks)
    == [(:missed_wake_up, ["worker"]), (:abandoned_lock, ["main"])]
}

test "a task is only behind a deadlock that could repeat its missed wake-up" {
  tasks = [
    task("a", awaits(:lock("x")), holds: ["x"], could_signal: [go]),
    task("worker", awaits(go)),
  ]

  expect groups_after([event(1, "a", :signaled, go)], tasks) == [(:deadlock, ["a"])]
}

test "a task is listed once if a missed wake-up both strands it and closes its cycle" {
  stop = Condition.wake_up("stop")
  tasks = [
    task("worker", :all_of([go, stop])),
    task("main", awaits(:end_of("worker")), could_signal: [go]),
  ]

  history = [event(1, "main", :signaled, go), event(2, "main", :signaled, stop)]
  expect groups_after(history, tasks) == [(:missed_wake_up, ["worker"])]
}

// Every step is about one wake-up, so these histories are far busier than the random snapshots'.
type Actor = worker | main | other
type Time = Int where 0 <= it <= 5

test "a wake-up is missed just when the receipts can't account for it" (
  steps: List<(Time, Actor, Action)>,
) {
  history = steps.map(((at, actor, action)) => event(at, actor.name, action, go))
  is_missed = model.has_missed(Snapshot { tasks: [], history }, "worker", go)
  expect cause_after(history) == if is_missed { :missed_wake_up } else { :abandoned_wake_up }
}
