// Which stuck tasks are blamed, and for what.

import hungtest { Obstacle, Root }
import ./helpers { awaits, diagnose, groups, task }

test "the tasks on an abandoned channel are one group, which names who left it" {
  found = diagnose([
    task("producer", :finished, could_signal: [:message("jobs")]),
    task("a", awaits(:message("jobs"))),
    task("b", awaits(:message("jobs"))),
    task("main", :all_of([:end_of("a"), :end_of("b")])),
  ])

  jobs = Obstacle {
    condition: :message("jobs"),
    waiters: ["a", "b"],
    blockers: [],
    abandoned_by: ["producer"],
  }

  expect found.roots
    == [Root { cause: :abandoned_channel, tasks: ["a", "b"], obstacles: [jobs], signals: [] }]
}

test "each kind of condition that nobody can meet has its own cause" {
  found = diagnose([
    task("crashed", :finished, holds: ["state"]),
    task("locks", awaits(:lock("state"))),
    task("acquires", awaits(:permit("pool"))),
    task("sends", awaits(:room("results"))),
    task("sleeps", awaits(:wake_up("ready"))),
  ])

  expect groups(found) == [
    (:abandoned_channel, ["sends"]),
    (:abandoned_lock, ["acquires"]),
    (:abandoned_lock, ["locks"]),
    (:abandoned_wake_up, ["sleeps"]),
  ]
}

test "an alternative that nobody can signal isn't blamed if the task could do without it" {
  found = diagnose([
    task("producer", awaits(:message("input")), could_signal: [:message("jobs")]),
    task("worker", :any_of([:message("jobs"), :wake_up("cancel")])),
  ])

  expect groups(found) == [(:abandoned_channel, ["producer"])]
}

test "channels that stop the same task share a group, but another kind of problem has its own" {
  found = diagnose([task("main", :all_of([:message("y"), :wake_up("go"), :message("x")]))])
  expect groups(found) == [(:abandoned_channel, ["main"]), (:abandoned_wake_up, ["main"])]
  expect found.roots[0].obstacles.map(each => each.condition) == [:message("x"), :message("y")]
}

test "a task that needs more conditions than it lists is to blame itself" {
  found = diagnose([task("a", :any_of([])), task("b", :at_least(2, [:message("jobs")]))])
  expect groups(found) == [(:impossible_wait, ["a"]), (:impossible_wait, ["b"])]
}

test "two locks taken in opposite orders are a deadlock" {
  found = diagnose([
    task("a", awaits(:lock("y")), holds: ["x"]),
    task("b", awaits(:lock("x")), holds: ["y"]),
    task("bystander", awaits(:lock("x"))),
  ])

  obstacles = [
    Obstacle { condition: :lock("x"), waiters: ["b"], blockers: ["a"], abandoned_by: [] },
    Obstacle { condition: :lock("y"), waiters: ["a"], blockers: ["b"], abandoned_by: [] },
  ]

  expect found.roots == [Root { cause: :deadlock, tasks: ["a", "b"], obstacles, signals: [] }]
}

test "a task that waits for itself is a deadlock" {
  expect groups(diagnose([task("a", awaits(:lock("x")), holds: ["x"])])) == [(:deadlock, ["a"])]
}

test "a cycle with a way out through a deadlock is only behind it" {
  found = diagnose([
    task("a", awaits(:lock("y")), holds: ["x"], could_signal: [:message("jobs")]),
    task("b", awaits(:lock("x")), holds: ["y"]),
    task("worker", :any_of([:message("jobs"), :wake_up("cancel")])),
    task("main", awaits(:end_of("worker")), could_signal: [:wake_up("cancel")]),
  ])

  expect groups(found) == [(:deadlock, ["a", "b"])]
}

test "an abandoned channel doesn't hide a deadlock that would outlast it" {
  found = diagnose([
    task("a", :all_of([:lock("y"), :message("jobs")]), holds: ["x"]),
    task("b", awaits(:lock("x")), holds: ["y"]),
  ])

  expect groups(found) == [(:deadlock, ["a", "b"]), (:abandoned_channel, ["a"])]
}

test "an abandoned lock doesn't hide a deadlock with its other holders" {
  found = diagnose([
    task("main", awaits(:lock("group")), could_signal: [:room("results")]),
    task("worker", awaits(:room("results")), holds: ["group"]),
    task("crashed", :finished, holds: ["group"]),
  ])

  expect groups(found) == [(:deadlock, ["main", "worker"]), (:abandoned_lock, ["main"])]
}

test "a deadlock lists its alternatives that nobody can signal" {
  found = diagnose([
    task("a", :any_of([:lock("y"), :wake_up("cancel")]), holds: ["x"]),
    task("b", awaits(:lock("x")), holds: ["y"]),
  ])

  expect groups(found) == [(:deadlock, ["a", "b"])]
  expect found.roots[0].obstacles.any(obstacle => obstacle.condition == :wake_up("cancel"))
}
