// Which stuck tasks are blamed, and for what.

import hungtest { Obstacle, Root }
import ./helpers { awaits, diagnose, groups, task }

test "the tasks on an abandoned channel are one group, which names who left it" {
  found = diagnose([
    task("producer", :finished, could_signal: [:message("jobs")]),
    task("a", awaits(:message("jobs"))),
    task("b", awaits(:message("jobs"))),
    task("main", :all_of([:end_of("a"), :end_of("b")])),
  ])

  jobs = Obstacle {
    condition: :message("jobs"),
    waiters: ["a", "b"],
    blockers: [],
    abandoned_by: ["producer"],
  }

  expect found.roots == [Root { cause: :abandoned_channel, tasks: ["a", "b"], obstacles: [jobs] }]
}

test "each kind of condition that nobody can meet has its own cause" {
  found = diagnose([
    task("crashed", :finished, holds: ["state"]),
    task("locks", awaits(:lock("state"))),
    task("acquires", awaits(:permit("pool"))),
    task("sends", awaits(:room("results"))),
    task("sleeps", awaits(:wake_up("ready"))),
  ])

  expect groups(found) == [
    (:abandoned_channel, ["sends"]),
    (:abandoned_lock, ["acquires"]),
    (:abandoned_lock, ["locks"]),
    (:abandoned_wake_up, ["sleeps"]),
  ]
}

test "an alternative that nobody can signal isn't blamed if the task could do without it" {
  found = diagnose([
    task("producer", awaits(:message("input")), could_signal: [:message("jobs")]),
    task("worker", :any_of([:message("jobs"), :wake_up("cancel")])),
  ])

  expect groups(found) == [(:abandoned_channel, ["producer"])]
}

test "channels that stop the same task share a group, but another kind of problem has its own" {
  found = diagnose([task("main", :all_of([:message("y"), :wake_up("go"), :message("x")]))])
  expect groups(found) == [(:abandoned_channel, ["main"]), (:abandoned_wake_up, ["main"])]
  expect found.roots[0].obstacles.map(each => each.condition) == [:message("x"), :message("y")]
}

test "a task that needs more conditions than it lists is to blame itself" {
  found = diagnose([task("a", :any_of([])), task("b", :at_least(2, [:message("jobs")]))])
  expect groups(found) == [(:impossible_wait, ["a"]), (:impossible_wait, ["b"])]
}
