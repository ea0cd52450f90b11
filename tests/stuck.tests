// Which tasks are stuck, and which snapshots are refused.

import hungtest { Condition, Diagnosis, Snapshot, explain }
import ./helpers { awaits, diagnose, task }

test "an empty snapshot has nothing stuck" { expect diagnose([]).stuck.is_empty() }

test "one release leads to the next" {
  found = diagnose([
    task("c", awaits(:end_of("b"))),
    task("b", awaits(:message("jobs"))),
    task("a", awaits(:lock("state")), could_signal: [:message("jobs")]),
    task("holder", :running, holds: ["state"]),
    task("done", :finished),
  ])

  expect found.stuck.is_empty() and found.could_progress == ["a", "b", "c", "holder"]
}

test "a task needs all, any or several of its conditions" {
  replies: List<Condition> = [:message("x"), :message("y"), :message("z")]
  found = diagnose([
    task("server", :running, could_signal: [:message("x"), :message("y")]),
    task("all", :all_of(replies)),
    task("any", :any_of(replies)),
    task("two", :at_least(2, replies)),
    task("three", :at_least(3, replies)),
  ])

  expect found.stuck == ["all", "three"]
}

test "a lock needs all of its holders, and a permit just one" {
  found = diagnose([
    task("busy", :running, holds: ["pool"]),
    task("lost", awaits(:message("nothing")), holds: ["pool"]),
    task("wants all", awaits(:lock("pool"))),
    task("wants one", awaits(:permit("pool"))),
  ])

  expect found.stuck == ["lost", "wants all"]
}

test "a lock that nobody holds is free" {
  expect diagnose([task("a", awaits(:lock("state")))]).stuck.is_empty()
}

test "a finished task has ended, but neither signals nor lets go" {
  found = diagnose([
    task("done", :finished, holds: ["state"], could_signal: [:message("jobs")]),
    task("joins", awaits(:end_of("done"))),
    task("locks", awaits(:lock("state"))),
    task("receives", awaits(:message("jobs"))),
  ])

  expect found.stuck == ["locks", "receives"] and found.could_progress == ["joins"]
}

test "a timer keeps a task from being stuck" {
  tasks = [task("a", :any_of([:message("reply"), :wake_up("timeout")]))]
  expect explain(Snapshot { tasks }).stuck == ["a"]
  expect explain(Snapshot { tasks, ready: [:wake_up("timeout")] }).stuck.is_empty()
}

test "a waiting sender and a waiting receiver can meet, unless they're the same task" {
  pair = [task("a", awaits(:room("jobs"))), task("b", awaits(:message("jobs")))]
  expect diagnose(pair).stuck.is_empty()
  expect diagnose([task("a", :any_of([:room("jobs"), :message("jobs")]))]).stuck == ["a"]
}

test "a task that can meet itself on a channel needs both ends to be ready" {
  ends: List<Condition> = [:room("jobs"), :message("jobs")]
  tasks = [task("a", :all_of(ends))]
  expect explain(Snapshot { tasks, ready: ends[..each(0, 1)] }).stuck == ["a"]
  expect explain(Snapshot { tasks, ready: ends }).stuck.is_empty()
}

test "the end of a task that isn't listed is refused, even if it's ready" {
  tasks = [task("a", awaits(:end_of("child")))]
  expect explain(Snapshot { tasks, ready: [:end_of("child")] }) fails :unknown_task("child")
}

test "a snapshot that would need a guess is refused" {
  expect diagnose([task("a", :running), task("a", :finished)]) fails :duplicate_task("a")
  expect diagnose([task("a", :any_of([:end_of("z"), :end_of("y")]))]) fails :unknown_task("y")
  expect diagnose([task("a", :running, could_signal: [:lock("state")])]) fails :cannot_be_signaled(
    :lock("state")
  )
}
