// What a diagnosis says about one task.

import hungtest { Answer, Condition, Link, Snapshot, Task, UnknownTask, explain }
import ./hangs { broadcast, dead_server, dead_server_with_watchdog, joined_deadlock, wait_group }
import ./helpers { awaits, diagnose, task }

fn step(waiter: Str, take condition: Condition, blocker: Str) -> Link {
  Link { task: waiter, condition, blocker }
}

fn join(waiter: Str, blocker: Str) -> Link { step(waiter, :end_of(blocker), blocker) }

fn chains(answer: Answer) -> List<List<Link>> {
  answer.problems.map(problem => answer.chain_to(problem) else panic("each problem has a chain"))
}

test "a task has finished, could progress or is stuck" {
  found = explain(wait_group())
  expect found.why("f").status == :finished
  expect found.why("spin").status == :could_progress
  expect found.why("test").status == :stuck
  expect found.why(each("f", "spin")).problems.is_empty()
}

test "an unknown name is refused, even if the history has it" {
  found = explain(Snapshot { ..wait_group(), history: [broadcast("go")] })
  expect found.why("nobody") fails UnknownTask { name: "nobody" }
  expect found.why("main") fails UnknownTask { name: "main" }
  expect "{UnknownTask { name: "nobody" }}" == "no task in the snapshot is named nobody"
}

test "a task is given a problem once, however many of its tasks it waits for" {
  found = explain(dead_server())
  expect found.why("test").problems == found.problems()
  expect chains(found.why("test")) == [[join("test", "c1")]]
}

test "a task that's blamed for an abandoned lock steps to its stuck holders, nearest first" {
  found = explain(wait_group())
  [deadlock, never_provided, abandoned] = found.problems() else panic("there are three problems")
  answer = found.why("test")
  expect answer.problems == [abandoned, deadlock]
  expect chains(answer) == [[], [step("test", :lock("wg"), "a")]]
  expect answer.chain_to(never_provided) is none
}

test "a task that can do without an abandoned lock doesn't step to its holders" {
  tasks = wait_group().tasks + [task("other", :any_of([:lock("wg"), :end_of("listener")]))]
  expect chains(diagnose(tasks).why("other")) == [[join("other", "listener")]]
}

test "a task isn't given a root that only another task needs" {
  found = explain(dead_server_with_watchdog())
  expect found.why(each("test", "c1", "c2")).problems == [found.problems()[0]]
  expect found.why("watchdog").problems == [found.problems()[1]]
}

test "problems whose chains are as long keep their order" {
  found = explain(dead_server(clients_need_both: true))
  expect found.problems().size == 2 and found.why("test").problems == found.problems()
  expect chains(found.why("test")) == [[join("test", "c1")], [join("test", "c1")]]
}

test "a chain continues through another root's tasks" {
  jobs = Condition.message("jobs")
  tasks = [
    task("producer", awaits(:lock("y")), holds: ["x"], could_signal: [jobs]),
    task("logger", awaits(:lock("x")), holds: ["y"]),
    task("worker", :any_of([jobs, :wake_up("cancel")])),
    task("main", awaits(:end_of("worker"))),
  ]

  found = explain(Snapshot { tasks, history: [broadcast("cancel")] })
  [deadlock, miss] = found.problems() else panic("there are two problems")
  expect deadlock.tasks == ["logger", "producer"] and miss.tasks == ["worker"]
  expect found.why("main").problems == [miss, deadlock]
  expect chains(found.why("main"))
    == [[join("main", "worker")], [join("main", "worker"), step("worker", jobs, "producer")]]
  expect found.why("logger").problems == [deadlock] and chains(found.why("logger")) == [[]]
}

test "a tie is broken at the first step that differs, by condition and then by blocker" {
  found = diagnose([
    task("test", :all_of([:end_of("a"), :lock("x")])),
    task("a", awaits(:end_of("r1"))),
    task("b", awaits(:end_of("r3")), holds: ["x"]),
    task("c", awaits(:end_of("r2")), holds: ["x"]),
    task("r1", awaits(:message("m"))),
    task("r2", awaits(:message("m"))),
    task("r3", awaits(:message("m"))),
  ])

  expect chains(found.why("test")) == [[step("test", :lock("x"), "b"), join("b", "r3")]]
}

test "a problem that has been fixed has no chain" {
  deadlock = diagnose(joined_deadlock()).problems()[0]
  fixed = [
    task("a", awaits(:message("q"))),
    task("b", :finished),
    task("test", awaits(:end_of("a"))),
  ]
  expect diagnose(fixed).why("test").chain_to(deadlock) is none
}

test "an equal problem from another diagnosis has a chain" {
  deadlock = diagnose(joined_deadlock()).problems()[0]
  expect diagnose(joined_deadlock()).why("test").chain_to(deadlock) == [join("test", "a")]
}
