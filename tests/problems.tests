// How roots are gathered into problems.

import hungtest { Cause, Condition, Diagnosis, Root, Snapshot, explain }
import ./hangs {
  broadcast, cancel_message, dead_server, dead_server_with_watchdog, workers_awaiting_jobs,
  three_culprits, wait_group,
}
import ./helpers { awaits, diagnose, parties, task }

const jobs: Condition = :message("jobs")

fn first_causes(found: Diagnosis) -> List<Cause> {
  found.problems().map(problem => problem.roots[0].cause)
}

fn conditions(roots: [Root]) -> List<Condition> {
  roots.flat_map(root => root.obstacles.map(obstacle => obstacle.condition))
}

test "with nothing stuck there are no problems" {
  found = diagnose([task("a", :running)])
  expect found.problems().is_empty() and found.spare_roots().is_empty()
}

test "a dead server is one problem, and its clients' unused cancellation is spare" {
  found = explain(dead_server())
  expect found.roots.size == 3
  expect parties(found) == [(["server"], ["c1", "c2"])]
  expect conditions(found.problems()[0].roots) == [:message("reply1"), :message("reply2")]
  expect conditions(found.spare_roots()) == [cancel_message]
}

test "problems are in the order of their first roots, and a deadlock has no culprit" {
  found = explain(wait_group())
  expect parties(found) == [([], ["a", "b"]), ([], ["listener"]), (["f"], ["test"])]
  expect first_causes(found) == [:deadlock, :abandoned_channel, :abandoned_lock]
}

test "what was never provided is a problem just for the tasks that need it" {
  found = explain(dead_server_with_watchdog())
  expect parties(found) == [(["server"], ["c1", "c2"]), ([], ["watchdog"])]
  expect found.problems()[1].roots.map(root => root.tasks) == [["c1", "c2", "watchdog"]]
  expect found.spare_roots().is_empty()
}

test "a task that awaits all its conditions needs the one that has no culprit too" {
  found = explain(dead_server(clients_need_both: true))
  expect parties(found) == [(["server"], ["c1", "c2"]), ([], ["c1", "c2"])]
}

test "roots of any kind that share a culprit are one problem, even through other roots" {
  found = explain(three_culprits())
  expect parties(found) == [(["f", "g"], ["a", "b", "c"]), (["h"], ["d"])]
  expect conditions(found.problems()[0].roots) == [:message("m"), :lock("x"), :lock("y")]
}

test "roots that one task needs are one problem, even through other roots" {
  found = diagnose(workers_awaiting_jobs())
  expect parties(found) == [([], ["w1", "w2"])]
  expect found.roots.size == 3 and found.problems()[0].roots == found.roots
}

test "a task doesn't need an alternative to what a finished task abandoned" {
  found = diagnose(workers_awaiting_jobs() + [task("producer", :finished, could_signal: [jobs])])
  expect parties(found) == [(["producer"], ["w1", "w2"])]
  expect conditions(found.spare_roots()) == [:wake_up("quit1"), :wake_up("quit2")]
}

test "a task doesn't need an alternative to what it missed" {
  found = explain(Snapshot {
    tasks: workers_awaiting_jobs(),
    history: [broadcast("quit1"), broadcast("quit2")],
  })

  expect parties(found) == [([], ["w1"]), ([], ["w2"])]
  expect first_causes(found) == [:missed_wake_up, :missed_wake_up]
  expect conditions(found.spare_roots()) == [jobs]
}

test "a miss has no culprit, and joins no other problem, even if a finished task could send it" {
  tasks = [
    task("f", :finished, could_signal: [jobs, :wake_up("go")]),
    task("a", awaits(:wake_up("go"))),
    task("b", awaits(jobs)),
  ]

  found = explain(Snapshot { tasks, history: [broadcast("go")] })
  expect parties(found) == [([], ["a"]), (["f"], ["b"])]
}

test "a task's other conditions count if they could be met, and as often as it lists them" {
  needed = Size(each(3, 4))
  found = diagnose([
    task("f", :finished, could_signal: [jobs]),
    task("spin", :running),
    task("a", :at_least(needed, [jobs, jobs, :end_of("spin"), :wake_up("quit")])),
  ])

  expect found.problems().size == needed - 2
  expect found.spare_roots().size == 4 - needed
}

test "a root has a culprit if any of its obstacles has" {
  found = diagnose([
    task("f", :finished, could_signal: [jobs]),
    task("a", :all_of([jobs, cancel_message])),
  ])
  expect parties(found) == [(["f"], ["a"])]
  expect conditions(found.problems()[0].roots) == [cancel_message, jobs]
}
