// What marking a task as a background task does.

import hungtest { Action, Condition, Event, Snapshot, State, Task, explain }
import ./hangs {
  background_workers, broadcast, cancel, dead_server_with_watchdog, deadlock,
  deadlock_beside_workers, marking, workers_and_watcher,
}
import ./helpers { awaits, diagnose, given, parties, task, without_marks }

fn with_finished_producer() -> List<Task> {
  producer = task("producer", :finished, could_signal: [:message("q0")])
  marking(["producer"], deadlock_beside_workers() + [producer])
}

// Both await one queue, and just the worker is marked.
fn worker_and_reader() -> List<Task> {
  marking(
    ["worker"],
    [task("worker", awaits(:message("q"))), task("reader", awaits(:message("q")))],
  )
}

// The clients await a reply or a cancellation, and the marked watchdog awaits just the latter.
fn marked_watchdog() -> List<Task> {
  marking(["watchdog"], dead_server_with_watchdog().tasks.filter(each => each.name != "test"))
}

fn late_and_odd() -> Snapshot {
  tasks = [task("late", awaits(:wake_up("start"))), task("odd", :any_of([]))]
  Snapshot { tasks: marking(["late", "odd"], tasks), history: [broadcast("start")] }
}

test "idle workers are no problem, and their roots are spare" {
  found = diagnose(deadlock_beside_workers())
  expect found.roots.size == 4
  expect parties(found) == [([], ["a", "b"])]
  expect found.spare_roots().map(root => root.tasks) == [["idle0"], ["idle1"], ["idle2"]]
  expect diagnose(background_workers() + [task("test", :finished)]).problems().is_empty()
}

test "workers that aren't marked are problems" {
  found = explain(without_marks(Snapshot { tasks: deadlock_beside_workers() }))
  expect found.problems().size == 4 and found.spare_roots().is_empty()
}

test "a deadlock, a miss and an impossible wait are problems, even if their tasks are marked" {
  expect parties(diagnose(marking(["a", "b"], deadlock_beside_workers()))) == [([], ["a", "b"])]
  expect explain(late_and_odd()).problems().map(problem => problem.roots[0].cause)
    == [:missed_wake_up, :impossible_wait]
}

test "a problem with a culprit isn't idle, even if the culprit is marked too" {
  expect parties(diagnose(with_finished_producer()))
    == [([], ["a", "b"]), (["producer"], ["idle0"])]
}

test "a problem isn't idle if an unmarked task needs any of its roots" {
  expect parties(diagnose(worker_and_reader())) == [([], ["reader", "worker"])]

  tasks = [
    task("worker", :any_of([:message("q"), :wake_up("quit")])),
    task("reader", awaits(:message("q"))),
  ]

  found = diagnose(marking(["worker"], tasks))
  expect parties(found) == [([], ["reader", "worker"])] and found.spare_roots().is_empty()
}

test "a problem is idle even if unmarked tasks await its root, so long as they don't need it" {
  found = diagnose(marked_watchdog())
  expect parties(found) == [(["server"], ["c1", "c2"])]
  expect found.spare_roots().map(root => root.obstacles[0].condition) == [cancel]
}

test "a marked task is given its idle problem" {
  expect diagnose(deadlock_beside_workers()).why("idle0").report() == """
    idle0 is stuck, with 1 problem to fix.

    Never provided: idle0
      idle0 waits for a message on q0, which no task can provide
    """
}

test "a summary ends with the idle tasks, and doesn't count their problems" {
  found = diagnose(deadlock_beside_workers())
  expect found.summary() == """
    6 tasks are stuck, with 1 problem to fix.

    Deadlock: a, b
      b waits for the lock x, which depends on a
      a waits for the lock y, which depends on b

    Idle in the background: idle0, idle1, idle2.
    """

  expect found.summary(limit: 2).ends_with("b\n\nIdle in the background: idle0, idle1 and 1 more.")
  expect diagnose(marking(["a", "b"], deadlock_beside_workers())).summary() == found.summary()
}

test "a summary may have just idle tasks" {
  expect diagnose(background_workers() + [task("test", :finished)]).summary() == """
    3 tasks are stuck, with 0 problems to fix.

    Idle in the background: idle0, idle1, idle2.
    """
}

test "the idle tasks come after the count of the problems that aren't shown" {
  found = diagnose(with_finished_producer())
  expect found.summary().contains("\n\nAbandoned by producer: idle0\n")
  expect found.summary(limit: 1).ends_with("""

    …and 1 more to fix.

    Idle in the background: idle1 and 1 more.
    """)
}

test "a summary names just the idle problems' tasks, sorted and once each" {
  expect diagnose(marked_watchdog()).summary().ends_with("\n\nIdle in the background: watchdog.")

  tasks = [
    task("w1", awaits(:wake_up("go"))),
    task("w2", :any_of([:message("jobs"), :wake_up("quit")])),
    task("behind", awaits(:end_of("w1"))),
    task("spin", :running),
  ]

  expect diagnose(marking(["w1", "w2", "behind", "spin"], tasks)).summary() == """
    3 tasks are stuck, with 0 problems to fix.

    Idle in the background: w1, w2.
    """
}

test "marks change no summary if nothing is idle" {
  plain = without_marks(Snapshot { tasks: deadlock_beside_workers() })
  snapshot = each(Snapshot { tasks: worker_and_reader() }, late_and_odd(), Snapshot {
    tasks: marking(["a", "b", "test"], plain.tasks),
  })

  summary = explain(snapshot).summary()
  expect summary == explain(without_marks(snapshot)).summary()
  expect not summary.contains("Idle")
  expect diagnose(worker_and_reader()).summary().contains("\n\nNever provided: reader, worker\n")
}

// The deadlock and the workers, and a task called main that's in this state.
fn with_main(take state: State) -> List<Task> { deadlock_beside_workers() + [task("main", state)] }

test "a test is given just the deadlock, even if its tasks are marked" {
  expect given(diagnose(deadlock_beside_workers()), "test") == [["a", "b"]]
  expect given(diagnose(marking(["a", "b"], deadlock_beside_workers())), "test") == [["a", "b"]]
}

test "an idle problem is left out of an answer, and has no chain, unless the task is marked" {
  tasks = with_main(:any_of([:end_of("a"), :end_of("idle0")]))
  found = diagnose(tasks)
  expect given(found, "main") == [["a", "b"]]
  expect found.why("main").report().starts_with("main is stuck, with 1 problem to fix.")
  expect found.why("main").chain_to(found.why("idle0").problems[0]) is none

  marked = diagnose(marking(["main"], tasks))
  expect given(marked, "main") == [["a", "b"], ["idle0"]]
  expect marked.why("main").report()
    == explain(without_marks(Snapshot { tasks })).why("main").report()
}

test "a problem that has the same tasks as one that's left out still has its chain" {
  tasks = [
    task("w", :all_of([:lock("z"), :message("q")])),
    task("f", :finished, holds: ["z"]),
    task("main", :any_of([:end_of("a"), :end_of("w")])),
  ]

  found = diagnose(marking(["w"], deadlock_beside_workers() + tasks))
  [idle, abandoned] = found.why("w").problems else panic("there are two problems")
  answer = found.why("main")
  expect answer.problems == [found.problems()[0], abandoned] and idle.tasks == abandoned.tasks
  expect answer.chain_to(abandoned)?.size == 1 and answer.chain_to(idle) is none
}

test "a task that can't go on without a worker is given that worker's problem" {
  found = diagnose(background_workers() + [task("test", awaits(:end_of("idle0")))])
  expect parties(found) == [([], ["idle0"])]
  expect found.why("test").report() == """
    test is stuck, with 1 problem to fix.

    Never provided: idle0
      idle0 waits for a message on q0, which no task can provide
      How it stops test:
        test waits for the end of idle0
    """

  both = diagnose(with_main(:all_of([:end_of("a"), :end_of("idle0")])))
  expect given(both, "main") == [["a", "b"], ["idle0"]]
}

test "it's given just the idle problems that would still stop it once the others were mended" {
  either = task("either", :any_of([:end_of("a"), :end_of("idle1")]))
  found = diagnose(with_main(:all_of([:end_of("either"), :end_of("idle0")])) + [either])
  expect given(found, "main") == [["idle0"], ["a", "b"]]
}

test "an idle problem is left out if mending a miss, a lock or a channel would free the task" {
  cause = each(
    task("other", awaits(:wake_up("start"))),
    task("other", awaits(:lock("held"))),
    task("other", awaits(:message("reply"))),
    task("other", awaits(:message("never sent"))),
    task("other", :any_of([])),
  )

  tasks = [
    cause,
    task("f", :finished, holds: ["held"], could_signal: [:message("reply")]),
    task("main", :any_of([:end_of("other"), :end_of("idle0")])),
  ]

  found = explain(Snapshot { tasks: background_workers() + tasks, history: [broadcast("start")] })
  expect given(found, "main") == [["other"]]
}

test "letting go of an abandoned lock doesn't free a task from its idle holder" {
  tasks = [
    task("w", awaits(:message("q")), holds: ["wg"]),
    task("f", :finished, holds: ["wg"]),
    task("test", awaits(:lock("wg"))),
  ]

  expect given(diagnose(marking(["w"], tasks)), "test") == [["test"], ["w"]]
}

test "a worker is idle beside a deadlock, as in README.md" {
  worker = Task { name: "worker", state: awaits(:message("jobs")), is_background: true }
  expect diagnose(deadlock() + [worker]).summary() == """
    3 tasks are stuck, with 1 problem to fix.

    Deadlock: a, b
      b waits for the lock x, which depends on a
      a waits for the lock y, which depends on b

    Idle in the background: worker.
    """
}

test "mending an abandoned condition frees every task that awaits it from an idle worker" {
  job: Condition = each(:message("jobs"), :wake_up("jobs"), :permit("jobs"), :room("jobs"))
  found = diagnose(workers_and_watcher(job) + [task("producer", :finished, could_signal: [job])])
  expect found.why("test").report() == """
    test is stuck, with 1 problem to fix.

    Abandoned by producer: w1
      w1 waits for {job}, which was abandoned by producer
      How it stops test:
        test waits for the end of w1
    """

  expect parties(found) == [(["producer"], ["w1"])]
  expect found.summary().ends_with("\n\nIdle in the background: watcher.")

  // The producer's problem isn't among w2's own, so w2 still needs the watcher's.
  expect given(found, "w2") == [["watcher"]]
}

test "marked workers that feed each other are a deadlock" {
  jobs = Condition.message("jobs")
  workers = [1, 2].map(n => task("w{n}", awaits(jobs), could_signal: [jobs]))
  expect diagnose(marking(["w1", "w2"], workers)).summary() == """
    2 tasks are stuck, with 1 problem to fix.

    Deadlock: w1, w2
      w1, w2 wait for a message on jobs, which depends on w1, w2
    """
}

test "a marked worker is idle even if the history has a message for it that nobody received" {
  tasks = marking(["w"], [task("w", awaits(:message("jobs")))])
  action = each(Action.signaled, Action.broadcast)
  history = [Event { at: 1, task: "p", action, condition: :message("jobs") }]
  expect explain(Snapshot { tasks, history }).summary() == """
    1 task is stuck, with 0 problems to fix.

    Idle in the background: w.
    """
}
