// What marking a task as a background task does. needed_workers.tests has the cases in which an
// unmarked task waits for one.

import hungtest { Action, Condition, Event, Snapshot, Task, explain }
import ./hangs {
  background_workers, broadcast, cancel_message, dead_server_with_watchdog, deadlock,
  deadlock_beside_workers, marking,
}
import ./helpers { awaits, diagnose, given, parties, task, without_marks }

fn with_finished_producer() -> List<Task> {
  producer = task("producer", :finished, could_signal: [:message("q0")])
  marking(["producer"], deadlock_beside_workers() + [producer])
}

// Both await one queue, and just the worker is marked.
fn worker_and_reader() -> List<Task> {
  marking(
    ["worker"],
    [task("worker", awaits(:message("q"))), task("reader", awaits(:message("q")))],
  )
}

// The clients await a reply or a cancellation, and the marked watchdog awaits just the latter.
fn marked_watchdog() -> List<Task> {
  marking(["watchdog"], dead_server_with_watchdog().tasks.filter(each => each.name != "test"))
}

fn late_and_odd() -> Snapshot {
  tasks = [task("late", awaits(:wake_up("start"))), task("odd", :any_of([]))]
  Snapshot { tasks: marking(["late", "odd"], tasks), history: [broadcast("start")] }
}

test "idle workers are no problem, and their roots are spare" {
  found = diagnose(deadlock_beside_workers())
  expect found.roots.size == 4
  expect parties(found) == [([], ["a", "b"])]
  expect found.spare_roots().map(root => root.tasks) == [["idle0"], ["idle1"], ["idle2"]]
  expect diagnose(background_workers() + [task("test", :finished)]).problems().is_empty()
}

test "workers that aren't marked are problems" {
  found = explain(without_marks(Snapshot { tasks: deadlock_beside_workers() }))
  expect found.problems().size == 4 and found.spare_roots().is_empty()
}

test "a deadlock, a miss and an impossible wait are problems, even if their tasks are marked" {
  expect parties(diagnose(marking(["a", "b"], deadlock_beside_workers()))) == [([], ["a", "b"])]
  expect explain(late_and_odd()).problems().map(problem => problem.roots[0].cause)
    == [:missed_wake_up, :impossible_wait]
}

test "a problem with a culprit isn't idle, even if the culprit is marked too" {
  expect parties(diagnose(with_finished_producer()))
    == [([], ["a", "b"]), (["producer"], ["idle0"])]
}

test "a problem isn't idle if an unmarked task needs any of its roots" {
  expect parties(diagnose(worker_and_reader())) == [([], ["reader", "worker"])]

  tasks = [
    task("worker", :any_of([:message("q"), :wake_up("quit")])),
    task("reader", awaits(:message("q"))),
  ]

  found = diagnose(marking(["worker"], tasks))
  expect parties(found) == [([], ["reader", "worker"])] and found.spare_roots().is_empty()
}

test "a problem is idle even if unmarked tasks await its root, so long as they don't need it" {
  found = diagnose(marked_watchdog())
  expect parties(found) == [(["server"], ["c1", "c2"])]
  expect found.spare_roots().map(root => root.obstacles[0].condition) == [cancel_message]
}

test "a marked task is given its idle problem" {
  expect diagnose(deadlock_beside_workers()).why("idle0").report() == """
    idle0 is stuck, with 1 problem to fix.

    Never provided: idle0
      idle0 waits for a message on q0, which no task can provide
    """
}

test "a summary ends with the idle tasks, and doesn't count their problems" {
  found = diagnose(deadlock_beside_workers())
  expect found.summary() == """
    6 tasks are stuck, with 1 problem to fix.

    Deadlock: a, b
      b waits for the lock x, which depends on a
      a waits for the lock y, which depends on b

    Idle in the background: idle0, idle1, idle2.
    """

  expect found.summary(limit: 2).ends_with("b\n\nIdle in the background: idle0, idle1 and 1 more.")
  expect diagnose(marking(["a", "b"], deadlock_beside_workers())).summary() == found.summary()
}

test "a summary may have just idle tasks" {
  expect diagnose(background_workers() + [task("test", :finished)]).summary() == """
    3 tasks are stuck, with 0 problems to fix.

    Idle in the background: idle0, idle1, idle2.
    """
}

test "the idle tasks come after the count of the problems that aren't shown" {
  found = diagnose(with_finished_producer())
  expect found.summary().contains("\n\nAbandoned by producer: idle0\n")
  expect found.summary(limit: 1).ends_with("""

    …and 1 more to fix.

    Idle in the background: idle1 and 1 more.
    """)
}

test "a summary names just the idle problems' tasks, sorted and once each" {
  expect diagnose(marked_watchdog()).summary().ends_with("\n\nIdle in the background: watchdog.")

  tasks = [
    task("w1", awaits(:wake_up("go"))),
    task("w2", :any_of([:message("jobs"), :wake_up("quit")])),
    task("behind", awaits(:end_of("w1"))),
    task("spin", :running),
  ]

  expect diagnose(marking(["w1", "w2", "behind", "spin"], tasks)).summary() == """
    3 tasks are stuck, with 0 problems to fix.

    Idle in the background: w1, w2.
    """
}

test "marks change no summary if nothing is idle" {
  plain = without_marks(Snapshot { tasks: deadlock_beside_workers() })
  snapshot = each(Snapshot { tasks: worker_and_reader() }, late_and_odd(), Snapshot {
    tasks: marking(["a", "b", "test"], plain.tasks),
  })

  summary = explain(snapshot).summary()
  expect summary == explain(without_marks(snapshot)).summary()
  expect not summary.contains("Idle")
  expect diagnose(worker_and_reader()).summary().contains("\n\nNever provided: reader, worker\n")
}

test "a test beside idle workers is given just its deadlock, even if that has marked tasks" {
  expect given(diagnose(deadlock_beside_workers()), "test") == [["a", "b"]]
  expect given(diagnose(marking(["a", "b"], deadlock_beside_workers())), "test") == [["a", "b"]]
}

test "a worker is idle beside a deadlock" {
  worker = Task { name: "worker", state: awaits(:message("jobs")), is_background: true }
  expect diagnose(deadlock() + [worker]).summary() == """
    3 tasks are stuck, with 1 problem to fix.

    Deadlock: a, b
      b waits for the lock x, which depends on a
      a waits for the lock y, which depends on b

    Idle in the background: worker.
    """
}

test "marked workers that feed each other are a deadlock" {
  jobs = Condition.message("jobs")
  workers = [1, 2].map(n => task("w{n}", awaits(jobs), could_signal: [jobs]))
  expect diagnose(marking(["w1", "w2"], workers)).summary() == """
    2 tasks are stuck, with 1 problem to fix.

    Deadlock: w1, w2
      w1, w2 wait for a message on jobs, which depends on w1, w2
    """
}

test "a marked worker is idle even if the history has a message for it that nobody received" {
  tasks = marking(["w"], [task("w", awaits(:message("jobs")))])
  action = each(Action.signaled, Action.broadcast)
  history = [Event { at: 1, task: "p", action, condition: :message("jobs") }]
  expect explain(Snapshot { tasks, history }).summary() == """
    1 task is stuck, with 0 problems to fix.

    Idle in the background: w.
    """
}
