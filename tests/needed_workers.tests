// When a task that waits for a background worker needs it, and when it can do without.

import hungtest { Condition, Event, Snapshot, State, Task, explain }
import ./hangs {
  background_workers, broadcast, cancel_message, deadlock, deadlock_beside_workers, marking,
}
import ./helpers { awaits, diagnose, given, parties, task, without_marks }

fn worker_with_lock() -> List<Task> {
  tasks = [
    task("worker", awaits(:message("jobs")), holds: ["db"]),
    task("logger", awaits(:message("log"))),
    task("test", awaits(:lock("db"))),
  ]

  marking(["worker", "logger"], tasks)
}

test "a worker that holds the test's lock is a problem, and another is still idle" {
  found = diagnose(worker_with_lock())
  expect found.summary() == """
    3 tasks are stuck, with 1 problem to fix.

    Never provided: worker
      worker waits for a message on jobs, which no task can provide

    Idle in the background: logger.
    """

  [logger, worker] = found.roots else panic("there are two roots")
  expect found.problems().map(problem => problem.roots) == [[worker]]
  expect found.spare_roots() == [logger]
  expect found.why("test").problems == found.problems()
}

test "a worker that only stops marked tasks is idle" {
  expect diagnose(marking(["test"], worker_with_lock())).summary() == """
    3 tasks are stuck, with 0 problems to fix.

    Idle in the background: logger, worker.
    """
}

fn worker_and_deadlock(take test_state: State) -> List<Task> {
  tasks = [task("worker", awaits(:message("jobs"))), task("test", test_state)]
  marking(["worker"], tasks + deadlock())
}

test "a worker is idle just if mending the other problems would free the test" {
  either = diagnose(worker_and_deadlock(:any_of([:end_of("worker"), :end_of("a")])))
  expect parties(either) == [([], ["a", "b"])] and given(either, "test") == [["a", "b"]]
  expect either.summary().ends_with("\n\nIdle in the background: worker.")

  both = diagnose(worker_and_deadlock(:all_of([:end_of("worker"), :end_of("a")])))
  expect parties(both) == [([], ["a", "b"]), ([], ["worker"])]
  expect both.why("test").problems == both.problems()
  expect both.summary().contains("\n\nNever provided: worker\n")
  expect not both.summary().contains("Idle")
}

test "a worker that one task needs is a problem in the answer of another that doesn't" {
  tasks = worker_and_deadlock(:any_of([:end_of("worker"), :end_of("a")]))
  found = diagnose(tasks + [task("joiner", awaits(:end_of("worker")))])
  expect given(found, "test") == [["a", "b"], ["worker"]]
}

// The deadlock and the workers, and a task called main that's in this state.
fn with_main(take state: State) -> List<Task> { deadlock_beside_workers() + [task("main", state)] }

test "an idle problem is left out of an answer, and has no chain, unless the task is marked" {
  tasks = with_main(:any_of([:end_of("a"), :end_of("idle0")]))
  found = diagnose(tasks)
  expect given(found, "main") == [["a", "b"]]
  expect found.why("main").report().starts_with("main is stuck, with 1 problem to fix.")
  expect found.why("main").chain_to(found.why("idle0").problems[0]) is none

  marked = diagnose(marking(["main"], tasks))
  expect given(marked, "main") == [["a", "b"], ["idle0"]]
  expect marked.why("main").report()
    == explain(without_marks(Snapshot { tasks })).why("main").report()
}

test "a problem that has the same tasks as one that's left out still has its chain" {
  tasks = [
    task("w", :all_of([:lock("z"), :message("q")])),
    task("f", :finished, holds: ["z"]),
    task("main", :any_of([:end_of("a"), :end_of("w")])),
  ]

  found = diagnose(marking(["w"], deadlock_beside_workers() + tasks))
  [idle, abandoned] = found.why("w").problems else panic("there are two problems")
  answer = found.why("main")
  expect answer.problems == [found.problems()[0], abandoned] and idle.tasks == abandoned.tasks
  expect answer.chain_to(abandoned)?.size == 1 and answer.chain_to(idle) is none
}

test "a task that can't go on without a worker is given that worker's problem" {
  found = diagnose(background_workers() + [task("test", awaits(:end_of("idle0")))])
  expect parties(found) == [([], ["idle0"])]
  expect found.why("test").report() == """
    test is stuck, with 1 problem to fix.

    Never provided: idle0
      idle0 waits for a message on q0, which no task can provide
      How it stops test:
        test waits for the end of idle0
    """

  both = diagnose(with_main(:all_of([:end_of("a"), :end_of("idle0")])))
  expect given(both, "main") == [["a", "b"], ["idle0"]]
}

test "a task is given just the workers that would still stop it once its other problems were mended" {
  either = task("either", :any_of([:end_of("a"), :end_of("idle1")]))
  found = diagnose(with_main(:all_of([:end_of("either"), :end_of("idle0")])) + [either])
  expect given(found, "main") == [["idle0"], ["a", "b"]]
}

test "an idle problem is left out if mending a miss, a lock or a channel would free the task" {
  cause = each(
    task("other", awaits(:wake_up("start"))),
    task("other", awaits(:lock("held"))),
    task("other", awaits(:message("reply"))),
    task("other", awaits(:message("never sent"))),
    task("other", :any_of([])),
  )

  tasks = [
    cause,
    task("f", :finished, holds: ["held"], could_signal: [:message("reply")]),
    task("main", :any_of([:end_of("other"), :end_of("idle0")])),
  ]

  found = explain(Snapshot { tasks: background_workers() + tasks, history: [broadcast("start")] })
  expect given(found, "main") == [["other"]]
}

// The test needs both workers. w2 can do without the job, by way of a watcher that's marked.
pub fn workers_and_watcher(job: Condition) -> List<Task> {
  marking(
    ["watcher"],
    [
      task("w1", awaits(job)),
      task("w2", :any_of([job, :wake_up("reload")])),
      task("watcher", awaits(:message("changes")), could_signal: [:wake_up("reload")]),
      task("test", :all_of([:end_of("w1"), :end_of("w2")])),
    ],
  )
}

test "mending an abandoned condition frees every task that awaits it from an idle worker" {
  job: Condition = each(:message("jobs"), :wake_up("jobs"), :permit("jobs"), :room("jobs"))
  found = diagnose(workers_and_watcher(job) + [task("producer", :finished, could_signal: [job])])
  expect found.why("test").report() == """
    test is stuck, with 1 problem to fix.

    Abandoned by producer: w1
      w1 waits for {job}, which was abandoned by producer
      How it stops test:
        test waits for the end of w1
    """

  expect parties(found) == [(["producer"], ["w1"])]
  expect found.summary().ends_with("\n\nIdle in the background: watcher.")

  // The producer's problem isn't among w2's own, so w2 still needs the watcher's.
  expect given(found, "w2") == [["watcher"]]
}

test "a missed wake-up is delivered just to the task that missed it" {
  history = [
    Event { at: 1, task: "p", action: :broadcast, condition: :wake_up("jobs") },
    Event { at: 2, task: "w2", action: :received, condition: :wake_up("jobs") },
  ]

  found = explain(Snapshot { tasks: workers_and_watcher(:wake_up("jobs")), history })
  expect found.why("test").problems == found.problems()
  expect found.summary() == """
    4 tasks are stuck, with 2 problems to fix.

    Missed wake-up: w1
      w1 waits for the wake-up jobs, which no task can provide
      Earlier signals:
        at 1, p broadcast the wake-up jobs

    Never provided: watcher
      watcher waits for a message on changes, which no task can provide
    """
}

test "a worker that shares an abandoned lock is a problem, though no real wait leads to it yet" {
  tasks = [
    task("w", awaits(:message("q")), holds: ["wg"]),
    task("f", :finished, holds: ["wg"]),
    task("test", awaits(:lock("wg"))),
  ]

  found = diagnose(marking(["w"], tasks))
  expect parties(found) == [([], ["w"]), (["f"], ["test"])]
  expect given(found, "test") == [["test"], ["w"]]
  expect found.spare_roots().is_empty() and not found.summary().contains("Idle")
  expect found.why("test").report() == """
    test is stuck, with 2 problems to fix.

    Abandoned by f: test
      test waits for the lock wg, which depends on w and was abandoned by f

    Never provided: w
      w waits for a message on q, which no task can provide
      How it stops test:
        test waits for the lock wg, which depends on w
    """
}

test "a handler that could cancel is blamed in place of a dead server, unless it doesn't list that" {
  tasks = [
    task("test", :any_of([:message("reply"), cancel_message])),
    task("server", :finished, could_signal: [:message("reply")]),
  ]

  handler = Task { name: "handler", state: awaits(:message("signals")), is_background: true }
  listing = diagnose(tasks + [Task { ..handler, could_signal: [cancel_message] }])
  expect parties(listing) == [([], ["handler"])]
  expect listing.summary().contains("\n\nNever provided: handler\n")

  silent = diagnose(tasks + [handler])
  expect parties(silent) == [(["server"], ["test"])]
  expect silent.summary().ends_with("\n\nIdle in the background: handler.")
}

test "a test needs the worker that its own worker awaits, and not a third" {
  tasks = [
    task("w1", :all_of([:message("q1"), :end_of("w2")])),
    task("w2", awaits(:message("q2"))),
    task("w3", awaits(:message("q3"))),
    task("test", awaits(:end_of("w1"))),
  ]

  found = diagnose(marking(["w1", "w2", "w3"], tasks))
  answer = found.why("test")
  expect parties(found) == [([], ["w1"]), ([], ["w2"])] and answer.problems == found.problems()
  expect answer.chain_to(answer.problems[0])?.size == 1
  expect answer.chain_to(answer.problems[1])?.size == 2
  expect found.summary().lines().filter(line => line.starts_with("Never provided"))
    == ["Never provided: w1", "Never provided: w2"]
  expect found.summary().ends_with("\n\nIdle in the background: w3.")
}
