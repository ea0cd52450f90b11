// How the problems read, in the summary and in one task's answer.

import hungtest { Condition, Event, Snapshot, Task, explain }
import ./hangs {
  broadcast, dead_server, dead_server_with_watchdog, workers_awaiting_jobs, marking, three_culprits,
  wait_group,
}
import ./helpers { awaits, diagnose, task }

fn headings(snapshot: Snapshot) -> List<Text> {
  explain(snapshot).summary().split_text("\n\n").list()[1..].map(block => Text(block.cut('\n').0))
}

test "a summary with nothing stuck says just that" {
  expect diagnose([]).summary() == "No task is stuck for good."
  expect diagnose([task("a", :running)]).summary() == "No task is stuck for good."
}

test "a summary leaves out the spare roots, and the tasks behind a problem" {
  expect explain(dead_server()).summary() == """
    3 tasks are stuck, with 1 problem to fix.

    Abandoned by server: c1, c2
      c1 waits for a message on reply1, which was abandoned by server
      c2 waits for a message on reply2, which was abandoned by server
    """
}

test "a heading names the culprits, or says that there are none" {
  expect headings(wait_group())
    == ["Deadlock: a, b", "Never provided: listener", "Abandoned by f: test"]
  expect headings(three_culprits()) == ["Abandoned by f, g: a, b, c", "Abandoned by h: d"]
  expect headings(dead_server(clients_need_both: true))
    == ["Abandoned by server: c1, c2", "Never provided: c1, c2"]

  workers = workers_awaiting_jobs()
  producer = task("producer", :finished, could_signal: [:message("jobs")])
  expect headings(Snapshot { tasks: workers }) == ["Never provided: w1, w2"]
  expect headings(Snapshot { tasks: workers + [producer] }) == ["Abandoned by producer: w1, w2"]
}

test "a heading has the tasks that need a root, and its obstacle has every waiter" {
  expect explain(dead_server_with_watchdog()).summary().ends_with("""

    Never provided: watchdog
      c1, c2, watchdog wait for a message on cancel, which no task can provide
    """)
}

test "a miss and an impossible wait read as they do in the report" {
  tasks = [
    task("late", awaits(:wake_up("go"))),
    task("greedy", :at_least(2, [:message("jobs")])),
    task("spin", :running),
  ]

  expect explain(Snapshot { tasks, history: [broadcast("go")] }).summary() == """
    2 tasks are stuck, with 2 problems to fix.

    Missed wake-up: late
      late waits for the wake-up go, which no task can provide
      Earlier signals:
        at 1, main broadcast the wake-up go

    Impossible wait: greedy
      It needs more conditions than it awaits.
      greedy waits for a message on jobs, which no task can provide
    """
}

fn reply(at: Int, channel: Str) -> Event {
  Event { at, task: "server", action: :signaled, condition: :message(channel) }
}

test "a problem's signals follow all its obstacles, oldest first and each event once" {
  history = [reply(3, "reply1"), reply(2, "reply2"), reply(1, "reply1"), reply(3, "reply1")]
  found = explain(Snapshot { ..dead_server(), history: history + [reply(4, "cancel")] })
  expect found.summary() == """
    3 tasks are stuck, with 1 problem to fix.

    Abandoned by server: c1, c2
      c1 waits for a message on reply1, which was abandoned by server
      c2 waits for a message on reply2, which was abandoned by server
      Earlier signals:
        at 1, server signaled a message on reply1
        at 2, server signaled a message on reply2
        at 3, server signaled a message on reply1
    """

  expect found.summary(limit: 1) == """
    3 tasks are stuck, with 1 problem to fix.

    Abandoned by server: c1 and 1 more
      c1 waits for a message on reply1, which was abandoned by server
      …and 1 more
      Earlier signals:
        …2 before these
        at 3, server signaled a message on reply1
    """
}

test "a summary's limit covers the culprits, and all the problems as one list" {
  expect explain(three_culprits()).summary(limit: 1) == """
    4 tasks are stuck, with 2 problems to fix.

    Abandoned by f and 1 more: a and 2 more
      c waits for a message on m, which was abandoned by g
      …and 2 more

    …and 1 more to fix.
    """

  found = explain(wait_group())
  expect found.summary(limit: 2).ends_with("which no task can provide\n\n…and 1 more to fix.")
  expect found.summary(limit: 3) == found.summary()
}

test "a task that isn't stuck gets one line" {
  found = explain(wait_group())
  expect found.why("f").report() == "f has finished."
  expect found.why("spin").report() == "spin could still progress."
}

test "a stuck task's answer adds each chain, unless it's empty" {
  answer = explain(wait_group()).why("test")
  expect answer.report() == """
    test is stuck, with 2 problems to fix.

    Abandoned by f: test
      test waits for the lock wg, which depends on a and was abandoned by f

    Deadlock: a, b
      b waits for the lock x, which depends on a
      a waits for the lock y, which depends on b
      How it stops test:
        test waits for the lock wg, which depends on a
    """

  expect answer.report(limit: 1) == """
    test is stuck, with 2 problems to fix.

    Abandoned by f: test
      test waits for the lock wg, which depends on a and was abandoned by f

    …and 1 more to fix.
    """
}

test "an answer shows a chain after the signals, and the limit keeps its first steps" {
  tasks = [
    task("test", awaits(:end_of("a"))),
    task("a", awaits(:lock("x"))),
    task("b", awaits(:end_of("late")), holds: ["x"]),
    task("late", awaits(:wake_up("go"))),
  ]

  answer = explain(Snapshot { tasks, history: [broadcast("go")] }).why("test")
  expect answer.report(limit: 2) == """
    test is stuck, with 1 problem to fix.

    Missed wake-up: late
      late waits for the wake-up go, which no task can provide
      Earlier signals:
        at 1, main broadcast the wake-up go
      How it stops test:
        test waits for the end of a
        a waits for the lock x, which depends on b
        …and 1 more
    """

  expect answer.report(limit: 3).ends_with("depends on b\n    b waits for the end of late")
}

test "a test is told only what stops it, as in README.md" {
  found = diagnose(dead_server().tasks + [task("listener", awaits(:message("jobs")))])
  expect found.why("test").report() == """
    test is stuck, with 1 problem to fix.

    Abandoned by server: c1, c2
      c1 waits for a message on reply1, which was abandoned by server
      c2 waits for a message on reply2, which was abandoned by server
      How it stops test:
        test waits for the end of c1
    """
}

test "marked workers that share a cancellation don't bury the test's own wait" {
  cancellation = Condition.wake_up("cancel")
  workers = List.filled_by(10, n => Task {
    name: "idle{n}",
    state: :any_of([:message("q{n}"), cancellation]),
    is_background: true,
  })

  found = diagnose(workers + [task("test", :any_of([:message("reply"), cancellation]))])
  expect found.problems().map(problem => problem.tasks)
    == [workers.map(worker => worker.name) + ["test"]]

  words = """
    Never provided: test, idle0, idle1 and 8 more
      test waits for a message on reply, which no task can provide
      test, idle0, idle1 and 8 more wait for the wake-up cancel, which no task can provide
      idle0 waits for a message on q0, which no task can provide
      …and 9 more
    """

  expect found.summary(limit: 3) == "11 tasks are stuck, with 1 problem to fix.\n\n{words}"
  expect found.why("test").report(limit: 3) == "test is stuck, with 1 problem to fix.\n\n{words}"
}

test "a deadlock's unmarked tasks come first in the summary, but not among the blockers or in the report" {
  tasks = [
    task("a", awaits(:lock("x")), holds: ["y"]),
    task("b", awaits(:lock("y")), holds: ["x"]),
    task("c", awaits(:lock("y")), holds: ["x"]),
  ]

  found = diagnose(marking(["a", "b"], tasks))
  expect found.report() == diagnose(tasks).report()
  expect found.summary() == """
    3 tasks are stuck, with 1 problem to fix.

    Deadlock: c, a, b
      c, b wait for the lock y, which depends on a
      a waits for the lock x, which depends on b, c
    """
}

test "a limit of one keeps the unmarked task's wait in the summary, and the first root in the report" {
  tasks = [
    task("server", :finished, could_signal: [:message("r1"), :message("r2")]),
    task("a", awaits(:message("r1"))),
    task("z", awaits(:message("r2"))),
  ]

  found = diagnose(marking(["server", "a"], tasks))
  expect found.report(limit: 1) == """
    2 tasks are stuck, with 2 root causes.

    Abandoned channel: a
      a waits for a message on r1, which was abandoned by server

    …and 1 more of this kind.
    """

  expect found.summary(limit: 1) == """
    2 tasks are stuck, with 1 problem to fix.

    Abandoned by server: z and 1 more
      z waits for a message on r2, which was abandoned by server
      …and 1 more
    """
}

test "signals of one time are ordered by task and action, and only the report repeats one" {
  signal = Event { at: -1, task: "p", action: :signaled, condition: :message("m") }
  history = [Event { ..signal, task: "q" }, Event { ..signal, action: :broadcast }, signal, signal]
  found = explain(Snapshot { tasks: [task("w", awaits(:message("m")))], history })
  expect found.report().ends_with("""

      Earlier signals:
        at -1, p signaled a message on m
        at -1, p signaled a message on m
        at -1, p broadcast a message on m
        at -1, q signaled a message on m
    """)

  expect found.summary().ends_with("""

      Earlier signals:
        at -1, p signaled a message on m
        at -1, p broadcast a message on m
        at -1, q signaled a message on m
    """)
}
