// How a diagnosis and a refusal read.

import hungtest { BadSnapshot, Event, Snapshot, explain }
import ./helpers { awaits, diagnose, task }

test "a report with nothing stuck says which tasks could go on" {
  expect diagnose([]).report() == "No task is stuck for good."
  expect diagnose([task("a", :running)]).report()
    == "No task is stuck for good.\nCould still progress: a."
}

test "a report says who each wait depends on" {
  found = diagnose([
    task("a", awaits(:lock("x")), holds: ["x"], could_signal: [:permit("pool")]),
    task("b", awaits(:permit("pool"))),
    task("c", awaits(:room("results"))),
    task("d", awaits(:room("results"))),
    task("e", :any_of([])),
    task("f", awaits(:end_of("f"))),
    task("gone", :finished, holds: ["y"]),
    task("h", awaits(:lock("y")), holds: ["y"]),
  ])

  expect found.report() == """
    7 tasks are stuck, with 6 root causes.

    Deadlock: a
      a waits for the lock x, which depends on a
      Stuck behind it:
        b waits for a permit from pool, which depends on a

    Deadlock: f
      f waits for the end of f

    Deadlock: h
      h waits for the lock y, which depends on h and was abandoned by gone

    Abandoned channel: c, d
      c, d wait for room on results, which no task can provide

    Abandoned lock: h
      h waits for the lock y, which depends on h and was abandoned by gone

    Impossible wait: e
      It needs more conditions than it awaits.
    """
}

test "a report that's cut short says how much it left out, and shows every cause" {
  tasks = [
    task("a", :all_of([:message("x"), :message("y")])),
    task("b", :all_of([:message("x"), :message("y")])),
    task("c", awaits(:message("z"))),
    task("d", awaits(:end_of("a"))),
    task("e", awaits(:end_of("d"))),
    task("f", awaits(:wake_up("go"))),
  ]

  history =
    List.filled_by(3, at => Event { at, task: "p", action: :signaled, condition: :message("x") })
  expect explain(Snapshot { tasks, history }).report(limit: 1) == """
    6 tasks are stuck, with 3 root causes.

    Abandoned channel: a and 1 more
      a and 1 more wait for a message on x, which no task can provide
      …and 1 more
      Earlier signals:
        …2 before these
        at 2, p signaled a message on x
      Stuck behind it:
        d waits for the end of a
        …and 1 more

    …and 1 more of this kind.

    Abandoned wake-up: f
      f waits for the wake-up go, which no task can provide
    """
}

test "a wait is impossible only if it lists too few conditions, counting each repeat" {
  found = diagnose([
    task("s", :running, could_signal: [:message("m")]),
    task("twice", :at_least(2, [:message("m"), :message("m")])),
    task("once", :at_least(2, [:message("m")])),
    task("none", :all_of([])),
  ])

  expect found.report(limit: 1) == """
    1 task is stuck, with 1 root cause.
    Could still progress: none and 2 more.

    Impossible wait: once
      It needs more conditions than it awaits.
    """
}

test "a refusal names what's wrong" {
  expect "{BadSnapshot.duplicate_task("a")}" == "more than one task is named a"
  expect "{BadSnapshot.unknown_task("a")}"
    == "a task awaits the end of a, which isn't in the snapshot"
  expect "{BadSnapshot.cannot_be_signaled(:lock("x"))}"
    == "the lock x can't be listed in could_signal"
}
