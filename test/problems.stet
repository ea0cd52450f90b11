// Asks for the problems of large snapshots, and why their task "test" is stuck. Each answer has to
// take about as long as explaining does. An argument sets the number of tasks in each.

import hungtest { Condition, Event, Snapshot, Task, explain }
import ./common { TooSlow, WrongAnswer, time_of, waiter }

const runs = 2

fn joined(take tasks: List<Task>) -> Snapshot {
  waiting = tasks.filter(task => task.state != :finished)
  tasks.push(waiter("test", waiting.map(task => :end_of(task.name))))
  Snapshot { tasks }
}

// The server has finished, and each client awaits its own reply or a cancellation that they share.
fn dead_server(size: Size) -> Snapshot {
  replies: List<Condition> = List.filled_by(size, n => :message("reply {n}"))
  clients = List.filled_by(size, n => Task {
    name: "c{n}",
    state: :any_of([replies[n], :message("cancel")]),
  })

  history = replies.map(condition => Event { at: 1, task: "server", action: :signaled, condition })
  server = Task { name: "server", state: :finished, could_signal: replies }
  Snapshot { ..joined(clients + [server]), history }
}

// Each task has a problem of its own, and also awaits the next, so the chains add up to a square.
fn chain_of_problems(size: Size) -> Snapshot {
  tasks = List.filled_by(size, n => {
    next: List<Condition> = if n + 1 < size { [:end_of("t{n + 1}")] } else { [] }
    waiter("t{n}", next + [:message("{n}")])
  })

  Snapshot { tasks: tasks + [waiter("test", [:end_of("t0")])] }
}

// Half of the tasks are one long chain, and all the others' problems are at the far end of it.
fn distant_problems(size: Size) -> Snapshot {
  half = size / 2
  var tasks: List<Task> = [waiter("test", [:end_of("link 0")])]
  for n in 0..half {
    tasks.push(waiter("link {n}", [
      if n + 1 < half { :end_of("link {n + 1}") } else { :lock("all") },
    ]))
    tasks.push(Task { ..waiter("t{n}", [:message("{n}")]), holds: ["all"] })
  }

  Snapshot { tasks }
}

// Each lock was abandoned by two neighbors, so the roots are only joined by way of all the others.
fn row_of_culprits(size: Size) -> Snapshot {
  var tasks = List<Task>()
  for n in 0..size / 2 {
    tasks.push(Task { name: "f{n}", state: :finished, holds: ["{n}", "{n + 1}"] })
    tasks.push(waiter("t{n}", [:lock("{n}")]))
  }

  joined(tasks)
}

// A third of the tasks abandoned a lock, a third await it, and a third hold it and need a job.
fn crowded_lock(size: Size) -> Snapshot {
  var tasks = List<Task>()
  for n in 0..size / 3 {
    tasks.push(Task { name: "f{n}", state: :finished, holds: ["group"] })
    tasks.push(waiter("w{n}", [:lock("group")]))
    tasks.push(Task { ..waiter("h{n}", [:message("jobs")]), holds: ["group"] })
  }

  joined(tasks)
}

// Each task needs a message of its own, and the test needs them all.
fn needs_every_root(size: Size) -> Snapshot {
  messages: List<Condition> = List.filled_by(size, n => :message("{n}"))
  tasks = List.filled_by(size, n => waiter("t{n}", [messages[n]]))
  Snapshot { tasks: tasks + [waiter("test", messages)] }
}

// Each task missed a wake-up of its own, and the test missed them all, so it's in every problem.
fn in_every_problem(size: Size) -> Snapshot {
  wake_ups: List<Condition> = List.filled_by(size, n => :wake_up("{n}"))
  tasks = List.filled_by(size, n => waiter("w{n}", [wake_ups[n]]))
  history = wake_ups.map(condition => Event { at: 1, task: "main", action: :broadcast, condition })
  Snapshot { tasks: tasks + [waiter("test", wake_ups)], history }
}

// Each task of the chain is marked, apart from the first, which needs them all.
fn marked_chain(size: Size) -> Snapshot {
  var snapshot = chain_of_problems(size)
  for edit task in snapshot.tasks {
    task.is_background = task.name != "test" and task.name != "t0"
  }

  snapshot
}

// The test awaits every background worker, and each of those its own queue. If it can do without
// them it's given just its own reply's problem, and otherwise all of theirs.
fn background_workers(size: Size, are_needed: Bool) -> Snapshot {
  workers =
    List.filled_by(size, n => Task { ..waiter("w{n}", [:message("{n}")]), is_background: true })
  ends: List<Condition> = workers.map(worker => :end_of(worker.name)) + [:end_of("client")]
  asker = Task { name: "test", state: if are_needed { :all_of(ends) } else { :any_of(ends) } }
  Snapshot { tasks: workers + [waiter("client", [:message("reply")]), asker] }
}

// The test and every background worker await a queue of their own, or a cancellation that they
// share.
fn shared_cancellation(size: Size) -> Snapshot {
  Snapshot {
    tasks: List.filled_by(size, n => Task {
      name: if n == 0 { "test" } else { "idle{n}" },
      state: :any_of([:message("{n}"), :wake_up("cancel")]),
      is_background: n > 0,
    }),
  }
}

// Each client could go on by way of an idle watcher, or a job that only a task beside the test
// needs. So that task has the one problem, and the test is given just the watchers'.
fn idle_watchers(size: Size) -> Snapshot {
  var tasks = List<Task>(), ends = List<Condition>()
  for n in 0..size {
    reload = Condition.wake_up("reload {n}")
    tasks.push(Task { name: "c{n}", state: :any_of([:message("jobs"), reload]) })
    tasks.push(Task {
      ..waiter("w{n}", [:message("{n}")]),
      could_signal: [reload],
      is_background: true,
    })

    ends.push(:end_of("c{n}"))
  }

  Snapshot { tasks: tasks + [waiter("other", [:message("jobs")]), waiter("test", ends)] }
}

// The test is given as many problems as there are, unless `given` says otherwise, and `longest` is
// the length of its chain to the last.
fn run(shape: Str, snapshot: Snapshot, problem_count: Int, longest: Int, given: Int? = none) {
  given_count = given else problem_count
  found = explain(snapshot)
  answer = found.why("test")
  is_right = found.problems().size == problem_count
    and answer.problems.size == given_count
    and answer.chain_to(answer.problems[given_count - 1])?.size == longest
    and found.summary().size < 20_000
    and answer.report().size < 20_000
  if not is_right { fail WrongAnswer { shape } }

  explaining = time_of(runs, () => explain(snapshot).roots.size)
  var times: List<(Str, Duration)> = [
    ("problems", time_of(runs, () => found.problems().size)),
    ("summary", time_of(runs, () => found.summary().size)),
    ("why", time_of(runs, () => found.why("test").report().size)),
  ]

  // Long chains add up to a square, so only short ones are all asked for.
  if longest <= 2 {
    times.push(
      (
        "chains",
        time_of(runs, () => answer.problems.count(each => answer.chain_to(each) is not none)),
      )
    )
  }

  shown = times.map(((name, taken)) => "{name} {taken.ms()} ms").join(", ")
  Console.print("{shape}: explain {explaining.ms()} ms, {shown}")
  for (name, taken) in times {
    if taken > explaining * 4 { fail TooSlow { check: "{shape}: {name}" } }
  }
}

fn main() {
  size = Size(Env.args().first()?.to_int() else 100_000)
  run("dead server", dead_server(size), 1, 1)
  run("chain of problems", chain_of_problems(size), size, size)
  run("distant problems", distant_problems(size), size / 2, size / 2 + 1)
  run("row of culprits", row_of_culprits(size), 1, 1)
  run("crowded lock", crowded_lock(size), 2, 1)
  run("needs every root", needs_every_root(size), 1, 0)
  run("in every problem", in_every_problem(size), size, 0)
  run("idle workers", background_workers(size, are_needed: false), 1, 1)
  run("needed workers", background_workers(size, are_needed: true), size + 1, 1)
  run("marked chain", marked_chain(size), size, size)
  run("shared cancellation", shared_cancellation(size), 1, 0)
  run("idle watchers", idle_watchers(size / 2), 1, 2, given: size / 2)
}
