// Explains large snapshots, in the shapes that would show up deep recursion or quadratic work.
// An argument sets the number of tasks in each.

import hungtest { Cause, Condition, Event, Snapshot, Task, explain }
import ./common { WrongAnswer, waiter }

// Each task awaits the end of the one before, and the first awaits the given condition.
fn chain(size: Size, first: Condition) -> Snapshot {
  tasks =
    List.filled_by(size, n => waiter("t{n}", [if n == 0 { first } else { :end_of("t{n - 1}") }]))
  Snapshot { tasks }
}

// Each pair is deadlocked, and also awaits the pair before.
fn deadlocked_pairs(size: Size) -> Snapshot {
  tasks = List.filled_by(size, n => Task {
    name: "t{n}",
    state: :all_of([:end_of("t{n ^ 1}"), :end_of("t{max(n - 2, 1)}")]),
  })

  Snapshot { tasks }
}

// Half of the tasks have an abandoned channel each, and the other half are behind all of those.
fn shared_crowd(size: Size) -> Snapshot {
  tasks = List.filled_by(size, n => if n % 2 == 0 {
    Task { ..waiter("t{n}", [:message("reply {n}")]), holds: ["group"] }
  } else {
    waiter("t{n}", [:lock("group")])
  })

  Snapshot { tasks }
}

// Every task awaits one wake-up, which each of them has already signaled and could signal again.
fn sleeping_pool(size: Size) -> Snapshot {
  go = Condition.wake_up("go")
  Snapshot {
    tasks: List.filled_by(size, n => Task { ..waiter("t{n}", [go]), could_signal: [go] }),
    history: List.filled_by(size, n => Event {
      at: n,
      task: "t{n}",
      action: :signaled,
      condition: go,
    }),
  }
}

// Each task has a channel of its own, and they all listen for a cancellation that was sent often.
fn shared_cancel(size: Size) -> Snapshot {
  cancel = Condition.message("cancel")
  Snapshot {
    tasks: List.filled_by(size, n => Task {
      name: "t{n}",
      state: :any_of([cancel, :message("{n}")]),
    }),
    history: List.filled_by(size, at => Event {
      at,
      task: "main",
      action: :signaled,
      condition: cancel,
    }),
  }
}

// The first task has missed its start. The others await a job from it, and have missed a
// cancellation since they last woke.
fn missed_cancel(size: Size) -> Snapshot {
  start = Condition.wake_up("start")
  cancel = Condition.wake_up("cancel")
  var tasks: List<Task> = [Task { ..waiter("t0", [start]), could_signal: [:message("jobs")] }]
  var history: List<Event> = [Event { at: 0, task: "main", action: :signaled, condition: start }]
  for n in 1..size {
    tasks.push(Task { name: "t{n}", state: :any_of([:message("jobs"), cancel]) })
    history.push(Event { at: n, task: "t{n}", action: :received, condition: cancel })
    history.push(Event { at: n + 1, task: "main", action: :broadcast, condition: cancel })
  }

  Snapshot { tasks, history }
}

// The worst case that's known. A hub ties all the deadlocks into one cycle, and each only comes
// loose once the one before it has, so the time is quadratic.
fn nested_deadlocks(count: Size) -> Snapshot {
  var tasks = List<Task>()
  for n in 0..count {
    ways_out: List<Condition> = [:end_of("t{max(n - 1, 0)}"), :end_of("hub")]
    tasks.push(Task { name: "t{n}", state: :all_of([:end_of("t{n}"), :end_of("tie {n}")]) })
    tasks.push(Task { name: "tie {n}", state: if n == 0 { :finished } else { :any_of(ways_out) } })
  }

  tasks.push(Task { name: "hub", state: :all_of(List.filled_by(count, n => :end_of("t{n}"))) })
  Snapshot { tasks }
}

fn run(shape: Str, snapshot: Snapshot, cause: Cause, root_count: Int, behind_count: Int) {
  start = Clock.monotonic()
  found = explain(snapshot)
  report = found.report()
  Console.print("{shape}: {(Clock.monotonic() - start).ms()} ms")
  is_right = found.could_progress.is_empty()
    and found.roots.size == root_count
    and found.roots.all(root => root.cause == cause)
    and found.behind(found.roots[0]).size == behind_count
    and report.size < 20_000
  if not is_right { fail WrongAnswer { shape } }
}

fn main() {
  pairs = (Env.args().first()?.to_int() else 100_000) / 2
  size = Size(2 * pairs)
  run("chain", chain(size, :message("jobs")), :abandoned_channel, 1, size - 1)
  run("ring", chain(size, :end_of("t{size - 1}")), :deadlock, 1, 0)
  run("deadlocked pairs", deadlocked_pairs(size), :deadlock, pairs, 0)
  run("shared crowd", shared_crowd(size), :abandoned_channel, pairs, pairs)
  run("sleeping pool", sleeping_pool(size), :missed_wake_up, 1, 0)
  run("shared cancel", shared_cancel(size), :abandoned_channel, size + 1, 0)
  run("missed cancel", missed_cancel(size), :missed_wake_up, 2, 0)

  count = size / 100
  run(
    "nested deadlocks, at a fiftieth of the size",
    nested_deadlocks(count),
    :deadlock,
    count,
    count,
  )
}
