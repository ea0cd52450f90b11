// The hangs that the tests of problems, of one task's answer and of their words have in common.

import hungtest { Condition, Event, Snapshot, State, Task }
import ./helpers { awaits, task }

pub const cancel_message: Condition = :message("cancel")

pub fn broadcast(name: Str) -> Event {
  Event { at: 1, task: "main", action: :broadcast, condition: :wake_up(name) }
}

// The server has finished without replying to its two clients, which also await a cancellation.
pub fn dead_server(clients_need_both: Bool = false) -> Snapshot {
  replies: List<Condition> = [:message("reply1"), :message("reply2")]
  states: List<State> = replies.map(reply => {
    if clients_need_both {
      :all_of([reply, cancel_message])
    } else {
      :any_of([reply, cancel_message])
    }
  })

  tasks = [
    task("c1", states[0]),
    task("c2", states[1]),
    task("server", :finished, could_signal: replies),
    task("test", :all_of([:end_of("c1"), :end_of("c2")])),
  ]

  Snapshot { tasks }
}

pub fn dead_server_with_watchdog() -> Snapshot {
  Snapshot { tasks: dead_server().tasks + [task("watchdog", awaits(cancel_message))] }
}

// The test awaits a wait group that one task has abandoned, and that a deadlocked task is in.
pub fn wait_group() -> Snapshot {
  tasks = [
    task("a", awaits(:lock("y")), holds: ["x", "wg"]),
    task("b", awaits(:lock("x")), holds: ["y"]),
    task("f", :finished, holds: ["wg"]),
    task("test", awaits(:lock("wg"))),
    task("listener", awaits(:message("q"))),
    task("spin", :running),
  ]

  Snapshot { tasks }
}

pub fn three_culprits() -> Snapshot {
  tasks = [
    task("f", :finished, holds: ["x", "y"]),
    task("g", :finished, holds: ["y"], could_signal: [:message("m")]),
    task("h", :finished, holds: ["z"]),
    task("a", awaits(:lock("x"))),
    task("b", awaits(:lock("y"))),
    task("c", awaits(:message("m"))),
    task("d", awaits(:lock("z"))),
  ]

  Snapshot { tasks }
}

// The same tasks, with those that are named marked as background tasks.
pub fn marking(names: [Text], tasks: [Task]) -> List<Task> {
  tasks.map(each => Task { ..each, is_background: each.is_background or names.has(each.name) })
}

// Three background tasks, each on an empty queue of its own.
pub fn background_workers() -> List<Task> {
  [0, 1, 2].map(n => Task { name: "idle{n}", state: awaits(:message("q{n}")), is_background: true })
}

// a and b took two locks in opposite orders.
pub fn deadlock() -> List<Task> {
  [task("a", awaits(:lock("y")), holds: ["x"]), task("b", awaits(:lock("x")), holds: ["y"])]
}

// The test awaits one of the two deadlocked tasks.
pub fn joined_deadlock() -> List<Task> { deadlock() + [task("test", awaits(:end_of("a")))] }

pub fn deadlock_beside_workers() -> List<Task> { background_workers() + joined_deadlock() }

// Two unmarked workers, each of which awaits a job or its own signal to quit.
pub fn workers_awaiting_jobs() -> List<Task> {
  [1, 2].map(n => task("w{n}", :any_of([:message("jobs"), :wake_up("quit{n}")])))
}
