// What the owner of a hung test gets back. Lists of names are sorted.

import ./snapshot { Condition }

pub table Cause     | title: Str {
  // The tasks wait for each other, and would stay stuck even if every other task could run.
  deadlock          | "Deadlock"
  // Nobody is left to send on a channel, or to receive from it.
  abandoned_channel | "Abandoned channel"
  // A task finished with a lock, or nobody is left to give back a permit.
  abandoned_lock    | "Abandoned lock"
  // Nobody is left to signal a wake-up.
  abandoned_wake_up | "Abandoned wake-up"
  // A task needs more conditions than it lists, as when it awaits any of none.
  impossible_wait   | "Impossible wait"
}

// A condition that will never be met, and the tasks on each side of it.
pub data Obstacle {
  condition: Condition,
  // The tasks in the root group that await it.
  waiters: List<Text>,
  // The stuck tasks that hold it or could signal it, or whose end it is.
  blockers: List<Text>,
  // The finished tasks that hold it or could have signaled it.
  abandoned_by: List<Text>,
}

// One thing to fix, and the tasks that it stops directly. A task with two problems is in two
// groups.
pub data Root { cause: Cause, tasks: List<Text>, obstacles: List<Obstacle> }

pub data Diagnosis {
  // These are in order of their causes, and then of their tasks.
  roots: List<Root>,
  // These can never go on, whatever the other tasks do.
  stuck: List<Text>,
  // These are the other unfinished tasks. The snapshot doesn't rule out their going on.
  could_progress: List<Text>,
}
