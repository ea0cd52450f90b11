// Explains why a concurrent test hung, from a snapshot of its tasks.

pub module

import ./diagnosis
import ./snapshot
import ./waits { Waits }

pub type Snapshot = snapshot.Snapshot
pub type Task = snapshot.Task
pub type State = snapshot.State
pub type Condition = snapshot.Condition
pub type BadSnapshot = snapshot.BadSnapshot
pub type Diagnosis = diagnosis.Diagnosis

// Finds the tasks that can never go on.
pub fn explain(hung: Snapshot) -> Diagnosis fails BadSnapshot {
  hung.validate()
  waits = Waits(hung)
  var stuck = List<Text>(), could_progress = List<Text>()
  for number, task in waits.tasks {
    if task.state is :finished { continue }
    if waits.is_open[number] { could_progress.push(task.name) } else { stuck.push(task.name) }
  }

  Diagnosis { stuck, could_progress }
}
