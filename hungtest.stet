// Explains why a concurrent test hung, from a snapshot of its tasks.

pub module

import ./causes { Group, find_groups }
import ./diagnosis
import ./snapshot
import ./waits { Waits }

pub type Snapshot = snapshot.Snapshot
pub type Task = snapshot.Task
pub type State = snapshot.State
pub type Condition = snapshot.Condition
pub type BadSnapshot = snapshot.BadSnapshot
pub type Diagnosis = diagnosis.Diagnosis
pub type Root = diagnosis.Root
pub type Cause = diagnosis.Cause
pub type Obstacle = diagnosis.Obstacle

// Finds the tasks that can never go on, and groups them by cause.
pub fn explain(hung: Snapshot) -> Diagnosis fails BadSnapshot {
  hung.validate()
  waits = Waits(hung)
  Diagnosis {
    roots: find_groups(waits).map(group => describe_root(waits, group)),
    stuck: waits.names(waits.stuck_tasks()),
    could_progress: waits.names(waits.progressing_tasks()),
  }
}

fn describe_root(waits: Waits, group: Group) -> Root {
  obstacles = describe_obstacles(waits, group.waiters)
  Root { cause: group.cause, tasks: waits.names(group.members), obstacles }
}

fn describe_obstacles(waits: Waits, waiters: Map<Size, List<Size>>) -> List<Obstacle> {
  waiters.entry_list().sorted_by(entry => entry.key).map(entry => Obstacle {
    condition: waits.condition(entry.key),
    waiters: waits.names(entry.value),
    blockers: waits.names(waits.blockers(entry.key)),
    abandoned_by: waits.names(waits.finished_providers(entry.key)),
  })
}
