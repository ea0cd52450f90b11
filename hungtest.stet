// Explains why a concurrent test hung, from a snapshot of its tasks.

pub module

import ./backlog
import ./causes
import ./diagnosis
import ./history { History }
import ./snapshot
import ./waits { Waits }
import ./report

pub type Limit = report.Limit

pub type Snapshot = snapshot.Snapshot
pub type Task = snapshot.Task
pub type State = snapshot.State
pub type Condition = snapshot.Condition
pub type Event = snapshot.Event
pub type Action = snapshot.Action
pub type BadSnapshot = snapshot.BadSnapshot
pub type Diagnosis = diagnosis.Diagnosis
pub type Root = diagnosis.Root
pub type Cause = causes.Cause
pub type Obstacle = diagnosis.Obstacle
pub type Link = backlog.Link

// Finds the tasks that can never go on, and groups them by cause.
pub fn explain(hung: Snapshot) -> Diagnosis fails BadSnapshot {
  hung.validate()
  Diagnosis.of(Waits(hung), History(hung.history))
}
