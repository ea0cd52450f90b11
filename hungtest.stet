// Explains why a concurrent test hung, from a snapshot of its tasks.

pub module

import ./answer
import ./backlog
import ./causes
import ./diagnosis
import ./problems
import ./promise {
  are_valid, has_evidence, has_flaw, is_called_missed, is_marked, is_stuck_by_itself,
  lacks_conditions, leave_nothing_stuck, might_run, name_every_miss, stay_stuck,
  was_sent_since_waking,
}
import ./proofs/reordering { same_validity }
import ./report
import ./roots
import ./snapshot

pub type Snapshot = snapshot.Snapshot
pub type Task = snapshot.Task
pub type State = snapshot.State
pub type Condition = snapshot.Condition
pub type Event = snapshot.Event
pub type Action = snapshot.Action
pub type BadSnapshot = snapshot.BadSnapshot

pub type Diagnosis = diagnosis.Diagnosis
pub type Root = roots.Root
pub type Cause = causes.Cause
pub type Obstacle = roots.Obstacle
pub type Problem = problems.Problem
pub type Link = backlog.Link
pub type Limit = report.Limit

pub type Answer = answer.Answer
pub type Status = answer.Status
pub type UnknownTask = answer.UnknownTask

// Finds the tasks that can never go on, and groups them by cause.
pub fn explain(hung: Snapshot) -> Diagnosis fails BadSnapshot {
  claim succeeds == are_valid(hung.tasks)
  claim if fails flaw { has_flaw(hung.tasks, flaw) }
  claim if succeeds {
    every name in result.stuck {
      any task in hung.tasks { task.name == name }
    }
  }

  // A task is never called stuck while enough of its conditions could still be met.
  claim if succeeds {
    every task in hung.tasks {
      if result.stuck.has(task.name) {
        lacks_conditions(task, hung.tasks, hung.ready, result.stuck)
      }
    }
  }

  // Every task that can never go on is called stuck.
  claim if succeeds {
    every names: List<Text> {
      if stay_stuck(names, hung.tasks, hung.ready) {
        every name in names { result.stuck.has(name) }
      }
    }
  }

  // The other unfinished tasks are said to be able to progress.
  claim if succeeds {
    every name: Text {
      result.could_progress.has(name)
        == any task in hung.tasks { task.name == name and might_run(task, result.stuck) }
    }
  }

  // Setting the roots' tasks going leaves nothing stuck. That ends all their waits, so it doesn't
  // show that each of a task's problems is named. tests/mending.tests checks that.
  claim if succeeds { leave_nothing_stuck(result.roots, hung.tasks, hung.ready) }

  // No group but a missed wake-up could be freed by the tasks outside it.
  claim if succeeds {
    every root in result.roots {
      is_stuck_by_itself(root, hung.tasks, hung.ready, result.stuck)
    }
  }

  // Nothing is called missed unless the history shows it, or abandoned while it could be provided.
  claim if succeeds {
    every root in result.roots { has_evidence(root, hung) }
  }

  // No task is said to have missed a wake-up that wasn't sent again after it last received it.
  claim if succeeds {
    every name: Text {
      every condition: Condition {
        if is_called_missed(name, condition, result.roots) {
          was_sent_since_waking(name, condition, hung.history)
        }
      }
    }
  }

  // A miss that nothing can make good is never hidden, whatever else its task awaits.
  claim if succeeds { name_every_miss(result.roots, hung, result.stuck) }

  // A task is never called idle unless it's stuck, and is marked as a background task.
  claim if succeeds {
    every name: Text {
      if result.calls_idle(name) { result.stuck.has(name) and is_marked(name, hung.tasks) }
    }
  }

  // proved.stet builds on this, to show that every stuck task is in a root group or behind one.
  claim if succeeds { result.is_true_of(hung) }

  hung.validate()
  sorted = hung.in_order()
  proof same_validity(hung.tasks, sorted.tasks)
  spec diagnosed = sorted
  found = Diagnosis.of(sorted)
  proof diagnosis.true_in_any_order(found, hung, diagnosed)
  found
}
