// What happens when the owner acts on a diagnosis. This knows nothing of how roots are chosen.

import hungtest { Condition, Root, Snapshot, Task, explain }
import ./model
import ./samples { samples, samples_with_culprits }

test "mending just what the roots name leaves nothing stuck" (seed: u64) {
  for snapshot in samples(seed) {
    var mended = copy snapshot
    for root in explain(snapshot).roots { mend(edit mended, root) }
    expect model.stuck_despite(mended, []).is_empty()
  }
}

test "mending just the problems given for a stuck task frees it" (seed: u64) {
  for snapshot in samples_with_culprits(seed) {
    found = explain(snapshot)
    for name in found.stuck {
      var mended = copy snapshot
      for problem in found.why(name).problems {
        for root in problem.roots { mend(edit mended, root) }
      }

      expect not model.stuck_despite(mended, []).has(name)
    }
  }
}

// A deadlock or an impossible wait has no one remedy, so its tasks are set going. The tasks of any
// other root get only what was abandoned or missed, and keep the rest of their waits.
fn mend(edit snapshot: Snapshot, root: Root) {
  for edit task in snapshot.tasks {
    if root.cause is :deadlock | :impossible_wait {
      // It still makes the sends and receives that it was waiting to, since others may need them.
      if root.tasks.has(task.name) { task.state = :at_least(0, model.conditions_of(task)) }
      continue
    }

    for obstacle in root.obstacles {
      if obstacle.condition is :lock(lock) {
        if obstacle.abandoned_by.has(task.name) { task.holds.retain(held => held != lock) }
      } else if obstacle.waiters.has(task.name) {
        deliver(edit task, obstacle.condition)
      }
    }
  }
}

fn deliver(edit task: Task, condition: Condition) {
  match edit task.state {
    :running | :finished => {}
    :all_of(list) | :any_of(list) | :at_least(_, list) => for edit each in list {
      if each == condition { each = :lock("held by nobody") }
    }
  }
}
