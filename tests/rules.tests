// The rules in NOTES.md, on random snapshots.

import hungtest { Cause, Link, Root, Snapshot, explain }
import ./model
import ./samples { samples, shuffled, small_samples }

test "the stuck tasks are those that no order of releases reaches" (seed: u64) {
  for snapshot in samples(seed) {
    found = explain(snapshot)
    expect found.stuck == model.stuck_despite(snapshot, [])
    expect (found.stuck + found.could_progress).sorted() == model.unfinished(snapshot)
  }
}

test "setting the root groups going leaves nothing stuck" (seed: u64) {
  for snapshot in samples(seed) {
    found = explain(snapshot)
    blamed = found.roots.flat_map(root => copy root.tasks)
    expect blamed.all(name => found.stuck.has(name))
    expect model.stuck_despite(snapshot, blamed).is_empty()
  }
}

test "the deadlocks are the largest sets of tasks that hold each other up" (seed: u64) {
  for snapshot in samples(seed) {
    deadlocks = explain(snapshot).roots.filter(root => root.cause == :deadlock)
    expected =
      model.cycles(snapshot).filter(cycle => not model.is_broken_by_missed(snapshot, cycle))
    expect deadlocks.map(root => root.tasks) == expected
  }
}

test "the model's quick search for cycles agrees with trying every set" (seed: u64) {
  for snapshot in small_samples(seed) {
    expect model.cycles(snapshot) == model.cycles_by_trying_every_set(snapshot)
  }
}

test "a task is blamed just for what it can't do without, or missed for good" (seed: u64) {
  for snapshot in samples(seed) {
    roots = explain(snapshot).roots
    faults = model.faults(snapshot)
    for task in snapshot.tasks {
      own = roots.filter(root => root.tasks.has(task.name))
      expect own.any(root => root.cause == :impossible_wait) == model.is_impossible(task)

      expected =
        faults.filter(fault => fault.task == task.name).map(each => (each.cause, each.condition))
      blamed = own
        .filter(root => root.cause is not :deadlock | :impossible_wait)
        .flat_map(root => root.obstacles.map(obstacle => (root.cause, obstacle.condition)))
      expect blamed.size == expected.size and Set.of(blamed) == Set.of(expected)
    }
  }
}

test "conditions share a group just when they stop the same tasks for the same cause" (seed: u64) {
  for snapshot in samples(seed) {
    groups = explain(snapshot).roots
      .filter(root => root.cause is not :deadlock | :impossible_wait)
      .map(root => (root.cause, root.tasks, Set.of(root.obstacles.map(each => each.condition))))
    expected = model.fault_groups(snapshot)
    expect groups.size == expected.size and expected.all(group => groups.has(group))
  }
}

test "a deadlock or an impossible wait lists each unmet condition of its tasks" (seed: u64) {
  for snapshot in samples(seed) {
    found = explain(snapshot)
    for root in found.roots.filter(root => root.cause is :deadlock | :impossible_wait) {
      awaited = root.tasks.flat_map(name => model.conditions_of(model.named(snapshot, name)))
      unmet =
        Set.of(awaited.filter(each => not model.can_be_met(snapshot, each, found.could_progress)))
      expect root.obstacles.size == unmet.size
      expect Set.of(root.obstacles.map(obstacle => obstacle.condition)) == unmet
      expect root.cause == :deadlock or root.tasks.size == 1
    }
  }
}

test "the roots come in order of their causes and tasks, and names are sorted" (seed: u64) {
  for snapshot in samples(seed) {
    found = explain(snapshot)
    expect found.roots.map(root => (Int(root.cause), root.tasks)).is_sorted()
    expect found.could_progress.is_sorted() and found.roots.all(root => root.tasks.is_sorted())
  }
}

test "an obstacle is never met, and names the tasks on each side of it" (seed: u64) {
  for snapshot in samples(seed) {
    found = explain(snapshot)
    for root in found.roots {
      for obstacle in root.obstacles {
        condition = obstacle.condition
        expect not model.can_be_met(snapshot, condition, found.could_progress)
        expect obstacle.waiters == root.tasks.filter(
          name => model.conditions_of(model.named(snapshot, name)).has(condition)
        )

        involved = snapshot.tasks.filter(task => model.has_part_in(task, condition))
        finished = involved.filter(task => task.state == :finished)
        expect obstacle.abandoned_by == finished.map(task => task.name).sorted()
        expect obstacle.blockers
          == found.stuck.filter(name => involved.any(task => task.name == name))
      }
    }
  }
}

test "every stuck task is in a root group or behind one, and not both" (seed: u64) {
  for snapshot in samples(seed) {
    found = explain(snapshot)
    blamed = found.roots.flat_map(root => copy root.tasks)
    behind = found.roots.flat_map(root => found.behind(root).map(link => link.task))
    for name in found.stuck { expect blamed.has(name) != behind.has(name) }
  }
}

test "the chains behind a root are real waits, and leave nobody out" (seed: u64) {
  for snapshot in samples(seed) {
    found = explain(snapshot)
    bystanders = found.stuck.filter(name => not found.roots.any(root => root.tasks.has(name)))
    for root in found.roots {
      var reached = copy root.tasks
      for link in found.behind(root) {
        expect bystanders.has(link.task)
          and not reached.has(link.task)
          and reached.has(link.blocker)
        expect model.conditions_of(model.named(snapshot, link.task)).has(link.condition)
        expect model.has_part_in(model.named(snapshot, link.blocker), link.condition)
        expect not model.can_be_met(snapshot, link.condition, found.could_progress)
        expect not model.is_abandoned(snapshot, link.condition)
        reached.push(link.task)
      }

      for name in bystanders.filter(name => not reached.has(name)) {
        expect not reached.any(other => model.waits_on(snapshot, name, other, found.could_progress))
      }
    }
  }
}

test "each chain behind a root is the shortest, and the nearest tasks come first" (seed: u64) {
  for snapshot in samples(seed) {
    found = explain(snapshot)
    bystanders = found.stuck.filter(name => not found.roots.any(root => root.tasks.has(name)))
    for root in found.roots {
      lengths = chain_lengths(root, found.behind(root))
      expect lengths == model.distances(snapshot, root.tasks, bystanders, found.could_progress)
      expect lengths.values().is_sorted()
    }
  }
}

// How many links lead from each task to the root, in the order that they're listed.
fn chain_lengths(root: Root, links: [Link]) -> Map<Text, Int> {
  var lengths = Map.of(root.tasks, name => (name, 0))
  for link in links { lengths[link.task] = lengths[link.blocker] + 1 }
  lengths
}

test "a root has just the signals of its obstacles, oldest first" (seed: u64) {
  for snapshot in samples(seed) {
    for root in explain(snapshot).roots {
      relevant = snapshot.history.filter(event => {
        event.action != :received and root.obstacles.any(each => each.condition == event.condition)
      })

      expect root.signals.size == relevant.size and Set.of(root.signals) == Set.of(relevant)
      expect root.signals.map(signal => signal.at).is_sorted()
    }
  }
}

test "a wake-up is called missed just when the history shows that it was" (seed: u64) {
  for snapshot in samples(seed) {
    for root in explain(snapshot).roots {
      if root.cause is not :missed_wake_up | :abandoned_wake_up { continue }
      for obstacle in root.obstacles {
        for name in obstacle.waiters {
          expect model.has_missed(snapshot, name, obstacle.condition)
            == (root.cause == :missed_wake_up)
        }
      }
    }
  }
}

test "no task has missed a wake-up that it has received since the latest signal" (seed: u64) {
  for snapshot in samples(seed) {
    for root in explain(snapshot).roots.filter(root => root.cause == :missed_wake_up) {
      for obstacle in root.obstacles {
        latest = root.signals.last_where(signal => signal.condition == obstacle.condition)
          else panic("a missed wake-up has been signaled")
        expect not snapshot.history.any(event => {
          event.action == :received
            and event.condition == obstacle.condition
            and root.tasks.has(event.task)
            and event.at >= latest.at
        })
      }
    }
  }
}

test "the order of the snapshot never changes the diagnosis" (seed: u64, order: u64) {
  for snapshot in samples(seed) {
    expect explain(shuffled(snapshot, order)) == explain(snapshot)
  }
}

// Whether a task is blamed for a miss that it could do without, and is in no cycle.
fn has_missed_alternative(snapshot: Snapshot) -> Bool {
  explain(snapshot).roots.any(
    root => root.cause == :missed_wake_up and root.tasks.any(name => {
      not model.is_stranded(snapshot, model.named(snapshot, name))
        and not model.cycles(snapshot).any(cycle => cycle.has(name))
    })
  )
}

test "the samples have all that the tests of roots and their chains are about" {
  snapshots =
    List.filled_by(30, seed => samples(u64(seed))).flat_map(some_samples => copy some_samples)
  diagnoses = snapshots.map(snapshot => explain(snapshot))
  roots = diagnoses.flat_map(found => copy found.roots)
  expect snapshots.any(snapshot => snapshot.tasks.size > 20)
  expect snapshots.any(snapshot => snapshot.tasks.any(task => Set.of(task.holds).size == 3))
  expect Cause.all.all(cause => roots.any(root => root.cause == cause and root.obstacles.size > 1))
  expect snapshots.count(has_missed_alternative) > 10
  expect roots.any(root => root.cause == :deadlock and root.tasks.size > 6)
  expect diagnoses.any(found => found.roots.count(root => root.cause == :deadlock) > 2)
  expect diagnoses.any(found => found.roots.any(root => found.behind(root).size > 6))
  expect diagnoses.any(found => {
    found.roots.any(root => chain_lengths(root, found.behind(root)).values().has(5))
  })
}
