// Why snapshots that differ only in order are the same once they're sorted.

part of snapshot

spec fn are_in_order(conditions: [Condition]) -> Bool {
  every at in 1..conditions.size { conditions[at - 1].sort_key() <= conditions[at].sort_key() }
}

spec fn is_task_in_order(task: Task) -> Bool {
  are_in_order(conditions_of(task))
    and are_in_order(task.could_signal)
    and every at in 1..task.holds.size { task.holds[at - 1] <= task.holds[at] }
}

pub spec fn is_in_order(snapshot: Snapshot) -> Bool {
  tasks = snapshot.tasks
  history = snapshot.history
  (every at in 1..tasks.size { tasks[at - 1].name <= tasks[at].name })
    and (every task in tasks { is_task_in_order(task) })
    and are_in_order(snapshot.ready)
    and history.sorted((x, y) => x.sort_key() < y.sort_key())
}

proof fn sorted_tasks_are_same(tasks: [Task], unsorted: [Task], sorted: [Task]) {
  require tasks.size == unsorted.size, every at, task in tasks { is_same_task(task, unsorted[at]) }
  require is_permutation(unsorted, sorted)
  claim are_same_tasks(tasks, sorted)

  prove tasks.map(task => task.name) == unsorted.map(task => task.name)

  permutation_map(unsorted, sorted, task => task.name)
}

proof fn conditions_have_one_order(a: [Condition], b: [Condition]) {
  require is_permutation(a, b), are_in_order(a), are_in_order(b)
  claim identical(a, b)

  permutation_sorted(a, b, (x, y) => x.sort_key() < y.sort_key())
}

proof fn task_has_one_order(a: Task, b: Task) {
  require is_same_task(a, b), is_task_in_order(a), is_task_in_order(b)
  claim identical(a, b)

  conditions_have_one_order(conditions_of(a), conditions_of(b))
  conditions_have_one_order(a.could_signal, b.could_signal)
  permutation_sorted(a.holds, b.holds, (x, y) => x < y)
}

pub proof fn snapshot_has_one_order(a: Snapshot, b: Snapshot) {
  require are_reorderings(a, b),
    is_in_order(a),
    is_in_order(b),
    a.tasks.all_distinct(task => task.name)
  claim identical(a, b)

  conditions_have_one_order(a.ready, b.ready)
  permutation_sorted(a.history, b.history, (x, y) => x.sort_key() < y.sort_key())
  permutation_sorted(
    a.tasks.map(task => task.name),
    b.tasks.map(task => task.name),
    (x, y) => x < y,
  )
  prove every at, task in a.tasks { identical(task, b.tasks[at]) } by {
    task_has_one_order(task, b.tasks[at])
  }
}

// Whether the tasks have this flaw, and none that comes before it by kind and then by name.
pub spec fn is_first_flaw(tasks: [Task], flaw: BadSnapshot) -> Bool {
  has_flaw(tasks, flaw) and every other: BadSnapshot {
    if has_flaw(tasks, other) { not comes_before(other, flaw) }
  }
}

spec fn comes_before(a: BadSnapshot, b: BadSnapshot) -> Bool {
  match b {
    :duplicate_task(name) => a is :duplicate_task(other) and other < name
    :unknown_task(name) => a is :duplicate_task(_) or (a is :unknown_task(other) and other < name)
    :cannot_be_signaled(condition) => if a is :cannot_be_signaled(other) {
      other.sort_key() < condition.sort_key()
    } else {
      true
    }
  }
}

proof fn same_flaws(a: [Task], b: [Task], flaw: BadSnapshot) {
  require are_same_tasks(a, b)
  claim has_flaw(a, flaw) == has_flaw(b, flaw)
}

pub proof fn one_flaw_is_first(a: [Task], b: [Task], first: BadSnapshot, second: BadSnapshot) {
  require are_same_tasks(a, b), is_first_flaw(a, first), is_first_flaw(b, second)
  claim first == second

  same_flaws(a, b, first)
}
