// Why nothing that promise.stet defines depends on the order of a snapshot's lists.

import ../backlog { Link }
import ../promise {
  has_evidence, is_evident, shows_missed, awaits, provides, is_real_wait, are_reorderings,
  are_same_tasks, are_valid, can_be_handed_over, conditions_of, has_part_in, is_same_task,
  lacks_conditions, might_be_met, might_run, is_missed_for_good, name_every_miss, stay_stuck,
  is_wait_on_stuck,
}
import ../roots { Root }
import ../snapshot { Condition, Event, Snapshot, Task }

proof fn same_task_chain(a: Task, b: Task, c: Task) {
  require is_same_task(a, b), is_same_task(b, c)
  claim is_same_task(a, c)
}

pub proof fn reordering_back(a: Snapshot, b: Snapshot) {
  require are_reorderings(a, b)
  claim are_reorderings(b, a)
}

pub proof fn reordering_chain(a: Snapshot, b: Snapshot, c: Snapshot) {
  require are_reorderings(a, b), are_reorderings(b, c)
  claim are_reorderings(a, c)

  prove every x in a.tasks {
    every y in b.tasks {
      every z in c.tasks {
        if is_same_task(x, y) and is_same_task(y, z) { is_same_task(x, z) }
      }
    }
  } by {
    same_task_chain(x, y, z)
  }
}

pub proof fn same_validity(a: [Task], b: [Task]) {
  require are_same_tasks(a, b), are_valid(a)
  claim are_valid(b)

  permutation_distinct(a.map(task => task.name), b.map(task => task.name), name => name)
}

pub proof fn same_prospects(a: Snapshot, b: Snapshot, condition: Condition, names: [Text]) {
  require are_reorderings(a, b)
  claim might_be_met(condition, a.tasks, a.ready, names)
    == might_be_met(condition, b.tasks, b.ready, names)

  prove can_be_handed_over(condition, a.tasks) == can_be_handed_over(condition, b.tasks)
  prove every x in a.tasks {
    every y in b.tasks {
      if is_same_task(x, y) {
        has_part_in(x, condition) == has_part_in(y, condition)
          and might_run(x, names) == might_run(y, names)
      }
    }
  }
}

proof fn same_lack(a: Snapshot, b: Snapshot, x: Task, y: Task, names: [Text]) {
  require are_reorderings(a, b), is_same_task(x, y)
  claim lacks_conditions(x, a.tasks, a.ready, names) == lacks_conditions(y, b.tasks, b.ready, names)

  prove every each in conditions_of(x) {
    might_be_met(each, a.tasks, a.ready, names) == might_be_met(each, b.tasks, b.ready, names)
  } by {
    same_prospects(a, b, each, names)
  }
}

pub proof fn same_stuck_tasks(a: Snapshot, b: Snapshot, names: [Text]) {
  require are_reorderings(a, b)
  claim stay_stuck(names, a.tasks, a.ready) == stay_stuck(names, b.tasks, b.ready)

  prove every x in a.tasks {
    every y in b.tasks {
      if is_same_task(x, y) {
        lacks_conditions(x, a.tasks, a.ready, names) == lacks_conditions(y, b.tasks, b.ready, names)
      }
    }
  } by {
    same_lack(a, b, x, y, names)
  }
}

proof fn same_roles(a: [Task], b: [Task], condition: Condition, name: Str) {
  require are_same_tasks(a, b)
  claim awaits(name, condition, a) == awaits(name, condition, b)
  claim provides(name, condition, a) == provides(name, condition, b)

  prove every x in a {
    every y in b {
      if is_same_task(x, y) {
        has_part_in(x, condition) == has_part_in(y, condition)
          and conditions_of(x).has(condition) == conditions_of(y).has(condition)
      }
    }
  }
}

pub proof fn same_real_waits(a: Snapshot, b: Snapshot, link: Link, stuck: [Text]) {
  require are_reorderings(a, b)
  claim is_real_wait(link, a.tasks, a.ready, stuck) == is_real_wait(link, b.tasks, b.ready, stuck)
  claim is_wait_on_stuck(link, a.tasks, a.ready, stuck)
    == is_wait_on_stuck(link, b.tasks, b.ready, stuck)

  same_prospects(a, b, link.condition, stuck)
  same_roles(a.tasks, b.tasks, link.condition, link.task)
  same_roles(a.tasks, b.tasks, link.condition, link.blocker)
}

proof fn same_misses(a: [Event], b: [Event], condition: Condition, name: Str) {
  require is_permutation(a, b)
  claim shows_missed(a, condition, name) == shows_missed(b, condition, name)
}

pub proof fn same_evidence(a: Snapshot, b: Snapshot, root: Root) {
  require are_reorderings(a, b), has_evidence(root, b)
  claim has_evidence(root, a)

  prove every obstacle in root.obstacles {
    every name in root.tasks {
      is_missed = root.cause == :missed_wake_up
      is_evident(is_missed, name, obstacle.condition, a)
        == is_evident(is_missed, name, obstacle.condition, b)
    }
  } by {
    same_roles(a.tasks, b.tasks, obstacle.condition, name)
    same_misses(a.history, b.history, obstacle.condition, name)
    same_prospects(a, b, obstacle.condition, [])
  }
}

pub proof fn same_named_misses(a: Snapshot, b: Snapshot, roots: [Root], stuck: [Text]) {
  require are_reorderings(a, b), name_every_miss(roots, b, stuck)
  claim name_every_miss(roots, a, stuck)

  prove every x in a.tasks {
    every y in b.tasks {
      every condition in conditions_of(x) {
        if is_same_task(x, y) and is_missed_for_good(x, condition, a) {
          conditions_of(y).has(condition) and is_missed_for_good(y, condition, b)
        }
      }
    }
  } by {
    same_misses(a.history, b.history, condition, x.name)
    same_prospects(a, b, condition, [])
  }
}
