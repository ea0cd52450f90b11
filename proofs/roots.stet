// Carries what's known of the groups over to the roots, in the snapshot's own terms.

part of roots

pub proof fn roots_are_true(
  roots: [Root],
  groups: [Group],
  waits: Waits,
  history: History,
  hung: Snapshot,
  stuck: [Text],
) {
  require roots.size == groups.size,
    every at, group in groups {
      describes(roots[at], group, waits) and has_obstacles(roots[at], group, waits)
    }

  require break_every_hold(groups, waits), have_every_miss(groups, waits, history)
  require every group in groups { is_sound(group, waits, history) }
  require identical(waits.tasks, hung.tasks), are_shut(stuck, waits.tasks, waits.is_open)
  require waits.stand_for(hung.ready), waits.judge_conditions(hung.ready)
  require waits.have_real_inputs(), waits.have_all_waits()
  require every condition: Condition {
    every name: Text {
      history.shows(condition, name) == shows_missed(hung.history, condition, name)
    }
  }

  claim leave_nothing_stuck(roots, hung.tasks, hung.ready) and name_every_miss(roots, hung, stuck)
  claim every root in roots {
    is_stuck_by_itself(root, hung.tasks, hung.ready, stuck) and has_evidence(root, hung)
  }

  roots_leave_nothing(waits, hung.ready, groups, roots)
  roots_name_every_miss(roots, groups, waits, history, hung, stuck)
  prove every at, root in roots {
    is_stuck_by_itself(root, hung.tasks, hung.ready, stuck) and has_evidence(root, hung)
  } by {
    root_is_stuck_by_itself(root, groups[at], waits, history, hung.ready, stuck)
    root_has_evidence(root, groups[at], waits, history, hung)
  }
}

pub spec fn are_named(roots: [Root], groups: [Group], waits: Waits) -> Bool {
  roots.size == groups.size
    and every at, group in groups { waits.are_names(roots[at].tasks, group.members) }
}

proof fn roots_leave_nothing(waits: Waits, ready: [Condition], groups: [Group], roots: [Root]) {
  require waits.stand_for(ready), break_every_hold(groups, waits), are_named(roots, groups, waits)
  claim leave_nothing_stuck(roots, waits.tasks, ready)
}

spec fn describes(root: Root, group: Group, waits: Waits) -> Bool {
  root.cause == group.cause
    and waits.are_names(root.tasks, group.members)
    and root.obstacles.size == group.waiters.size
    and every obstacle in root.obstacles {
      any condition, _ in group.waiters {
        waits.tasks.size <= condition < waits.gates.size
          and obstacle.condition == waits.conditions[condition - waits.tasks.size]
      }
    }
}

spec fn has_obstacles(root: Root, group: Group, waits: Waits) -> Bool {
  every condition, _ in group.waiters {
    waits.tasks.size <= condition < waits.gates.size and any obstacle in root.obstacles {
      obstacle.condition == waits.conditions[condition - waits.tasks.size]
    }
  }
}

proof fn roots_name_every_miss(
  roots: [Root],
  groups: [Group],
  waits: Waits,
  history: History,
  hung: Snapshot,
  stuck: [Text],
) {
  require roots.size == groups.size,
    every at, group in groups {
      describes(roots[at], group, waits) and has_obstacles(roots[at], group, waits)
    }

  require have_every_miss(groups, waits, history), are_shut(stuck, waits.tasks, waits.is_open)
  require identical(waits.tasks, hung.tasks),
    waits.have_all_waits(),
    waits.judge_conditions(hung.ready)
  require every condition: Condition {
    every name: Text {
      history.shows(condition, name) == shows_missed(hung.history, condition, name)
    }
  }

  claim name_every_miss(roots, hung, stuck)

  prove every number, task in waits.tasks {
    every input in waits.gates[number].inputs {
      condition = waits.conditions[input - waits.tasks.size]
      if stuck.has(task.name) and is_missed_for_good(task, condition, hung) {
        is_called_missed(task.name, condition, roots)
      }
    }
  }
}

proof fn root_is_stuck_by_itself(
  root: Root,
  group: Group,
  waits: Waits,
  history: History,
  ready: [Condition],
  stuck: [Text],
) {
  require describes(root, group, waits), is_sound(group, waits, history)
  require waits.stand_for(ready), are_shut(stuck, waits.tasks, waits.is_open)
  claim is_stuck_by_itself(root, waits.tasks, ready, stuck)

  prove every number, task in waits.tasks { root.tasks.has(task.name) == group.members.has(number) }
}

proof fn root_has_evidence(
  root: Root,
  group: Group,
  waits: Waits,
  history: History,
  hung: Snapshot,
) {
  require describes(root, group, waits), is_sound(group, waits, history)
  require identical(waits.tasks, hung.tasks),
    waits.have_real_inputs(),
    waits.judge_conditions(hung.ready)
  require every condition: Condition {
    every name: Text {
      history.shows(condition, name) == shows_missed(hung.history, condition, name)
    }
  }

  claim has_evidence(root, hung)

  if root.cause is not :deadlock | :impossible_wait {
    prove every condition, _ in group.waiters {
      every task in group.members {
        waits.tasks.size <= condition < waits.gates.size
          and is_evident(
            root.cause == :missed_wake_up,
            waits.tasks[task].name,
            waits.conditions[condition - waits.tasks.size],
            hung,
          )
      }
    }
  }
}
