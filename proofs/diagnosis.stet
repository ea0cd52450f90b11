// Carries what's known of the gates over to the snapshot's own terms.

part of diagnosis

// All that `explain` claims of its answer.
internal spec fn Diagnosis.is_true_of(self, hung: Snapshot) -> Bool {
  are_the_stuck(@stuck, hung.tasks, hung.ready)
    and are_the_others(@could_progress, @stuck, hung.tasks)
    and are_the_finished(@finished, hung.tasks)
    and (every name in @idle.tasks { @stuck.has(name) and is_marked(name, hung.tasks) })
    and leave_nothing_stuck(@roots, hung.tasks, hung.ready)
    and name_every_miss(@roots, hung, @stuck)
    and are_real_links(@backlog, @roots, @stuck, hung.tasks, hung.ready)
    and (every link: Link {
      if @steps.has(link, @stuck) { is_wait_on_stuck(link, hung.tasks, hung.ready, @stuck) }
    })
    and every root in @roots {
      is_stuck_by_itself(root, hung.tasks, hung.ready, @stuck) and has_evidence(root, hung)
    }
}

internal spec fn Diagnosis.calls_idle(self, name: Str) -> Bool { @idle.tasks.has(name) }

spec fn are_the_stuck(stuck: [Text], tasks: [Task], ready: [Condition]) -> Bool {
  stay_stuck(stuck, tasks, ready) and every names: List<Text> {
    if stay_stuck(names, tasks, ready) {
      every name in names { stuck.has(name) }
    }
  }
}

spec fn are_the_others(others: [Text], stuck: [Text], tasks: [Task]) -> Bool {
  every name: Text {
    others.has(name) == any task in tasks { task.name == name and might_run(task, stuck) }
  }
}

spec fn are_the_finished(finished: [Text], tasks: [Task]) -> Bool {
  every name: Text { finished.has(name) == has_finished(name, tasks) }
}

proof fn shut_tasks_are_stuck(waits: Waits, ready: [Condition], stuck: List<Text>, others: [Text]) {
  require waits.stand_for(ready), are_shut(stuck, waits.tasks, waits.is_open)
  require every name: Text {
    others.has(name) == any number, task in waits.tasks {
      task.name == name and waits.is_open[number] and task.state is not :finished
    }
  }

  claim are_the_stuck(stuck, waits.tasks, ready) and are_the_others(others, stuck, waits.tasks)
}

spec fn are_named(roots: [Root], groups: [Group], waits: Waits) -> Bool {
  roots.size == groups.size
    and every at, group in groups { waits.are_names(roots[at].tasks, group.members) }
}

proof fn roots_leave_nothing(waits: Waits, ready: [Condition], groups: [Group], roots: [Root]) {
  require waits.stand_for(ready), break_every_hold(groups, waits), are_named(roots, groups, waits)
  claim leave_nothing_stuck(roots, waits.tasks, ready)
}

spec fn describes(root: Root, group: Group, waits: Waits) -> Bool {
  root.cause == group.cause
    and waits.are_names(root.tasks, group.members)
    and root.obstacles.size == group.waiters.size
    and every obstacle in root.obstacles {
      any condition, _ in group.waiters {
        waits.tasks.size <= condition < waits.gates.size
          and obstacle.condition == waits.conditions[condition - waits.tasks.size]
      }
    }
}

spec fn has_obstacles(root: Root, group: Group, waits: Waits) -> Bool {
  every condition, _ in group.waiters {
    waits.tasks.size <= condition < waits.gates.size and any obstacle in root.obstacles {
      obstacle.condition == waits.conditions[condition - waits.tasks.size]
    }
  }
}

proof fn roots_name_every_miss(
  roots: [Root],
  groups: [Group],
  waits: Waits,
  history: History,
  hung: Snapshot,
  stuck: [Text],
) {
  require roots.size == groups.size,
    every at, group in groups {
      describes(roots[at], group, waits) and has_obstacles(roots[at], group, waits)
    }

  require have_every_miss(groups, waits, history), are_shut(stuck, waits.tasks, waits.is_open)
  require identical(waits.tasks, hung.tasks),
    waits.have_all_waits(),
    waits.judge_conditions(hung.ready)
  require every condition: Condition {
    every name: Text {
      history.shows(condition, name) == shows_missed(hung.history, condition, name)
    }
  }

  claim name_every_miss(roots, hung, stuck)

  prove every number, task in waits.tasks {
    every input in waits.gates[number].inputs {
      condition = waits.conditions[input - waits.tasks.size]
      if stuck.has(task.name) and is_missed_for_good(task, condition, hung) {
        is_called_missed(task.name, condition, roots)
      }
    }
  }
}

proof fn root_is_stuck_by_itself(
  root: Root,
  group: Group,
  waits: Waits,
  history: History,
  ready: [Condition],
  stuck: [Text],
) {
  require describes(root, group, waits), is_sound(group, waits, history)
  require waits.stand_for(ready), are_shut(stuck, waits.tasks, waits.is_open)
  claim is_stuck_by_itself(root, waits.tasks, ready, stuck)

  prove every number, task in waits.tasks { root.tasks.has(task.name) == group.members.has(number) }
}

proof fn root_has_evidence(
  root: Root,
  group: Group,
  waits: Waits,
  history: History,
  hung: Snapshot,
) {
  require describes(root, group, waits), is_sound(group, waits, history)
  require identical(waits.tasks, hung.tasks),
    waits.have_real_inputs(),
    waits.judge_conditions(hung.ready)
  require every condition: Condition {
    every name: Text {
      history.shows(condition, name) == shows_missed(hung.history, condition, name)
    }
  }

  claim has_evidence(root, hung)

  if root.cause is not :deadlock | :impossible_wait {
    prove every condition, _ in group.waiters {
      every task in group.members {
        waits.tasks.size <= condition < waits.gates.size
          and is_evident(
            root.cause == :missed_wake_up,
            waits.tasks[task].name,
            waits.conditions[condition - waits.tasks.size],
            hung,
          )
      }
    }
  }
}

internal proof fn true_in_any_order(found: Diagnosis, hung: Snapshot, sorted: Snapshot) {
  require are_reorderings(hung, sorted), found.is_true_of(sorted)
  claim found.is_true_of(hung)

  prove every names: List<Text> {
    stay_stuck(names, hung.tasks, hung.ready) == stay_stuck(names, sorted.tasks, sorted.ready)
  } by {
    same_stuck_tasks(hung, sorted, names)
  }

  prove every link: Link {
    is_real_wait(link, hung.tasks, hung.ready, found.stuck)
        == is_real_wait(link, sorted.tasks, sorted.ready, found.stuck)
      and is_wait_on_stuck(link, hung.tasks, hung.ready, found.stuck)
        == is_wait_on_stuck(link, sorted.tasks, sorted.ready, found.stuck)
  } by {
    same_real_waits(hung, sorted, link, found.stuck)
  }

  same_named_misses(hung, sorted, found.roots, found.stuck)
  prove every root in found.roots { has_evidence(root, hung) } by {
    same_evidence(hung, sorted, root)
  }
}
