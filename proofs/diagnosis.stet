// Carries what's known of the gates over to the snapshot's own terms.

part of diagnosis

// All that `explain` claims of its answer.
internal spec fn Diagnosis.is_true_of(self, hung: Snapshot) -> Bool {
  are_the_stuck(@stuck, hung.tasks, hung.ready)
    and are_the_others(@could_progress, @stuck, hung.tasks)
    and leave_nothing_stuck(@roots, hung.tasks, hung.ready)
    and are_real_links(@backlog, @roots, @stuck, hung.tasks, hung.ready)
}

spec fn are_the_stuck(stuck: [Text], tasks: [Task], ready: [Condition]) -> Bool {
  stay_stuck(stuck, tasks, ready) and every names: List<Text> {
    if stay_stuck(names, tasks, ready) {
      every name in names { stuck.has(name) }
    }
  }
}

spec fn are_the_others(others: [Text], stuck: [Text], tasks: [Task]) -> Bool {
  every name: Text {
    others.has(name) == any task in tasks { task.name == name and might_run(task, stuck) }
  }
}

proof fn shut_tasks_are_stuck(waits: Waits, ready: [Condition], stuck: List<Text>, others: [Text]) {
  require waits.stand_for(ready), are_shut(stuck, waits.tasks, waits.is_open)
  require every name: Text {
    others.has(name) == any number, task in waits.tasks {
      task.name == name and waits.is_open[number] and task.state is not :finished
    }
  }

  claim are_the_stuck(stuck, waits.tasks, ready) and are_the_others(others, stuck, waits.tasks)
}

spec fn are_named(roots: [Root], groups: [Group], waits: Waits) -> Bool {
  roots.size == groups.size
    and every at, group in groups { waits.are_names(roots[at].tasks, group.members) }
}

proof fn roots_leave_nothing(waits: Waits, ready: [Condition], groups: [Group], roots: [Root]) {
  require waits.stand_for(ready), break_every_hold(groups, waits), are_named(roots, groups, waits)
  claim leave_nothing_stuck(roots, waits.tasks, ready)
}

internal proof fn true_in_any_order(found: Diagnosis, hung: Snapshot, sorted: Snapshot) {
  require are_reorderings(hung, sorted), found.is_true_of(sorted)
  claim found.is_true_of(hung)

  prove every names: List<Text> {
    stay_stuck(names, hung.tasks, hung.ready) == stay_stuck(names, sorted.tasks, sorted.ready)
  } by {
    same_stuck_tasks(hung, sorted, names)
  }

  prove every link: Link {
    is_real_wait(link, hung.tasks, hung.ready, found.stuck)
      == is_real_wait(link, sorted.tasks, sorted.ready, found.stuck)
  } by {
    same_real_waits(hung, sorted, link, found.stuck)
  }
}
