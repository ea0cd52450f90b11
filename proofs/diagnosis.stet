// Carries what's known of the gates over to the snapshot's own terms.

part of diagnosis

// All that `explain` claims of its answer.
internal spec fn Diagnosis.is_true_of(self, hung: Snapshot) -> Bool {
  are_the_stuck(@stuck, hung.tasks, hung.ready)
    and are_the_others(@could_progress, @stuck, hung.tasks)
    and are_the_finished(@finished, hung.tasks)
    and (every name in @idle.tasks { @stuck.has(name) and is_marked(name, hung.tasks) })
    and leave_nothing_stuck(@roots, hung.tasks, hung.ready)
    and name_every_miss(@roots, hung, @stuck)
    and are_real_links(@backlog, @roots, @stuck, hung.tasks, hung.ready)
    and (every link: Link {
      if @steps.has(link, @stuck) { is_wait_on_stuck(link, hung.tasks, hung.ready, @stuck) }
    })
    and every root in @roots {
      is_stuck_by_itself(root, hung.tasks, hung.ready, @stuck) and has_evidence(root, hung)
    }
}

internal spec fn Diagnosis.calls_idle(self, name: Str) -> Bool { @idle.tasks.has(name) }

spec fn are_the_stuck(stuck: [Text], tasks: [Task], ready: [Condition]) -> Bool {
  stay_stuck(stuck, tasks, ready) and every names: List<Text> {
    if stay_stuck(names, tasks, ready) {
      every name in names { stuck.has(name) }
    }
  }
}

spec fn are_the_others(others: [Text], stuck: [Text], tasks: [Task]) -> Bool {
  every name: Text {
    others.has(name) == any task in tasks { task.name == name and might_run(task, stuck) }
  }
}

spec fn are_the_finished(finished: [Text], tasks: [Task]) -> Bool {
  every name: Text { finished.has(name) == has_finished(name, tasks) }
}

proof fn shut_tasks_are_stuck(waits: Waits, ready: [Condition], stuck: List<Text>, others: [Text]) {
  require waits.stand_for(ready), are_shut(stuck, waits.tasks, waits.is_open)
  require every name: Text {
    others.has(name) == any number, task in waits.tasks {
      task.name == name and waits.is_open[number] and task.state is not :finished
    }
  }

  claim are_the_stuck(stuck, waits.tasks, ready) and are_the_others(others, stuck, waits.tasks)
}

internal proof fn true_in_any_order(found: Diagnosis, hung: Snapshot, sorted: Snapshot) {
  require are_reorderings(hung, sorted), found.is_true_of(sorted)
  claim found.is_true_of(hung)

  prove every names: List<Text> {
    stay_stuck(names, hung.tasks, hung.ready) == stay_stuck(names, sorted.tasks, sorted.ready)
  } by {
    same_stuck_tasks(hung, sorted, names)
  }

  prove every link: Link {
    is_real_wait(link, hung.tasks, hung.ready, found.stuck)
        == is_real_wait(link, sorted.tasks, sorted.ready, found.stuck)
      and is_wait_on_stuck(link, hung.tasks, hung.ready, found.stuck)
        == is_wait_on_stuck(link, sorted.tasks, sorted.ready, found.stuck)
  } by {
    same_real_waits(hung, sorted, link, found.stuck)
  }

  same_named_misses(hung, sorted, found.roots, found.stuck)
  prove every root in found.roots { has_evidence(root, hung) } by {
    same_evidence(hung, sorted, root)
  }
}

// Whether these are chains from the root, and no task that has a link to one of theirs is left out.
internal spec fn Diagnosis.are_behind(self, links: [Link], root: Root) -> Bool {
  lead_to(links, root.tasks) and (every link in links { @backlog.has(link) }) and every link: Link {
    if @backlog.has(link) and (root.tasks.has(link.blocker) or is_listed(link.blocker, links)) {
      is_listed(link.task, links)
    }
  }
}

internal proof fn all_are_listed(found: Diagnosis, chains: [List<Link>]) {
  require chains.size == found.roots.size
  require every at, root in found.roots { found.are_behind(chains[at], root) }
  claim every name in found.stuck {
    is_blamed(name, found.roots) or any links in chains { is_listed(name, links) }
  }

  spec names = found.stuck.filter(
    name => is_blamed(name, found.roots) or any links in chains { is_listed(name, links) }
  )
  prove is_closed(names, found.backlog, found.roots, found.stuck)
}
