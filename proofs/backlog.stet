// Why every stuck task is in a root group or has a chain of real waits to one.
//
// Setting the tasks that the chains reach going would help no other task, or it would have a link
// too. So the others would keep each other stuck, which can't be unless one is in a root group.

part of backlog

pub spec fn are_real_links(
  backlog: Backlog,
  roots: [Root],
  stuck: [Text],
  tasks: [Task],
  ready: [Condition],
) -> Bool {
  every link: Link {
    if backlog.has(link) {
      is_real_wait(link, tasks, ready, stuck) and not is_blamed(link.task, roots)
    }
  }
}

// Whether following the links from the roots' tasks reaches every stuck task.
pub spec fn chains_reach_all(backlog: Backlog, roots: [Root], stuck: [Text]) -> Bool {
  every names: List<Text> {
    if is_closed(names, backlog, roots, stuck) {
      every name in stuck { names.has(name) }
    }
  }
}

// Whether the names include each stuck task that's in a root, or that has a link to one of them.
pub spec fn is_closed(names: [Text], backlog: Backlog, roots: [Root], stuck: [Text]) -> Bool {
  (every name in stuck {
    if is_blamed(name, roots) { names.has(name) }
  })
    and every link: Link {
      if backlog.has(link) and names.has(link.blocker) and stuck.has(link.task) {
        names.has(link.task)
      }
    }
}

spec fn is_bystander(task: Size, waits: Waits, groups: [Group]) -> Bool {
  task < waits.tasks.size
    and not waits.is_open[task]
    and not any group in groups { group.members.has(task) }
}

// Whether the link is a bystander's wait for this condition, which is live but never met.
spec fn is_link(link: Link, condition: Size, waits: Waits, groups: [Group]) -> Bool {
  waits.tasks.size <= condition < waits.gates.size
    and waits.gates[condition].needed <= waits.gates[condition].inputs.size
    and link.condition == waits.conditions[condition - waits.tasks.size]
    and (any task in 0..waits.tasks.size {
      link.task == waits.tasks[task].name
        and is_bystander(task, waits, groups)
        and waits.is_unmet_wait(task, condition)
    })
    and any blocker in waits.gates[condition].inputs {
      link.blocker == waits.tasks[blocker].name and not waits.is_open[blocker]
    }
}

spec fn are_links(backlog: Backlog, waits: Waits, groups: [Group]) -> Bool {
  every link: Link {
    backlog.has(link)
      == any condition in 0..waits.gates.size { is_link(link, condition, waits, groups) }
  }
}

pub proof fn links_are_real(
  waits: Waits,
  ready: [Condition],
  groups: [Group],
  roots: [Root],
  stuck: List<Text>,
  backlog: Backlog,
) {
  require waits.have_real_inputs(),
    waits.judge_conditions(ready),
    are_shut(stuck, waits.tasks, waits.is_open)
  require are_named(roots, groups, waits), are_links(backlog, waits, groups)
  claim are_real_links(backlog, roots, stuck, waits.tasks, ready)
}

// Whether the gate is open, or is a named task, or is a live condition that a named stuck task has
// a part in.
spec fn is_helped(number: Int, names: [Text], waits: Waits) -> Bool {
  if not (0 <= number < waits.gates.size) { return false }
  gate = waits.gates[number]
  waits.is_open[number]
    or if number < waits.tasks.size {
      names.has(waits.tasks[number].name)
    } else {
      gate.needed <= gate.inputs.size and any task in gate.inputs {
        not waits.is_open[task] and names.has(waits.tasks[task].name)
      }
    }
}

proof fn unhelped_stays_shut(
  number: Size,
  flags: [Bool],
  names: [Text],
  waits: Waits,
  groups: [Group],
  roots: [Root],
  stuck: [Text],
  backlog: Backlog,
) {
  require are_shut(stuck, waits.tasks, waits.is_open),
    are_named(roots, groups, waits),
    are_links(backlog, waits, groups)
  require is_closed(names, backlog, roots, stuck)
  require flags.size == waits.gates.size,
    every at, flag in flags { flag == is_helped(at, names, waits) }
  require number < flags.size, not flags[number]
  claim open_count(waits.gates[number].inputs, flags) < waits.gates[number].needed

  spec gate = waits.gates[number]
  if number < waits.tasks.size {
    prove is_bystander(number, waits, groups)
    prove every condition in gate.inputs {
      every blocker in waits.gates[condition].inputs {
        if not waits.is_open[condition]
            and not waits.is_open[blocker]
            and waits.gates[condition].needed <= waits.gates[condition].inputs.size {
          not names.has(waits.tasks[blocker].name)
        }
      }
    } by {
      spec link = Link {
        task: waits.tasks[number].name,
        condition: waits.conditions[condition - waits.tasks.size],
        blocker: waits.tasks[blocker].name,
      }

      prove is_link(link, condition, waits, groups)
      prove backlog.has(link)
    }
  }

  if number < waits.tasks.size or gate.needed <= gate.inputs.size {
    prove every input in gate.inputs { flags[input] == waits.is_open[input] }
    prove open_count(gate.inputs, flags) == open_count(gate.inputs, waits.is_open)
  }
}

pub proof fn links_reach_all(
  waits: Waits,
  groups: [Group],
  roots: [Root],
  stuck: [Text],
  backlog: Backlog,
) {
  require break_every_hold(groups, waits), are_shut(stuck, waits.tasks, waits.is_open)
  require are_named(roots, groups, waits), are_links(backlog, waits, groups)
  claim chains_reach_all(backlog, roots, stuck)

  prove every names: List<Text> {
    if is_closed(names, backlog, roots, stuck) {
      every name in stuck { names.has(name) }
    }
  } by {
    spec flags = range_list(0, waits.gates.size).map(number => is_helped(number, names, waits))
    prove every number, gate in waits.gates {
      if not flags[number] { open_count(gate.inputs, flags) < gate.needed }
    } by {
      unhelped_stays_shut(number, flags, names, waits, groups, roots, stuck, backlog)
    }

    prove every group in groups {
      every task in group.members { flags[task] }
    }
  }
}
