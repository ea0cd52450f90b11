// Decides which stuck tasks are the roots of a hang, and why.

part proofs/causes

import ./gates { Gate, is_least, is_settled, open_count, release }
import ./history { History }
import ./knots {
  find_knots, flags_of, has_trap, is_held, is_isolation, is_shut, is_trap, isolate,
  isolation_keeps_trap, shut_among, stay_shut, trap_is_settled,
}
import ./snapshot { Condition }
import ./waits { Waits }

pub table Cause     | title: Str {
  // The tasks wait for each other, and would stay stuck even if every other task could run.
  deadlock          | "Deadlock"
  // The history has a wake-up that these tasks didn't get, and nobody can send it again.
  missed_wake_up    | "Missed wake-up"
  // Nobody is left to send on a channel, or to receive from it.
  abandoned_channel | "Abandoned channel"
  // A task finished with a lock, or nobody is left to give back a permit.
  abandoned_lock    | "Abandoned lock"
  // Nobody is left to signal a wake-up, and the history doesn't show that one was missed.
  abandoned_wake_up | "Abandoned wake-up"
  // A task needs more conditions than it lists, as when it awaits any of none.
  impossible_wait   | "Impossible wait"
}

pub fn Cause.is_abandonment(self) -> Bool {
  self is :abandoned_channel | :abandoned_lock | :abandoned_wake_up
}

// A root group, by gate numbers. `waiters` has the members that await each condition at fault.
pub data Group { cause: Cause, members: List<Size>, waiters: Map<Size, List<Size>> }

// A task's wait for a condition, by gate numbers, and what's wrong with it.
data Fault { cause: Cause, condition: Size, task: Size }

// Whether any tasks that keep each other stuck have one of these among them.
pub spec fn break_every_hold(groups: [Group], waits: Waits) -> Bool {
  every flags: List<Bool> {
    if is_settled(waits.gates, flags) and any task in 0..waits.tasks.size { not flags[task] } {
      any group in groups {
        any task in group.members { is_shut(task, flags) }
      }
    }
  }
}

// Whether the group's tasks are stuck, and its cause is borne out.
pub spec fn is_sound(group: Group, waits: Waits, history: History) -> Bool {
  not group.members.is_empty()
    and (every task in group.members { task < waits.tasks.size and not waits.is_open[task] })
    and (group.cause == :missed_wake_up or hold_themselves(group.members, waits))
    and (group.cause is :deadlock | :impossible_wait or has_real_faults(group, waits, history))
}

// Whether these tasks would stay stuck even if every other task could run.
pub spec fn hold_themselves(members: [Size], waits: Waits) -> Bool {
  any flags: List<Bool> {
    is_settled(waits.gates, flags)
      and every task in 0..waits.tasks.size { flags[task] != members.has(task) }
  }
}

// Whether each wake-up that a stuck task missed, and that nobody can signal, is in one of these.
pub spec fn have_every_miss(groups: [Group], waits: Waits, history: History) -> Bool {
  every task in 0..waits.tasks.size {
    every condition in waits.gates[task].inputs {
      if is_lost_for_good(task, condition, waits, history) {
        any group in groups {
          covers(group, Fault { cause: :missed_wake_up, condition, task })
        }
      }
    }
  }
}

pub fn find_groups(waits: Waits, history: History) -> List<Group> {
  claim have_every_miss(result, waits, history)
  claim break_every_hold(result, waits)
  claim every group in result { is_sound(group, waits, history) }

  var groups = List<Group>(), faults = List<Fault>()
  stuck = waits.stuck_tasks()
  for at, task in stuck {
    invariant every other in stuck[..at] {
      if is_stranded(waits, other) { is_blamed(other, groups, faults) }
    }

    if waits.gates[task].is_hopeless() {
      groups.push(group_with_all_waits(waits, :impossible_wait, [task]))
    } else {
      faults.append(dead_ends(waits, history, task))
    }
  }

  // A cycle that the missed wake-ups would have broken is their symptom, and not a deadlock. The
  // search uses an empty history, so that no wake-up counts as delivered. Otherwise it wouldn't
  // find such a cycle at all, and the misses that caused it could go unblamed.
  if_delivered = without_dead_ends(waits, history)
  no_history = History([])
  as_they_are = without_dead_ends(waits, no_history)
  knots = find_knots(as_they_are)
  for at, knot in knots {
    invariant are_sound(groups, faults, waits, history)
    invariant every other in knots[..at] { is_explained(other, as_they_are, waits, groups, faults) }

    proof knot_holds(knot, as_they_are, waits, no_history)
    isolated = isolate(if_delivered, knot)
    is_open = release(isolated)
    if is_open.has(false) {
      tasks = knot.filter(gate => waits.is_task(gate))
      prove every task in 0..waits.tasks.size { tasks.has(task) == knot.has(task) }
      groups.push(group_with_all_waits(waits, :deadlock, tasks))
      proof deadlock_is_explained(knot, as_they_are, waits, no_history, groups, faults)
    } else {
      faults.append(missed_in(waits, history, knot))
      proof missed_is_explained(
        knot, as_they_are, if_delivered, isolated, is_open, waits, no_history, history, groups,
        faults,
      )
    }
  }

  spec ungrouped = groups
  alike = group_faults(faults)
  prove every group in alike { is_sound(group, waits, history) } by {
    faults_make_sound_group(group, faults, waits, history)
  }

  groups.append(alike)
  groups.sort_by(group => (Int(group.cause), group.members[..]))
  proof misses_are_grouped(groups, faults, stuck, waits, history)
  prove every task: Size {
    if is_blamed(task, ungrouped, faults) { is_in_group(task, groups) }
  }

  prove every flags: List<Bool> {
    if is_settled(waits.gates, flags) and any task in 0..waits.tasks.size { not flags[task] } {
      any task in 0..waits.tasks.size { not flags[task] and is_blamed(task, ungrouped, faults) }
    }
  } by {
    some_task_is_blamed(flags, knots, as_they_are, waits, no_history, ungrouped, faults)
  }

  groups
}

// The task's waits that nobody is left to answer. One that it missed is always at fault. The others
// are only if it can't do without them, since tasks often listen for something that needn't come,
// such as a cancellation.
fn dead_ends(waits: Waits, history: History, task: Size) -> List<Fault> {
  proved require task < waits.tasks.size, not waits.is_open[task]
  claim every fault in result { is_real(fault, waits, history) }
  claim if is_stranded(waits, task) and not waits.gates[task].is_hopeless() {
    has_fault(task, result)
  }

  claim has_misses(task, result, waits, history)

  gate = waits.gates[task]
  proof hopeless_gates_are_shut(waits)
  needs_them = gate.inputs.count(condition => waits.is_live(condition)) < gate.needed
  at_fault = waits.unmet_conditions(task).filter(condition => {
    not waits.is_live(condition) and (needs_them or has_missed(waits, history, task, condition))
  })

  at_fault.map(condition => {
    is_missed = has_missed(waits, history, task, condition)
    cause = if is_missed { Cause.missed_wake_up } else { abandonment(waits.condition(condition)) }
    Fault { cause, condition, task }
  })
}

pub fn has_missed(waits: Waits, history: History, task: Size, condition: Size) -> Bool {
  claim result == shows(waits, history, task, condition)

  history.was_missed(waits.condition(condition), waits.tasks[task].name)
}

// The wake-ups that the knot's tasks missed, apart from those that a task outside it could repeat.
fn missed_in(waits: Waits, history: History, knot: [Size]) -> List<Fault> {
  proved require every number in knot { is_shut(number, waits.is_open) }
  claim every fault in result { is_real(fault, waits, history) }
  claim every task in knot {
    if task < waits.tasks.size and has_lost_one(task, knot, waits, history) {
      has_fault(task, result)
    }
  }

  inside = Set.of(knot)
  var faults = List<Fault>()
  tasks = knot.filter(gate => waits.is_task(gate))
  for done, task in tasks {
    unmet = waits.unmet_conditions(task)
    for at, condition in unmet {
      invariant every fault in faults { is_real(fault, waits, history) }
      invariant every other in tasks[..done] {
        if has_lost_one(other, knot, waits, history) { has_fault(other, faults) }
      }

      invariant every each in unmet[..at] {
        if is_lost_wait(task, each, knot, waits, history) { has_fault(task, faults) }
      }

      is_lost = inside.has(condition) or not waits.is_live(condition)
      if is_lost and has_missed(waits, history, task, condition) {
        faults.push(Fault { cause: :missed_wake_up, condition, task })
      }
    }
  }

  faults
}

fn abandonment(condition: Condition) -> Cause {
  match condition {
    :lock(_) | :permit(_) => :abandoned_lock
    :message(_) | :room(_) => :abandoned_channel
    :wake_up(_) => :abandoned_wake_up
    :end_of(_) => panic("a task has either ended, or is an input of its end's gate")
  }
}

// The gates as they'd be if each were spared just what it needs and nobody can give. That has a
// group of its own, and mustn't hide a deadlock or make a harmless cycle look like one.
fn without_dead_ends(waits: Waits, history: History) -> List<Gate> {
  claim are_spared(result, waits, history)

  List.filled_by(waits.gates.size, number => {
    gate = waits.gates[number]
    if waits.is_open[number] {
      gate
    } else if waits.is_task(number) {
      spared_task(waits, history, number)
    } else {
      // An abandoned lock still needs the holders that haven't finished.
      Gate { needed: min(gate.needed, gate.inputs.size), inputs: gate.inputs }
    }
  })
}

// The wake-ups that the history shows were missed count as delivered. If the task can then do
// without its dead ends, they're dropped. If not, it needs what's left of all its conditions.
fn spared_task(waits: Waits, history: History, task: Size) -> Gate {
  proved require task < waits.tasks.size
  claim is_spared(result, task, waits, history)

  gate = waits.gates[task]
  rest = gate.with_remaining(
    gate.inputs.filter(condition => not has_missed(waits, history, task, condition))
  )
  live = rest.inputs.filter(condition => waits.is_live(condition))
  if rest.needed <= live.size { return Gate { needed: rest.needed, inputs: live } }
  Gate { needed: rest.inputs.size, inputs: rest.inputs }
}

// Conditions that stop the same tasks in the same way share a group, so a task that awaits a
// thousand replies makes one root and not a thousand.
fn group_faults(faults: [Fault]) -> List<Group> {
  claim every fault in faults {
    any group in result { covers(group, fault) }
  }

  claim every group in result { is_made_of(group, faults) }

  var groups = Map<(Cause, List<Size>), Group>()
  by_condition = faults.group_by(fault => (fault.cause, fault.condition))
  for key, alike in by_condition {
    invariant every _, group in groups { is_made_of(group, faults) }
    invariant every label, group in groups { group.cause == label.0 and group.members == label.1 }
    invariant every fault in faults {
      _rest.has((fault.cause, fault.condition)) or any _, group in groups { covers(group, fault) }
    }

    (cause, condition) = key
    var members: List<Size> = alike.map(fault => fault.task).sorted()
    members.dedup()
    prove not members.is_empty()
      and every task in members { faults.has(Fault { cause, condition, task }) }
    edit group = groups.get_or_insert((cause, members), Group { cause, members, waiters: Map() })
    group.waiters[condition] = members
  }

  groups.values()
}

fn group_with_all_waits(waits: Waits, cause: Cause, take members: List<Size>) -> Group {
  Group { cause, waiters: waits.waiters_among(members), members }
}
