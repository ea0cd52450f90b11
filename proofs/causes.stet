// Why tasks can't keep each other stuck unless one of them is in a root group.
//
// If none of them needs a hopeless condition, they're a trap, and some of them are a trap inside a
// knot. Either the knot is a deadlock, or what its tasks missed would have freed that trap too.

part of causes

spec fn is_live(waits: Waits, number: Size) -> Bool {
  number < waits.gates.size and waits.gates[number].needed <= waits.gates[number].inputs.size
}

// Whether the task would be stuck even if every task could run.
spec fn is_stranded(waits: Waits, task: Size) -> Bool {
  task < waits.tasks.size
    and waits.gates[task].inputs.count(condition => is_live(waits, condition))
      < waits.gates[task].needed
}

spec fn shows(waits: Waits, history: History, task: Size, condition: Size) -> Bool {
  task < waits.tasks.size <= condition < waits.gates.size
    and history.shows(waits.conditions[condition - waits.tasks.size], waits.tasks[task].name)
}

spec fn shows_nothing(history: History) -> Bool {
  every condition: Condition {
    every name: Text { not history.shows(condition, name) }
  }
}

spec fn has_fault(task: Size, faults: [Fault]) -> Bool {
  any fault in faults { fault.task == task }
}

spec fn is_in_group(task: Size, groups: [Group]) -> Bool {
  any group in groups { group.members.has(task) }
}

spec fn is_blamed(task: Size, groups: [Group], faults: [Fault]) -> Bool {
  is_in_group(task, groups) or has_fault(task, faults)
}

// Whether the task missed this wake-up, and nobody outside the knot could repeat it.
spec fn is_lost_wait(
  task: Size,
  condition: Size,
  knot: [Size],
  waits: Waits,
  history: History,
) -> Bool {
  is_shut(condition, waits.is_open)
    and (knot.has(condition) or not is_live(waits, condition))
    and shows(waits, history, task, condition)
}

spec fn has_lost_one(task: Size, knot: [Size], waits: Waits, history: History) -> Bool {
  task < waits.tasks.size and any condition in waits.gates[task].inputs {
    is_lost_wait(task, condition, knot, waits, history)
  }
}

// Whether a stuck task whose wait is possible missed this wake-up, and nobody could repeat it.
spec fn is_lost_for_good(task: Size, condition: Size, waits: Waits, history: History) -> Bool {
  shows(waits, history, task, condition)
    and is_shut(task, waits.is_open)
    and is_live(waits, task)
    and not is_live(waits, condition)
}

spec fn has_misses(task: Size, faults: [Fault], waits: Waits, history: History) -> Bool {
  task < waits.tasks.size and every condition in waits.gates[task].inputs {
    if is_lost_for_good(task, condition, waits, history) {
      faults.has(Fault { cause: :missed_wake_up, condition, task })
    }
  }
}

spec fn covers(group: Group, fault: Fault) -> Bool {
  group.cause == fault.cause
    and group.members.has(fault.task)
    and group.waiters.has(fault.condition)
}

spec fn is_spared(gate: Gate, task: Size, waits: Waits, history: History) -> Bool {
  if task >= waits.tasks.size { return false }
  whole = waits.gates[task]
  rest = whole.inputs.filter(condition => not shows(waits, history, task, condition))
  live = rest.filter(condition => is_live(waits, condition))
  needed = max(whole.needed - (whole.inputs.size - rest.size), 0)
  if needed <= live.size {
    gate.inputs == live and gate.needed == needed
  } else {
    gate.inputs == rest and gate.needed == rest.size
  }
}

spec fn are_spared(gates: [Gate], waits: Waits, history: History) -> Bool {
  gates.size == waits.gates.size and every number, gate in gates {
    whole = waits.gates[number]
    if waits.is_open[number] {
      gate == whole
    } else if number < waits.tasks.size {
      is_spared(gate, number, waits, history)
    } else {
      gate.inputs == whole.inputs and gate.needed == min(whole.needed, whole.inputs.size)
    }
  }
}

// Whether the flags leave shut only gates that really are.
spec fn are_among_shut(flags: [Bool], waits: Waits) -> Bool {
  flags.size == waits.gates.size
    and every number, flag in flags { flag or not waits.is_open[number] }
}

// Whether each trap in the knot has a task that's blamed.
spec fn is_explained(
  knot: [Size],
  gates: [Gate],
  waits: Waits,
  groups: [Group],
  faults: [Fault],
) -> Bool {
  every flags: List<Bool> {
    if are_among_shut(flags, waits) and has_trap(gates, knot, flags) {
      any task in knot {
        task < waits.tasks.size and not flags[task] and is_blamed(task, groups, faults)
      }
    }
  }
}

proof fn hopeless_gates_are_shut(waits: Waits) {
  claim every number, flag in waits.is_open { is_live(waits, number) or not flag }

  spec flags = waits.gates.map(gate => gate.needed <= gate.inputs.size)
  prove is_settled(waits.gates, flags)
}

proof fn nothing_is_given(gate: Gate, task: Size, waits: Waits, no_history: History) {
  require is_spared(gate, task, waits, no_history), shows_nothing(no_history)
  claim if is_stranded(waits, task) {
    gate.inputs == waits.gates[task].inputs and gate.needed == gate.inputs.size
  } else {
    gate.inputs == waits.gates[task].inputs.filter(condition => is_live(waits, condition))
      and gate.needed == waits.gates[task].needed
  }
}

proof fn deadlock_is_explained(
  knot: [Size],
  gates: [Gate],
  waits: Waits,
  no_history: History,
  groups: [Group],
  faults: [Fault],
) {
  require are_spared(gates, waits, no_history)
  require every task in knot { task >= waits.tasks.size or is_in_group(task, groups) }
  claim is_explained(knot, gates, waits, groups, faults)
}

// A task that lost nothing is held as firmly once the missed wake-ups are delivered.
proof fn stays_held(
  before: Gate,
  after: Gate,
  task: Size,
  knot: [Size],
  flags: [Bool],
  waits: Waits,
  no_history: History,
  history: History,
) {
  require is_spared(before, task, waits, no_history),
    shows_nothing(no_history),
    is_spared(after, task, waits, history)
  require are_among_shut(flags, waits), not has_lost_one(task, knot, waits, history)
  require is_held(before, shut_among(before.inputs, knot, flags))
  claim is_held(after, shut_among(after.inputs, knot, flags))

  nothing_is_given(before, task, waits, no_history)
  hopeless_gates_are_shut(waits)
  spec inputs = waits.gates[task].inputs
  spec given = inputs.count(condition => shows(waits, history, task, condition))
  prove every condition in inputs {
    if shows(waits, history, task, condition) {
      is_live(waits, condition) and not (knot.has(condition) and is_shut(condition, flags))
    }
  }

  prove inputs
      .filter(condition => not shows(waits, history, task, condition))
      .count(condition => is_live(waits, condition))
    == inputs.count(condition => is_live(waits, condition)) - given
  prove inputs.filter(condition => not shows(waits, history, task, condition)).size
    == inputs.size - given
}

proof fn missed_is_explained(
  knot: [Size],
  gates: [Gate],
  delivered: [Gate],
  isolated: [Gate],
  is_open: [Bool],
  waits: Waits,
  no_history: History,
  history: History,
  groups: [Group],
  faults: [Fault],
) {
  require are_spared(gates, waits, no_history),
    shows_nothing(no_history),
    are_spared(delivered, waits, history)
  require is_isolation(isolated, delivered, knot), knot.size <= 1 << 48
  require is_open.size == knot.size, is_least(isolated, is_open), not is_open.has(false)
  require every task in knot {
    if has_lost_one(task, knot, waits, history) { has_fault(task, faults) }
  }

  claim is_explained(knot, gates, waits, groups, faults)

  prove every flags: List<Bool> {
    if are_among_shut(flags, waits) and has_trap(gates, knot, flags) {
      any task in knot {
        is_shut(task, flags) and has_lost_one(task, knot, waits, history)
      }
    }
  } by {
    if not any task in knot {
      is_shut(task, flags) and has_lost_one(task, knot, waits, history)
    } {
      prove every task in knot {
        if task < waits.tasks.size and is_shut(task, flags) {
          is_held(delivered[task], shut_among(delivered[task].inputs, knot, flags))
        }
      } by {
        stays_held(gates[task], delivered[task], task, knot, flags, waits, no_history, history)
      }

      isolation_keeps_trap(isolated, delivered, knot, flags)
    }
  }
}

// The same flags, with the hopeless conditions opened.
spec fn without_hopeless(flags: [Bool], waits: Waits) -> [Bool] {
  claim result.size == flags.size
  claim every number, flag in flags {
    result[number] == (flag or (number >= waits.tasks.size and not is_live(waits, number)))
  }

  require flags.size == waits.gates.size

  range_list(0, flags.size).map(
    number => flags[number]
      or (number >= waits.tasks.size
        and waits.gates[number].needed > waits.gates[number].inputs.size)
  )
}

proof fn shut_gate_is_held(
  number: Size,
  flags: [Bool],
  gates: [Gate],
  waits: Waits,
  no_history: History,
) {
  require is_settled(waits.gates, flags),
    are_among_shut(flags, waits),
    are_spared(gates, waits, no_history),
    shows_nothing(no_history)
  require is_shut(number, without_hopeless(flags, waits)), not is_stranded(waits, number)
  claim is_held(
    gates[number],
    gates[number].inputs.count(input => is_shut(input, without_hopeless(flags, waits))),
  )

  spec inputs = gates[number].inputs
  if number < waits.tasks.size { nothing_is_given(gates[number], number, waits, no_history) }
  prove open_count(inputs, flags) <= open_count(waits.gates[number].inputs, flags)
  prove inputs.count(input => is_shut(input, without_hopeless(flags, waits)))
    == inputs.size - open_count(inputs, flags)
}

proof fn some_task_is_blamed(
  flags: List<Bool>,
  knots: [List<Size>],
  gates: [Gate],
  waits: Waits,
  no_history: History,
  groups: [Group],
  faults: [Fault],
) {
  require is_settled(waits.gates, flags), any task in 0..waits.tasks.size { not flags[task] }
  require are_spared(gates, waits, no_history), shows_nothing(no_history)
  require every task in 0..waits.tasks.size {
    if not waits.is_open[task] and is_stranded(waits, task) { is_blamed(task, groups, faults) }
  }

  require every other: List<Bool> {
    if is_trap(gates, other) {
      any knot in knots { has_trap(gates, knot, other) }
    }
  }

  require every knot in knots { is_explained(knot, gates, waits, groups, faults) }
  claim any task in 0..waits.tasks.size { not flags[task] and is_blamed(task, groups, faults) }

  if every task in 0..waits.tasks.size { flags[task] or not is_stranded(waits, task) } {
    spec trap = without_hopeless(flags, waits)
    prove every number, gate in gates {
      if not trap[number] {
        is_held(gate, gate.inputs.count(input => is_shut(input, trap)))
      }
    } by {
      shut_gate_is_held(number, flags, gates, waits, no_history)
    }

    prove is_trap(gates, trap) and are_among_shut(trap, waits)
  }
}

spec fn is_real(fault: Fault, waits: Waits, history: History) -> Bool {
  fault.task < waits.tasks.size
    and not waits.is_open[fault.task]
    and waits.is_unmet_wait(fault.task, fault.condition)
    and fault.cause is not :deadlock | :impossible_wait
    and (fault.cause == :missed_wake_up) == shows(waits, history, fault.task, fault.condition)
    and (fault.cause == :missed_wake_up
      or (is_stranded(waits, fault.task) and not is_live(waits, fault.condition)))
}

spec fn has_real_faults(group: Group, waits: Waits, history: History) -> Bool {
  not group.waiters.is_empty() and every condition, _ in group.waiters {
    every task in group.members {
      is_real(Fault { cause: group.cause, condition, task }, waits, history)
    }
  }
}

spec fn are_sound(groups: [Group], faults: [Fault], waits: Waits, history: History) -> Bool {
  (every group in groups { is_sound(group, waits, history) })
    and every fault in faults { is_real(fault, waits, history) }
}

spec fn is_made_of(group: Group, faults: [Fault]) -> Bool {
  not group.members.is_empty()
    and not group.waiters.is_empty()
    and every condition, _ in group.waiters {
      every task in group.members { faults.has(Fault { cause: group.cause, condition, task }) }
    }
}

// Whether the gate is a task or a live condition, and isn't one of the members.
spec fn is_outside(number: Int, members: [Size], waits: Waits) -> Bool {
  0 <= number < waits.gates.size
    and not members.has(number)
    and (number < waits.tasks.size or is_live(waits, number))
}

proof fn members_hold(members: [Size], waits: Waits) {
  require every number in members {
    number < waits.gates.size
      and waits.gates[number].inputs.count(input => is_outside(input, members, waits))
        < waits.gates[number].needed
  }

  claim hold_themselves(members, waits) and every number in members { not waits.is_open[number] }

  spec flags = range_list(0, waits.gates.size).map(number => is_outside(number, members, waits))
  prove every number in members {
    open_count(waits.gates[number].inputs, flags)
      == waits.gates[number].inputs.count(input => is_outside(input, members, waits))
  }
}

proof fn stranded_tasks_hold(members: [Size], waits: Waits) {
  require every task in members { is_stranded(waits, task) }
  claim hold_themselves(members, waits)

  members_hold(members, waits)
}

proof fn knot_holds(knot: [Size], gates: [Gate], waits: Waits, no_history: History) {
  require are_spared(gates, waits, no_history),
    shows_nothing(no_history),
    stay_shut(gates, knot),
    not knot.is_empty()
  claim hold_themselves(knot, waits) and every number in knot { not waits.is_open[number] }
  claim any number in knot { number < waits.tasks.size }

  prove every number in knot {
    waits.gates[number].inputs.count(input => is_outside(input, knot, waits))
      < waits.gates[number].needed
  } by {
    prove waits.gates[number].inputs.count(input => is_outside(input, knot, waits))
      <= gates[number].inputs.count(input => not knot.has(input))
  }

  members_hold(knot, waits)
}

proof fn faults_make_sound_group(group: Group, faults: [Fault], waits: Waits, history: History) {
  require is_made_of(group, faults), every fault in faults { is_real(fault, waits, history) }
  claim is_sound(group, waits, history)

  if group.cause != :missed_wake_up { stranded_tasks_hold(group.members, waits) }
}

proof fn misses_are_grouped(
  groups: [Group],
  faults: [Fault],
  stuck: [Size],
  waits: Waits,
  history: History,
) {
  require every task in 0..waits.tasks.size { waits.is_open[task] or stuck.has(task) }
  require every task in stuck { has_misses(task, faults, waits, history) }
  require every fault in faults {
    any group in groups { covers(group, fault) }
  }

  claim have_every_miss(groups, waits, history)
}
