// Why a task is stuck just when its gate stays shut, in the sense that promise.stet defines.

part of waits

spec fn are_providers(numbers: [Size], condition: Condition, tasks: [Task]) -> Bool {
  (every number in numbers {
    number < tasks.size and has_part_in(tasks[number], condition)
  })
    and every number, task in tasks {
      if has_part_in(task, condition) { numbers.has(number) }
    }
}

// Whether the gate opens just when the tasks that might run can meet the condition.
spec fn stands_for(gate: Gate, condition: Condition, tasks: [Task]) -> Bool {
  (every number in gate.inputs {
    number < tasks.size
      and has_part_in(tasks[number], condition)
      and tasks[number].state is not :finished
  })
    and (every number, task in tasks {
      if has_part_in(task, condition) and task.state is not :finished { gate.inputs.has(number) }
    })
    and match condition {
      :lock(_) => if any task in tasks {
        has_part_in(task, condition) and task.state is :finished
      } {
        gate.needed > gate.inputs.size
      } else {
        gate.needed == gate.inputs.size
      }
      :end_of(_) => gate.needed == gate.inputs.size
      :permit(_) | :message(_) | :room(_) | :wake_up(_) => gate.needed == 1
    }
}

// Whether `providers` is right so far as it goes, and complete for the first `count` tasks.
spec fn has_providers(providers: Map<Condition, List<Size>>, tasks: [Task], count: Int) -> Bool {
  every condition: Condition {
    listed = providers.get(condition) else []
    (every number in listed {
      number < tasks.size and has_part_in(tasks[number], condition)
    })
      and every number, task in tasks {
        if number < count and has_part_in(task, condition) { listed.has(number) }
      }
  }
}

// Whether `senders` has each of the first `count` tasks under each channel that it waits to send
// on.
spec fn has_senders(senders: Map<Text, Set<Size>>, tasks: [Task], count: Int) -> Bool {
  every number, task in tasks {
    every each in conditions_of(task) {
      if number < count and each is :room(channel) {
        senders.get(channel) is some(set) and set.has(number)
      }
    }
  }
}

// Whether `senders` has a task only under the channels that it waits to send on.
spec fn are_senders(senders: Map<Text, Set<Size>>, tasks: [Task]) -> Bool {
  every channel, set in senders {
    every number in set {
      number < tasks.size and conditions_of(tasks[number]).has(:room(channel))
    }
  }
}

// Whether `met` has each channel among these waits of the receiver's that another task sends on.
spec fn has_handovers(
  met: [Condition],
  awaited: [Condition],
  receiver: Int,
  tasks: [Task],
) -> Bool {
  every each in awaited {
    every sender, task in tasks {
      if each is :message(channel)
          and sender != receiver
          and conditions_of(task).has(:room(channel)) {
        met.has(:message(channel)) and met.has(:room(channel))
      }
    }
  }
}

spec fn are_numbered(numbers: Map<Condition, Size>, conditions: [Condition], first: Int) -> Bool {
  every condition, number in numbers {
    first <= number < first + conditions.size and conditions[number - first] == condition
  }
}

spec fn number_of(condition: Condition, numbers: Map<Condition, Size>) -> Size {
  numbers.get(condition) else 0
}

spec fn is_gate_of(gate: Gate, task: Task, numbers: Map<Condition, Size>) -> Bool {
  gate.needed == needed_by(task)
    and (every each in conditions_of(task) { numbers.has(each) })
    and is_permutation(gate.inputs, conditions_of(task).map(each => number_of(each, numbers)))
}

spec fn is_gate_for(gate: Gate, condition: Condition, tasks: [Task], ready: [Condition]) -> Bool {
  if ready.has(condition) or can_be_handed_over(condition, tasks) {
    gate.needed == 0 and gate.inputs.is_empty()
  } else {
    stands_for(gate, condition, tasks)
  }
}

spec fn are_wired(
  gates: [Gate],
  tasks: [Task],
  conditions: [Condition],
  numbers: Map<Condition, Size>,
  ready: [Condition],
) -> Bool {
  gates.size == tasks.size + conditions.size
    and (every number, task in tasks { is_gate_of(gates[number], task, numbers) })
    and every at, condition in conditions {
      is_gate_for(gates[tasks.size + at], condition, tasks, ready)
    }
}

proof fn counts_each_met(
  gate: Gate,
  task: Task,
  numbers: Map<Condition, Size>,
  tasks: [Task],
  ready: [Condition],
  is_open: [Bool],
  stuck: [Text],
) {
  require is_gate_of(gate, task, numbers), open_count(gate.inputs, is_open) < gate.needed
  require every each in conditions_of(task) {
    if might_be_met(each, tasks, ready, stuck) {
      number_of(each, numbers) < is_open.size and is_open[number_of(each, numbers)]
    }
  }

  claim lacks_conditions(task, tasks, ready, stuck)

  prove open_count(gate.inputs, is_open)
    == open_count(conditions_of(task).map(each => number_of(each, numbers)), is_open)
  prove open_count(conditions_of(task).map(each => number_of(each, numbers)), is_open)
    == conditions_of(task)
      .count(each => number_of(each, numbers) < is_open.size and is_open[number_of(each, numbers)])
}

proof fn shut_tasks_lack(
  gates: [Gate],
  tasks: [Task],
  conditions: [Condition],
  numbers: Map<Condition, Size>,
  ready: [Condition],
  is_open: [Bool],
  stuck: [Text],
) {
  require are_numbered(numbers, conditions, tasks.size),
    are_wired(gates, tasks, conditions, numbers, ready)
  require is_settled(gates, is_open), are_shut(stuck, tasks, is_open)
  claim every number, task in tasks {
    is_open[number] or lacks_conditions(task, tasks, ready, stuck)
  }

  claim every at, condition in conditions {
    if might_be_met(condition, tasks, ready, stuck) { is_open[tasks.size + at] }
  }

  prove every at, condition in conditions {
    if might_be_met(condition, tasks, ready, stuck) { is_open[tasks.size + at] }
  }

  prove every number, task in tasks {
    if not is_open[number] { lacks_conditions(task, tasks, ready, stuck) }
  } by {
    counts_each_met(gates[number], task, numbers, tasks, ready, is_open, stuck)
  }
}

proof fn inputs_are_awaited(
  gate: Gate,
  task: Task,
  conditions: [Condition],
  numbers: Map<Condition, Size>,
  first: Int,
) {
  require is_gate_of(gate, task, numbers), are_numbered(numbers, conditions, first)
  claim every input in gate.inputs {
    first <= input < first + conditions.size and conditions_of(task).has(conditions[input - first])
  }
}

spec fn has_all_waits(gate: Gate, task: Task, conditions: [Condition], first: Int) -> Bool {
  gate.needed == needed_by(task)
    and gate.inputs.size == conditions_of(task).size
    and every each in conditions_of(task) {
      any input in gate.inputs {
        first <= input < first + conditions.size and conditions[input - first] == each
      }
    }
}

proof fn waits_are_inputs(
  gate: Gate,
  task: Task,
  conditions: [Condition],
  numbers: Map<Condition, Size>,
  first: Int,
) {
  require is_gate_of(gate, task, numbers), are_numbered(numbers, conditions, first)
  claim has_all_waits(gate, task, conditions, first)
}

proof fn live_gate_might_open(gate: Gate, condition: Condition, tasks: [Task], ready: [Condition]) {
  require is_gate_for(gate, condition, tasks, ready)
  claim (gate.needed <= gate.inputs.size) == might_be_met(condition, tasks, ready, [])
}

// The flags that leave shut just the named tasks, and the conditions that need their help.
spec fn flags_without(
  names: [Text],
  tasks: [Task],
  conditions: [Condition],
  ready: [Condition],
) -> [Bool] {
  tasks.map(task => not names.has(task.name))
    + conditions.map(each => might_be_met(each, tasks, ready, names))
}

proof fn lacking_stays_shut(
  gate: Gate,
  task: Task,
  numbers: Map<Condition, Size>,
  tasks: [Task],
  ready: [Condition],
  names: [Text],
  flags: [Bool],
) {
  require is_gate_of(gate, task, numbers), lacks_conditions(task, tasks, ready, names)
  require every each in conditions_of(task) {
    number_of(each, numbers) < flags.size
      and flags[number_of(each, numbers)] == might_be_met(each, tasks, ready, names)
  }

  claim open_count(gate.inputs, flags) < gate.needed
}

proof fn stuck_tasks_settle(
  gates: [Gate],
  tasks: [Task],
  conditions: [Condition],
  numbers: Map<Condition, Size>,
  ready: [Condition],
  names: [Text],
) {
  require are_numbered(numbers, conditions, tasks.size),
    are_wired(gates, tasks, conditions, numbers, ready)
  require stay_stuck(names, tasks, ready)
  claim is_settled(gates, flags_without(names, tasks, conditions, ready))

  spec flags = flags_without(names, tasks, conditions, ready)

  prove every number, task in tasks {
    if not flags[number] {
      open_count(gates[number].inputs, flags) < gates[number].needed
    }
  } by {
    lacking_stays_shut(gates[number], task, numbers, tasks, ready, names, flags)
  }
}
