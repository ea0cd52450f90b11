// Turns a snapshot into gates, and finds which of its tasks are stuck.

part proofs/waits

import ./gates { Gate, is_least, is_settled, open_count, release }
import ./promise {
  can_be_handed_over, conditions_of, has_only_signals, has_part_in, lacks_conditions, might_be_met,
  needed_by, stay_stuck,
}
import ./snapshot { Condition, Task }

// There's a gate for each task, and after those, one for each condition that a task awaits. Both
// are sorted, so nothing that's worked out from here can depend on the snapshot's order.
pub type Waits {
  pub readonly tasks: List<Task>,
  pub readonly conditions: List<Condition>,
  pub readonly gates: List<Gate>,
  pub readonly is_open: List<Bool>,
  providers: Map<Condition, List<Size>>,
}
  claim @tasks.all_distinct(task => task.name)
  claim @gates.size == @tasks.size + @conditions.size
  claim is_settled(@gates, @is_open) and is_least(@gates, @is_open)

  // A task's inputs are conditions, and a condition's are tasks.
  claim every number, gate in @gates {
    every input in gate.inputs {
      input < @gates.size and (input < @tasks.size) != (number < @tasks.size)
    }
  }

Waits is Equal

// Whether `names` has the names of the tasks whose gates are shut, and no others.
pub spec fn are_shut(names: [Text], tasks: [Task], is_open: [Bool]) -> Bool {
  tasks.size <= is_open.size
    and (every number, task in tasks { is_open[number] != names.has(task.name) })
    and every name in names {
      any number, task in tasks { task.name == name and not is_open[number] }
    }
}

// Whether some tasks can keep each other stuck just when their gates can keep each other shut.
pub spec fn Waits.stand_for(self, ready: [Condition]) -> Bool {
  (every flags: List<Bool> {
    every names: List<Text> {
      if is_settled(@gates, flags) and are_shut(names, @tasks, flags) {
        stay_stuck(names, @tasks, ready)
      }
    }
  })
    and every names: List<Text> {
      if stay_stuck(names, @tasks, ready) {
        any flags: List<Bool> { is_settled(@gates, flags) and are_shut(names, @tasks, flags) }
      }
    }
}

// Whether each input of a gate is a wait, or a part in meeting a condition, that the snapshot has.
pub spec fn Waits.have_real_inputs(self) -> Bool {
  (every number, task in @tasks {
    every input in @gates[number].inputs {
      conditions_of(task).has(@conditions[input - @tasks.size])
    }
  })
    and every at, condition in @conditions {
      every input in @gates[@tasks.size + at].inputs { has_part_in(@tasks[input], condition) }
    }
}

// Whether each task's gate has all of its waits, and is hopeless just if they're too few.
pub spec fn Waits.have_all_waits(self) -> Bool {
  every number, task in @tasks {
    has_all_waits(@gates[number], task, @conditions, @tasks.size)
  }
}

// Whether a condition's gate is shut only if it's never met, and hopeless just if none can meet it.
pub spec fn Waits.judge_conditions(self, ready: [Condition]) -> Bool {
  every at, condition in @conditions {
    gate = @gates[@tasks.size + at]
    (gate.needed <= gate.inputs.size) == might_be_met(condition, @tasks, ready, [])
      and every stuck: List<Text> {
        if are_shut(stuck, @tasks, @is_open) and might_be_met(condition, @tasks, ready, stuck) {
          @is_open[@tasks.size + at]
        }
      }
  }
}

// The tasks have to be in order of their names.
pub fn Waits.new(take tasks: List<Task>, ready: [Condition]) -> Waits {
  proved require has_only_signals(tasks), tasks.all_distinct(task => task.name)
  claim identical(result.tasks, old tasks)
  claim result.stand_for(ready) and result.have_real_inputs() and result.judge_conditions(ready)
  claim result.have_all_waits()

  var conditions = tasks.flat_map(task => copy task.state.awaited())
  conditions.sort_by(condition => condition.sort_key())
  conditions.dedup()

  var numbers = Map<Condition, Size>()
  for at, condition in conditions {
    invariant are_numbered(numbers, conditions, tasks.size)

    numbers[condition] = tasks.size + at
  }

  var gates = tasks.map(task => task_gate(task, numbers))
  providers = find_providers(tasks)
  met = Set.of(ready + handovers(tasks))
  for at, condition in conditions {
    invariant are_wired(gates, tasks, conditions[..at], numbers, ready)

    gates.push(
      if met.has(condition) {
        Gate { needed: 0, inputs: [] }
      } else {
        condition_gate(condition, providers.get(condition) else [], tasks)
      }
    )
  }

  is_open = release(gates)
  prove every flags: List<Bool> {
    every names: List<Text> {
      if is_settled(gates, flags) and are_shut(names, tasks, flags) {
        stay_stuck(names, tasks, ready)
      }
    }
  } by {
    shut_tasks_lack(gates, tasks, conditions, numbers, ready, flags, names)
  }

  prove every names: List<Text> {
    if stay_stuck(names, tasks, ready) {
      any flags: List<Bool> { is_settled(gates, flags) and are_shut(names, tasks, flags) }
    }
  } by {
    stuck_tasks_settle(gates, tasks, conditions, numbers, ready, names)
    prove are_shut(names, tasks, flags_without(names, tasks, conditions, ready))
  }

  prove every at, condition in conditions {
    gate = gates[tasks.size + at]
    (gate.needed <= gate.inputs.size) == might_be_met(condition, tasks, ready, [])
  } by {
    live_gate_might_open(gates[tasks.size + at], condition, tasks, ready)
  }

  prove every stuck: List<Text> {
    if are_shut(stuck, tasks, is_open) {
      every at, condition in conditions {
        if might_be_met(condition, tasks, ready, stuck) { is_open[tasks.size + at] }
      }
    }
  } by {
    shut_tasks_lack(gates, tasks, conditions, numbers, ready, is_open, stuck)
  }

  prove every number, task in tasks {
    every input in gates[number].inputs {
      tasks.size <= input < gates.size and conditions_of(task).has(conditions[input - tasks.size])
    }
  } by {
    inputs_are_awaited(gates[number], task, conditions, numbers, tasks.size)
  }

  prove every number, task in tasks {
    has_all_waits(gates[number], task, conditions, tasks.size)
  } by {
    waits_are_inputs(gates[number], task, conditions, numbers, tasks.size)
  }

  Waits { tasks, conditions, gates, is_open, providers }
}

pub fn Waits.is_task(self, gate: Size) -> Bool { gate < @tasks.size }

pub fn Waits.condition(self, gate: Size) -> read Condition { @conditions[gate - @tasks.size] }

// Whether these are the names of those tasks.
pub spec fn Waits.are_names(self, names: [Text], tasks: [Size]) -> Bool {
  names.size == tasks.size
    and every at, task in tasks { task < @tasks.size and names[at] == @tasks[task].name }
}

pub fn Waits.names(self, tasks: [Size]) -> List<Text> {
  claim @are_names(result, tasks)

  tasks.map(task => @tasks[task].name)
}

pub fn Waits.name_set(self, tasks: [Size]) -> Set<Text> {
  claim every name in result {
    any task in tasks { task < @tasks.size and @tasks[task].name == name }
  }

  var names = Set<Text>()
  names.reserve(tasks.size)
  for task in tasks { names.add(@tasks[task].name) }
  names
}

pub fn Waits.stuck_tasks(self) -> List<Size> {
  claim every task in result {
    task < @tasks.size and task < @is_open.size and not @is_open[task]
  }

  claim every task in 0..@tasks.size {
    task < @is_open.size and (@is_open[task] or result.has(task))
  }

  @tasks_where(task => not @is_open[task])
}

pub fn Waits.progressing_tasks(self) -> List<Size> {
  @tasks_where(task => @is_open[task] and @tasks[task].state is not :finished)
}

pub fn Waits.finished_tasks(self) -> List<Size> {
  @tasks_where(task => @tasks[task].state is :finished)
}

pub fn Waits.stuck_background_tasks(self) -> List<Size> {
  @tasks_where(task => not @is_open[task] and @tasks[task].is_background)
}

fn Waits.tasks_where(self, is_wanted: fn(Size) -> Bool) -> List<Size> {
  List.filled_by(@tasks.size, task => Size(task)).filter(is_wanted)
}

// The conditions that the task awaits and that will never be met, in order and once each.
pub fn Waits.unmet_conditions(self, task: Size) -> List<Size> {
  claim task < @gates.size and every condition: Size {
    result.has(condition) == (@gates[task].inputs.has(condition) and not @is_open[condition])
  }

  var unmet = @gates[task].inputs.filter(condition => not @is_open[condition])
  unmet.dedup()
  unmet
}

pub spec fn Waits.is_unmet_wait(self, task: Size, condition: Size) -> Bool {
  task < @gates.size and @gates[task].inputs.has(condition) and not @is_open[condition]
}

// For each unmet condition that some of these tasks await, those that do.
pub fn Waits.waiters_among(self, tasks: [Size]) -> Map<Size, List<Size>> {
  claim every condition: Size {
    every task: Size {
      (result.get(condition) else []).has(task)
        == (tasks.has(task) and @is_unmet_wait(task, condition))
    }
  }

  var waiters = Map<Size, List<Size>>()
  for done, task in tasks {
    unmet = @unmet_conditions(task)
    for at, condition in unmet {
      invariant every each: Size {
        every other: Size {
          (waiters.get(each) else []).has(other)
            == ((tasks[..done].has(other) and @is_unmet_wait(other, each))
              or (other == task and unmet[..at].has(each)))
        }
      }

      waiters.get_or_insert(condition, []).push(task)
    }
  }

  waiters
}

// Whether the condition would be met if every unfinished task could run.
pub fn Waits.is_live(self, condition: Size) -> Bool { not @gates[condition].is_hopeless() }

// The stuck tasks that have a part in meeting the condition.
pub fn Waits.blockers(self, condition: Size) -> List<Size> {
  @gates[condition].inputs.filter(task => not @is_open[task])
}

// The finished tasks that had a part in meeting the condition.
pub fn Waits.finished_providers(self, condition: Size) -> List<Size> {
  providers = @providers.get(@condition(condition)) else return []
  providers.filter(task => @tasks[task].state is :finished)
}

fn task_gate(task: Task, numbers: Map<Condition, Size>) -> Gate {
  claim is_gate_of(result, task, numbers)

  inputs = task.state.awaited().map(condition => {
    numbers.get(condition) else panic("each awaited condition has a number")
  })

  Gate { needed: task.state.needed(), inputs: inputs.sorted() }
}

// If one task is waiting to send on a channel and another to receive from it, they can meet without
// anyone's help. This returns both conditions of each such channel.
fn handovers(tasks: [Task]) -> List<Condition> {
  proved require tasks.all_distinct(task => task.name)
  claim every condition: Condition {
    result.has(condition) == can_be_handed_over(condition, tasks)
  }

  var senders = Map<Text, Set<Size>>()
  for number, task in tasks {
    for at, condition in task.state.awaited() {
      invariant has_senders(senders, tasks, number) and are_senders(senders, tasks)
      invariant every each in conditions_of(task)[..at] {
        if each is :room(channel) { senders.get(channel) is some(set) and set.has(number) }
      }

      if condition is :room(channel) { senders.get_or_insert(channel, Set()).add(number) }
    }
  }

  var met = List<Condition>()
  for number, task in tasks {
    for at, condition in task.state.awaited() {
      invariant every receiver in 0..number {
        has_handovers(met, conditions_of(tasks[receiver]), receiver, tasks)
      }

      invariant has_handovers(met, conditions_of(task)[..at], number, tasks)
      invariant every each in met { can_be_handed_over(each, tasks) }

      :message(channel) = condition else continue
      sending = senders.get(channel) else continue
      if sending.any(sender => sender != number) { met.extend([:message(channel), :room(channel)]) }
    }
  }

  met
}

// For each condition, the tasks that have a part in meeting it, in order and once each.
fn find_providers(tasks: [Task]) -> Map<Condition, List<Size>> {
  proved require has_only_signals(tasks)
  claim every condition: Condition {
    are_providers(result.get(condition) else [], condition, tasks)
  }

  var providers = Map<Condition, List<Size>>()
  for number, task in tasks {
    invariant has_providers(providers, tasks, number)

    provided = provided_by(task)
    for at, condition in provided {
      invariant has_providers(providers, tasks, number)
      invariant every each in provided[..at] {
        providers.get(each) is some(listed) and listed.has(number)
      }

      edit numbers = providers.get_or_insert(condition, [])
      if numbers.last() != number { numbers.push(number) }
    }
  }

  providers
}

fn provided_by(task: Task) -> List<Condition> {
  proved require has_only_signals([task])
  claim every condition: Condition { result.has(condition) == has_part_in(task, condition) }

  var provided = copy task.could_signal
  provided.push(:end_of(task.name))
  for name in task.holds { provided.extend([:lock(name), :permit(name)]) }
  provided
}

// A finished task isn't an input, since it will do nothing more. So a lock that it holds is
// hopeless.
fn condition_gate(condition: Condition, providers: [Size], tasks: [Task]) -> Gate {
  proved require are_providers(providers, condition, tasks)
  claim stands_for(result, condition, tasks)

  inputs = providers.filter(number => tasks[number].state is not :finished)
  needed = match condition {
    :lock(_) => providers.size
    :end_of(_) => inputs.size
    :permit(_) | :message(_) | :room(_) | :wake_up(_) => 1
  }

  Gate { needed, inputs }
}
