// Decides which stuck tasks are the roots of a hang, and why.

import ./gates { Gate, release }
import ./history { History }
import ./knots { find_knots, isolate }
import ./snapshot { Condition }
import ./waits { Waits }

pub table Cause     | title: Str {
  // The tasks wait for each other, and would stay stuck even if every other task could run.
  deadlock          | "Deadlock"
  // The history has a wake-up that these tasks didn't get, and nobody can send it again.
  missed_wake_up    | "Missed wake-up"
  // Nobody is left to send on a channel, or to receive from it.
  abandoned_channel | "Abandoned channel"
  // A task finished with a lock, or nobody is left to give back a permit.
  abandoned_lock    | "Abandoned lock"
  // Nobody is left to signal a wake-up, and the history doesn't show that one was missed.
  abandoned_wake_up | "Abandoned wake-up"
  // A task needs more conditions than it lists, as when it awaits any of none.
  impossible_wait   | "Impossible wait"
}

// A root group, by gate numbers. `waiters` has the members that await each condition at fault.
pub data Group { cause: Cause, members: List<Size>, waiters: Map<Size, List<Size>> }

// A task's wait for a condition, by gate numbers, and what's wrong with it.
data Fault { cause: Cause, condition: Size, task: Size }

pub fn find_groups(waits: Waits, history: History) -> List<Group> {
  var groups = List<Group>(), faults = List<Fault>()
  for task in waits.stuck_tasks() {
    if waits.gates[task].is_hopeless() {
      groups.push(group_with_all_waits(waits, :impossible_wait, [task]))
    } else {
      faults.append(dead_ends(waits, history, task))
    }
  }

  // A cycle that the missed wake-ups would have broken is their symptom, and not a deadlock.
  if_delivered =
    without_dead_ends(waits, (task, condition) => { has_missed(waits, history, task, condition) })

  for knot in find_knots(without_dead_ends(waits, (_, _) => false)) {
    if release(isolate(if_delivered, knot)).has(false) {
      groups.push(group_with_all_waits(waits, :deadlock, knot.filter(gate => waits.is_task(gate))))
    } else {
      faults.append(missed_in(waits, history, knot))
    }
  }

  groups.append(group_faults(faults))
  groups.sort_by(group => (Int(group.cause), group.members[..]))
  groups
}

// The task's waits that nobody is left to answer. They're only at fault if it can't do without
// them, since tasks often listen for something that needn't come, such as a cancellation.
fn dead_ends(waits: Waits, history: History, task: Size) -> List<Fault> {
  gate = waits.gates[task]
  if gate.inputs.count(condition => waits.is_live(condition)) >= gate.needed { return [] }
  waits.unmet_conditions(task).filter(condition => not waits.is_live(condition)).map(condition => {
    is_missed = has_missed(waits, history, task, condition)
    cause = if is_missed { Cause.missed_wake_up } else { abandonment(waits.condition(condition)) }
    Fault { cause, condition, task }
  })
}

fn has_missed(waits: Waits, history: History, task: Size, condition: Size) -> Bool {
  history.was_missed(waits.condition(condition), waits.tasks[task].name)
}

// The wake-ups that the knot's tasks missed, apart from those that a task outside it could repeat.
fn missed_in(waits: Waits, history: History, knot: [Size]) -> List<Fault> {
  inside = Set.of(knot)
  var faults = List<Fault>()
  for task in knot.filter(gate => waits.is_task(gate)) {
    for condition in waits.unmet_conditions(task) {
      is_lost = inside.has(condition) or not waits.is_live(condition)
      if is_lost and has_missed(waits, history, task, condition) {
        faults.push(Fault { cause: :missed_wake_up, condition, task })
      }
    }
  }

  faults
}

fn abandonment(condition: Condition) -> Cause {
  match condition {
    :lock(_) | :permit(_) => :abandoned_lock
    :message(_) | :room(_) => :abandoned_channel
    :wake_up(_) => :abandoned_wake_up
    :end_of(_) => panic("a task has either ended, or is an input of its end's gate")
  }
}

// The gates as they'd be if each task were spared just the waits that it needs and nobody can
// answer. Those have groups of their own, and mustn't make a harmless cycle look like a deadlock.
// `is_given` picks the waits, by task and condition, to count as answered before that.
fn without_dead_ends(waits: Waits, is_given: fn(Size, Size) -> Bool) -> List<Gate> {
  var gates = copy waits.gates
  for task in waits.stuck_tasks() {
    gate = waits.gates[task]
    rest = gate.with_remaining(gate.inputs.filter(condition => not is_given(task, condition)))
    live = rest.inputs.filter(condition => waits.is_live(condition))
    gates[task] = Gate { needed: min(rest.needed, live.size), inputs: live }
  }

  gates
}

// Conditions that stop the same tasks in the same way share a group, so a task that awaits a
// thousand replies makes one root and not a thousand.
fn group_faults(faults: [Fault]) -> List<Group> {
  var groups = Map<(Cause, List<Size>), Group>()
  for (cause, condition), alike in faults.group_by(fault => (fault.cause, fault.condition)) {
    var members: List<Size> = alike.map(fault => fault.task).sorted()
    members.dedup()
    edit group = groups.get_or_insert((cause, members), Group { cause, members, waiters: Map() })
    group.waiters[condition] = members
  }

  groups.values()
}

fn group_with_all_waits(waits: Waits, cause: Cause, take members: List<Size>) -> Group {
  Group { cause, waiters: waits.waiters_among(members), members }
}
