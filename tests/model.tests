// A slow, plain model of the rules. It uses the package's types, and none of its functions.

import hungtest { Condition, Snapshot, Task }

pub fn conditions_of(task: Task) -> List<Condition> {
  match task.state {
    :running | :finished => []
    :all_of(list) | :any_of(list) | :at_least(_, list) => list
  }
}

fn needed_by(task: Task) -> Int {
  match task.state {
    :running | :finished => 0
    :all_of(list) => list.size
    :any_of(_) => 1
    :at_least(count, _) => count
  }
}

pub fn unfinished(snapshot: Snapshot) -> List<Text> {
  snapshot.tasks.filter(task => task.state != :finished).map(task => task.name).sorted()
}

fn has_handover(snapshot: Snapshot, channel: Str) -> Bool {
  senders = snapshot.tasks.filter(task => conditions_of(task).has(:room(channel)))
  receivers = snapshot.tasks.filter(task => conditions_of(task).has(:message(channel)))
  senders.any(sender => receivers.any(receiver => sender.name != receiver.name))
}

// Whether the condition can be met if the tasks in `going` get to run, and no others do.
pub fn can_be_met(snapshot: Snapshot, condition: Condition, going: [Text]) -> Bool {
  tasks = snapshot.tasks
  is_signaled = tasks.any(task => going.has(task.name) and task.could_signal.has(condition))
  snapshot.ready.has(condition) or is_signaled or match condition {
    :lock(name) => tasks.all(task => going.has(task.name) or not task.holds.has(name))
    :permit(name) => tasks.any(task => going.has(task.name) and task.holds.has(name))
    :message(channel) | :room(channel) => has_handover(snapshot, channel)
    :wake_up(_) => false
    :end_of(name) => going.has(name) or not unfinished(snapshot).has(name)
  }
}

// The tasks that stay stuck even if those in `helped` are set going.
pub fn stuck_despite(snapshot: Snapshot, helped: [Text]) -> List<Text> {
  var going = copy helped
  for _ in snapshot.tasks {
    for task in snapshot.tasks {
      met = conditions_of(task).count(condition => can_be_met(snapshot, condition, going))
      if task.state != :finished and met >= needed_by(task) { going.push_unique(task.name) }
    }
  }

  unfinished(snapshot).filter(name => not going.has(name))
}

pub fn named(snapshot: Snapshot, name: Str) -> Task {
  snapshot.tasks.first_where(task => task.name == name) else panic("no task is named {name}")
}

// Whether the condition would go unmet even if every unfinished task could run.
pub fn is_abandoned(snapshot: Snapshot, condition: Condition) -> Bool {
  not can_be_met(snapshot, condition, unfinished(snapshot))
}

pub fn has_part_in(task: Task, condition: Condition) -> Bool {
  task.could_signal.has(condition) or match condition {
    :lock(name) | :permit(name) => task.holds.has(name)
    :end_of(name) => task.name == name
    :message(_) | :room(_) | :wake_up(_) => false
  }
}

// Whether the waiter awaits something that needs the blocker's help, when just `going` can run.
pub fn waits_on(snapshot: Snapshot, waiter: Str, blocker: Str, going: [Text]) -> Bool {
  conditions_of(named(snapshot, waiter)).any(condition => {
    has_part_in(named(snapshot, blocker), condition)
      and not can_be_met(snapshot, condition, going)
      and not is_abandoned(snapshot, condition)
  })
}

fn live_count(snapshot: Snapshot, task: Task) -> Int {
  conditions_of(task).count(condition => not is_abandoned(snapshot, condition))
}

// Whether the task would be stuck even if every task could run.
pub fn is_stranded(snapshot: Snapshot, task: Task) -> Bool {
  live_count(snapshot, task) < needed_by(task)
}

pub fn is_impossible(task: Task) -> Bool { conditions_of(task).size < needed_by(task) }

// Whether these tasks all wait on each other, and would do so even if all the others could run.
fn is_deadlocked(snapshot: Snapshot, members: [Text]) -> Bool {
  others = unfinished(snapshot).filter(name => not members.has(name))
  are_held_up = members.all(name => {
    task = named(snapshot, name)
    met = conditions_of(task).count(condition => can_be_met(snapshot, condition, others))
    met < needed_by(task) and met < live_count(snapshot, task)
  })

  are_held_up and members.all(start => {
    var reached = members.filter(name => waits_on(snapshot, start, name, others))
    for _ in members {
      reached = members.filter(name => {
        reached.has(name) or reached.any(waiter => waits_on(snapshot, waiter, name, others))
      })
    }

    reached == members
  })
}

// The largest sets of deadlocked tasks, found by trying every set of stuck tasks.
pub fn cycles(snapshot: Snapshot) -> List<List<Text>> {
  var sets: List<List<Text>> = [[]]
  for name in stuck_despite(snapshot, []) { sets.append(sets.map(set => set + [name])) }
  found = sets.filter(set => not set.is_empty() and is_deadlocked(snapshot, set))
  found.filter(set => not found.any(other => other != set and set.all(n => other.has(n)))).sorted()
}

pub fn has_missed(snapshot: Snapshot, name: Str, condition: Condition) -> Bool {
  events = snapshot.history.filter(event => event.condition == condition)
  condition is :wake_up(_) and events.any(sent => {
    receipts = events.filter(event => event.action == :received and event.at >= sent.at)
    sent.task != name and match sent.action {
      :signaled => receipts.is_empty()
      :broadcast => not receipts.any(receipt => receipt.task == name)
      :received => false
    }
  })
}

// Whether all of a cycle's tasks would go on, given the other tasks' help and what they missed.
pub fn is_broken_by_missed(snapshot: Snapshot, cycle: [Text]) -> Bool {
  var going = unfinished(snapshot).filter(name => not cycle.has(name))
  for _ in cycle {
    for name in cycle {
      task = named(snapshot, name)
      open = conditions_of(task).filter(condition => {
        not has_missed(snapshot, name, condition) and not can_be_met(snapshot, condition, going)
      })

      has_enough = conditions_of(task).size - open.size >= needed_by(task)
      if has_enough or open.all(condition => is_abandoned(snapshot, condition)) { going.push(name) }
    }
  }

  cycle.all(name => going.has(name))
}

pub fn is_missed_in_cycle(snapshot: Snapshot, name: Str, condition: Condition) -> Bool {
  has_missed(snapshot, name, condition) and cycles(snapshot).any(cycle => {
    others = unfinished(snapshot).filter(other => not cycle.has(other))
    cycle.has(name)
      and is_broken_by_missed(snapshot, cycle)
      and not can_be_met(snapshot, condition, others)
  })
}
