// A slow, plain model of the rules. It uses the package's types, and none of its functions.

import hungtest { Condition, Snapshot, Task }

pub fn conditions_of(task: Task) -> List<Condition> {
  match task.state {
    :running | :finished => []
    :all_of(list) | :any_of(list) | :at_least(_, list) => list
  }
}

fn needed_by(task: Task) -> Int {
  match task.state {
    :running | :finished => 0
    :all_of(list) => list.size
    :any_of(_) => 1
    :at_least(count, _) => count
  }
}

pub fn unfinished(snapshot: Snapshot) -> List<Text> {
  snapshot.tasks.filter(task => task.state != :finished).map(task => task.name).sorted()
}

fn has_handover(snapshot: Snapshot, channel: Str) -> Bool {
  senders = snapshot.tasks.filter(task => conditions_of(task).has(:room(channel)))
  receivers = snapshot.tasks.filter(task => conditions_of(task).has(:message(channel)))
  senders.any(sender => receivers.any(receiver => sender.name != receiver.name))
}

// Whether the condition can be met if the tasks in `going` get to run, and no others do.
pub fn can_be_met(snapshot: Snapshot, condition: Condition, going: [Text]) -> Bool {
  tasks = snapshot.tasks
  is_signaled = tasks.any(task => going.has(task.name) and task.could_signal.has(condition))
  snapshot.ready.has(condition) or is_signaled or match condition {
    :lock(name) => tasks.all(task => going.has(task.name) or not task.holds.has(name))
    :permit(name) => tasks.any(task => going.has(task.name) and task.holds.has(name))
    :message(channel) | :room(channel) => has_handover(snapshot, channel)
    :wake_up(_) => false
    :end_of(name) => going.has(name) or not unfinished(snapshot).has(name)
  }
}

// The tasks that stay stuck even if those in `helped` are set going.
pub fn stuck_despite(snapshot: Snapshot, helped: [Text]) -> List<Text> {
  var going = copy helped
  for _ in snapshot.tasks {
    for task in snapshot.tasks {
      met = conditions_of(task).count(condition => can_be_met(snapshot, condition, going))
      if task.state != :finished and met >= needed_by(task) { going.push_unique(task.name) }
    }
  }

  unfinished(snapshot).filter(name => not going.has(name))
}
