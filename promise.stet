// What it means for a task to be stuck, in terms of the snapshot alone. These definitions are only
// for claims, and call none of the code that they judge.

import ./backlog { Link }
import ./problems { Problem }
import ./roots { Root }
import ./snapshot { BadSnapshot, Condition, Event, Snapshot, Task }

// Whether these are tasks that can never go on: none of them could be the first to, even if every
// other task did all that it could.
pub spec fn stay_stuck(names: [Text], tasks: [Task], ready: [Condition]) -> Bool {
  (every name in names {
    any task in tasks { task.name == name }
  })
    and every task in tasks {
      if names.has(task.name) { lacks_conditions(task, tasks, ready, names) }
    }
}

// Whether the task would lack conditions even if each task that isn't in `stuck` did all it could.
pub spec fn lacks_conditions(task: Task, tasks: [Task], ready: [Condition], stuck: [Text]) -> Bool {
  conditions_of(task).count(each => might_be_met(each, tasks, ready, stuck)) < needed_by(task)
}

pub spec fn conditions_of(task: Task) -> [Condition] {
  match task.state {
    :running | :finished => []
    :all_of(conditions) | :any_of(conditions) | :at_least(_, conditions) => conditions
  }
}

pub spec fn needed_by(task: Task) -> Int {
  match task.state {
    :running | :finished => 0
    :all_of(conditions) => conditions.size
    :any_of(_) => 1
    :at_least(count, _) => count
  }
}

pub spec fn might_be_met(
  condition: Condition,
  tasks: [Task],
  ready: [Condition],
  stuck: [Text],
) -> Bool {
  ready.has(condition) or can_be_handed_over(condition, tasks) or match condition {
    :lock(_) => every task in tasks {
      if has_part_in(task, condition) { might_run(task, stuck) }
    }
    :end_of(name) => not stuck.has(name)
    :permit(_) | :message(_) | :room(_) | :wake_up(_) => any task in tasks {
      has_part_in(task, condition) and might_run(task, stuck)
    }
  }
}

pub spec fn might_run(task: Task, stuck: [Text]) -> Bool {
  task.state is not :finished and not stuck.has(task.name)
}

pub spec fn has_finished(name: Str, tasks: [Task]) -> Bool {
  any task in tasks { task.name == name and task.state is :finished }
}

pub spec fn is_marked(name: Str, tasks: [Task]) -> Bool {
  any task in tasks { task.name == name and task.is_background }
}

pub spec fn has_part_in(task: Task, condition: Condition) -> Bool {
  match condition {
    :lock(name) => task.holds.has(name)
    :permit(name) => task.holds.has(name) or task.could_signal.has(condition)
    :message(_) | :room(_) | :wake_up(_) => task.could_signal.has(condition)
    :end_of(name) => task.name == name
  }
}

// Whether it's one side of a channel on which two different tasks wait to send and to receive.
pub spec fn can_be_handed_over(condition: Condition, tasks: [Task]) -> Bool {
  (:message(channel) | :room(channel)) = condition else return false
  any sender in tasks {
    any receiver in tasks {
      sender.name != receiver.name
        and conditions_of(sender).has(:room(channel))
        and conditions_of(receiver).has(:message(channel))
    }
  }
}

// Whether nothing would be left stuck if the roots' tasks were set going.
pub spec fn leave_nothing_stuck(roots: [Root], tasks: [Task], ready: [Condition]) -> Bool {
  every names: List<Text> {
    if not names.is_empty() and stay_stuck(names, tasks, ready) {
      any name in names { is_blamed(name, roots) }
    }
  }
}

// Whether the root's tasks are stuck, and would be even if every other task could run. That isn't
// asked of a missed wake-up's tasks, which may be in a cycle with tasks that aren't blamed.
pub spec fn is_stuck_by_itself(
  root: Root,
  tasks: [Task],
  ready: [Condition],
  stuck: [Text],
) -> Bool {
  not root.tasks.is_empty()
    and (every name in root.tasks { stuck.has(name) })
    and (root.cause == :missed_wake_up or stay_stuck(root.tasks, tasks, ready))
}

// Whether the snapshot bears out a root that says that something was missed or abandoned.
pub spec fn has_evidence(root: Root, hung: Snapshot) -> Bool {
  if root.cause is :deadlock | :impossible_wait { return true }
  not root.obstacles.is_empty() and every obstacle in root.obstacles {
    every name in root.tasks {
      is_evident(root.cause == :missed_wake_up, name, obstacle.condition, hung)
    }
  }
}

pub spec fn is_evident(is_missed: Bool, name: Str, condition: Condition, hung: Snapshot) -> Bool {
  awaits(name, condition, hung.tasks)
    and shows_missed(hung.history, condition, name) == is_missed
    and (is_missed or not might_be_met(condition, hung.tasks, hung.ready, []))
}

// Whether another task sent the condition at a later time than any at which this task received it.
pub spec fn was_sent_since_waking(name: Str, condition: Condition, history: [Event]) -> Bool {
  any sent in history {
    sent.condition == condition
      and sent.action != :received
      and sent.task != name
      and not any got in history {
        got.condition == condition
          and got.action == :received
          and got.task == name
          and got.at >= sent.at
      }
  }
}

// Whether each wake-up that a stuck task missed, and that nothing could provide, has a root that
// says so. A task that needs more conditions than it lists is let off.
pub spec fn name_every_miss(roots: [Root], hung: Snapshot, stuck: [Text]) -> Bool {
  every task in hung.tasks {
    every condition in conditions_of(task) {
      if stuck.has(task.name) and is_missed_for_good(task, condition, hung) {
        is_called_missed(task.name, condition, roots)
      }
    }
  }
}

pub spec fn is_missed_for_good(task: Task, condition: Condition, hung: Snapshot) -> Bool {
  needed_by(task) <= conditions_of(task).size
    and shows_missed(hung.history, condition, task.name)
    and not might_be_met(condition, hung.tasks, hung.ready, [])
}

pub spec fn is_called_missed(name: Str, condition: Condition, roots: [Root]) -> Bool {
  any root in roots {
    root.cause == :missed_wake_up
      and root.tasks.has(name)
      and any obstacle in root.obstacles { obstacle.condition == condition }
  }
}

pub spec fn is_blamed(name: Str, roots: [Root]) -> Bool {
  any root in roots { root.tasks.has(name) }
}

// How many times the problems list the root.
pub spec fn times_listed(root: Root, problems: [Problem]) -> Int {
  problems.sum(problem => problem.roots.count_of(root))
}

// Whether the root is abandoned, and no finished task is to blame for it.
pub spec fn has_no_culprit(root: Root) -> Bool {
  root.cause is not :deadlock | :missed_wake_up | :impossible_wait
    and every obstacle in root.obstacles { obstacle.abandoned_by.is_empty() }
}

// Whether each link's blocker is in the root or has an earlier link, so that every chain ends
// there.
pub spec fn lead_to(links: [Link], root_tasks: [Text]) -> Bool {
  every at, link in links {
    root_tasks.has(link.blocker) or any earlier in 0..at { links[earlier].task == link.blocker }
  }
}

pub spec fn is_listed(name: Str, links: [Link]) -> Bool {
  any link in links { link.task == name }
}

// Whether a stuck task awaits a condition that only the stuck tasks keep from being met, and the
// blocker is a stuck task that has a part in meeting it.
pub spec fn is_real_wait(link: Link, tasks: [Task], ready: [Condition], stuck: [Text]) -> Bool {
  stuck.has(link.task)
    and stuck.has(link.blocker)
    and awaits(link.task, link.condition, tasks)
    and provides(link.blocker, link.condition, tasks)
    and not might_be_met(link.condition, tasks, ready, stuck)
    and might_be_met(link.condition, tasks, ready, [])
}

// Whether a stuck task awaits a condition that's never met, and the blocker is a stuck task that
// has a part in meeting it. Unlike a real wait, it may be for a lock that's abandoned too.
pub spec fn is_wait_on_stuck(link: Link, tasks: [Task], ready: [Condition], stuck: [Text]) -> Bool {
  stuck.has(link.task)
    and stuck.has(link.blocker)
    and awaits(link.task, link.condition, tasks)
    and provides(link.blocker, link.condition, tasks)
    and not might_be_met(link.condition, tasks, ready, stuck)
}

// Whether the links lead from the start to one of the ends, each going on from the one before.
pub spec fn is_chain(links: [Link], start: Str, ends: [Text]) -> Bool {
  if links.is_empty() { return ends.has(start) }
  links[0].task == start
    and ends.has(links[links.size - 1].blocker)
    and every at in 1..links.size { links[at].task == links[at - 1].blocker }
}

pub spec fn awaits(name: Str, condition: Condition, tasks: [Task]) -> Bool {
  any task in tasks { task.name == name and conditions_of(task).has(condition) }
}

pub spec fn provides(name: Str, condition: Condition, tasks: [Task]) -> Bool {
  any task in tasks { task.name == name and has_part_in(task, condition) }
}

// Whether the history has a wake-up from another task that should have reached this one, later than
// its own last receipt. That's a broadcast, or a signal since which there are too few receipts.
pub spec fn shows_missed(history: [Event], condition: Condition, name: Str) -> Bool {
  condition is :wake_up(_) and any sent in history { is_miss(sent, history, condition, name) }
}

pub spec fn is_miss(sent: Event, history: [Event], condition: Condition, name: Str) -> Bool {
  is_after_receipts(sent, history, condition, name)
    and (is_broadcast_for(sent, condition, name) or is_lost_signal(sent, history, condition, name))
}

// Whether the event is later than each of the task's own receipts.
pub spec fn is_after_receipts(
  sent: Event,
  history: [Event],
  condition: Condition,
  name: Str,
) -> Bool {
  every event in history {
    if is_receipt(event, condition) and event.task == name { event.at < sent.at }
  }
}

pub spec fn is_broadcast_for(event: Event, condition: Condition, name: Str) -> Bool {
  event.condition == condition and event.action == :broadcast and event.task != name
}

pub spec fn is_lost_signal(sent: Event, history: [Event], condition: Condition, name: Str) -> Bool {
  is_signal_for(sent, condition, name)
    and history.count(event => is_signal_for(event, condition, name) and event.at >= sent.at)
      > history.count(event => is_receipt(event, condition) and event.at >= sent.at)
}

pub spec fn is_signal_for(event: Event, condition: Condition, name: Str) -> Bool {
  event.condition == condition and event.action == :signaled and event.task != name
}

pub spec fn is_receipt(event: Event, condition: Condition) -> Bool {
  event.condition == condition and event.action == :received
}

// Whether no task claims that it could signal a lock or a task's end.
pub spec fn has_only_signals(tasks: [Task]) -> Bool {
  every task in tasks {
    every each in task.could_signal { each is not :lock(_) | :end_of(_) }
  }
}

// Whether the tasks have different names, list only real signals, and await only tasks that exist.
pub spec fn are_valid(tasks: [Task]) -> Bool {
  tasks.all_distinct(task => task.name) and has_only_signals(tasks) and awaits_known_tasks(tasks)
}

pub spec fn awaits_known_tasks(tasks: [Task]) -> Bool {
  every task in tasks { names_known_tasks(conditions_of(task), tasks) }
}

pub spec fn names_known_tasks(conditions: [Condition], tasks: [Task]) -> Bool {
  every each in conditions {
    if each is :end_of(name) { tasks.map(task => task.name).has(name) }
  }
}

// Whether the tasks really have the flaw that a refusal names.
pub spec fn has_flaw(tasks: [Task], flaw: BadSnapshot) -> Bool {
  names = tasks.map(task => task.name)
  match flaw {
    :duplicate_task(name) => names.count_of(name) > 1
    :unknown_task(name) => not names.has(name)
      and any task in tasks { conditions_of(task).has(:end_of(name)) }
    :cannot_be_signaled(condition) => condition is :lock(_) | :end_of(_)
      and any task in tasks { task.could_signal.has(condition) }
  }
}

// Whether the snapshots differ only in the order of their lists.
pub spec fn are_reorderings(a: Snapshot, b: Snapshot) -> Bool {
  are_same_tasks(a.tasks, b.tasks)
    and is_permutation(a.ready, b.ready)
    and is_permutation(a.history, b.history)
}

pub spec fn are_same_tasks(a: [Task], b: [Task]) -> Bool {
  is_permutation(a.map(task => task.name), b.map(task => task.name))
    and (every task in a {
      any other in b { is_same_task(task, other) }
    })
    and every task in b {
      any other in a { is_same_task(other, task) }
    }
}

pub spec fn is_same_task(a: Task, b: Task) -> Bool {
  a.name == b.name
    and a.is_background == b.is_background
    and is_permutation(a.holds, b.holds)
    and is_permutation(a.could_signal, b.could_signal)
    and is_permutation(conditions_of(a), conditions_of(b))
    and match a.state {
      :running | :finished => a.state == b.state
      :all_of(_) => b.state is :all_of(_)
      :any_of(_) => b.state is :any_of(_)
      :at_least(count, _) => b.state is :at_least(other, _) and other == count
    }
}
