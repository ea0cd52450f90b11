// What the owner of a hung test supplies. The order of these lists never matters.

part proofs/snapshot

import ./escaping { escaped }
import ./promise {
  are_reorderings, are_same_tasks, is_same_task, are_valid, awaits_known_tasks, conditions_of,
  has_flaw, has_only_signals, names_known_tasks,
}

// Something that a task can wait for. Each case holds the name of a lock, a channel and so on.
pub type Condition =
  | lock(Text)     // Every task that holds it lets go, as for a mutex or a wait group.
  | permit(Text)   // Any one task that holds it lets go, or a task signals it, as for a semaphore.
  | message(Text)  // A task sends on the channel, or closes it.
  | room(Text)     // A task receives from the channel.
  | wake_up(Text)  // A task signals the condition variable or the event.
  | end_of(Text)   // The task with this name finishes.

// Conditions are listed by kind, and then by name. Different conditions have different keys.
internal fn Condition.sort_key(self) -> (Int, Str) {
  match self {
    :lock(name) => (0, name)
    :permit(name) => (1, name)
    :message(name) => (2, name)
    :room(name) => (3, name)
    :wake_up(name) => (4, name)
    :end_of(name) => (5, name)
  }
}

Condition is Shown {
  fn text(self) -> Text {
    escaped(match self {
      :lock(name) => "the lock {name}"
      :permit(name) => "a permit from {name}"
      :message(name) => "a message on {name}"
      :room(name) => "room on {name}"
      :wake_up(name) => "the wake-up {name}"
      :end_of(name) => "the end of {name}"
    })
  }
}

// What a task is doing. A condition that's listed twice counts twice. A finished task signals
// nothing more, and never lets go of what it holds.
pub type State =
  | running
  | finished
  | all_of(List<Condition>)
  | any_of(List<Condition>)
  | at_least(Size, List<Condition>)

internal fn State.awaited(self) -> [Condition] {
  match self {
    :running | :finished => []
    :all_of(conditions) | :any_of(conditions) | :at_least(_, conditions) => conditions
  }
}

// How many of the awaited conditions have to be met.
internal fn State.needed(self) -> Size {
  match self {
    :running | :finished => 0
    :all_of(conditions) => conditions.size
    :any_of(_) => 1
    :at_least(count, _) => count
  }
}

pub data Task {
  name: Text,
  state: State,
  // The names of the locks and permits that it has.
  holds: List<Text> = [],
  // All that it might signal if it got to run. If in doubt, list it, since a signal that's left out
  // can make another task look stuck.
  could_signal: List<Condition> = [],
  // Whether it may wait for ever by design, as a worker on an empty queue does.
  is_background: Bool = false,
}

pub type Action =
  | signaled   // The task signaled the condition for any one waiter, as by a send or a notify_one.
  | broadcast  // The task signaled it for every waiter, as by a close or a notify_all.
  | received   // The task's own wait for the condition was answered.

// Something that happened before the snapshot. `at` is a time or a sequence number, in any unit.
// The task needn't be in the snapshot.
pub data Event { at: Int, task: Text, action: Action, condition: Condition }

// Events are listed oldest first, and a receipt comes after the signals of the same time. Different
// events have different keys.
internal fn Event.sort_key(self) -> (Int, Bool, Str, (Int, Str), Int) {
  (@at, @action == :received, @task, @condition.sort_key(), Int(@action))
}

pub data Snapshot {
  tasks: List<Task>,
  // The conditions that are met already, or that a timer, a socket or anything else outside these
  // tasks could meet.
  ready: List<Condition> = [],
  // This helps to explain why tasks are stuck, and never changes which ones are.
  history: List<Event> = [],
}

// Why a snapshot was refused. Any diagnosis of it would have been a guess.
pub type BadSnapshot =
  | duplicate_task(Text)
  | unknown_task(Text)  // A task awaits the end of this one, which may or may not have finished.
  | cannot_be_signaled(Condition)  // It's a lock or a task's end, and is in a `could_signal`.

BadSnapshot is Shown {
  fn text(self) -> Text {
    escaped(match self {
      :duplicate_task(name) => "more than one task is named {name}"
      :unknown_task(name) => "a task awaits the end of {name}, which isn't in the snapshot"
      :cannot_be_signaled(condition) => "{condition} can't be listed in could_signal"
    })
  }
}

// If there are several flaws, the one that's reported doesn't depend on the snapshot's order.
internal fn Snapshot.validate(self) fails BadSnapshot {
  claim succeeds == are_valid(@tasks)
  claim if fails flaw { is_first_flaw(@tasks, flaw) }

  if duplicate_names(@tasks).min() is some(name) { fail :duplicate_task(name) }
  if unknown_names(@tasks).min() is some(name) { fail :unknown_task(name) }
  if false_signals(@tasks).min_by(each => each.sort_key()) is some(first) {
    fail :cannot_be_signaled(first)
  }
}

fn duplicate_names(tasks: [Task]) -> List<Text> {
  claim result.is_empty() == tasks.all_distinct(task => task.name)
  claim every name: Text { result.has(name) == has_flaw(tasks, :duplicate_task(name)) }

  var names = Set<Text>(), duplicates = List<Text>()
  for number, task in tasks {
    invariant duplicates.is_empty() == tasks[..number].all_distinct(other => other.name)
    invariant every name: Text {
      count = tasks[..number].map(other => other.name).count_of(name)
      names.has(name) == (count > 0) and duplicates.has(name) == (count > 1)
    }

    if not names.add(task.name) { duplicates.push(task.name) }
  }

  duplicates
}

fn unknown_names(tasks: [Task]) -> List<Text> {
  claim result.is_empty() == awaits_known_tasks(tasks)
  claim every name: Text { result.has(name) == has_flaw(tasks, :unknown_task(name)) }

  names = Set.of(tasks.map(task => task.name))
  var unknown = List<Text>()
  for number, task in tasks {
    invariant every name: Text {
      unknown.has(name)
        == (not names.has(name)
          and any other in tasks[..number] { conditions_of(other).has(:end_of(name)) })
    }

    spec before = unknown
    for at, condition in task.state.awaited() {
      invariant every name: Text {
        unknown.has(name)
          == (before.has(name)
            or (not names.has(name) and conditions_of(task)[..at].has(:end_of(name))))
      }

      if condition is :end_of(name) and not names.has(name) { unknown.push(name) }
    }
  }

  unknown
}

fn false_signals(tasks: [Task]) -> List<Condition> {
  claim result.is_empty() == has_only_signals(tasks)
  claim every each: Condition {
    result.has(each) == has_flaw(tasks, :cannot_be_signaled(each))
  }

  tasks.flat_map(task => task.could_signal.filter(each => each is :lock(_) | :end_of(_)))
}

// The snapshot with all its lists sorted. Everything is worked out from this, and so can't depend
// on the order that was given.
internal fn Snapshot.in_order(self) -> Snapshot {
  claim are_reorderings(self, result) and is_in_order(result)

  var tasks = @tasks.map(task => task.in_order())
  spec unsorted = tasks
  tasks.sort_by(task => task.name[..])
  proof sorted_tasks_are_same(@tasks, unsorted, tasks)
  Snapshot {
    tasks,
    ready: sorted_conditions(@ready),
    history: @history.sorted_by(event => event.sort_key()),
  }
}

fn Task.in_order(self) -> Task {
  claim is_same_task(self, result) and is_task_in_order(result)

  state: State = match @state {
    :running | :finished => @state
    :all_of(conditions) => :all_of(sorted_conditions(conditions))
    :any_of(conditions) => :any_of(sorted_conditions(conditions))
    :at_least(count, conditions) => :at_least(count, sorted_conditions(conditions))
  }

  Task {
    name: @name,
    state,
    holds: @holds.sorted(),
    could_signal: sorted_conditions(@could_signal),
    is_background: @is_background,
  }
}

fn sorted_conditions(conditions: [Condition]) -> List<Condition> {
  claim is_permutation(conditions, result) and are_in_order(result)

  conditions.sorted_by(condition => condition.sort_key())
}
