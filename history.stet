// Looks things up in a snapshot's history of events.

import ./snapshot { Action, Condition, Event }

pub type History {
  signals: Map<Condition, List<Event>>,
  // For each condition and action, the last time that each task did it. The latest come first.
  last_times: Map<(Condition, Action), Map<Text, Int>>,
}

pub fn History.new(events: [Event]) -> History {
  var last_times = Map<(Condition, Action), Map<Text, Int>>()
  for event in reverse events.sorted_by(event => event.at) {
    edit times = last_times.get_or_insert((event.condition, event.action), Map())
    if not times.has(event.task) { times[event.task] = event.at }
  }

  signals = events.filter(event => event.action != :received)
  History { signals: signals.group_by(event => event.condition), last_times }
}

// Whether another task sent a wake-up that should have reached this one. That's a broadcast that
// this task hasn't received, or a signal that no task has. A receipt at the same time counts.
pub fn History.was_missed(self, condition: Condition, task: Str) -> Bool {
  if condition is not :wake_up(_) { return false }
  own_receipt = @last_times.get((condition, :received))?.get(task)
  any_receipt = @last_time(condition, :received, _ => true)
  is_unanswered(@last_time(condition, :broadcast, sender => sender != task), own_receipt)
    or is_unanswered(@last_time(condition, :signaled, sender => sender != task), any_receipt)
}

fn is_unanswered(sent: Int?, received: Int?) -> Bool {
  sent_at = sent else return false
  received_at = received else return true
  received_at < sent_at
}

fn History.last_time(self, condition: Condition, action: Action, counts: fn(Str) -> Bool) -> Int? {
  for task, at in try @last_times.get((condition, action)) {
    if counts(task) { return at }
  }

  none
}

// The signals and broadcasts of these conditions, oldest first.
pub fn History.signals_of(self, conditions: [Condition]) -> List<Event> {
  var found = List<Event>()
  for condition in conditions { found.extend(@signals.get(condition) else continue) }
  found.sort_by(event => (event.at, event.task[..], event.condition.sort_key(), Int(event.action)))
  found
}
