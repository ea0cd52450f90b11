// Looks things up in a snapshot's history of events.

import ./snapshot { Condition, Event }

pub type History { signals: Map<Condition, List<Event>> }

pub fn History.new(events: [Event]) -> History {
  signals = events.filter(event => event.action != :received)
  History { signals: signals.group_by(event => event.condition) }
}

// The signals and broadcasts of these conditions, oldest first.
pub fn History.signals_of(self, conditions: [Condition]) -> List<Event> {
  var found = List<Event>()
  for condition in conditions { found.extend(@signals.get(condition) else continue) }
  found.sort_by(event => (event.at, event.task[..], event.condition.sort_key(), Int(event.action)))
  found
}
