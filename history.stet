// Looks things up in a snapshot's history of events.

part proofs/history

import ./promise {
  is_after_receipts, is_broadcast_for, is_lost_signal, is_miss, is_receipt, is_signal_for,
  shows_missed,
}
import ./snapshot { Condition, Event }

pub type History { signals: Map<Condition, List<Event>>, wake_ups: Map<Condition, WakeUp> }

pub fn History.new(events: [Event]) -> History {
  proved require are_oldest_first(events)
  claim every condition: Condition {
    every task: Text {
      result.shows(condition, task) == shows_missed(events, condition, task)
    }
  }

  var wake_ups = Map<Condition, WakeUp>()
  for at, event in reverse events {
    // The events from `at` on have been noted, for every wake-up and task.
    invariant every condition: Condition {
      every task: Text { is_noted(wake_ups, events, at, condition, task) }
    }

    spec before = wake_ups
    if event.condition is :wake_up(_) {
      wake_ups.get_or_insert(event.condition, WakeUp {}).note(event)
    }

    prove every condition: Condition {
      every task: Text { is_noted(wake_ups, events, at, condition, task) }
    } by {
      noting_one_more(
        view(before, condition, task),
        view(wake_ups, condition, task),
        events,
        at,
        condition,
        task,
      )
    }
  }

  signals = events.filter(event => event.action != :received)
  History { signals: signals.group_by(event => event.condition), wake_ups }
}

// Whether another task sent a wake-up that should have reached this one, later than this one last
// received it. That's any broadcast, or a signal that no task has received. Another task's receipt
// answers just one signal, which can't be later than it.
pub fn History.was_missed(self, condition: Condition, task: Str) -> Bool {
  claim result == @shows(condition, task)

  wake_up = @wake_ups.get(condition) else return false
  wake_up.was_missed_by(task)
}

// What has become of one wake-up. Its events are noted latest first, so that each receipt comes
// before all that it could answer.
type WakeUp {
  broadcasters: Set<Text> = Set(),
  // The tasks that have missed nothing since they last received it. No earlier event counts for
  // them.
  woken: Set<Text> = Set(),
  // The signals less the receipts, and the most that this has been.
  surplus: Int = 0,
  most_surplus: Int = 0,
  // How many of the signals each task sent. A count stops once it's under `most_surplus`, since the
  // other tasks' signals have then outnumbered the receipts, and no earlier event can undo that.
  own_signals: Map<Text, Int> = Map(),
}

fn WakeUp.note(edit self, event: Event) {
  claim every task: Text {
    is_step(view_of(old self, task), view_of(self, task), event, task)
  }

  match event.action {
    :broadcast => _ = @broadcasters.add(event.task)
    :signaled => {
      if not @has_lost_signal(event.task) { @own_signals.get_or_insert(event.task, 0) += 1 }
      @surplus += 1
      @most_surplus = max(@most_surplus, @surplus)
    }
    :received => {
      if not @was_missed_by(event.task) { _ = @woken.add(event.task) }
      @surplus -= 1
    }
  }
}

fn WakeUp.was_missed_by(self, task: Str) -> Bool {
  not @woken.has(task) and (@broadcasters.any(sender => sender != task) or @has_lost_signal(task))
}

fn WakeUp.has_lost_signal(self, task: Str) -> Bool {
  (@own_signals.get(task) else 0) < @most_surplus
}

// The signals and broadcasts of these conditions, oldest first.
pub fn History.signals_of(self, conditions: [Condition]) -> List<Event> {
  var found = List<Event>()
  for condition in conditions { found.extend(@signals.get(condition) else continue) }
  found.sort_by(event => event.sort_key())
  found
}
