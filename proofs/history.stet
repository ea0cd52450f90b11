// Why one pass back through the history finds the wake-ups that promise.stet calls missed.

part of history

// Whether the events are in order of time, with each receipt after the signals of its own time.
pub spec fn are_oldest_first(events: [Event]) -> Bool {
  every later in 0..events.size {
    every earlier in 0..later {
      events[earlier].at < events[later].at
        or (events[earlier].at == events[later].at
          and (events[earlier].action != :received or events[later].action == :received))
    }
  }
}

// What `was_missed` returns.
pub spec fn History.shows(self, condition: Condition, task: Str) -> Bool {
  has_lost(view(@wake_ups, condition, task))
}

// A wake-up as one task sees it.
spec data View {
  has_broadcast: Bool,
  is_woken: Bool,
  surplus: Int,
  most_surplus: Int,
  own_signals: Int,
}

spec fn view_of(wake_up: WakeUp, task: Str) -> View {
  View {
    has_broadcast: any sender in wake_up.broadcasters { sender != task },
    is_woken: wake_up.woken.has(task),
    surplus: wake_up.surplus,
    most_surplus: wake_up.most_surplus,
    own_signals: wake_up.own_signals.get(task) else 0,
  }
}

spec fn view(wake_ups: Map<Condition, WakeUp>, condition: Condition, task: Str) -> View {
  if wake_ups.get(condition) is some(wake_up) { return view_of(wake_up, task) }
  View { has_broadcast: false, is_woken: false, surplus: 0, most_surplus: 0, own_signals: 0 }
}

spec fn has_lost(seen: View) -> Bool {
  not seen.is_woken and (seen.has_broadcast or seen.own_signals < seen.most_surplus)
}

spec fn is_step(was: View, now: View, event: Event, task: Str) -> Bool {
  is_own = event.task == task
  now == match event.action {
    :broadcast => View { ..was, has_broadcast: was.has_broadcast or not is_own }
    :signaled => View {
      ..was,
      surplus: was.surplus + 1,
      most_surplus: max(was.most_surplus, was.surplus + 1),
      own_signals: was.own_signals + Int(is_own and was.own_signals >= was.most_surplus),
    }
    :received => View {
      ..was,
      surplus: was.surplus - 1,
      is_woken: was.is_woken or (is_own and not has_lost(was)),
    }
  }
}

// The other tasks' signals less the receipts.
spec fn balance(events: [Event], condition: Condition, task: Str) -> Int {
  events.count(event => is_signal_for(event, condition, task))
    - events.count(event => is_receipt(event, condition))
}

spec fn is_noted(
  wake_ups: Map<Condition, WakeUp>,
  events: [Event],
  from: Int,
  condition: Condition,
  task: Str,
) -> Bool {
  describes(view(wake_ups, condition, task), events, from, condition, task)
}

// Whether the view is right for the events at `from` and after. The first miss or receipt of the
// task's own that's met on the way back settles the answer for the whole history.
spec fn describes(seen: View, events: [Event], from: Int, condition: Condition, task: Str) -> Bool {
  0 <= from <= events.size
    and if condition is :wake_up(_) and not seen.is_woken and not has_lost(seen) {
      settle_nothing(events, from, condition, task)
        and seen.surplus <= seen.most_surplus
        and seen.surplus - seen.own_signals == balance(events[from..], condition, task)
    } else {
      has_lost(seen) == shows_missed(events, condition, task)
    }
}

// Whether the events at `from` and after have no miss, and no receipt of the task's own.
spec fn settle_nothing(events: [Event], from: Int, condition: Condition, task: Str) -> Bool {
  0 <= from and every at in from..events.size {
    not (is_receipt(events[at], condition) and events[at].task == task)
      and not is_broadcast_for(events[at], condition, task)
      and balance(events[at..], condition, task) <= 0
  }
}

proof fn noting_one_more(
  was: View,
  now: View,
  events: [Event],
  at: Int,
  condition: Condition,
  task: Str,
) {
  require are_oldest_first(events),
    0 <= at < events.size,
    describes(was, events, at + 1, condition, task)
  require if condition is :wake_up(_) and events[at].condition == condition {
    is_step(was, now, events[at], task)
  } else {
    now == was
  }

  claim describes(now, events, at, condition, task)

  if condition is :wake_up(_) and not was.is_woken and not has_lost(was) {
    if now.is_woken {
      prove every sent in events { not is_miss(sent, events, condition, task) } by {
        if sent.at > events[at].at {
          nothing_later_is_missed(events, at + 1, sent, condition, task)
        }
      }
    } else if has_lost(now) and events[at].action == :signaled {
      surplus_is_lost(events, at, condition, task)
    }
  }
}

proof fn surplus_is_lost(events: [Event], at: Int, condition: Condition, task: Str) {
  require are_oldest_first(events), 0 <= at < events.size
  require is_signal_for(events[at], condition, task), balance(events[at..], condition, task) > 0
  claim is_lost_signal(events[at], events, condition, task)

  spec time = events[at].at
  since_is_suffix(events[at..], time, condition, task)
}

proof fn since_is_suffix(events: [Event], time: Int, condition: Condition, task: Str) {
  require every event in events { event.at >= time }
  claim events.count(event => is_signal_for(event, condition, task) and event.at >= time)
      - events.count(event => is_receipt(event, condition) and event.at >= time)
    == balance(events, condition, task)
}

proof fn nothing_later_is_missed(
  events: [Event],
  from: Int,
  sent: Event,
  condition: Condition,
  task: Str,
) {
  require are_oldest_first(events), events.has(sent), 0 <= from <= events.size
  require settle_nothing(events, from, condition, task),
    every at in 0..from { events[at].at < sent.at }
  claim not is_miss(sent, events, condition, task)

  spec at = events.find_where(event => event.at >= sent.at) else events.size
  since_is_suffix(events[at..], sent.at, condition, task)
}
