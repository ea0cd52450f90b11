// What a history adds to a diagnosis.

import hungtest { Action, Condition, Event, Snapshot, explain }
import ./helpers { awaits, task }

fn event(at: Int, name: Str, action: Action, take condition: Condition) -> Event {
  Event { at, task: name, action, condition }
}

test "a root comes with the earlier signals of what it awaits, and no others" {
  first = event(1, "producer", :signaled, :message("jobs"))
  second = event(7, "producer", :signaled, :message("jobs"))
  history = [
    second,
    event(2, "worker", :received, :message("jobs")),
    event(3, "worker", :signaled, :message("results")),
    first,
  ]

  found = explain(Snapshot { tasks: [task("worker", awaits(:message("jobs")))], history })
  expect found.roots.map(root => root.signals) == [[first, second]]
}
