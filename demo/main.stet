// A bank's test has timed out with seven tasks waiting. It turns out to have three separate bugs.

import hungtest { Event, Snapshot, Task, explain }

fn hung_test() -> Snapshot {
  tasks = [
    Task { name: "test", state: :all_of([:end_of("refund"), :end_of("audit"), :end_of("mailer")]) },

    // These two took the accounts' locks in opposite orders.
    Task {
      name: "payment",
      state: :all_of([:lock("bob")]),
      holds: ["ann"],
      could_signal: [:message("entries")],
    },
    Task { name: "refund", state: :all_of([:lock("ann")]), holds: ["bob"] },
    Task { name: "ledger", state: :any_of([:message("entries"), :wake_up("cancel")]) },

    // The printer returned without closing its channel.
    Task { name: "printer", state: :finished, could_signal: [:message("receipts")] },
    Task { name: "mailer", state: :all_of([:message("receipts")]) },

    // The audit began to wait after it had been told to start.
    Task { name: "audit", state: :all_of([:wake_up("start")]) },

    // This one is fine, since its timer will fire.
    Task { name: "metrics", state: :any_of([:message("samples"), :wake_up("tick")]) },
  ]

  history = [
    Event { at: 1, task: "test", action: :broadcast, condition: :wake_up("start") },
    Event { at: 2, task: "printer", action: :signaled, condition: :message("receipts") },
    Event { at: 3, task: "mailer", action: :received, condition: :message("receipts") },
  ]

  Snapshot { tasks, ready: [:wake_up("tick")], history }
}

fn main() { Console.print(explain(hung_test()).report()) }
