// Random snapshots. They use few names, so that their tasks get in each other's way.

import hungtest { Action, Condition, Event, Snapshot, State, Task }
import random { Rng }

// The names that a snapshot draws on, for its tasks and for its locks, channels and so on.
data Cast { tasks: List<Text>, things: List<Text> }

// Small and crowded snapshots, a few that are large enough for long chains and many roots, and some
// with wake-ups that could be missed.
pub fn samples(seed: u64) -> List<Snapshot> {
  var rng = random.new(seed)
  small_samples(seed)
    + List.filled_by(3, _ => sample(edit rng, 7 + rng.below(18)))
    + List.filled_by(10, _ => sample_with_cancellations(edit rng, 2 + rng.below(6)))
}

// These have up to six tasks, so a model can try every set of them.
pub fn small_samples(seed: u64) -> List<Snapshot> {
  var rng = random.new(seed)
  List.filled_by(40, _ => sample(edit rng, 1 + rng.below(6)))
}

// All of `samples`, and some in which many tasks have finished, so that their roots have culprits.
pub fn samples_with_culprits(seed: u64) -> List<Snapshot> {
  var rng = random.new(seed)
  var snapshots = List.filled_by(16, _ => sample_with_cancellations(edit rng, 6 + rng.below(14)))
  for edit snapshot in snapshots {
    for edit task in snapshot.tasks {
      if rng.below(3) == 0 { task.state = :finished }
    }
  }

  samples(seed) + snapshots
}

// All of `samples_with_culprits`, and some with background tasks. Many of those await a queue that
// nobody could signal, and many other tasks await their ends, so that answers often reach an idle
// problem.
pub fn samples_with_marks(seed: u64) -> List<Snapshot> {
  var rng = random.new(seed)
  var marked = samples_with_culprits(seed).filter(_ => rng.below(3) == 0)
  for edit snapshot in marked {
    workers = List.filled_by(rng.below(4), n => Task {
      name: "w{n}",
      state: :all_of([:message("q{rng.below(3)}")]),
      holds: List.filled_by(rng.below(2), _ => "x{rng.below(3)}"),
    })

    for edit task in snapshot.tasks {
      worker = rng.choice(workers) else break
      match edit task.state {
        :running | :finished => {}
        :all_of(list) | :any_of(list) | :at_least(_, list) => match rng.below(8) {
          0..=2 => list.push(:end_of(worker.name))
          3 => list.push(:message("q{rng.below(3)}"))
          else => {}
        }
      }
    }

    share = 1 + rng.below(3)
    for edit task in snapshot.tasks { task.is_background = rng.below(4) < share }
    snapshot.tasks.append(workers.map(worker => Task { ..worker, is_background: rng.below(8) > 0 }))
  }

  samples_with_culprits(seed)
    + marked
    + List.filled_by(8, _ => sample_with_watchers(edit rng))
    + List.filled_by(2, _ => sample_with_joiners(edit rng))
}

// The clients await a few conditions that were abandoned or missed, or that a watcher could meet.
// So one client often needs what another could do without, and the test awaits several of them.
fn sample_with_watchers(edit rng: Rng) -> Snapshot {
  cast = Cast { tasks: List.filled_by(2 + rng.below(3), n => "c{n}"), things: ["x0", "x1"] }
  lost = List.filled_by(2, _ => some_signal(edit rng, cast)) + [:lock("x0")]
  watchers = List.filled_by(2, n => Task {
    name: "w{n}",
    state: :all_of([:message("q{n}")]),
    holds: List.filled_by(rng.below(4) / 3, _ => "x0"),
    could_signal: [:wake_up("reload{n}")],
    is_background: true,
  })

  clients = cast.tasks.map(name => {
    conditions = List.filled_by(1 + rng.below(2), _ => lost[rng.below(lost.size)])
      + List.filled_by(rng.below(2), _ => Condition.wake_up("reload{rng.below(2)}"))
    state: State = if rng.below(4) == 0 { :all_of(conditions) } else { :any_of(conditions) }
    Task { name, state, is_background: rng.below(4) == 0 }
  })

  ends: List<Condition> = cast.tasks.map(name => :end_of(name))
  others = [
    Task { name: "f", state: :finished, holds: ["x0"], could_signal: lost[..rng.below(3)] },
    Task { name: "test", state: :at_least(ends.size - rng.below(2), ends) },
  ]

  history = List.filled_by(rng.below(3), at => Event {
    at,
    task: pick(edit rng, cast.tasks),
    action: Action.all[rng.below(Action.all.size)],
    condition: lost[rng.below(2)],
  })

  Snapshot { tasks: watchers + clients + others, history }
}

// Each client has a watcher of its own, and another task needs what it lacks. A joiner awaits both
// clients and one such task, so it often needs one idle watcher and can do without another.
fn sample_with_joiners(edit rng: Rng) -> Snapshot {
  var tasks = List<Task>()
  for n in 0..2 {
    job = Condition.message("jobs{n}")
    reload = Condition.wake_up("reload{n}")
    tasks.extend([
      Task { name: "needy{n}", state: :all_of([job]) },
      Task { name: "c{n}", state: :any_of([job, reload]) },
      Task {
        name: "w{n}",
        state: :all_of([:message("q{n}")]),
        could_signal: [reload],
        is_background: true,
      },
    ])
  }

  for n in 0..3 {
    ends: List<Condition> = [:end_of("c0"), :end_of("c1"), :end_of("needy{rng.below(2)}")]
    tasks.push(Task { name: "joiner{n}", state: :at_least(1 + rng.below(3), ends) })
  }

  Snapshot { tasks }
}

// Each has up to four edits of the kinds that get a snapshot refused.
pub fn flawed_samples(seed: u64) -> List<Snapshot> {
  var rng = random.new(seed)
  var snapshots = samples(seed)
  for edit snapshot in snapshots {
    for _ in 0..=rng.below(4) {
      name = "t{rng.below(12)}"
      edit task = snapshot.tasks[rng.below(snapshot.tasks.size)]
      match rng.below(4) {
        0 => task.name = name
        1 => task.state = :any_of([:end_of(name), :end_of("t{rng.below(12)}")])
        2 => task.could_signal.push(:lock(name))
        else => task.could_signal.push(:end_of(name))
      }
    }
  }

  snapshots
}

fn sample(edit rng: Rng, size: Size) -> Snapshot {
  cast = Cast {
    tasks: List.filled_by(size, n => "t{n}"),
    things: List.filled_by(max(3, size / (2 + rng.below(3))), n => "x{n}"),
  }

  // A large snapshot gets more signals, or most of its tasks would be roots.
  most_signals = if size <= 6 { 3 } else { 3 + rng.below(4) }
  tasks = cast.tasks.map(name => Task {
    name,
    state: some_state(edit rng, cast),
    holds: List.filled_by([0, 0, 0, 1, 1, 2, 3][rng.below(7)], _ => pick(edit rng, cast.things)),
    could_signal: List.filled_by(rng.below(most_signals + 1), _ => some_signal(edit rng, cast)),
  })

  ready = List.filled_by(rng.below(5) / 4 * (1 + rng.below(3)), _ => some_condition(edit rng, cast))
  history = List.filled_by(rng.below(3) * rng.below(max(8, size)), _ => Event {
    at: rng.below(4),
    task: pick(edit rng, cast.tasks + ["gone"]),
    action: Action.all[rng.below(Action.all.size)],
    condition: some_signal(edit rng, cast),
  })

  Snapshot { tasks, ready, history }
}

// Many of the tasks also await a cancellation that has a busy history, and few could signal it.
fn sample_with_cancellations(edit rng: Rng, size: Size) -> Snapshot {
  var snapshot = sample(edit rng, size)
  cancels: List<Text> = ["cancel", "stop"]
  for edit task in snapshot.tasks {
    if rng.below(10) == 0 { task.could_signal.push(:wake_up(pick(edit rng, cancels))) }
    match edit task.state {
      :running | :finished => {}
      :all_of(list) | :any_of(list) | :at_least(_, list) => for _ in 0..rng.below(3) {
        list.push(:wake_up(pick(edit rng, cancels)))
      }
    }
  }

  names = snapshot.tasks.map(task => task.name)
  snapshot.history.append(List.filled_by(rng.below(16), _ => Event {
    at: rng.below(4),
    task: pick(edit rng, names),
    action: Action.all[rng.below(Action.all.size)],
    condition: :wake_up(pick(edit rng, cancels)),
  }))

  snapshot
}

fn some_state(edit rng: Rng, cast: Cast) -> State {
  count = if rng.below(20) == 0 { 0 } else { 1 + rng.below(3) }
  conditions = List.filled_by(count, _ => some_condition(edit rng, cast))
  match rng.below(16) {
    0 => :running
    1 => :finished
    2..=7 => :all_of(conditions)
    8..=12 => :any_of(conditions)
    else => :at_least(rng.below(4), conditions + [some_condition(edit rng, cast)])
  }
}

fn some_condition(edit rng: Rng, cast: Cast) -> Condition {
  match rng.below(if cast.tasks.size <= 6 { 6 } else { 3 }) {
    0 => :lock(pick(edit rng, cast.things))
    1 => :end_of(pick(edit rng, cast.tasks))
    else => some_signal(edit rng, cast)
  }
}

fn some_signal(edit rng: Rng, cast: Cast) -> Condition {
  name = pick(edit rng, cast.things)
  match rng.below(8) {
    0 => :permit(name)
    1 => :room(name)
    2..=4 => :message(name)
    else => :wake_up(name)
  }
}

fn pick(edit rng: Rng, choices: [Text]) -> Text { choices[rng.below(choices.size)] }

// The same snapshot, with each of its lists in another order.
pub fn shuffled(take snapshot: Snapshot, seed: u64) -> Snapshot {
  var rng = random.new(seed)
  rng.shuffle(edit snapshot.tasks)
  rng.shuffle(edit snapshot.ready)
  rng.shuffle(edit snapshot.history)
  for edit task in snapshot.tasks {
    rng.shuffle(edit task.holds)
    rng.shuffle(edit task.could_signal)
    match edit task.state {
      :running | :finished => {}
      :all_of(list) | :any_of(list) | :at_least(_, list) => rng.shuffle(edit list)
    }
  }

  snapshot
}

// The same snapshot, with this at the start of every name, which keeps the names in order.
pub fn with_prefix(take snapshot: Snapshot, prefix: Str) -> Snapshot {
  for edit task in snapshot.tasks {
    task.name.insert(0, prefix)
    for edit name in task.holds { name.insert(0, prefix) }
    for edit condition in task.could_signal { add_prefix(edit condition, prefix) }
    match edit task.state {
      :running | :finished => {}
      :all_of(list) | :any_of(list) | :at_least(_, list) => for edit condition in list {
        add_prefix(edit condition, prefix)
      }
    }
  }

  for edit condition in snapshot.ready { add_prefix(edit condition, prefix) }
  for edit event in snapshot.history {
    event.task.insert(0, prefix)
    add_prefix(edit event.condition, prefix)
  }

  snapshot
}

fn add_prefix(edit condition: Condition, prefix: Str) {
  match edit condition {
    :lock(name) | :permit(name) | :message(name) | :room(name) | :wake_up(name) | :end_of(name) =>
      name.insert(0, prefix)
  }
}
