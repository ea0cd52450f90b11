// Random snapshots. They use few names, so that their tasks get in each other's way.

import hungtest { Action, Condition, Event, Snapshot, State, Task }
import random { Rng }

const task_names: List<Text> = ["a", "b", "c", "d", "e", "f"]
const names: List<Text> = ["x", "y", "z"]

pub fn samples(seed: u64) -> List<Snapshot> {
  var rng = random.new(seed)
  List.filled_by(40, _ => sample(edit rng))
}

fn sample(edit rng: Rng) -> Snapshot {
  present = task_names[..1 + rng.below(task_names.size)]
  tasks = present.map(name => Task {
    name,
    state: some_state(edit rng, present),
    holds: List.filled_by(rng.below(2), _ => pick(edit rng, names)),
    could_signal: List.filled_by(rng.below(4), _ => some_signal(edit rng)),
  })

  ready = List.filled_by(rng.below(5) / 4, _ => some_condition(edit rng, present))
  history = List.filled_by(rng.below(3) * rng.below(8), _ => Event {
    at: rng.below(4),
    task: pick(edit rng, task_names),
    action: Action.all[rng.below(Action.all.size)],
    condition: some_signal(edit rng),
  })

  Snapshot { tasks, ready, history }
}

fn some_state(edit rng: Rng, present: [Text]) -> State {
  count = if rng.below(20) == 0 { 0 } else { 1 + rng.below(3) }
  conditions = List.filled_by(count, _ => some_condition(edit rng, present))
  match rng.below(16) {
    0 => :running
    1 => :finished
    2..=7 => :all_of(conditions)
    8..=12 => :any_of(conditions)
    else => :at_least(rng.below(4), conditions + [some_condition(edit rng, present)])
  }
}

fn some_condition(edit rng: Rng, present: [Text]) -> Condition {
  match rng.below(6) {
    0 => :lock(pick(edit rng, names))
    1 => :end_of(pick(edit rng, present))
    else => some_signal(edit rng)
  }
}

fn some_signal(edit rng: Rng) -> Condition {
  name = pick(edit rng, names)
  match rng.below(8) {
    0 => :permit(name)
    1 => :room(name)
    2..=4 => :message(name)
    else => :wake_up(name)
  }
}

fn pick(edit rng: Rng, choices: [Text]) -> Text { choices[rng.below(choices.size)] }

// The same snapshot, with each of its lists in another order.
pub fn shuffled(take snapshot: Snapshot, seed: u64) -> Snapshot {
  var rng = random.new(seed)
  rng.shuffle(edit snapshot.tasks)
  rng.shuffle(edit snapshot.ready)
  rng.shuffle(edit snapshot.history)
  for edit task in snapshot.tasks {
    rng.shuffle(edit task.holds)
    rng.shuffle(edit task.could_signal)
    match edit task.state {
      :running | :finished => {}
      :all_of(list) | :any_of(list) | :at_least(_, list) => rng.shuffle(edit list)
    }
  }

  snapshot
}
