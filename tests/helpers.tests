import hungtest { Cause, Condition, Diagnosis, Snapshot, State, Task, explain }

pub fn task(
  name: Str,
  take state: State,
  take holds: List<Text> = [],
  take could_signal: List<Condition> = [],
) -> Task {
  Task { name, state, holds, could_signal }
}

pub fn awaits(take condition: Condition) -> State { :all_of([condition]) }

pub fn diagnose(take tasks: List<Task>) -> Diagnosis { explain(Snapshot { tasks }) }

pub fn without_marks(take snapshot: Snapshot) -> Snapshot {
  for edit task in snapshot.tasks { task.is_background = false }
  snapshot
}

pub fn groups(found: Diagnosis) -> List<(Cause, List<Text>)> {
  found.roots.map(root => (root.cause, root.tasks))
}

pub fn names_behind(found: Diagnosis) -> List<List<Text>> {
  found.roots.map(root => found.behind(root).map(link => link.task))
}

// The culprits and the tasks of each problem.
pub fn parties(found: Diagnosis) -> List<(List<Text>, List<Text>)> {
  found.problems().map(problem => (problem.culprits, problem.tasks))
}

// The tasks of each problem that the task is given.
pub fn given(found: Diagnosis, name: Str) -> List<List<Text>> {
  found.why(name).problems.map(problem => problem.tasks)
}
