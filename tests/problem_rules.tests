// The rules for problems and for one task's answer in NOTES.md, on random snapshots.

import hungtest { Problem, Status, explain }
import ./model
import ./samples { samples_with_culprits, samples_with_marks, shuffled }

test "the problems, the spare roots and the idle tasks are the model's" (seed: u64) {
  for snapshot in samples_with_marks(seed) {
    found = explain(snapshot)
    problems = model.problems(snapshot, found.roots)
    idle = model.idle_problems(snapshot, problems)
    expect found.problems() == problems.filter(problem => not idle.has(problem))
    expect found.spare_roots() == found.roots.filter(root => {
      model.is_spare(snapshot, root) or idle.any(problem => problem.roots.has(root))
    })

    names = Set.of(idle.flat_map(problem => copy problem.tasks)).keys().sorted()
    ending = found.summary(limit: 100).cut_text("\n\nIdle in the background: ").1
    expect (ending else "") == if idle.is_empty() { "" } else { "{names.join(", ")}." }
  }
}

test "every root is in exactly one problem, or is spare" (seed: u64) {
  for snapshot in samples_with_marks(seed) {
    found = explain(snapshot)
    placed = found.problems().flat_map(problem => copy problem.roots) + found.spare_roots()
    expect placed.size == found.roots.size and found.roots.all(root => placed.has(root))
  }
}

test "each task's status, problems and chains are the model's" (seed: u64) {
  for snapshot in samples_with_marks(seed) {
    found = explain(snapshot)
    stuck = model.stuck_despite(snapshot, [])
    problems = model.problems(snapshot, found.roots)
    idle = model.idle_problems(snapshot, problems)
    steps = model.steps(snapshot, found.roots)
    for task in snapshot.tasks {
      answer = found.why(task.name)
      unstuck: Status = if task.state == :finished { :finished } else { :could_progress }
      expect answer.status == if stuck.has(task.name) { :stuck } else { unstuck }

      reached = model.given(task.name, problems, steps)
      left_out = model.left_out(snapshot, task.name, reached.map(each => each.0), idle)
      expected = reached.filter(each => not left_out.has(each.0))
      expect answer.problems == expected.map(each => each.0)
      for problem in problems {
        expect answer.chain_to(problem) == expected.first_where(each => each.0 == problem)?.1
      }
    }
  }
}

test "a problem from another diagnosis has a chain just if the task is given it too" (seed: u64) {
  for snapshot in samples_with_marks(seed) {
    var earlier = copy snapshot
    earlier.tasks[0].state = :running
    earlier.history.clear()
    problems = explain(earlier).problems() + [Problem { roots: [], culprits: [], tasks: ["t0"] }]
    found = explain(snapshot)
    for answer in snapshot.tasks.map(task => found.why(task.name)) {
      for each in problems {
        expect (answer.chain_to(each) is not none) == answer.problems.has(each)
      }
    }
  }
}

test "the order of the snapshot never changes a task's answer" (seed: u64, order: u64) {
  for snapshot in samples_with_marks(seed) {
    found = explain(snapshot)
    reordered = explain(shuffled(snapshot, order))
    for task in snapshot.tasks {
      expect reordered.why(task.name) == found.why(task.name)
      expect reordered.why(task.name).report() == found.why(task.name).report()
    }
  }
}

test "the order of the snapshot never changes the problems" (seed: u64, order: u64) {
  for snapshot in samples_with_marks(seed) {
    found = explain(snapshot)
    reordered = explain(shuffled(snapshot, order))
    expect reordered.problems() == found.problems()
    expect reordered.spare_roots() == found.spare_roots()
    expect reordered.summary() == found.summary()
  }
}

// Whether two of its roots are only joined by way of others.
fn has_distant_roots(problem: Problem) -> Bool {
  names = problem.roots.map(
    root => Set.of(
      if problem.culprits.is_empty() {
        copy root.tasks
      } else {
        root.obstacles.flat_map(obstacle => copy obstacle.abandoned_by)
      }
    )
  )

  names.any(a => names.any(b => not a.has_any(b)))
}

test "the samples have all that the tests of problems are about" {
  snapshots = List.filled_by(30, seed => samples_with_culprits(u64(seed))).flatten()
  diagnoses = snapshots.map(snapshot => explain(snapshot))
  problems = diagnoses.flat_map(found => found.problems())
  expect diagnoses.count(found => not found.spare_roots().is_empty()) > 10
  expect problems.count(problem => has_distant_roots(problem) and problem.culprits.is_empty()) > 10
  expect problems.count(problem => has_distant_roots(problem) and problem.culprits.size > 1) > 10
  expect problems.count(problem => problem.roots[0].tasks.size > problem.tasks.size) > 10

  answers = diagnoses.flat_map(found => found.stuck.map(name => found.why(name)))
  chains = answers.flat_map(answer => answer.problems.filter_map(each => answer.chain_to(each)))
  expect answers.count(answer => answer.problems.size > 4) > 10
  expect chains.count(chain => chain.size > 4) > 10
}
