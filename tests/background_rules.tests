// What marks must never do, on random snapshots. Each is compared with the same one without marks.

import hungtest { Problem, Snapshot, explain }
import ./helpers { without_marks }
import ./model
import ./samples { samples_with_marks }

fn marked_samples(seed: u64) -> List<Snapshot> {
  samples_with_marks(seed).filter(snapshot => snapshot.tasks.any(task => task.is_background))
}

test "marks never change who is stuck, the roots, the tasks behind them or the report" (seed: u64) {
  for snapshot in marked_samples(seed) {
    found = explain(snapshot)
    plain = explain(without_marks(snapshot))
    expect found.stuck == plain.stuck and found.could_progress == plain.could_progress
    expect found.roots == plain.roots
    for root in found.roots { expect found.behind(root) == plain.behind(root) }
    expect found.report(limit: 100) == plain.report(limit: 100)
  }
}

// Whether it's a deadlock, a miss or an impossible wait, or has a culprit or an unmarked task.
fn must_be_fixed(snapshot: Snapshot, problem: Problem) -> Bool {
  problem.roots[0].cause is :deadlock | :missed_wake_up | :impossible_wait
    or not problem.culprits.is_empty()
    or problem.tasks.any(name => not model.is_marked(snapshot, name))
}

test "marks never hide a problem that isn't idle, or change what a marked task is given" (
  seed: u64,
) {
  for snapshot in marked_samples(seed) {
    found = explain(snapshot)
    plain = explain(without_marks(snapshot))
    shown = found.problems()
    expect shown
      == plain.problems().filter(each => must_be_fixed(snapshot, each) or shown.has(each))
    for task in snapshot.tasks {
      answer = found.why(task.name)
      before = plain.why(task.name)
      expect answer.problems.filter(each => shown.has(each))
        == before.problems.filter(each => shown.has(each))
      if not task.is_background { continue }
      expect answer.status == before.status and answer.problems == before.problems
      for each in plain.problems() { expect answer.chain_to(each) == before.chain_to(each) }
    }
  }
}

test "a worker is a problem only if mending the others would leave an unmarked task stuck" (
  seed: u64,
) {
  for snapshot in marked_samples(seed) {
    shown = explain(snapshot).problems()
    others = shown.filter(each => must_be_fixed(snapshot, each))
    left = model.stuck_despite(model.mended_for_all_tasks(snapshot, others), [])
    expect left.any(name => not model.is_marked(snapshot, name)) == (others != shown)
  }
}

test "an unmarked task is given an idle problem only if its others wouldn't free it" (seed: u64) {
  for snapshot in marked_samples(seed) {
    found = explain(snapshot)
    for task in snapshot.tasks.filter(task => not task.is_background) {
      problems = found.why(task.name).problems
      to_fix = problems.filter(each => found.problems().has(each))
      mended = model.mended_for_all_tasks(snapshot, to_fix)
      expect model.stuck_despite(mended, []).has(task.name) == (to_fix != problems)
    }
  }
}

test "the samples have answers that lose idle problems, that keep them, and that do both" {
  var losing = 0, keeping = 0, both = 0
  for snapshot in List.filled_by(60, seed => marked_samples(u64(seed))).flatten() {
    found = explain(snapshot)
    plain = explain(without_marks(snapshot))
    for task in snapshot.tasks.filter(task => not task.is_background) {
      problems = found.why(task.name).problems
      loses = problems.size < plain.why(task.name).problems.size
      keeps = problems.any(each => not found.problems().has(each))
      losing += Int(loses)
      keeping += Int(keeps)
      both += Int(loses and keeps)
    }
  }

  expect losing > 100 and keeping > 100 and both > 10
}
