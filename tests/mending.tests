// What happens when the owner acts on a diagnosis. This knows nothing of how roots are chosen.

import hungtest { explain }
import ./helpers { without_marks }
import ./model
import ./samples { samples, samples_with_marks }

test "mending just what the roots name leaves nothing stuck" (seed: u64) {
  for snapshot in samples(seed) {
    var mended = copy snapshot
    for root in explain(snapshot).roots { model.mend_for_own_tasks(edit mended, root) }
    expect model.stuck_despite(mended, []).is_empty()
  }
}

test "mending the summary's problems frees every unmarked task" (seed: u64) {
  for snapshot in samples_with_marks(seed) {
    found = explain(snapshot)
    left = model.stuck_despite(model.mended_for_all_tasks(snapshot, found.problems()), [])
    expect left.all(name => model.is_marked(snapshot, name))
    if found.summary().contains("with 0 problems to fix") {
      expect found.stuck.all(name => model.is_marked(snapshot, name))
    }
  }
}

test "mending just the problems given for a stuck task frees it" (seed: u64) {
  for snapshot in samples_with_marks(seed) {
    found = explain(snapshot)
    for name in found.stuck {
      mended = model.mended_for_all_tasks(snapshot, found.why(name).problems)
      expect not model.stuck_despite(mended, []).has(name)
    }
  }
}

test "with no marks, mending a task's problems for just their own tasks frees it" (seed: u64) {
  for snapshot in samples_with_marks(seed).map(each => without_marks(each)) {
    found = explain(snapshot)
    for name in found.stuck {
      var mended = copy snapshot
      for problem in found.why(name).problems {
        for root in problem.roots { model.mend_for_own_tasks(edit mended, root) }
      }

      expect not model.stuck_despite(mended, []).has(name)
    }
  }
}
