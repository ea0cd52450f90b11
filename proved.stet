// Laws that compare two calls. This file is only here for its proofs, and users can't import it.

import ./hungtest { Snapshot, explain }
import ./promise { are_reorderings, are_valid }
import ./proofs/reordering { reordering_back, reordering_chain, same_validity }
import ./snapshot { one_flaw_is_first, snapshot_has_one_order }

// No order of a snapshot's tasks, conditions, holds, signals, `ready` or `history` changes the
// diagnosis.
pub proof fn order_is_ignored(a: Snapshot, b: Snapshot) {
  require are_reorderings(a, b)
  claim if explain(a) returns first {
    if explain(b) returns second { identical(first, second) }
  }

  if are_valid(a.tasks) { sorts_agree(a, b) }
}

// Nor does it change what a snapshot is refused for, or whether: `explain` takes just the valid
// ones.
pub proof fn refusal_ignores_order(a: Snapshot, b: Snapshot) {
  require are_reorderings(a, b)
  claim are_valid(a.tasks) == are_valid(b.tasks)
  claim if explain(a) fails first {
    if explain(b) fails second { first == second }
  }

  reordering_back(a, b)
  if are_valid(a.tasks) { same_validity(a.tasks, b.tasks) }
  if are_valid(b.tasks) { same_validity(b.tasks, a.tasks) }
  if explain(a) fails first {
    if explain(b) fails second { one_flaw_is_first(a.tasks, b.tasks, first, second) }
  }
}

proof fn sorts_agree(a: Snapshot, b: Snapshot) {
  require are_reorderings(a, b), are_valid(a.tasks)
  claim if a.in_order() returns first {
    if b.in_order() returns second { identical(first, second) }
  }

  if a.in_order() returns first {
    if b.in_order() returns second {
      same_validity(a.tasks, first.tasks)
      reordering_back(a, first)
      reordering_chain(first, a, b)
      reordering_chain(first, b, second)
      snapshot_has_one_order(first, second)
    }
  }
}
