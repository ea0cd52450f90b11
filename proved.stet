// Laws that compare two calls. This file is only here for its proofs, and users can't import it.

import ./hungtest { Snapshot, Task, explain }
import ./promise { are_valid }
import ./snapshot { in_name_order }

pub proof fn task_order_is_ignored(a: Snapshot, b: Snapshot) {
  require is_permutation(a.tasks, b.tasks), a.ready == b.ready, a.history == b.history
  claim if explain(a) returns first {
    if explain(b) returns second { identical(first, second) }
  }

  if are_valid(a.tasks) { sorts_agree(a.tasks, b.tasks) }
}

proof fn sorts_agree(a: [Task], b: [Task]) {
  require is_permutation(a, b),
    a.all_distinct(task => task.name),
    a.size <= 1 << 48,
    b.size <= 1 << 48
  claim identical(in_name_order(a), in_name_order(b))

  permutation_sorted(in_name_order(a), in_name_order(b), (x, y) => x.name < y.name)
}
