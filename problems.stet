// Gathers the roots of a hang into problems, so that one bug is one thing to fix.

part proofs/problems

import graph { UnionFind }
import ./diagnosis { Root }
import ./mending { Mending }
import ./snapshot { Task }

// One thing to fix, which may have caused many roots.
pub data Problem {
  roots: List<Root>,
  // The finished tasks that abandoned its roots. Only abandoned roots can have any.
  culprits: List<Text>,
  // Its roots' tasks. If those were abandoned with no culprit, it's just the tasks that need them.
  tasks: List<Text>,
}

// Returns the positions of each problem's roots. A root can be large, so none is copied until its
// problem is wanted. `needy` has the tasks that need their abandoned roots that have no culprit.
pub fn gather(roots: [Root], needy: Set<Text>) -> List<List<Size>> {
  claim every positions in result {
    every at in positions { at < roots.size }
  }

  claim every root: Root {
    result.sum(positions => times_among(root, positions, roots))
      == if is_spare(root, needy) { 0 } else { roots.count_of(root) }
  }

  labels = join_roots(roots, needy)
  wanted = List.filled_by(roots.size, at => Size(at)).filter(at => not is_spare(roots[at], needy))
  groups = wanted.group_by(at => labels[at])
  prove every at in wanted { at < labels.size }
  prove every at in wanted { groups.has(labels[at]) }
  prove every label, group in groups { group == wanted.filter(at => labels[at] == label) }
  prove every root: Root {
    groups.values().sum(positions => times_among(root, positions, roots))
      == times_among(root, wanted, roots)
  } by {
    groups_keep_count(root, wanted, labels, groups, roots)
  }

  prove every root: Root {
    times_among(root, wanted, roots) == if is_spare(root, needy) { 0 } else { roots.count_of(root) }
  }

  groups.values()
}

// Gives roots the same label if they share a culprit or one task needs them, directly or through
// others. A culprit has finished and a needy task hasn't, so one map can hold both.
fn join_roots(roots: [Root], needy: Set<Text>) -> List<Size> {
  claim result.size == roots.size

  var joined = UnionFind(), first_roots = Map<Text, Size>()
  for at, root in roots {
    if not root.cause.is_abandonment() { continue }
    ties = if is_never_provided(root) { tasks_of(root, needy) } else { culprits_of(root) }
    for name in ties { _ = joined.union(first_roots.get_or_insert(name, at), at) }
  }

  joined.labels(roots.size)
}

// The problem whose roots are at these positions.
pub fn Problem.of(positions: [Size], roots: [Root], needy: Set<Text>) -> Problem {
  claim every root: Root {
    result.roots.count_of(root) == times_among(root, positions, roots)
  }

  Problem {
    roots: positions.map(at => roots[at]),
    culprits: each_once(positions.flat_map(at => culprits_of(roots[at]))),
    tasks: each_once(positions.flat_map(at => tasks_of(roots[at], needy))),
  }
}

pub fn is_spare(root: Root, needy: Set<Text>) -> Bool {
  is_never_provided(root) and not root.tasks.any(name => needy.has(name))
}

// The tasks of those of these problems that the chosen tasks can do without. Such a problem was
// never provided, has only tasks that are in `among`, and wouldn't stop a chosen task once all the
// problems that aren't like that were mended.
pub fn unneeded_tasks(
  problems: [List<Size>],
  roots: [Root],
  needy: Set<Text>,
  among: Set<Text>,
  mending: Mending,
  is_chosen: fn(Task) -> Bool,
) -> List<Text> {
  claim every name in result { among.has(name) }

  var in_doubt = List<List<Text>>(), to_mend = List<Size>()
  for positions in problems {
    invariant every tasks in in_doubt { tasks.all(name => among.has(name)) }

    if is_idle(positions, roots, needy, among) {
      in_doubt.push(positions.flat_map(at => tasks_of(roots[at], needy)))
    } else {
      to_mend.extend(positions)
    }
  }

  if in_doubt.is_empty() { return [] }
  still_reached = mending.still_reached(is_chosen, to_mend)
  in_doubt.retain(tasks => not tasks.any(name => still_reached.has(name)))
  each_once(in_doubt.flatten())
}

// Whether the problem at these positions was never provided, and all its tasks are in `among`.
pub fn is_idle(positions: [Size], roots: [Root], needy: Set<Text>, among: Set<Text>) -> Bool {
  positions.all(at => {
    is_never_provided(roots[at]) and tasks_of(roots[at], needy).all(name => among.has(name))
  })
}

fn is_never_provided(root: Root) -> Bool {
  root.cause.is_abandonment() and root.obstacles.all(obstacle => obstacle.abandoned_by.is_empty())
}

fn culprits_of(root: Root) -> List<Text> {
  if not root.cause.is_abandonment() { return [] }
  root.obstacles.flat_map(obstacle => copy obstacle.abandoned_by)
}

// The root's tasks that count as its problem's.
pub fn tasks_of(root: Root, needy: Set<Text>) -> List<Text> {
  if is_never_provided(root) { root.tasks.filter(name => needy.has(name)) } else { root.tasks }
}

fn each_once(take names: List<Text>) -> List<Text> {
  names.sort()
  names.dedup()
  names
}
