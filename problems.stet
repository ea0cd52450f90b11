// Gathers the roots of a hang into problems, so that one bug is one thing to fix.
//
// An abandoned root that has no culprit was never provided. A task is needy if it can't do without
// its roots of that kind, and `needy` always has all such tasks, whether or not they're idle.

part proofs/problems

import graph { UnionFind }
import ./causes { has_missed }
import ./history { History }
import ./roots { Providers, Root }
import ./waits { Waits }

// One thing to fix, which may have caused many roots.
pub data Problem {
  roots: List<Root>,
  // The finished tasks that abandoned its roots. Only abandoned roots can have any.
  culprits: List<Text>,
  // Its roots' tasks. If those were abandoned with no culprit, it's just the tasks that need them.
  tasks: List<Text>,
}

// A problem that only points to its roots. A root can be large, so none is copied until its problem
// is wanted.
pub type Outline {
  // Where its roots are in `all_roots`.
  pub readonly positions: List<Size>,
  all_roots: [Root],
  needy: read Set<Text>,
}

// The tasks that would still lack conditions if they got all that they missed, all that a finished
// task abandoned, and all that the unfinished tasks could give.
//
// `providers` has just the roots' obstacles, which is enough. If the unfinished tasks could give a
// task all that it needs, it isn't needy whatever else is counted. If they couldn't, then each
// condition that they can't give is an obstacle of one of its roots.
pub fn needy_tasks(waits: Waits, history: History, providers: Map<Size, Providers>) -> Set<Text> {
  needy = waits.stuck_tasks().filter(task => {
    gate = waits.gates[task]
    others = gate.inputs.count(condition => {
      waits.is_live(condition)
        or has_missed(waits, history, task, condition)
        or (providers.get(condition) is some(found) and not found.finished.is_empty())
    })

    others < gate.needed
  })

  waits.name_set(needy)
}

// The problems, in the order of their first roots, apart from those whose roots are at the
// positions in `idle_roots`.
pub fn gather(roots: [Root], needy: Set<Text>, idle_roots: Set<Size>) -> List<Outline> {
  from roots, needy
  claim every outline in result {
    every at in outline.positions { at < roots.size }
  }

  claim every root: Root {
    result.sum(outline => outline.times_listed(root)) + times_spare(root, roots, needy, idle_roots)
      == roots.count_of(root)
  }

  wanted = positions_of(roots).filter(at => not is_spare(roots[at], needy, idle_roots.has(at)))
  labels = join_roots(roots, wanted, needy)
  groups = wanted.group_by(at => labels[at])
  prove every at in wanted { at < labels.size }
  prove every at in wanted { groups.has(labels[at]) }
  prove every label, group in groups { group == wanted.filter(at => labels[at] == label) }
  prove every root: Root {
    groups.values().sum(positions => times_among(root, positions, roots))
      == times_among(root, wanted, roots)
  } by {
    groups_keep_count(root, wanted, labels, groups, roots)
  }

  prove every root: Root {
    times_among(root, wanted, roots) + times_spare(root, roots, needy, idle_roots)
      == roots.count_of(root)
  }

  groups.map((_, positions) => Outline { positions, all_roots: roots, needy })
}

// The roots that `gather` leaves out.
pub fn spare_roots(roots: [Root], needy: Set<Text>, idle_roots: Set<Size>) -> List<Root> {
  claim every root: Root {
    result.count_of(root) == times_spare(root, roots, needy, idle_roots)
  }

  claim every root in result { is_never_provided(root) }

  positions_of(roots)
    .filter(at => is_spare(roots[at], needy, idle_roots.has(at)))
    .map(at => roots[at])
}

fn positions_of(roots: [Root]) -> List<Size> { List.filled_by(roots.size, at => Size(at)) }

fn is_spare(root: Root, needy: Set<Text>, is_idle: Bool) -> Bool {
  is_never_provided(root) and (is_idle or not root.tasks.any(name => needy.has(name)))
}

// Gives roots the same label if they share a culprit or one task needs them, directly or through
// others. A culprit has finished and a needy task hasn't, so one map can hold both.
fn join_roots(roots: [Root], wanted: [Size], needy: Set<Text>) -> List<Size> {
  claim result.size == roots.size

  var joined = UnionFind(), first_roots = Map<Text, Size>()
  for at in wanted {
    root = roots[at]
    if not root.cause.is_abandonment() { continue }
    ties = if is_never_provided(root) { tasks_of(root, needy) } else { culprits_of(root) }
    for name in ties { _ = joined.union(first_roots.get_or_insert(name, at), at) }
  }

  joined.labels(roots.size)
}

pub fn Outline.problem(self) -> Problem {
  claim every root: Root { result.roots.count_of(root) == @times_listed(root) }

  Problem {
    roots: @positions.map(at => @all_roots[at]),
    culprits: each_once(@positions.flat_map(at => culprits_of(@all_roots[at]))),
    tasks: each_once(@tasks()),
  }
}

// The problem's tasks, root by root, so one may come more than once.
pub fn Outline.tasks(self) -> List<Text> {
  @positions.flat_map(at => tasks_of(@all_roots[at], @needy))
}

pub fn Outline.any_task(self, is_wanted: fn(Str) -> Bool) -> Bool {
  @positions.any(at => tasks_of(@all_roots[at], @needy).any(name => is_wanted(name)))
}

pub fn Outline.has_only(self, names: Set<Text>) -> Bool {
  @positions.all(at => tasks_of(@all_roots[at], @needy).all(name => names.has(name)))
}

pub fn Outline.is_never_provided(self) -> Bool {
  @positions.all(at => is_never_provided(@all_roots[at]))
}

fn is_never_provided(root: Root) -> Bool {
  root.cause.is_abandonment() and root.obstacles.all(obstacle => obstacle.abandoned_by.is_empty())
}

fn culprits_of(root: Root) -> List<Text> {
  if not root.cause.is_abandonment() { return [] }
  root.obstacles.flat_map(obstacle => copy obstacle.abandoned_by)
}

// The root's tasks that count as its problem's.
fn tasks_of(root: Root, needy: Set<Text>) -> List<Text> {
  if is_never_provided(root) { root.tasks.filter(name => needy.has(name)) } else { root.tasks }
}

pub fn each_once(take names: List<Text>) -> List<Text> {
  claim every name in result { (old names).has(name) }

  names.sort()
  names.dedup()
  names
}
