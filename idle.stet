// Decides which problems are idle, and which of those a task is given all the same.

import ./mending { Mending }
import ./problems { Outline, each_once, gather }
import ./roots { Root }

// The idle problems of a diagnosis.
pub type Idle {
  // The positions of their roots.
  pub readonly roots: Set<Size> = Set(),
  // Their tasks, sorted and once each.
  pub readonly tasks: List<Text> = [],
  // This holds all the snapshot's tasks, so it's only kept if a problem is idle.
  mending: Mending? = none,
}

Idle is Equal

// A problem that may be idle is idle unless it would still stop an unmarked task once all those
// that can't be were mended. `background` has the stuck tasks that are marked.
pub fn Idle.of(
  roots: [Root],
  needy: Set<Text>,
  background: Set<Text>,
  take mending: Mending,
) -> Idle {
  claim every name in result.tasks { background.has(name) }

  if background.is_empty() { return Idle {} }
  var idle = List<Outline>(), to_mend = List<Size>()
  for problem in take gather(roots, needy, idle_roots: Set()) {
    invariant every each in idle { each.has_only(background) }

    if may_be_idle(problem, background) {
      idle.push(problem)
    } else {
      to_mend.extend(problem.positions)
    }
  }

  if idle.is_empty() { return Idle {} }
  needed = mending.still_reached(task => not task.is_background, to_mend)
  idle.retain(problem => not problem.any_task(name => needed.has(name)))
  if idle.is_empty() { return Idle {} }
  prove every problem in idle { problem.tasks().all(name => background.has(name)) }
  Idle {
    roots: Set.of(idle.flat_map(problem => copy problem.positions)),
    tasks: each_once(idle.flat_map(problem => problem.tasks())),
    mending,
  }
}

fn may_be_idle(problem: Outline, background: Set<Text>) -> Bool {
  problem.is_never_provided() and problem.has_only(background)
}

// Those of the problems that a task reaches which it's given. A marked task is given them all. Any
// other has to be freed by mending what it's given, so it keeps just the idle problems that would
// still stop it once its others were mended.
pub fn Idle.given_to(
  self,
  task: Str,
  background: Set<Text>,
  take reached: List<Outline>,
) -> List<Outline> {
  if background.has(task) or not reached.any(problem => @has(problem)) { return reached }
  some(mending) = @mending else return reached
  to_mend = reached.flat_map(problem => if @has(problem) { [] } else { copy problem.positions })
  needed = mending.still_reached(each => each.name == task, to_mend)
  reached.retain(problem => not @has(problem) or problem.any_task(name => needed.has(name)))
  reached
}

fn Idle.has(self, problem: Outline) -> Bool { problem.positions.any(at => @roots.has(at)) }
