// What the owner of a hung test gets back. Lists of names are sorted.

part proofs/diagnosis

import ./answer { Answer, UnknownTask }
import ./backlog {
  Backlog, Link, are_real_links, chains_reach_all, is_closed, links_are_real, links_reach_all,
}
import ./causes { find_groups }
import ./history { History }
import ./idle { Idle }
import ./mending { Mending }
import ./problems { Outline, Problem, gather, needy_tasks, times_spare }
import ./promise {
  are_reorderings, are_valid, has_evidence, has_finished, is_blamed, is_listed, is_marked,
  is_real_wait, is_stuck_by_itself, is_wait_on_stuck, lead_to, leave_nothing_stuck, might_run,
  name_every_miss, stay_stuck, times_listed,
}
import ./proofs/reordering { same_evidence, same_named_misses, same_real_waits, same_stuck_tasks }
import ./report { Limit }
import ./roots { Root, describe_root, providers_for, roots_are_true }
import ./snapshot { Condition, Snapshot, Task, is_in_order }
import ./steps { Steps, steps_are_waits }
import ./waits { Waits, are_shut }

pub type Diagnosis {
  // These are in order of their causes, and then of their tasks.
  pub readonly roots: List<Root>,
  // These can never go on, whatever the other tasks do.
  pub readonly stuck: List<Text>,
  // These are the other unfinished tasks. The snapshot doesn't rule out their going on.
  pub readonly could_progress: List<Text>,
  finished: List<Text>,
  backlog: Backlog,
  steps: Steps,
  // The stuck tasks that need their abandoned roots that have no culprit.
  needy: Set<Text>,
  // The stuck tasks that are marked as background tasks.
  internal readonly background: Set<Text>,
  internal readonly idle: Idle,
}
  claim chains_reach_all(@backlog, @roots, @stuck)

Diagnosis is Equal

// The tasks that are in no root group, and whose waits lead to this one without passing through
// another. They come nearest first, and each one's blocker is in the root or earlier in the list.
pub fn Diagnosis.behind(self, root: Root) -> List<Link> {
  claim @are_behind(result, root)

  @backlog.behind(root.tasks)
}

// The diagnosis in words, with up to `limit` items of each list.
pub fn Diagnosis.report(self, limit: Limit = 10) -> Text { report.write(self, limit) }

// The roots, gathered into the things to fix, which leaves out the idle problems. They're in the
// order of their first roots.
pub fn Diagnosis.problems(self) -> List<Problem> {
  claim every root: Root {
    times_listed(root, result) + times_spare(root, @roots, @needy, @idle.roots)
      == @roots.count_of(root)
  }

  outlines = @outlines()
  found = outlines.map(outline => outline.problem())
  prove every root: Root {
    every at, problem in found {
      problem.roots.count_of(root) == outlines[at].times_listed(root)
    }
  }

  found
}

// The same problems as `problems` gives, without a copy of their roots.
internal fn Diagnosis.outlines(self) -> List<Outline> { gather(@roots, @needy, @idle.roots) }

// The roots that are in no problem, since they have no culprit and only idle tasks need them, if
// any.
pub fn Diagnosis.spare_roots(self) -> List<Root> {
  problems.spare_roots(@roots, @needy, @idle.roots)
}

// The problems in words, with up to `limit` items of each list.
pub fn Diagnosis.summary(self, limit: Limit = 10) -> Text { report.write_summary(self, limit) }

// Says whether the task is stuck, and if so, which problems to fix to free it.
pub fn Diagnosis.why(self, task: Str) -> Answer fails UnknownTask {
  claim succeeds == (@finished.has(task) or @could_progress.has(task) or @stuck.has(task))
  claim if succeeds {
    result.task == task
      and (result.status == :finished) == @finished.has(task)
      and (result.status == :could_progress)
        == (not @finished.has(task) and @could_progress.has(task))
  }

  claim if succeeds {
    every link: Link {
      if result.has(link) { @steps.has(link, @stuck) }
    }
  }

  if @finished.has(task) { return Answer.not_stuck(task, :finished) }
  if @could_progress.has(task) { return Answer.not_stuck(task, :could_progress) }
  start = @stuck.find(task) else fail UnknownTask { name: task }
  trail = @steps.follow(@stuck, start)

  // The idle problems are gathered too, since the task may be given some.
  var reached = gather(@roots, @needy, idle_roots: Set())
  reached.retain(outline => outline.any_task(name => trail.reaches(name)))
  given = @idle.given_to(task, @background, reached).map(outline => outline.problem())
  Answer.stuck(task, given, trail, @background)
}

internal fn Diagnosis.of(take sorted: Snapshot) -> Diagnosis {
  proved require are_valid(sorted.tasks), is_in_order(sorted)
  claim result.is_true_of(old sorted)

  spec hung = sorted
  history = History(sorted.history)
  waits = Waits(take sorted.tasks, sorted.ready)
  groups = find_groups(waits, history)
  providers = providers_for(waits, groups)
  roots = groups.map(group => describe_root(waits, history, providers, group))
  stuck = waits.names(waits.stuck_tasks())
  could_progress = waits.names(waits.progressing_tasks())
  finished = waits.names(waits.finished_tasks())
  backlog = Backlog.of(waits, groups)
  steps = Steps.of(waits, groups)
  needy = needy_tasks(waits, history, providers)
  background = waits.name_set(waits.stuck_background_tasks())

  // Each part was worked out from the gates. These show that it's true of the snapshot.
  proof shut_tasks_are_stuck(waits, hung.ready, stuck, could_progress)
  prove are_the_finished(finished, hung.tasks)
  prove every name in background { stuck.has(name) and is_marked(name, hung.tasks) }
  proof roots_are_true(roots, groups, waits, history, hung, stuck)
  proof links_are_real(waits, hung.ready, groups, roots, stuck, backlog)
  proof links_reach_all(waits, groups, roots, stuck, backlog)
  proof steps_are_waits(steps, waits, hung.ready, waits.stuck_tasks(), stuck)

  idle = Idle.of(roots, needy, background, Mending(waits, groups))
  Diagnosis { roots, stuck, could_progress, finished, backlog, steps, needy, background, idle }
}
