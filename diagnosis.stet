// What the owner of a hung test gets back. Lists of names are sorted.

part proofs/chains, proofs/diagnosis

import ./answer { Answer, UnknownTask }
import ./backlog { Backlog, Link }
import ./causes {
  Cause, Group, break_every_hold, have_every_miss, hold_themselves, is_sound, find_groups,
  has_missed,
}
import ./gates { is_settled, open_count }
import ./history { History }
import ./idle { Idle }
import ./mending { Mending }
import ./problems { Outline, Problem, gather, times_spare }
import ./promise {
  are_reorderings, are_valid, has_evidence, is_evident, is_stuck_by_itself, shows_missed, is_blamed,
  is_called_missed, is_listed, is_missed_for_good, is_real_wait, name_every_miss, lead_to,
  leave_nothing_stuck, might_run, stay_stuck, times_listed, has_finished, is_wait_on_stuck,
  is_marked,
}
import ./proofs/reordering { same_evidence, same_named_misses, same_real_waits, same_stuck_tasks }
import ./report { Limit }
import ./snapshot { Condition, Event, Snapshot, Task, is_in_order }
import ./steps { Steps, steps_are_waits }
import ./waits { Waits, are_shut }

// A condition that will never be met, and the tasks on each side of it.
pub data Obstacle {
  condition: Condition,
  // The tasks in the root group that await it.
  waiters: List<Text>,
  // The stuck tasks that hold it or could signal it, or whose end it is.
  blockers: List<Text>,
  // The finished tasks that hold it or could have signaled it.
  abandoned_by: List<Text>,
}

// One cause of a hang, and the tasks that it stops directly. A task with two causes is in two
// groups.
pub data Root {
  cause: Cause,
  tasks: List<Text>,
  obstacles: List<Obstacle>,
  // The history's signals and broadcasts of the obstacles' conditions, oldest first.
  signals: List<Event>,
}

pub type Diagnosis {
  // These are in order of their causes, and then of their tasks.
  pub readonly roots: List<Root>,
  // These can never go on, whatever the other tasks do.
  pub readonly stuck: List<Text>,
  // These are the other unfinished tasks. The snapshot doesn't rule out their going on.
  pub readonly could_progress: List<Text>,
  finished: List<Text>,
  backlog: Backlog,
  steps: Steps,
  // The stuck tasks that need their abandoned roots that have no culprit.
  needy: Set<Text>,
  // The stuck tasks that are marked as background tasks.
  background: Set<Text>,
  idle: Idle,
}
  claim chains_reach_all(@backlog, @roots, @stuck)

Diagnosis is Equal

// The tasks that are in no root group, and whose waits lead to this one without passing through
// another. They come nearest first, and each one's blocker is in the root or earlier in the list.
pub fn Diagnosis.behind(self, root: Root) -> List<Link> {
  claim @are_behind(result, root)

  @backlog.behind(root.tasks)
}

// The diagnosis in words, with up to `limit` items of each list.
pub fn Diagnosis.report(self, limit: Limit = 10) -> Text { report.write(self, limit) }

// The roots, gathered into the things to fix, which leaves out the idle problems. They're in the
// order of their first roots.
pub fn Diagnosis.problems(self) -> List<Problem> {
  claim every root: Root {
    times_listed(root, result) + times_spare(root, @roots, @needy, @idle.roots)
      == @roots.count_of(root)
  }

  outlines = @outlines()
  found = outlines.map(outline => outline.problem())
  prove every root: Root {
    every at, problem in found {
      problem.roots.count_of(root) == outlines[at].times_listed(root)
    }
  }

  found
}

// The same problems as `problems` gives, without a copy of their roots.
fn Diagnosis.outlines(self) -> List<Outline> { gather(@roots, @needy, @idle.roots) }

// The roots that are in no problem, since they have no culprit and only idle tasks need them, if
// any.
pub fn Diagnosis.spare_roots(self) -> List<Root> {
  problems.spare_roots(@roots, @needy, @idle.roots)
}

// The problems in words, with up to `limit` items of each list.
pub fn Diagnosis.summary(self, limit: Limit = 10) -> Text {
  outlines = @outlines()
  shown = outlines.first_items(limit).map(outline => outline.problem())
  report.write_summary(self, shown, outlines.size, @idle.tasks, @background, limit)
}

// Says whether the task is stuck, and if so, which problems to fix to free it.
pub fn Diagnosis.why(self, task: Str) -> Answer fails UnknownTask {
  claim succeeds == (@finished.has(task) or @could_progress.has(task) or @stuck.has(task))
  claim if succeeds {
    result.task == task
      and (result.status == :finished) == @finished.has(task)
      and (result.status == :could_progress)
        == (not @finished.has(task) and @could_progress.has(task))
  }

  claim if succeeds {
    every link: Link {
      if result.has(link) { @steps.has(link, @stuck) }
    }
  }

  if @finished.has(task) { return Answer.not_stuck(task, :finished) }
  if @could_progress.has(task) { return Answer.not_stuck(task, :could_progress) }
  start = @stuck.find(task) else fail UnknownTask { name: task }
  trail = @steps.follow(@stuck, start)

  // The idle problems are gathered too, since the task may be given some.
  var reached = gather(@roots, @needy, idle_roots: Set())
  reached.retain(outline => outline.any_task(name => trail.reaches(name)))
  given = @idle.given_to(task, @background, reached).map(outline => outline.problem())
  Answer.stuck(task, given, trail, @background)
}

internal fn Diagnosis.of(take sorted: Snapshot) -> Diagnosis {
  proved require are_valid(sorted.tasks), is_in_order(sorted)
  claim result.is_true_of(old sorted)

  spec hung = sorted
  history = History(sorted.history)
  waits = Waits(take sorted.tasks, sorted.ready)
  groups = find_groups(waits, history)
  providers = providers_for(waits, groups)
  roots = groups.map(group => describe_root(waits, history, providers, group))
  stuck = waits.names(waits.stuck_tasks())
  could_progress = waits.names(waits.progressing_tasks())
  finished = waits.names(waits.finished_tasks())
  proof shut_tasks_are_stuck(waits, hung.ready, stuck, could_progress)
  proof roots_leave_nothing(waits, hung.ready, groups, roots)
  prove every at, root in roots {
    is_stuck_by_itself(root, hung.tasks, hung.ready, stuck) and has_evidence(root, hung)
  } by {
    root_is_stuck_by_itself(root, groups[at], waits, history, hung.ready, stuck)
    root_has_evidence(root, groups[at], waits, history, hung)
  }

  proof roots_name_every_miss(roots, groups, waits, history, hung, stuck)
  backlog = backlog_of(waits, groups)
  proof links_are_real(waits, hung.ready, groups, roots, stuck, backlog)
  proof links_reach_all(waits, groups, roots, stuck, backlog)
  marked = waits.stuck_tasks().filter(task => waits.tasks[task].is_background)
  background = Set.of(waits.names(marked))
  needy = Set.of(waits.names(needy_tasks(waits, history, providers)))
  prove are_the_finished(finished, hung.tasks)
  steps = Steps.of(waits, groups)
  proof steps_are_waits(steps, waits, hung.ready, waits.stuck_tasks(), stuck)
  idle = Idle.of(roots, needy, background, Mending(waits, groups))
  prove every name in idle.tasks { stuck.has(name) and is_marked(name, hung.tasks) }
  Diagnosis { roots, stuck, could_progress, finished, backlog, steps, needy, background, idle }
}

// The tasks that have a part in meeting a condition, and will never play it.
data Providers { stuck: List<Size>, finished: List<Size> }

// Many groups can await one condition, so its providers are gone through just once.
fn providers_for(waits: Waits, groups: [Group]) -> Map<Size, Providers> {
  var providers = Map<Size, Providers>()
  for group in groups {
    for condition, _ in group.waiters {
      if providers.has(condition) { continue }
      providers[condition] = Providers {
        stuck: waits.blockers(condition),
        finished: waits.finished_providers(condition),
      }
    }
  }

  providers
}

// The tasks that would still lack conditions if they got all that they missed, all that a finished
// task abandoned, and all that the unfinished tasks could give.
fn needy_tasks(waits: Waits, history: History, providers: Map<Size, Providers>) -> List<Size> {
  waits.stuck_tasks().filter(task => {
    gate = waits.gates[task]
    others = gate.inputs.count(condition => {
      waits.is_live(condition)
        or has_missed(waits, history, task, condition)
        or (providers.get(condition) is some(found) and not found.finished.is_empty())
    })

    others < gate.needed
  })
}

fn describe_root(
  waits: Waits,
  history: History,
  providers: Map<Size, Providers>,
  group: Group,
) -> Root {
  claim describes(result, group, waits) and has_obstacles(result, group, waits)

  obstacles = group.waiters.entry_list().sorted_by(entry => entry.key).map(entry => Obstacle {
    condition: waits.condition(entry.key),
    waiters: waits.names(entry.value),
    blockers: waits.names(providers[entry.key].stuck),
    abandoned_by: waits.names(providers[entry.key].finished),
  })

  signals = history.signals_of(obstacles.map(obstacle => obstacle.condition))
  Root { cause: group.cause, tasks: waits.names(group.members), obstacles, signals }
}

fn backlog_of(waits: Waits, groups: [Group]) -> Backlog {
  claim are_links(result, waits, groups)

  blamed = Set.of(groups.flat_map(group => copy group.members))
  bystanders = waits.stuck_tasks().filter(task => not blamed.has(task))
  var backlog = Backlog()
  prove every task: Size { bystanders.has(task) == is_bystander(task, waits, groups) }
  queues = waits.waiters_among(bystanders)
  for condition, waiters in queues {
    invariant every link: Link {
      backlog.has(link) == any done in 0..waits.gates.size {
        not _rest.has(done) and is_link(link, done, waits, groups)
      }
    }

    // A condition that nobody's progress would meet leads to no root.
    if not waits.is_live(condition) { continue }
    blockers = waits.names(waits.blockers(condition))
    names = waits.names(waiters)
    prove every task: Size {
      waiters.has(task)
        == (is_bystander(task, waits, groups) and waits.is_unmet_wait(task, condition))
    }

    prove every task in waiters { names.has(waits.tasks[task].name) }
    prove every link: Link {
      is_link(link, condition, waits, groups)
        == (link.condition == waits.condition(condition)
          and names.has(link.task)
          and blockers.has(link.blocker))
    }

    backlog.add(waits.condition(condition), names, blockers)
  }

  backlog
}
