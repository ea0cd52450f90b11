// A slow, plain model of the rules. It uses the package's types, and none of its functions.

import hungtest { BadSnapshot, Cause, Condition, Link, Problem, Root, Snapshot, Task }

pub fn conditions_of(task: Task) -> List<Condition> {
  match task.state {
    :running | :finished => []
    :all_of(list) | :any_of(list) | :at_least(_, list) => list
  }
}

fn needed_by(task: Task) -> Int {
  match task.state {
    :running | :finished => 0
    :all_of(list) => list.size
    :any_of(_) => 1
    :at_least(count, _) => count
  }
}

pub fn unfinished(snapshot: Snapshot) -> List<Text> {
  snapshot.tasks.filter(task => task.state != :finished).map(task => task.name).sorted()
}

fn has_handover(snapshot: Snapshot, channel: Str) -> Bool {
  senders = snapshot.tasks.filter(task => conditions_of(task).has(:room(channel)))
  receivers = snapshot.tasks.filter(task => conditions_of(task).has(:message(channel)))
  senders.any(sender => receivers.any(receiver => sender.name != receiver.name))
}

// Whether the condition can be met if the tasks in `going` get to run, and no others do.
pub fn can_be_met(snapshot: Snapshot, condition: Condition, going: [Text]) -> Bool {
  tasks = snapshot.tasks
  is_signaled = tasks.any(task => going.has(task.name) and task.could_signal.has(condition))
  snapshot.ready.has(condition) or is_signaled or match condition {
    :lock(name) => tasks.all(task => going.has(task.name) or not task.holds.has(name))
    :permit(name) => tasks.any(task => going.has(task.name) and task.holds.has(name))
    :message(channel) | :room(channel) => has_handover(snapshot, channel)
    :wake_up(_) => false
    :end_of(name) => going.has(name) or not unfinished(snapshot).has(name)
  }
}

// The tasks that stay stuck even if those in `helped` are set going.
pub fn stuck_despite(snapshot: Snapshot, helped: [Text]) -> List<Text> {
  var going = copy helped
  loop {
    waiting = unfinished(snapshot).filter(name => not going.has(name))
    freed = waiting.filter(name => {
      task = named(snapshot, name)
      conditions_of(task).count(each => can_be_met(snapshot, each, going)) >= needed_by(task)
    })

    if freed.is_empty() { return waiting }
    going.append(freed)
  }
}

pub fn named(snapshot: Snapshot, name: Str) -> Task {
  snapshot.tasks.first_where(task => task.name == name) else panic("no task is named {name}")
}

pub fn is_marked(snapshot: Snapshot, name: Str) -> Bool { named(snapshot, name).is_background }

// Whether the condition would go unmet even if every unfinished task could run.
pub fn is_abandoned(snapshot: Snapshot, condition: Condition) -> Bool {
  not can_be_met(snapshot, condition, unfinished(snapshot))
}

pub fn has_part_in(task: Task, condition: Condition) -> Bool {
  task.could_signal.has(condition) or match condition {
    :lock(name) | :permit(name) => task.holds.has(name)
    :end_of(name) => task.name == name
    :message(_) | :room(_) | :wake_up(_) => false
  }
}

// Whether the waiter awaits something that needs the blocker's help, when just `going` can run. An
// abandoned lock counts only if the waiter needs something that's abandoned.
pub fn waits_on(snapshot: Snapshot, waiter: Str, blocker: Str, going: [Text]) -> Bool {
  conditions_of(named(snapshot, waiter)).any(condition => {
    has_part_in(named(snapshot, blocker), condition)
      and not can_be_met(snapshot, condition, going)
      and (not is_abandoned(snapshot, condition) or is_stranded(snapshot, named(snapshot, waiter)))
  })
}

fn live_count(snapshot: Snapshot, task: Task) -> Int {
  conditions_of(task).count(condition => not is_abandoned(snapshot, condition))
}

// Whether the task would be stuck even if every task could run.
pub fn is_stranded(snapshot: Snapshot, task: Task) -> Bool {
  live_count(snapshot, task) < needed_by(task)
}

pub fn is_impossible(task: Task) -> Bool { conditions_of(task).size < needed_by(task) }

// Whether the task would still be waiting for some task if all those in `going` could run.
fn is_held_up(snapshot: Snapshot, name: Str, going: [Text]) -> Bool {
  task = named(snapshot, name)
  met = conditions_of(task).count(condition => can_be_met(snapshot, condition, going))
  met < needed_by(task) and conditions_of(task).any(each => is_held_back(snapshot, each, going))
}

// Whether the condition goes unmet, and an unfinished task that isn't in `going` has a part in it.
fn is_held_back(snapshot: Snapshot, condition: Condition, going: [Text]) -> Bool {
  not can_be_met(snapshot, condition, going) and snapshot.tasks.any(task => {
    task.state != :finished and not going.has(task.name) and has_part_in(task, condition)
  })
}

// The members that one or more steps lead to from the start.
fn reached_from(start: Str, members: [Text], is_step: fn(Str, Str) -> Bool) -> List<Text> {
  var reached = List<Text>(), latest: List<Text> = [start]
  while not latest.is_empty() {
    latest = members.filter(to => not reached.has(to) and latest.any(from => is_step(from, to)))
    reached.extend(latest)
  }

  reached.sorted()
}

// Whether these tasks all wait on each other, and would do so even if all the others could run.
fn is_deadlocked(snapshot: Snapshot, members: [Text]) -> Bool {
  others = unfinished(snapshot).filter(name => not members.has(name))
  members.all(name => is_held_up(snapshot, name, others)) and members.all(start => {
    reached_from(start, members, (from, to) => waits_on(snapshot, from, to, others)) == members
  })
}

// The largest sets of deadlocked tasks, found by trying every set of stuck tasks.
pub fn cycles_by_trying_every_set(snapshot: Snapshot) -> List<List<Text>> {
  var sets: List<List<Text>> = [[]]
  for name in stuck_despite(snapshot, []) { sets.append(sets.map(set => set + [name])) }
  found = sets.filter(set => not set.is_empty() and is_deadlocked(snapshot, set))
  found.filter(set => not found.any(other => other != set and set.all(n => other.has(n)))).sorted()
}

// The largest sets of deadlocked tasks, by a way that's quick enough for a large snapshot.
pub fn cycles(snapshot: Snapshot) -> List<List<Text>> {
  var found = List<List<Text>>()
  stuck = stuck_despite(snapshot, [])
  for name in stuck {
    if found.any(cycle => cycle.has(name)) { continue }
    if cycle_around(snapshot, name, stuck) is some(cycle) { found.push(cycle) }
  }

  found.sorted()
}

// Drops the members that can't be in a deadlock with the start, until those that are left are one.
fn cycle_around(snapshot: Snapshot, start: Str, take members: List<Text>) -> List<Text>? {
  while members.has(start) {
    others = unfinished(snapshot).filter(name => not members.has(name))
    ahead = reached_from(start, members, (from, to) => waits_on(snapshot, from, to, others))
    around = reached_from(start, ahead, (from, to) => waits_on(snapshot, to, from, others))
    kept = around.filter(name => is_held_up(snapshot, name, others))
    if kept == members { return members }
    members = kept
  }

  none
}

// Only the events after the task's own last receipt count. Of those, each signal uses up the first
// receipt that's left and could be its own.
pub fn has_missed(snapshot: Snapshot, name: Str, condition: Condition) -> Bool {
  if condition is not :wake_up(_) { return false }
  var events =
    snapshot.history.filter(event => event.condition == condition).sorted_by(event => event.at)
  own_receipts = events.filter(event => event.action == :received and event.task == name)
  if own_receipts.last() is some(last) { events.retain(event => event.at > last.at) }
  var unused = events.filter(event => event.action == :received)
  for sent in events.filter(event => event.task != name) {
    match sent.action {
      :signaled => {
        at = unused.find_where(receipt => receipt.at >= sent.at) else return true
        _ = unused.remove(at)
      }
      :broadcast => return true
      :received => {}
    }
  }

  false
}

// Whether all of a cycle's tasks would go on, given the other tasks' help and what they missed.
pub fn is_broken_by_missed(snapshot: Snapshot, cycle: [Text]) -> Bool {
  var going = unfinished(snapshot).filter(name => not cycle.has(name))
  for _ in cycle {
    for name in cycle {
      task = named(snapshot, name)
      open = conditions_of(task).filter(condition => {
        not has_missed(snapshot, name, condition) and not can_be_met(snapshot, condition, going)
      })

      has_enough = conditions_of(task).size - open.size >= needed_by(task)
      is_waiting = open.any(condition => is_held_back(snapshot, condition, going))
      if has_enough or not is_waiting { going.push(name) }
    }
  }

  cycle.all(name => going.has(name))
}

// A task's wait that's to blame for a hang, outside any deadlock.
pub data Fault { cause: Cause, task: Text, condition: Condition }

// The waits that a task can't do without and nobody can answer, those that a stuck task missed and
// nobody can answer, and those that a task missed in a cycle that they would have broken.
pub fn faults(snapshot: Snapshot) -> List<Fault> {
  var found = List<Fault>()
  for task in snapshot.tasks.filter(
    task => is_stranded(snapshot, task) and not is_impossible(task)
  ) {
    for condition in conditions_of(task).filter(each => is_abandoned(snapshot, each)) {
      cause: Cause = match condition {
        :lock(_) | :permit(_) | :end_of(_) => :abandoned_lock
        :message(_) | :room(_) => :abandoned_channel
        :wake_up(_) if has_missed(snapshot, task.name, condition) => :missed_wake_up
        :wake_up(_) => :abandoned_wake_up
      }

      found.push_unique(Fault { cause, task: task.name, condition })
    }
  }

  for name in stuck_despite(snapshot, []).filter(name => not is_impossible(named(snapshot, name))) {
    for condition in conditions_of(named(snapshot, name)) {
      if has_missed(snapshot, name, condition) and is_abandoned(snapshot, condition) {
        found.push_unique(Fault { cause: :missed_wake_up, task: name, condition })
      }
    }
  }

  for cycle in cycles(snapshot).filter(cycle => is_broken_by_missed(snapshot, cycle)) {
    others = unfinished(snapshot).filter(other => not cycle.has(other))
    for name in cycle {
      for condition in conditions_of(named(snapshot, name)) {
        if has_missed(snapshot, name, condition) and not can_be_met(snapshot, condition, others) {
          found.push_unique(Fault { cause: :missed_wake_up, task: name, condition })
        }
      }
    }
  }

  found
}

// The cause, the tasks and the conditions of each group of faults.
pub fn fault_groups(snapshot: Snapshot) -> List<(Cause, List<Text>, Set<Condition>)> {
  all = faults(snapshot)
  var groups = List<(Cause, List<Text>, Set<Condition>)>()
  for fault in all {
    stopped = stopped_by(fault, all)
    alike = all.filter(other => other.cause == fault.cause and stopped_by(other, all) == stopped)
    groups.push_unique((fault.cause, stopped, Set.of(alike.map(other => other.condition))))
  }

  groups
}

fn stopped_by(fault: Fault, all: [Fault]) -> List<Text> {
  same = all.filter(other => other.cause == fault.cause and other.condition == fault.condition)
  same.map(other => other.task).sorted()
}

// The fewest waits that lead from each task to one of the root's, by way of the bystanders alone.
pub fn distances(
  snapshot: Snapshot,
  root: [Text],
  bystanders: [Text],
  going: [Text],
) -> Map<Text, Int> {
  var found = Map.of(root, name => (name, 0))
  for distance in 1..=bystanders.size {
    nearer = found.keys()
    for name in bystanders.filter(name => not nearer.has(name)) {
      if nearer.any(other => waits_on(snapshot, name, other, going)) { found[name] = distance }
    }

    if found.size == nearer.size { break }
  }

  found
}

// The flaw that a snapshot is refused for. They're tried by kind, and then by name.
pub fn first_flaw(snapshot: Snapshot) -> BadSnapshot? {
  names = snapshot.tasks.map(task => task.name).sorted()
  for name in names {
    if names.count(other => other == name) > 1 { return :duplicate_task(name) }
  }

  awaited = snapshot.tasks.flat_map(task => conditions_of(task))
  for name in ends_in(awaited) {
    if not names.has(name) { return :unknown_task(name) }
  }

  signals = snapshot.tasks.flat_map(task => copy task.could_signal)
  locks: List<Text> = signals.filter_map(each => if each is :lock(name) { name } else { none })
  if locks.sorted().first() is some(name) { return :cannot_be_signaled(:lock(name)) }
  :cannot_be_signaled(:end_of(try ends_in(signals).first()))
}

fn ends_in(conditions: [Condition]) -> List<Text> {
  names: List<Text> = conditions.filter_map(each => if each is :end_of(name) { name } else { none })
  names.sorted()
}

fn is_abandoned_root(root: Root) -> Bool {
  root.cause is not :deadlock | :missed_wake_up | :impossible_wait
}

// The finished tasks that abandoned the condition.
fn abandoners(snapshot: Snapshot, condition: Condition) -> List<Text> {
  finished = snapshot.tasks.filter(task => task.state == :finished and has_part_in(task, condition))
  finished.map(task => task.name)
}

fn culprits(snapshot: Snapshot, root: Root) -> List<Text> {
  if not is_abandoned_root(root) { return [] }
  root.obstacles.flat_map(obstacle => abandoners(snapshot, obstacle.condition))
}

fn has_no_culprit(snapshot: Snapshot, root: Root) -> Bool {
  is_abandoned_root(root) and culprits(snapshot, root).is_empty()
}

// The tasks that need the root, if it's abandoned and has no culprit.
fn needers(snapshot: Snapshot, root: Root) -> List<Text> {
  if not has_no_culprit(snapshot, root) { return [] }
  root.tasks.filter(name => {
    task = named(snapshot, name)
    others = conditions_of(task).filter(condition => {
      has_missed(snapshot, name, condition)
        or not abandoners(snapshot, condition).is_empty()
        or not is_abandoned(snapshot, condition)
    })

    others.size < needed_by(task)
  })
}

pub fn is_spare(snapshot: Snapshot, root: Root) -> Bool {
  has_no_culprit(snapshot, root) and needers(snapshot, root).is_empty()
}

fn belong_together(snapshot: Snapshot, a: Root, b: Root) -> Bool {
  a == b
    or Set.of(culprits(snapshot, a)).has_any(Set.of(culprits(snapshot, b)))
    or Set.of(needers(snapshot, a)).has_any(Set.of(needers(snapshot, b)))
}

// Each root that's in no problem yet starts one, which grows until no other root belongs in it. The
// idle problems are among them.
pub fn problems(snapshot: Snapshot, roots: [Root]) -> List<Problem> {
  var found = List<Problem>()
  for first in roots {
    if is_spare(snapshot, first) or found.any(problem => problem.roots.has(first)) { continue }
    var own: List<Root> = [first]
    loop {
      grown = roots.filter(root => own.any(other => belong_together(snapshot, root, other)))
      if grown == own { break }
      own = grown
    }

    tasks = own.flat_map(root => {
      if has_no_culprit(snapshot, root) { needers(snapshot, root) } else { copy root.tasks }
    })

    found.push(Problem {
      roots: own,
      culprits: Set.of(own.flat_map(root => culprits(snapshot, root))).keys().sorted(),
      tasks: Set.of(tasks).keys().sorted(),
    })
  }

  found
}

// Each real wait on a stuck task, and each wait for the stuck holder of a lock that's blamed.
pub fn steps(snapshot: Snapshot, roots: [Root]) -> List<Link> {
  stuck = stuck_despite(snapshot, [])
  going = unfinished(snapshot).filter(name => not stuck.has(name))
  var found = List<Link>()
  for task in stuck {
    for condition in conditions_of(named(snapshot, task)) {
      is_real = not can_be_met(snapshot, condition, going) and not is_abandoned(snapshot, condition)
      is_blamed = roots.any(root => {
        root.cause == :abandoned_lock
          and root.tasks.has(task)
          and root.obstacles.any(obstacle => obstacle.condition == condition)
      })

      if not is_real and not is_blamed { continue }
      for blocker in stuck.filter(name => has_part_in(named(snapshot, name), condition)) {
        found.push(Link { task, condition, blocker })
      }
    }
  }

  found
}

// Chains are ordered by their lengths, and then by the first step that differs.
fn rank(chain: [Link]) -> (Int, List<(Int, Text, Text)>) {
  keys: List<(Int, Text, Text)> = chain.map(link => match link.condition {
    :lock(name) => (0, name, link.blocker)
    :permit(name) => (1, name, link.blocker)
    :message(name) => (2, name, link.blocker)
    :room(name) => (3, name, link.blocker)
    :wake_up(name) => (4, name, link.blocker)
    :end_of(name) => (5, name, link.blocker)
  })

  (chain.size, keys)
}

// The best chain to each task that the start reaches. They're improved until none can be.
fn best_chains(start: Str, all_steps: [Link]) -> Map<Text, List<Link>> {
  var best = Map<Text, List<Link>>(), has_improved = true
  best[start] = []
  while replace(edit has_improved, false) {
    for step in all_steps {
      chain = (best.get(step.task) else continue) + [step]
      if best.get(step.blocker) is some(known) and rank(known) <= rank(chain) { continue }
      best[step.blocker] = chain
      has_improved = true
    }
  }

  best
}

// The problems that a stuck task is given, each with its chain.
pub fn given(name: Str, all: [Problem], all_steps: [Link]) -> List<(Problem, List<Link>)> {
  best = best_chains(name, all_steps)
  var found = List<(Problem, List<Link>)>()
  for problem in all {
    chains: List<List<Link>> = problem.tasks.filter_map(task => best.get(task))
    found.push((problem, chains.min_by(chain => rank(chain)) else continue))
  }

  found.sorted_by(each => each.1.size)
}

fn may_be_idle(snapshot: Snapshot, problem: Problem) -> Bool {
  problem.roots.all(root => has_no_culprit(snapshot, root))
    and problem.tasks.all(name => is_marked(snapshot, name))
}

// The stuck tasks that this one is, or that its real waits lead to.
fn stuck_ahead(snapshot: Snapshot, name: Str) -> List<Text> {
  stuck = stuck_despite(snapshot, [])
  best_chains(name, steps(snapshot, [])).keys().filter(task => stuck.has(task))
}

// Of those that may be idle, the ones that no unmarked task would reach once the rest were mended.
pub fn idle_problems(snapshot: Snapshot, all: [Problem]) -> List<Problem> {
  idle = all.filter(problem => may_be_idle(snapshot, problem))
  if idle.is_empty() { return [] }
  mended = mended_for_all_tasks(snapshot, all.filter(problem => not idle.has(problem)))
  unmarked = stuck_despite(mended, []).filter(name => not is_marked(snapshot, name))
  ahead = unmarked.flat_map(name => stuck_ahead(mended, name))
  idle.filter(problem => not problem.tasks.any(task => ahead.has(task)))
}

// The idle problems that an unmarked task wouldn't reach once the rest of its problems were mended.
pub fn left_out(
  snapshot: Snapshot,
  name: Str,
  reached: [Problem],
  all_idle: [Problem],
) -> List<Problem> {
  idle = reached.filter(problem => all_idle.has(problem))
  if idle.is_empty() or is_marked(snapshot, name) { return [] }
  mended = mended_for_all_tasks(snapshot, reached.filter(problem => not idle.has(problem)))
  ahead = stuck_ahead(mended, name)
  idle.filter(problem => not problem.tasks.any(task => ahead.has(task)))
}

// Mending as NOTES.md defines it for a problem. It does all that `mend_for_own_tasks` does for the
// roots, and provides what was abandoned to every other task too. A lock still needs its unfinished
// holders.
pub fn mended_for_all_tasks(take snapshot: Snapshot, mended: [Problem]) -> Snapshot {
  for root in mended.flat_map(problem => copy problem.roots) {
    mend_for_own_tasks(edit snapshot, root)
    if not is_abandoned_root(root) { continue }
    for obstacle in root.obstacles {
      if obstacle.condition is not :lock(_) { snapshot.ready.push(obstacle.condition) }
    }
  }

  snapshot
}

// The narrower mending, of one root. A deadlock or an impossible wait has no one remedy, so its
// tasks are set going. The tasks of any other root get only what was abandoned or missed, and keep
// the rest of their waits.
pub fn mend_for_own_tasks(edit snapshot: Snapshot, root: Root) {
  for edit task in snapshot.tasks {
    if root.cause is :deadlock | :impossible_wait {
      // It still makes the sends and receives that it was waiting to, since others may need them.
      if root.tasks.has(task.name) { task.state = :at_least(0, conditions_of(task)) }
      continue
    }

    for obstacle in root.obstacles {
      if obstacle.condition is :lock(lock) {
        if obstacle.abandoned_by.has(task.name) { task.holds.retain(held => held != lock) }
      } else if obstacle.waiters.has(task.name) {
        deliver(edit task, obstacle.condition)
      }
    }
  }
}

fn deliver(edit task: Task, condition: Condition) {
  match edit task.state {
    :running | :finished => {}
    :all_of(list) | :any_of(list) | :at_least(_, list) => for edit each in list {
      if each == condition { each = :lock("held by nobody") }
    }
  }
}
